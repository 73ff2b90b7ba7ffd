// Why an outfit that is left out fits nowhere. The planner works with windows that are already cut
// to the day's hours, so these are `room`'s rules in those terms.
part of planner

spec fn are_cut_to_hours(usable: Availability, availability: Availability, day: Shoot) -> Bool {
  every look: Look {
    every start: Int {
      room.is_free(look, start, usable)
        == (room.is_free(look, start, availability) and room.is_in_hours(look, start, day))
    }
  }
}

spec fn has_a_window(look: Look, usable: Availability) -> Bool {
  any start: Int { room.is_free(look, start, usable) }
}

spec fn has_no_fit(look: Look, booked: [Look], usable: Availability) -> Bool {
  booked.size >= timetable.max_shots
    or every fit: Fit { not room.is_fit(fit, booked, look, usable) }
}

// Times that fit the look in beside the new booking would also do without that booking.
proof fn booking_only_takes_room(
  look: Look,
  booked: [Look],
  at: Int,
  added: Look,
  usable: Availability,
) {
  require 0 <= at <= booked.size, has_no_fit(look, booked, usable)

  spec fuller = booked[..at] + [added] + booked[at..]
  claim has_no_fit(look, fuller, usable)

  prove every fit: Fit {
    if room.is_fit(fit, fuller, look, usable) { booked.size >= timetable.max_shots }
  } by {
    spec without = Fit {
      starts: fit.starts.without(at),
      at: if at < fit.at { fit.at - 1 } else { fit.at },
      start: fit.start,
    }

    prove room.is_fit(without, booked, look, usable)
  }
}

proof fn cutting_loses_no_room(
  look: Look,
  day: Shoot,
  availability: Availability,
  usable: Availability,
) {
  require are_cut_to_hours(usable, availability, day),
    has_no_fit(look, day.timetable.looks(), usable)
  claim room.fits_nowhere(look, day, availability)
  claim has_a_window(look, usable) == room.fits_alone(look, day, availability)
}
