// Why an outfit that is left out fits nowhere. Placing works with windows that are already cut
// to the day's hours, so these are `room`'s rules in those terms.
part of placing

spec fn has_a_window(look: Look, usable: Availability) -> Bool {
  any start: Int { room.is_free(:look(look), start, usable) }
}

// Times that fit the item in beside the new booking would also do without that booking.
proof fn booking_only_takes_room(
  item: Item,
  booked: [Item],
  at: Int,
  added: Item,
  usable: Availability,
) {
  require 0 <= at <= booked.size, has_no_fit(item, booked, usable)

  spec fuller = booked[..at] + [added] + booked[at..]
  claim has_no_fit(item, fuller, usable)

  prove every fit: Fit {
    if room.is_fit(fit, fuller, item, usable) { not has_no_fit(item, booked, usable) }
  } by {
    spec without = Fit {
      starts: fit.starts.without(at),
      at: if at < fit.at { fit.at - 1 } else { fit.at },
      start: fit.start,
    }

    prove room.is_fit(without, booked, item, usable)
  }
}

proof fn cutting_loses_no_room(
  item: Item,
  day: Shoot,
  availability: Availability,
  usable: Availability,
) {
  require are_cut_to_hours(usable, availability, day)
  claim if has_no_fit(item, day.timetable.items(), usable) {
    room.fits_nowhere(item, day, availability)
  }

  claim if item is :look(look) {
    has_a_window(look, usable) == room.fits_alone(look, day, availability)
  }
}
