// Gives a new break its place in a day. This only proposes a timetable, and the shoot decides
// whether to adopt it.
import ./cutting { usable_windows }
import ./room { has_no_fit }
import ./shoot { Shoot }
import ./timetable { BreakTerms, Item, Timetable }
import ./timing { Availability, Rank, Timer, Timing, in_order }

// Gives a break a time, and shifts the rest of the day only if it has to. Returns false if it fits
// nowhere. The shots that are booked have to fit `availability`.
pub fn add_break(edit day: Shoot, terms: BreakTerms, availability: Availability) -> Bool {
  require day.hours.covers(terms.range), day.timetable.breaks.size < timetable.max_breaks
  claim shoot.differs_only_in_timetable(old day, day)
  claim if result {
    shoot.adds_break(old day.timetable, day.timetable, terms)
  } else {
    identical(day, old day) and room.fits_nowhere(:pause(terms), day, availability)
  }

  usable = usable_windows(day, availability)
  proposed = day.timetable.with_break(terms) else shifted_for(terms, day.timetable.items(), usable)
  fuller = proposed else return false
  day.add_break(terms, fuller) catch fault { panic("a break was refused: {fault}") }
  true
}

fn shifted_for(terms: BreakTerms, booked: [Item], usable: Availability) -> Timetable? {
  claim if result is none { has_no_fit(:pause(terms), booked, usable) }

  timer = Timer(booked + [Item.pause(terms)], usable)
  spot = try timer.afresh_spot(timer.openings(in_order(booked.size), booked.size), break_rank)
  timer.timetable(timer.order_with_last_at(spot.position), spot.starts)
}

// No search follows the adding of a break, so the cost comes first.
fn break_rank(timing: Timing, position: Size) -> Rank { (timing.cost, timing.end, position) }
