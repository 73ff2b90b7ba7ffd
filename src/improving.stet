// Makes a day cheaper with the same outfits and breaks. This only proposes timetables, and the
// shoot decides whether to adopt them.
import ./approach { Approach }
import ./calls
import ./cutting { from_arrivals, usable_windows }
import ./exchanges { Search }
import ./shoot { Shoot }
import ./timetable { Timetable }
import ./timing { Availability, Timer, Timing, in_order }

pub type Tactic =
  // This starts from the timer's own times, and is the only one that stops if the effort runs out.
  // If the day holds a model back, those times cost more than the day does, and the search may
  // stray from the day's order and never beat it.
  | exchange_repeatedly
  // This starts from the day's own times, so it finds an exchange that the first strayed from.
  | exchange_once
  // Nobody comes earlier than they do now, so a model who is held back stays so.
  | exchange_after_arrivals
  | move_models

// `is_exhausted` says that `exchange_repeatedly` ran to its end, and ended at the day's order.
pub data Saving { exchanges: Int, cents: Int, is_exhausted: Bool }

// Searches for a cheaper day, and adopts it if there is one.
pub fn improve(
  edit day: Shoot,
  approach: Approach,
  availability: Availability,
  tactic: Tactic,
  edit effort: Int,
) -> Saving {
  claim result.cents == calls.cost(old day.timetable) - calls.cost(day.timetable)
  claim result.cents >= 0
  claim result.cents > 0 or identical(day.timetable, old day.timetable)
  claim result.exchanges == 0 or result.cents > 0
  claim shoot.differs_only_in_timetable(old day, day)
  claim shoot.has_same_items(old day.timetable, day.timetable)

  before_search = day.timetable
  cost_before = calls.cost(before_search)
  var usable = usable_windows(day, availability)
  if tactic is :exchange_after_arrivals { usable = from_arrivals(before_search, usable) }
  timer = Timer(before_search.items(), usable)
  current = Search { order: in_order(timer.items.size), timing: Timing.of(day.timetable) }
  best = match tactic {
    :exchange_repeatedly => exchanges.exchange_repeatedly(timer, current.order, edit effort)
    :exchange_once => exchanges.exchange_once(timer, current, edit effort)
    :exchange_after_arrivals => exchanges.exchange_at_earliest(timer, current.order, edit effort)
    :move_models => exchanges.move_models(timer, current, edit effort)
  }

  timing = exchanges.postpone_shots(timer, best.order, best.timing)
  is_adopted = day.reorder(timer.timetable(best.order, timing.starts)) catch fault {
    panic("a reordering was refused: {fault}")
  }

  if not is_adopted {
    return Saving {
      exchanges: 0,
      cents: 0,
      is_exhausted: best.is_exhausted and best.exchanges == 0,
    }
  }

  // A shot that had to make room can't have its time from before the plan, but may keep its shift.
  searched = day.timetable.items()
  if approach is :around_booked(before_plan) {
    _ = put_back(edit day, before_search, availability)
    _ = put_back(edit day, before_plan, availability)
  }

  order = day.timetable.items()
  Saving {
    exchanges: if order == before_search.items() { 0 } else { max(best.exchanges, 1) },
    cents: cost_before - calls.cost(day.timetable),
    is_exhausted: best.is_exhausted and order == searched,
  }
}

// Gives models and breaks the times that they have in `back_to`, where that works and costs no
// more. Returns whether anything moved.
pub fn put_back(edit day: Shoot, back_to: Timetable, availability: Availability) -> Bool {
  claim result or identical(day, old day)
  claim calls.cost(day.timetable) <= calls.cost(old day.timetable)
  claim shoot.differs_only_in_timetable(old day, day)
  claim shoot.has_same_items(old day.timetable, day.timetable)

  timer = Timer(day.timetable.items(), usable_windows(day, availability))
  starts = timer.put_back(day.timetable.starts(), back_to.starts_of(timer.items))
  if starts == day.timetable.starts() { return false }

  day.put_back(back_to, timer.timetable(timing.order_of(starts), starts.sorted())) catch fault {
    panic("putting shots back was refused: {fault}")
  }

  true
}
