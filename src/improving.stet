// Makes a day cheaper with the same outfits and breaks. This only proposes timetables, and the
// shoot decides whether to adopt them.
import json { Json }
import ./approach { Approach }
import ./calls
import ./cutting { from_arrivals, usable_windows }
import ./exchanges { Search }
import ./shoot { Shoot }
import ./timetable { Timetable }
import ./timing { Availability, Timer, Timing, in_order }

// It's settled unless the search was cut short, in which case another may save more.
pub data Improvement is Json { exchanges: Int, saved_cents: Int, is_settled: Bool }

pub fn Improvement.add(edit self, later: Improvement) {
  @exchanges += later.exchanges
  @saved_cents += later.saved_cents
  @is_settled = later.is_settled
}

// A search of `shots` starts from the timer's own times. If the day holds a model back, those cost
// more than the day does, and the search may stray from its order and never beat it. So only a
// search that ends at the day's order is settled. The others are one sweep from the day's times.
// In `after_arrival` nobody comes earlier than they do now, so a model who is held back stays so.
pub type Moving = shots | shots_once | models | after_arrival

pub fn improve(
  edit day: Shoot,
  approach: Approach,
  availability: Availability,
  moving: Moving,
  edit effort: Int,
) -> Improvement {
  claim result.saved_cents == calls.cost(old day.timetable) - calls.cost(day.timetable)
  claim result.saved_cents >= 0
  claim result.saved_cents > 0 or identical(day.timetable, old day.timetable)
  claim result.exchanges == 0 or result.saved_cents > 0
  claim shoot.differs_only_in_timetable(old day, day)
  claim shoot.has_same_items(old day.timetable, day.timetable)

  before_search = day.timetable
  cost_before = calls.cost(before_search)
  var usable = usable_windows(day, availability)
  if moving is :after_arrival { usable = from_arrivals(before_search, usable) }
  timer = Timer(before_search.items(), usable)
  current = Search { order: in_order(timer.items.size), timing: Timing.of(day.timetable) }
  best = match moving {
    :shots => exchanges.search(timer, current.order, edit effort)
    :shots_once => exchanges.sweep(timer, current, edit effort)
    :after_arrival => exchanges.quick_sweep(timer, current.order, edit effort)
    :models => exchanges.move_models(timer, current, edit effort)
  }

  timing = exchanges.postpone_shots(timer, best.order, best.timing)
  is_adopted = day.reorder(timer.timetable(best.order, timing.starts)) catch fault {
    panic("a reordering was refused: {fault}")
  }

  if not is_adopted {
    return Improvement {
      exchanges: 0,
      saved_cents: 0,
      is_settled: best.is_settled and best.exchanges == 0,
    }
  }

  // A shot that had to make room can't have its time from before the plan, but may keep its shift.
  searched = day.timetable.items()
  if approach is :around_booked(before_plan) {
    _ = put_back(edit day, before_search, availability)
    prove shoot.has_same_items(before_search, day.timetable)
    _ = put_back(edit day, before_plan, availability)
  }

  order = day.timetable.items()
  Improvement {
    exchanges: if order == before_search.items() { 0 } else { max(best.exchanges, 1) },
    saved_cents: cost_before - calls.cost(day.timetable),
    is_settled: best.is_settled and order == searched,
  }
}

// Gives models and breaks the times that they have in `back_to`, where that works and costs no
// more. Returns whether anything moved.
pub fn put_back(edit day: Shoot, back_to: Timetable, availability: Availability) -> Bool {
  claim result or identical(day, old day)
  claim calls.cost(day.timetable) <= calls.cost(old day.timetable)
  claim shoot.differs_only_in_timetable(old day, day)
  claim shoot.has_same_items(old day.timetable, day.timetable)

  timer = Timer(day.timetable.items(), usable_windows(day, availability))
  starts = timer.put_back(day.timetable.starts(), back_to.starts_of(timer.items))
  if starts == day.timetable.starts() { return false }

  day.put_back(back_to, timer.timetable(timing.order_of(starts), starts.sorted())) catch fault {
    panic("putting shots back was refused: {fault}")
  }

  true
}
