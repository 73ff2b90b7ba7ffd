// What can't make a drawn day cheaper, once it's planned.
import /src/break_placing { add_break }
import /src/calls
import /src/exchanges
import /src/planner { Improvement, plan }
import /src/shoot { Shoot }
import ./draws {
  Drawn, draw_crowded, each_booked_draw, each_draw, each_effort, unbooked, with_each_breaks,
}
import ./slow_model { expect_no_cheaper_exchange, expect_no_cheaper_move, worked }

test "planning a settled day again changes nothing" (seed: u64) {
  Drawn { day: before, candidates, availability } = each_draw(seed)
  var day = copy before
  effort = each_effort()
  first = plan(edit day, candidates, availability, effort)
  expect first.improvement.is_settled or effort < exchanges.usual_effort
  if not first.improvement.is_settled { return }

  var again = copy day
  second = plan(edit again, unbooked(day, candidates), availability)
  expect again == day and second.left_out == first.left_out
  expect second.improvement == Improvement { exchanges: 0, saved_cents: 0, is_settled: true }
}

test "no shot of a plan could wait for a later window, and make the day cheaper" (seed: u64) {
  Drawn { day: crowded, candidates, availability } = with_each_breaks(draw_crowded(seed), seed)
  var day = Shoot(crowded.hours)
  for pause in crowded.timetable.breaks { expect add_break(edit day, pause.terms, availability) }
  _ = plan(edit day, candidates[..each(3, 6, 12)], availability, each_effort())
  for at, slot in day.timetable.slots() {
    :look(worn) = slot.item else continue
    for window in availability[worn.model] {
      var held = day.timetable.slots()
      held[at].start = max(slot.start, window.from)
      other = worked(held, day, availability) else continue
      expect calls.cost(other) >= calls.cost(day.timetable)
    }
  }
}

test "no settled day gets cheaper by moving one model's shots together" (seed: u64) {
  Drawn { day: before, candidates, availability } = each_draw(seed)
  var day = copy before
  effort = each(10_000, exchanges.usual_effort)
  outcome = plan(edit day, candidates, availability, effort)
  expect outcome.improvement.is_settled or effort < exchanges.usual_effort
  if outcome.improvement.is_settled { expect_no_cheaper_move(day, availability) }
}

test "no settled day gets cheaper by swapping two shots or breaks, or moving up to three" (
  seed: u64,
) {
  Drawn { day: before, candidates, availability } = each_draw(seed)
  var day = copy before
  _ = plan(edit day, candidates, availability)
  expect_no_cheaper_exchange(day, availability)
}

test "no settled day gets cheaper by a swap or a move for which nobody arrives earlier" (
  seed: u64,
) {
  Drawn { day: before, candidates, availability } = each(each_draw(seed), each_booked_draw(seed))
  var day = copy before
  outcome = plan(edit day, candidates, availability, each(0, 10_000, exchanges.usual_effort))
  if not outcome.improvement.is_settled { return }

  day.confirm(Moment.epoch(), shoot.Names {})  // Now nobody can arrive earlier.
  expect_no_cheaper_exchange(day, availability, longest_run: 1)
}
