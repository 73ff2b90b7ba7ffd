// The savings that plans for drawn days report.
import /src/approach { Approach }
import /src/break_placing { add_break }
import /src/calls
import /src/days { improve_fully, new_day, place_now }
import /src/exchanges
import /src/improving { Tactic }
import /src/placing
import /src/planner { Improvement, plan }
import /src/samples { look }
import /src/timetable { Look, Window }
import ./draws { Drawn, each_booked_draw, each_draw, unbooked }
import ./slow_model { undisturbed }

test "a plan counts the reorderings that its steps would adopt one at a time" (seed: u64) {
  Drawn { day: before, candidates, availability } = each_draw(seed)
  var day = copy before, stepped = copy before, exchange_count = 0, saved_cents = 0
  outcome = plan(edit day, candidates, availability)
  approach = Approach.of(before.timetable)
  _ = place_now(edit stepped, candidates, availability)
  loop {
    was = copy stepped
    _ = placing.place_more(edit stepped, approach, unbooked(stepped, candidates), availability)
    placed_cost = calls.cost(stepped.timetable)
    exchange_count += improve_fully(
      edit stepped,
      availability,
      :exchange_repeatedly,
      approach,
    ).exchanges
    for tactic in [Tactic.move_models, :exchange_once, :exchange_after_arrivals] {
      if stepped == was {
        exchange_count += improve_fully(edit stepped, availability, tactic, approach).exchanges
      }
    }

    saved_cents += placed_cost - calls.cost(stepped.timetable)
    if stepped == was { break }
  }

  expect day == stepped
  expect outcome.improvement
    == Improvement { exchanges: exchange_count, saved_cents, is_settled: true }
}

test "a plan saves what the undisturbed day would cost more" (seed: u64) {
  before = each_booked_draw(seed)
  var day = copy before.day
  outcome = plan(edit day, before.candidates, before.availability, each(0, exchanges.usual_effort))
  unmoved = undisturbed(before, day.timetable) else return
  expect outcome.improvement.saved_cents == calls.cost(unmoved) - calls.cost(day.timetable)
}

// Nora works at night, in nobody's way. Postponing her first shot saves far more than the rest of
// the day could, so the total shows how often that was counted.
test "no saving is counted twice, by one plan or by several" (seed: u64) {
  Drawn { day: drawn, candidates, availability: by_day } = each_draw(seed)
  var day = new_day(0, drawn.hours.until), availability = copy by_day, saved_cents = 0
  availability["nora"] = [Window { from: 0, until: 30 }, Window { from: 180, until: 240 }]
  noras = ["n1", "n2"].map(outfit => Look { ..look(outfit, "nora"), hourly_cents: 600_000_000 })
  for pause in drawn.timetable.breaks { expect add_break(edit day, pause.terms, availability) }

  for waiting in (noras + candidates).chunks(each(2, 7, 26)) {
    saved_cents += plan(edit day, waiting, availability).improvement.saved_cents
  }

  noras_saving = 150 * 10_000_000
  expect saved_cents / noras_saving == 1
}
