// What a plan may move on a drawn day that has shots already.
import /src/calls
import /src/days { improve_fully, new_day, place_now }
import /src/exchanges
import /src/improving { Tactic }
import /src/planner { plan }
import /src/samples { Diary, Short, Sketch }
import /src/shoot
import /src/timetable { Item, Slot, Timetable }
import ./draws { Drawn, each_booked_draw, each_effort }
import ./slow_model { at_these_times, undisturbed, worked }

type Step = add(Sketch) | plan(Sketch) | remove(Short) | improve(Tactic) | confirm

test "whatever is done to a day, nobody is called earlier than they were told" (
  steps: List<Step>,
  diaries: [Diary; 3],
) {
  availability = samples.availability_from(diaries)
  var day = new_day(5, 150), told = List<calls.Call>()
  for number, step in steps {
    match step {
      :add(sketch) =>
        _ = place_now(edit day, [samples.look_from("o{number}", sketch)], availability)
      :plan(sketch) => _ = plan(edit day, [samples.look_from("o{number}", sketch)], availability)
      :remove(outfit) => day.remove("o{outfit}")
      :improve(tactic) => _ = improve_fully(edit day, availability, tactic)
      :confirm => {
        day.confirm(Moment.epoch(), shoot.Names {})
        told += calls.of(day.timetable)
      }
    }

    for shot in day.timetable.shots {
      expect told.all(call => call.model != shot.look.model or call.arrives <= shot.dress_start())
      expect availability[shot.look.model].any(window => shot.fits(window))
    }
  }
}

test "a plan returns the undisturbed day, or a cheaper one" (seed: u64) {
  before = each_booked_draw(seed)
  var day = copy before.day
  _ = plan(edit day, before.candidates, before.availability, each(0, exchanges.usual_effort))
  unmoved = undisturbed(before, day.timetable) else return
  expect day.timetable == unmoved or calls.cost(day.timetable) < calls.cost(unmoved)
}

// Returns none for an outfit that isn't booked.
fn start_in(day: Timetable, item: Item) -> Int? {
  day.slots().first_where(slot => slot.item == item)?.start
}

// Whether every booked item is as near to its old time as in the plan, on the same side, and one is
// nearer.
fn moves_less(other: Timetable, planned: Timetable, booked: Timetable) -> Bool {
  times = booked.slots().filter_map(
    slot => (Int(slot.start), try start_in(other, slot.item), try start_in(planned, slot.item))
  )
  times.all(((was, could, now)) => min(was, now) <= could <= max(was, now))
    and times.any(((_, could, now)) => could != now)
}

test "a plan that saves nothing keeps the order, and shifts nothing further than it must" (
  seed: u64,
) {
  Drawn { day: before, candidates, availability } = each_booked_draw(seed)
  var day = copy before
  outcome = plan(edit day, candidates, availability, each(0, exchanges.usual_effort))
  (booked, planned) = (before.timetable, day.timetable)
  if booked.shots.is_empty() or outcome.improvement.saved_cents > 0 { return }

  expect planned.items().filter(it => booked.items().has(it)) == booked.items()

  // New outfits give way, what was put off comes back if it can, and each item in turn tries to be
  // a minute later.
  soonest = planned.slots()
    .map(slot => Slot { ..slot, start: min(slot.start, start_in(booked, slot.item) else 0) })
  for at in 0..soonest.size {
    for delay in 0..2 {
      var wanted = copy soonest
      wanted[at].start += delay
      other = worked(wanted, before, availability) else continue
      expect not moves_less(other, planned, booked)
    }
  }
}

// Whether they're the same break, or shots of the same model.
fn go_together(one: Item, other: Item) -> Bool {
  one == other or (one is :look(worn) and other is :look(next) and worn.model == next.model)
}

test "a cheaper day moves no model or break that could stay for no more" (seed: u64) {
  Drawn { day: before, candidates, availability } = each_booked_draw(seed)
  var day = copy before
  outcome = plan(edit day, candidates, availability, each_effort())
  (booked, planned) = (before.timetable, day.timetable)
  if booked.shots.is_empty() or outcome.improvement.saved_cents == 0 { return }

  for item in booked.items() {
    stays = booked.slots().filter(slot => go_together(slot.item, item))
    rest = planned.slots().filter(slot => not stays.any(it => it.item == slot.item))
    other = at_these_times(stays + rest, before, availability) else continue
    expect other == planned or calls.cost(other) > calls.cost(planned)
  }
}
