// Who gets room on a drawn day, and who is refused.
import random
import /src/break_placing { add_break }
import /src/calls
import /src/placing { LeftOut }
import /src/planner { plan }
import /src/shoot
import /src/timetable { Look, Slot }
import ./draws {
  Drawn, draw_crowded, draw_terms, each_draw, each_effort, unbooked, with_each_breaks,
}
import ./slow_model { can_be_worked, costs_with, first_free_time }

test "an outfit is left out only if it fits nowhere in the day that's given" (seed: u64) {
  Drawn { day: before, candidates, availability } = with_each_breaks(draw_crowded(seed), seed)
  var day = copy before
  outcome = plan(edit day, candidates, availability, each_effort())
  (booked, others) = (day.timetable.items(), unbooked(day, candidates))
  expect outcome.left_out == others.map(it => LeftOut {
    outfit: it.outfit,
    reason: if can_be_worked([:look(it)], day, availability) {
      :no_room
    } else {
      :model_unavailable
    },
  })

  expect can_be_worked(booked, day, availability)
  for other in others {
    expect costs_with(:look(other), booked, day, availability) == []
  }
}

test "an outfit never loses its room to one just like it that comes later" (seed: u64) {
  Drawn { day: before, candidates, availability } = with_each_breaks(draw_crowded(seed), seed)
  var day = copy before
  _ = plan(edit day, candidates, availability, each_effort())
  for at, later in candidates {
    if not day.timetable.has(later) { continue }
    expect unbooked(day, candidates[..at]).all(it => Look { ..it, outfit: later.outfit } != later)
  }
}

test "a break takes the first free time, or else the cheapest place, or has none" (seed: u64) {
  Drawn { day: drawn, candidates, availability } = each_draw(seed)
  var day = copy drawn, rng = random.new(seed)
  _ = plan(edit day, candidates, availability)
  if each(true, false) { day.confirm(Moment.epoch(), shoot.Names {}) }

  for number in day.timetable.breaks.size..timetable.max_breaks {
    (terms, before) = (draw_terms(edit rng, "new{number}", day.hours), day.timetable)
    costs = costs_with(:pause(terms), before.items(), day, availability)
    if not add_break(edit day, terms, availability) {
      expect costs == [] and day.timetable == before
      continue
    }

    after = day.timetable
    expect after.items().filter(it => it != :pause(terms)) == before.items()
    expect after.shots.all(shot => availability[shot.look.model].any(window => shot.fits(window)))
    if first_free_time(terms, before) is some(start) {
      expect after.slots().filter(it => it != Slot { item: :pause(terms), start }) == before.slots()
    } else {
      expect calls.cost(after) <= try costs.min()
    }
  }
}
