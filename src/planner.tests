// Plans for days that are written out. Those for drawn days are in src/drawn/.
import ./days { all_day, improve_fully, new_day, place_now, summary }
import ./samples { look }
import ./timetable { Window }

// Ada has to leave after an hour, so her second outfit fits only once Bea's have been moved. Her
// rate has risen since she was booked.
test "room is used even if the search stops early, and the saving isn't set against the new fee" {
  var day = new_day(540, 670), availability = all_day(["bea"])
  availability["ada"] = [Window { from: 540, until: 600 }]
  _ = place_now(edit day, [look("a1", "ada"), look("b1", "bea"), look("b2", "bea")], availability)
  looks = [Look { ..look("a2", "ada"), hourly_cents: 9_000 }]
  effort = each(1, exchanges.usual_effort)
  outcome = plan(edit day, looks, availability, effort)
  expect outcome.left_out == [] and calls.cost(day.timetable) == 10_000
  expect outcome.improvement
    == Improvement { exchanges: 1, saved_cents: 1_000, is_settled: effort > 1 }
}

// Once "x" is off, the timer puts Ada's first shot before the gap in her day. The search then
// spends its effort, which is more than a try of each exchange, on getting back to what the day
// costs already.
test "a day that has lost a shot is settled, though the search finds nothing to save" {
  var day = new_day(540, 1_080), availability = all_day(["xena", "bea"])
  availability["ada"] = [Window { from: 540, until: 570 }, Window { from: 580, until: 1_080 }]
  day.book(samples.timetable_of([
    samples.shot(550, "x", "xena"),
    samples.shot(590, "a1", "ada"),
    samples.shot(620, "a2", "ada"),
    samples.shot(640, "b", "bea"),
  ]))
  day.remove("x")
  expect plan(edit day, [], availability, effort: 40).improvement
    == Improvement { exchanges: 0, saved_cents: 0, is_settled: true }
}

// Bea's first two shots fit before the gap in her day, and her third has to follow Ada's.
fn day_with_a_gap() -> (Shoot, Availability) {
  var day = new_day(540, 1_080), availability = Map<Text, List<Window>>()
  availability["ada"] = [Window { from: 540, until: 800 }]
  availability["bea"] = [Window { from: 540, until: 600 }, Window { from: 780, until: 1_080 }]
  day.book(samples.timetable_of([
    samples.shot(550, "b1", "bea"),
    samples.shot(580, "b2", "bea"),
    samples.shot(770, "a", "ada"),
    samples.shot(790, "b3", "bea"),
  ]))
  (day, availability)
}

test "moving a model's shots is one exchange, and the room that it makes is used" {
  (booked, usual) = day_with_a_gap()
  var day = copy booked, availability = copy usual
  availability["cleo"] = [Window { from: 540, until: 570 }]
  outcome = plan(edit day, [look("c", "cleo")], availability)
  expect outcome.left_out == []
  expect outcome.improvement == Improvement { exchanges: 1, saved_cents: 18_000, is_settled: true }
  expect summary(day) == "c@550 a@770 b1@790 b2@820 b3@850"
}

// Ada's shots move to the afternoon, which makes room for Bea's second. New times for the whole day
// would then bring Ada's first back to the morning, and postponing it would count as a saving.
test "a plan that uses the room it has made doesn't undo its saving and count it again" {
  var day = new_day(540, 1_080), availability = Map<Text, List<Window>>()
  availability["ada"] = [
    Window { from: 560, until: 590 },
    Window { from: 620, until: 660 },
    Window { from: 780, until: 870 },
  ]
  availability["bea"] = [Window { from: 560, until: 620 }]
  looks = [look("b1", "bea"), look("a1", "ada"), look("b2", "bea"), look("a2", "ada")]
  var placed = copy day
  expect place_now(edit placed, looks, availability).map(left => left.outfit) == ["b2"]

  expect plan(edit day, looks, availability).improvement
    == Improvement { exchanges: 1, saved_cents: 3_000, is_settled: true }
  expect summary(day) == "b1@570 b2@600 a1@790 a2@820"
}

// Bea is paid until the afternoon, though her last shot could be her first. Only trying each
// exchange from the day's own times finds that.
test "an exchange that the search strays from is made before the day is settled" {
  var day = new_day(540, 1_080), availability = Map<Text, List<Window>>()
  availability["ada"] = [Window { from: 600, until: 730 }]
  availability["bea"] = [Window { from: 560, until: 650 }, Window { from: 750, until: 780 }]
  day.book(samples.timetable_of([
    samples.shot(590, "b1", "bea"),
    samples.shot(620, "b2", "bea", ["COAT"]),
    samples.shot(640, "a1", "ada"),
    samples.shot(670, "a2", "ada"),
    samples.shot(760, "b3", "bea", ["COAT"]),
  ]))
  for tactic in [Tactic.exchange_repeatedly] + usual_checks {
    expect improve_fully(edit day, availability, tactic).cents == 0
  }

  expect plan(edit day, [], availability).improvement
    == Improvement { exchanges: 1, saved_cents: 11_000, is_settled: true }
  expect summary(day) == "b3@570 b1@600 b2@630 a1@650 a2@680"
}

// Bea needs the set from 10:10 to 10:30, and Ada has five minutes of that.
test "a shift goes whichever way moves the booked shots least" {
  (start, shifted) = each((595, "a@590 b@610 c@700"), (625, "b@610 a@630 c@700"))
  var day = new_day(540, 1_080), availability = all_day(["ada", "cleo"])
  availability["bea"] = [Window { from: 600, until: 630 }]
  day.book(samples.timetable_of([samples.shot(start, "a", "ada"), samples.shot(700, "c", "cleo")]))
  expect plan(edit day, [look("b", "bea")], availability).improvement.saved_cents == 0
  expect summary(day) == shifted
}

test "an outfit that the plan has just booked gives way before an older one does" {
  var day = new_day(540, 1_080), availability = all_day(["ada", "cleo"])
  availability["bea"] = [Window { from: 540, until: 570 }]
  day.book(samples.timetable_of([samples.shot(590, "a", "ada")]))
  _ = plan(edit day, [look("c", "cleo"), look("b", "bea")], availability)
  expect summary(day) == "b@550 c@570 a@590"
}

test "a shot that made room keeps just that shift when another model's shots are made cheaper" {
  var day = new_day(540, 1_080), availability = all_day(["ada", "cleo"])
  availability["bea"] = [Window { from: 600, until: 630 }]
  day.book(samples.timetable_of([
    samples.shot(625, "a", "ada"),
    samples.shot(900, "c1", "cleo"),
    samples.shot(1_000, "c2", "cleo"),
  ]))
  availability["cleo"] = [Window { from: 890, until: 1_080 }]
  expect plan(edit day, [look("b", "bea")], availability).improvement.saved_cents == 7_000
  expect summary(day) == "b@610 a@630 c1@900 c2@930"
}
