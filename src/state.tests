// These tests break each rule in `State.rules` on purpose. The routes never do, so nothing else
// would notice if a rule were weakened or removed.
import ./access { Role }
import ./samples

const coat = Garment { name: "Coat", steam_minutes: 15 }
const ada = Model { name: "Ada", agent: "aldo", hourly_cents: 6_000 }
const day = Date { year: 2027, month: 3, day: 8 }
const longer = Window { from: 480, until: 1_200 }
const hours = Window { from: 540, until: 1_080 }

const winter = Outfit {
  name: "Winter",
  model: "ada",
  garments: ["COAT"],
  launch: Date { year: 2027, month: 3, day: 10 },
  dress_minutes: 10,
  shot_minutes: 20,
  requested_by: "marta",
}

fn confirmed_at(start: Int) -> Shoot {
  var confirmed = Shoot(hours)
  confirmed.book(samples.timetable_of([samples.shot(start, "winter", "ada", ["COAT"])]))
  confirmed.confirm(Moment.epoch(), shoot.Names {})
  confirmed
}

// Ada is free all day, and has been told to come at 09:50 for the winter outfit.
fn sample_state() -> State {
  var state = State {}
  state.garments.put("COAT", coat)
  state.models.put("ada", ada)
  for id in ["winter", "spare"] { state.outfits.put(id, winter) }
  state.availability.put(("ada", day), [hours])
  state.shoots.put(day, confirmed_at(600))
  state
}

// Returns the rule that stops this edit of the sample, or "" if it's allowed.
fn broken_rule(user_id: Str, role: Role, make_edit: fn(edit State)) -> Text {
  broken_rule_from(sample_state(), user_id, role, make_edit)
}

fn broken_rule_from(before: State, user_id: Str, role: Role, make_edit: fn(edit State)) -> Text {
  broken_rule_at(Moment.epoch(), before, user_id, role, make_edit)
}

fn broken_rule_at(
  now: Moment,
  before: State,
  user_id: Str,
  role: Role,
  make_edit: fn(edit State),
) -> Text {
  var after = copy before, tx = saved_state.fake_tx(user_id, now, Int(role))
  make_edit(edit after)
  saved_state.run_rules(before, after, edit tx)
  if tx.broken_rule is some(broken) { "{broken.text()}" } else { "" }
}

test "only the house edits garments, and none is removed" {
  rule = "only the house edits garments, and none is removed"
  expect broken_rule("marta", :merchandiser, state => state.garments.put("HAT", coat)) == ""
  expect broken_rule("aldo", :agent, state => state.garments.put("HAT", coat)) == rule
  expect broken_rule("paola", :producer, state => state.garments.remove("COAT")) == rule
}

test "only a producer edits models, and none is removed" {
  (rule, dearer) =
    ("only a producer edits models, and none is removed", Model { ..ada, hourly_cents: 9_000 })
  expect broken_rule("paola", :producer, state => state.models.put("ada", dearer)) == ""
  expect broken_rule("aldo", :agent, state => state.models.put("ada", dearer)) == rule
  expect broken_rule("paola", :producer, state => state.models.remove("ada")) == rule
}

test "there are at most 100,000 garments, and as many models" {
  (count, is_garments) = (each(100_000, 100_001), each(true, false))
  rule = broken_rule(
    "paola",
    :producer,
    state => for i in 1..count {
      if is_garments { state.garments.put("{i}", coat) } else { state.models.put("{i}", ada) }
    },
  )
  expect rule == if count == 100_000 { "" } else { "The service has no room for more of these." }
}

test "only their agent or a producer says when a model is free" {
  rule = "only their agent or a producer says when a model is free"
  expect broken_rule("aldo", :agent, state => state.availability.put(("ada", day), [longer])) == ""
  expect broken_rule("rita", :agent, state => state.availability.put(("ada", day), [longer]))
    == rule
}

test "a model's windows are in order" {
  rule = "a model's windows are in order"
  (other, expected) = each(
    (Window { from: 1_081, until: 1_200 }, ""),
    (Window { from: 1_080, until: 1_200 }, rule),
    (Window { from: 0, until: 60 }, rule),
  )
  expect broken_rule("aldo", :agent, state => state.availability.put(("ada", day), [hours, other]))
    == expected
}

test "a model has availability on at most 10,000 days" {
  count = each(10_000, 10_001)
  rule = broken_rule(
    "aldo",
    :agent,
    state => for i in 0..count {
      state.availability.put(("ada", day.plus_days(i) else panic("that's a date")), [hours])
    },
  )
  expect rule == if count == 10_000 { "" } else { "The service has no room for more of these." }
}

test "an outfit names what exists, and its requester or a producer restyles or withdraws it" {
  rule = "an outfit names what exists, and its requester or a producer restyles or withdraws it"
  expect broken_rule("marta", :merchandiser, state => state.outfits.put("new", winter)) == ""
  expect broken_rule("marta", :merchandiser, state => state.outfits.remove("spare")) == ""
  expect broken_rule("mia", :merchandiser, state => state.outfits.remove("spare")) == rule

  (id, outfit) = each(
    ("new", Outfit { ..winter, model: "bea" }),
    ("new", Outfit { ..winter, garments: ["HAT"] }),
    ("winter", Outfit { ..winter, dress_minutes: 30 }),
  )
  expect broken_rule("marta", :merchandiser, state => state.outfits.put(id, outfit)) == rule
}

test "only an outfit's garments change, and only for its requester or a producer" {
  rule = "an outfit names what exists, and its requester or a producer restyles or withdraws it"
  in_hat = Outfit { ..winter, garments: ["HAT"] }
  (user_id, role, outfit, expected) = each(
    ("marta", Role.merchandiser, in_hat, ""),
    ("paola", Role.producer, in_hat, ""),
    ("mia", Role.merchandiser, in_hat, rule),
    ("mia", Role.merchandiser, Outfit { ..in_hat, requested_by: "mia" }, rule),
    ("paola", Role.producer, Outfit { ..in_hat, name: "Spring" }, rule),
    ("paola", Role.producer, Outfit { ..winter, garments: ["CAPE"] }, rule),
  )

  var before = sample_state()
  before.garments.put("HAT", coat)
  expect broken_rule_from(before, user_id, role, state => state.outfits.put("spare", outfit))
    == expected
}

test "a booked outfit's shot has its garments" {
  expect broken_rule("marta", :merchandiser, state => {
    state.garments.put("HAT", coat)
    state.outfits.put("winter", Outfit { ..winter, garments: ["HAT"] })
  }) == "a booked outfit's shot has its garments"
}

test "at most 10,000 outfits are waiting to launch" {
  count = each(10_000, 10_001)
  rule = broken_rule(
    "marta",
    :merchandiser,
    state => for i in 2..count { state.outfits.put("{i}", winter) },
  )
  expect rule == if count == 10_000 { "" } else { "The service has no room for more of these." }
}

test "a confirmed arrival is never made earlier" {
  rule = "a confirmed arrival is never made earlier"
  expect broken_rule("paola", :producer, state => state.shoots.put(day, confirmed_at(601))) == ""
  expect broken_rule("paola", :producer, state => state.shoots.put(day, confirmed_at(599))) == rule
  expect broken_rule("paola", :producer, state => state.shoots.put(day, Shoot(hours))) == rule
  expect broken_rule("paola", :producer, state => state.shoots.remove(day)) == rule
}

fn draft(take shots: List<timetable.Shot>) -> Shoot {
  var planned = Shoot(longer)
  planned.book(samples.timetable_of(shots))
  planned
}

fn ada_in(first: Str, second: Str, second_start: Int) -> Shoot {
  draft([
    samples.shot(600, first, "ada", ["COAT"]),
    samples.shot(second_start, second, "ada", ["COAT"]),
  ])
}

test "a reordering lowers the cost" {
  rule = "a reordering lowers the cost"
  (planned, expected) = each(
    (ada_in("spare", "winter", 699), ""),
    (ada_in("spare", "winter", 700), rule),
    (ada_in("spare", "winter", 701), rule),
    (ada_in("winter", "spare", 700), ""),
  )

  var before = sample_state()
  before.shoots.put(day, ada_in("winter", "spare", 700))
  expect broken_rule_from(before, "paola", :producer, state => state.shoots.put(day, planned))
    == expected
}

fn with_lunch_at(start: Int, take planned: Shoot) -> Shoot {
  var fuller = planned
  lunch = samples.pause(start, "lunch")
  fuller.add_break(lunch.terms, samples.timetable_of(fuller.timetable.shots, [lunch]))
  fuller
}

test "giving a break another place is a reordering" {
  (lunch, second_start, expected) =
    each((640, 700, ""), (720, 699, ""), (720, 700, "a reordering lowers the cost"))
  planned = with_lunch_at(lunch, ada_in("winter", "spare", second_start))

  var before = sample_state()
  before.shoots.put(day, with_lunch_at(630, ada_in("winter", "spare", 700)))
  expect broken_rule_from(before, "paola", :producer, state => state.shoots.put(day, planned))
    == expected
}

test "a shot is booked ahead, before its launch, while its model is free" {
  rule = "a shot is booked ahead, before its launch, while its model is free"
  (tuesday, past) = (Date { ..day, day: 9 }, Date { ..day, year: 1969 })
  (date, shot, expected) = each(
    (tuesday, samples.shot(550, "spare", "ada", ["COAT"]), ""),
    (tuesday, samples.shot(549, "spare", "ada", ["COAT"]), rule),
    (tuesday, samples.shot(550, "spare", "ada", []), rule),
    (tuesday, samples.shot(550, "unknown", "ada", ["COAT"]), rule),
    (winter.launch, samples.shot(550, "spare", "ada", ["COAT"]), rule),
    (past, samples.shot(550, "spare", "ada", ["COAT"]), rule),
  )
  expect expected == broken_rule("paola", :producer, state => {
    state.availability.put(("ada", date), [hours])
    state.shoots.put(date, draft([shot]))
  })
}

test "a model is booked at their rate, and keeps it" {
  rule = "a model is booked at their rate, and keeps it"
  tuesday = Date { ..day, day: 9 }
  (date, rate, expected) =
    each((day, 6_000, ""), (day, 9_000, rule), (tuesday, 9_000, ""), (tuesday, 6_000, rule))

  var before = sample_state(), shot = samples.shot(600, "spare", "ada", ["COAT"])
  before.shoots.put(day, draft([samples.shot(600, "winter", "ada", ["COAT"])]))
  before.models.put("ada", Model { ..ada, hourly_cents: 9_000 })
  before.availability.put(("ada", tuesday), [hours])
  shot.look.hourly_cents = rate
  expect broken_rule_from(before, "paola", :producer, state => state.shoots.put(date, draft([
    shot,
  ]))) == expected
}

test "what a booking rests on can't be changed under it" {
  expect broken_rule("aldo", :agent, state => state.availability.remove(("ada", day)))
    == "a booked model stays free"
  expect broken_rule("paola", :producer, state => state.outfits.remove("winter"))
    == "a booked outfit isn't withdrawn"
  expect broken_rule("paola", :producer, state => state.garments.put("COAT", Garment {
    ..coat,
    steam_minutes: 16,
  })) == "a booked garment keeps its steaming time"
}

// A shoot with two outfits, which each have some of the garments G0 to G2.
data DrawnShoot { opens: samples.Few, outfits: [[Bool; 3]; 2] }

fn shoot_from(name: Str, drawn: DrawnShoot) -> Shoot {
  var planned = Shoot(Window { from: 599 + drawn.opens, until: 1_080 })
  planned.book(samples.timetable_of(List.filled_by(2, at => {
    sketch = samples.Sketch { model: 0, dress: 0, extra: 0, garments: drawn.outfits[at] }
    timetable.Shot { look: samples.look_from("{name}-{at}", sketch), start: 660 + 60 * at }
  })))

  planned
}

// It's 10:00 in Italy. The shoots are yesterday, today, tomorrow and a year on, and open at 09:59,
// 10:00 or 10:01.
test "a steaming time is fixed just while a day that hasn't begun needs the garment" (
  shoots: [DrawnShoot?; 4],
) {
  now = time.parse("2027-03-08T09:00:00Z") else panic("that's a time")
  garment = each(0..3)
  var before = State {}, is_needed = false
  before.garments.put("G{garment}", coat)
  for at, days_ahead in [-1, 0, 1, 365] {
    drawn = shoots[at] else continue
    before.shoots.put(
      day.plus_days(days_ahead) else panic("that's a date"),
      shoot_from("{at}", drawn),
    )
    is_to_come = days_ahead > 0 or (days_ahead == 0 and drawn.opens == 2)
    if is_to_come and drawn.outfits.any(worn => worn[garment]) { is_needed = true }
  }

  changed = Garment { ..coat, steam_minutes: each(14, 16) }
  rule = broken_rule_at(
    now,
    before,
    "paola",
    :producer,
    state => state.garments.put("G{garment}", changed),
  )
  expect rule == if is_needed { "a booked garment keeps its steaming time" } else { "" }
}
