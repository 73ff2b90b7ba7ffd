import ./samples { Diary, Short, Sketch, look }

fn new_day(from: Int, until: Int) -> Shoot { Shoot(Window { from, until }) }

fn all_day(models: [Str]) -> Availability {
  var availability = Map<Text, List<Window>>()
  for model in models { availability[model] = [Window { from: 0, until: 1_440 }] }
  availability
}

fn summary(day: Shoot) -> Text {
  day.timetable.shots.map(shot => "{shot.look.outfit}@{shot.start}").join(" ")
}

test "one model dresses while another is shot" {
  var day = new_day(540, 630)
  looks = [look("a1", "ada"), look("a2", "ada"), look("b1", "bea"), look("b2", "bea")]
  expect place(edit day, looks, all_day(["ada", "bea"])) == []
  expect summary(day) == "a1@550 b1@570 a2@590 b2@610"
}

test "the first candidates get the room, and the others get a reason" {
  var day = new_day(540, 600)
  looks = [look("a1", "ada"), look("c1", "cloe"), look("a2", "ada"), look("a3", "ada")]
  expect place(edit day, looks, all_day(["ada"])) == [
    LeftOut { outfit: "c1", reason: :model_unavailable },
    LeftOut { outfit: "a3", reason: :no_room },
  ]
  expect summary(day) == "a1@550 a2@580"
}

test "a model who has to leave early goes before those already booked" {
  var day = new_day(540, 1_080), availability = all_day(["ada"])
  availability["bea"] = [Window { from: 480, until: 570 }]
  expect place(edit day, [look("a1", "ada"), look("b1", "bea")], availability) == []
  expect summary(day) == "b1@550 a1@570"
}

test "a model keeps the rate at which they were booked" {
  var day = new_day(540, 1_080)
  _ = place(edit day, [look("a1", "ada")], all_day(["ada"]))
  _ = place(edit day, [Look { ..look("a2", "ada"), hourly_cents: 9_000 }], all_day(["ada"]))
  expect day.timetable.shots.map(shot => shot.look.hourly_cents) == [6_000, 6_000]
}

test "time that is freed before a confirmed arrival isn't used" {
  var day = new_day(540, 1_080)
  availability = all_day(["ada", "bea"])
  _ = place(edit day, [look("a1", "ada"), look("b1", "bea")], availability)
  day.confirm(Moment.epoch())
  day.remove("a1")
  _ = place(edit day, [look("b2", "bea")], availability)
  expect summary(day) == "b1@570 b2@600"
}

test "each candidate is booked within availability, or is left out" (
  sketches: List<Sketch>,
  diaries: [Diary; 3],
) {
  (looks, availability) = (samples.looks_from(sketches), samples.availability_from(diaries))
  var day = new_day(5, 150)
  left_out = place(edit day, looks, availability)
  expect looks.all(it => day.timetable.has(it) != left_out.any(left => left.outfit == it.outfit))
  expect day.timetable.shots.all(
    shot => availability[shot.look.model].any(window => shot.fits(window))
  )
}

test "with time to spare, models stop waiting for each other" {
  var day = new_day(540, 1_080)
  looks = [look("a1", "ada"), look("a2", "ada"), look("b1", "bea"), look("b2", "bea")]
  _ = place(edit day, looks, all_day(["ada", "bea"]))
  expect improve(edit day, all_day(["ada", "bea"]))
    == Improvement { exchanges: 1, saved_cents: 2_000, is_settled: true }
  expect summary(day) == "a2@550 a1@580 b1@600 b2@630"
}

type Step = add(Sketch) | remove(Short) | improve | confirm

test "whatever is done to a day, nobody is called earlier than they were told" (
  steps: List<Step>,
  diaries: [Diary; 3],
) {
  availability = samples.availability_from(diaries)
  var day = new_day(5, 150), told = List<calls.Call>()
  for number, step in steps {
    match step {
      :add(sketch) => _ = place(edit day, [samples.look_from("o{number}", sketch)], availability)
      :remove(outfit) => day.remove("o{outfit}")
      :improve => _ = improve(edit day, availability)
      :confirm => {
        day.confirm(Moment.epoch())
        told += calls.of(day.timetable)
      }
    }

    for shot in day.timetable.shots {
      expect told.all(call => call.model != shot.look.model or call.arrives <= shot.dress_start())
      expect availability[shot.look.model].any(window => shot.fits(window))
    }
  }
}
