import ./days { all_day, new_day, place_now, summary }
import ./samples { Diary, Sketch, look }
import ./timetable { Window }

test "one model dresses while another is shot" {
  var day = new_day(540, 630)
  looks = [look("a1", "ada"), look("a2", "ada"), look("b1", "bea"), look("b2", "bea")]
  expect place_now(edit day, looks, all_day(["ada", "bea"])) == []
  expect summary(day) == "a1@550 b1@570 a2@590 b2@610"
}

test "the first candidates get the room, and the others get a reason" {
  var day = new_day(540, 600)
  looks = [look("a1", "ada"), look("c1", "cloe"), look("a2", "ada"), look("a3", "ada")]
  expect place_now(edit day, looks, all_day(["ada"])) == [
    LeftOut { outfit: "c1", reason: :model_unavailable },
    LeftOut { outfit: "a3", reason: :no_room },
  ]
  expect summary(day) == "a1@550 a2@580"
}

test "an outfit gets its room, however many were refused before it" {
  var day = new_day(540, 590)
  refused = each(1, batch_size, batch_size + 1, batch_size + 2)
  looks = List.filled_by(1 + refused, i => look("a{i}", "ada")) + [look("b", "bea")]
  expect place_now(edit day, looks, all_day(["ada", "bea"])).size == refused
  expect summary(day) == "a0@550 b@570"
}

test "a model who has to leave early goes before those already booked" {
  var day = new_day(540, 1_080), availability = all_day(["ada"])
  availability["bea"] = [Window { from: 480, until: 570 }]
  expect place_now(edit day, [look("a1", "ada"), look("b1", "bea")], availability) == []
  expect summary(day) == "b1@550 a1@570"
}

test "a model keeps the rate at which they were booked" {
  var day = new_day(540, 1_080)
  _ = place_now(edit day, [look("a1", "ada")], all_day(["ada"]))
  _ = place_now(edit day, [Look { ..look("a2", "ada"), hourly_cents: 9_000 }], all_day(["ada"]))
  expect day.timetable.shots.map(shot => shot.look.hourly_cents) == [6_000, 6_000]
}

test "time that is freed before a confirmed arrival isn't used" {
  var day = new_day(540, 1_080)
  availability = all_day(["ada", "bea"])
  _ = place_now(edit day, [look("a1", "ada"), look("b1", "bea")], availability)
  day.confirm(Moment.epoch(), shoot.Names {})
  day.remove("a1")
  _ = place_now(edit day, [look("b2", "bea")], availability)
  expect summary(day) == "b1@570 b2@600"
}

test "each candidate is booked within availability, or is left out" (
  sketches: List<Sketch>,
  diaries: [Diary; 3],
) {
  (looks, availability) = (samples.looks_from(sketches), samples.availability_from(diaries))
  var day = new_day(5, 150)
  left_out = place_now(edit day, looks, availability)
  expect looks.all(it => day.timetable.has(it) != left_out.any(left => left.outfit == it.outfit))
  expect day.timetable.shots.all(
    shot => availability[shot.look.model].any(window => shot.fits(window))
  )
}
