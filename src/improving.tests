import ./days { all_day, improve_fully, new_day, place_now, summary }
import ./samples { look }
import ./timetable { Window }

test "with time to spare, models stop waiting for each other" {
  var day = new_day(540, 1_080)
  looks = [look("a1", "ada"), look("a2", "ada"), look("b1", "bea"), look("b2", "bea")]
  _ = place_now(edit day, looks, all_day(["ada", "bea"]))
  expect improve_fully(edit day, all_day(["ada", "bea"]))
    == Saving { exchanges: 1, cents: 2_000, is_exhausted: true }
  expect summary(day) == "a2@550 a1@580 b1@600 b2@630"
}

test "a model's shots aren't moved to before her confirmed arrival" {
  var day = new_day(540, 1_080), availability = Map<Text, List<Window>>()
  availability["ada"] = [Window { from: 540, until: 660 }, Window { from: 780, until: 810 }]
  day.book(samples.timetable_of([samples.shot(640, "a1", "ada"), samples.shot(790, "a2", "ada")]))
  is_confirmed = each(true, false)
  if is_confirmed { day.confirm(Moment.epoch(), shoot.Names {}) }
  _ = improve_fully(edit day, availability, :move_models)
  expect summary(day) == if is_confirmed { "a1@640 a2@790" } else { "a1@550 a2@580" }
}
