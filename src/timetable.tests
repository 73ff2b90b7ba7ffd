import ./samples { pause, shot, timetable_of }

fn is_workable(take shots: List<Shot>, take breaks: List<Break> = []) -> Bool {
  Timetable.of(shots, breaks) is not none
}

expect is_workable([])

test "the set takes one shot at a time, while the next model dresses" {
  expect is_workable([shot(600, "a", "ada"), shot(620, "b", "bea")])
  expect not is_workable([shot(600, "a", "ada"), shot(619, "b", "bea")])
  expect not is_workable([shot(700, "a", "ada"), shot(600, "b", "bea")])
}

test "a model has time to change" {
  expect is_workable([shot(600, "a", "ada"), shot(630, "b", "ada")])
  expect not is_workable([shot(600, "a", "ada"), shot(629, "b", "ada")])
}

test "a shared garment is steamed before anyone dresses in it again" {
  (first, model) = (shot(600, "a", "ada", ["HAT", "COAT"]), each("ada", "bea"))
  expect is_workable([first, shot(645, "b", model, ["COAT"])])
  expect not is_workable([first, shot(644, "b", model, ["COAT"])])

  // A shot in between doesn't hide the clash.
  expect not is_workable([first, shot(620, "c", "cloe"), shot(644, "b", model, ["COAT"])])
}

test "an outfit is shot once, and a model has one rate" {
  expect not is_workable([shot(600, "a", "ada"), shot(700, "a", "bea")])

  var dearer = shot(700, "b", "ada")
  dearer.look.hourly_cents += 1
  expect not is_workable([shot(600, "a", "ada"), dearer])
}

test "removing an outfit moves no other" {
  var day = timetable_of([shot(600, "a", "ada"), shot(620, "b", "bea")])
  day.remove("a")
  expect day.shots == [shot(620, "b", "bea")]
}

test "a day has at most 200 shots" {
  var shots = List.filled_by(201, i => shot(10 + i, "{i}", "{i}"))
  for edit each_shot in shots { each_shot.look.shot_minutes = 1 }
  expect is_workable(shots[..200]) and not is_workable(shots)
}

test "a break stops the set, and may stop dressing" {
  (stops, resumes) = each((Stops.all, 760), (Stops.set, 750))
  lunch = pause(720, "lunch", stops)
  expect is_workable([shot(700, "a", "ada"), shot(resumes, "b", "ada")], [lunch])
  expect not is_workable([shot(701, "a", "ada")], [lunch])
  expect not is_workable([shot(resumes - 1, "b", "ada")], [lunch])
}

test "nobody dresses from before a break until after it" {
  var slow = shot(800, "a", "ada")
  slow.look.dress_minutes = 100
  expect not is_workable([slow], [pause(720, "lunch")])
}

test "breaks follow one another, each is taken once, and a day has at most six" {
  breaks = List.filled_by(7, i => pause(600 + 30 * i, "{i}"))
  expect is_workable([], breaks[..6]) and not is_workable([], breaks)
  expect not is_workable([], [pause(600, "tea", :set), pause(629, "lunch", :set)])
  expect not is_workable([], [pause(700, "tea"), pause(600, "lunch")])
  expect not is_workable([], [pause(600, "tea"), pause(700, "tea")])
}

test "other garments don't make a reordering, and don't hide one" {
  (b, lunch) = (shot(700, "b", "bea"), pause(630, "lunch"))
  day = timetable_of([shot(600, "a", "ada", ["COAT"]), b], [lunch])
  in_hat = shot(600, "a", "ada", ["HAT"])
  expect not timetable_of([in_hat, b], [lunch]).is_reordering_of(day)
  expect timetable_of([b, Shot { ..in_hat, start: 800 }], [lunch]).is_reordering_of(day)
  expect timetable_of([in_hat, b], [pause(720, "lunch")]).is_reordering_of(day)
}
