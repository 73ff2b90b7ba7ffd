import ./samples { shot, timetable_of }

fn is_workable(take shots: List<Shot>) -> Bool { Timetable.of(shots) is not none }

expect is_workable([])

test "the set takes one shot at a time, while the next model dresses" {
  expect is_workable([shot(600, "a", "ada"), shot(620, "b", "bea")])
  expect not is_workable([shot(600, "a", "ada"), shot(619, "b", "bea")])
  expect not is_workable([shot(700, "a", "ada"), shot(600, "b", "bea")])
}

test "a model has time to change" {
  expect is_workable([shot(600, "a", "ada"), shot(630, "b", "ada")])
  expect not is_workable([shot(600, "a", "ada"), shot(629, "b", "ada")])
}

test "a shared garment is steamed before anyone dresses in it again" {
  (first, model) = (shot(600, "a", "ada", ["HAT", "COAT"]), each("ada", "bea"))
  expect is_workable([first, shot(645, "b", model, ["COAT"])])
  expect not is_workable([first, shot(644, "b", model, ["COAT"])])

  // A shot in between doesn't hide the clash.
  expect not is_workable([first, shot(620, "c", "cloe"), shot(644, "b", model, ["COAT"])])
}

test "an outfit is shot once, and a model has one rate" {
  expect not is_workable([shot(600, "a", "ada"), shot(700, "a", "bea")])

  var dearer = shot(700, "b", "ada")
  dearer.look.hourly_cents += 1
  expect not is_workable([shot(600, "a", "ada"), dearer])
}

test "removing an outfit moves no other" {
  var day = timetable_of([shot(600, "a", "ada"), shot(620, "b", "bea")])
  day.remove("a")
  expect day.shots == [shot(620, "b", "bea")]
}

test "a day has at most 200 shots" {
  var shots = List.filled_by(201, i => shot(10 + i, "{i}", "{i}"))
  for edit each_shot in shots { each_shot.look.shot_minutes = 1 }
  expect is_workable(shots[..200]) and not is_workable(shots)
}
