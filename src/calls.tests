import ./samples { shot, timetable_of }

test "a model comes in time to dress, and is paid for waiting between shots" {
  day = timetable_of([shot(600, "a", "ada"), shot(620, "b", "bea"), shot(700, "c", "ada")])
  expect of(day) == [
    Call { model: "ada", arrives: 590, starts: 600, ends: 720, fee_cents: 12_000 },
    Call { model: "bea", arrives: 610, starts: 620, ends: 640, fee_cents: 2_000 },
  ]
  expect cost(day) == 14_000
}

expect cost(Timetable.empty()) == 0

test "each fee is rounded by itself, and a half goes to the model" {
  expect fee(29, 1) == 0 and fee(30, 1) == 1 and fee(10_000, 20) == 3_333

  var shots = [shot(600, "a", "ada"), shot(620, "b", "bea")]
  for edit each_shot in shots { each_shot.look.hourly_cents = 10_000 }
  expect cost(timetable_of(shots)) == 6_666
}
