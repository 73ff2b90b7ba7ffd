import ./samples { Diary, Sketch, look }

fn starts(take looks: List<Look>, windows: [(Str, Int, Int)]) -> List<Int>? {
  var availability = Map<Text, List<Window>>()
  for (model, from, until) in windows {
    availability.get_or_insert(model, []).push(Window { from, until })
  }

  order = List.filled_by(looks.size, i => Size(i))
  Timer(looks, availability).time(order)?.starts
}

test "a shared garment is steamed and put on before its next shot" {
  looks = [look("a", "ada", ["COAT"]), look("b", "bea", ["COAT"])]
  expect starts(looks, [("ada", 540, 900), ("bea", 540, 900)]) == [550, 595]
  expect starts(looks, [("ada", 540, 900), ("bea", 540, 614)]) is none
}

test "a model isn't called early just to wait for another" {
  looks = [look("a", "ada"), look("b", "bea"), look("c", "ada")]
  expect starts(looks, [("ada", 540, 900), ("bea", 720, 900)]) == [710, 730, 750]
}

test "nobody dresses during a break" {
  looks = [look("a", "ada"), look("b", "ada")]
  expect starts(looks, [("ada", 540, 590), ("ada", 660, 700)]) == [570, 670]
}

expect starts([look("a", "ada")], []) is none

// Tries each minute in turn, and takes the first at which the shot can be worked.
fn slow_earliest(looks: [Look], availability: Availability) -> Timetable? {
  var day = Timetable.empty()
  for next in looks {
    start = try List.filled_by(200, i => i).find_where(minute => {
      shot = Shot { look: next, start: minute }
      availability[next.model].any(window => shot.fits(window))
        and Timetable.of(day.shots + [shot]) is not none
    })

    day = try Timetable.of(day.shots + [Shot { look: next, start }])
  }

  day
}

test "an order is timed whenever it can be, and costs no more than at its earliest" (
  sketches: List<Sketch>,
  diaries: [Diary; 3],
) {
  (looks, availability) = (samples.looks_from(sketches), samples.availability_from(diaries))
  (timer, order) = (Timer(looks, availability), List.filled_by(looks.size, i => Size(i)))
  earliest = slow_earliest(looks, availability) else {
    expect timer.time(order) is none
    return
  }

  timing = try timer.time(order)
  day = timer.timetable(order, timing)
  expect day.shots.all(shot => availability[shot.look.model].any(window => shot.fits(window)))
  expect timing.cost == calls.cost(day) and timing.cost <= calls.cost(earliest)
  expect timing.end == (earliest.shots.last()?.end() else 0)
}

test "the openings for a look are just the positions at which it can be timed" (
  sketches: List<Sketch>,
  diaries: [Diary; 3],
) {
  timer = Timer(samples.looks_from(sketches), samples.availability_from(diaries))
  var order = List<Size>()
  for extra in 0..sketches.size {
    workable = List
      .filled_by(order.size + 1, i => Size(i))
      .filter(at => timer.time(order[..at] + [extra] + order[at..]) is not none)
    expect timer.openings(order, extra) == workable
    if not workable.is_empty() { order.insert(workable[extra % workable.size], extra) }
  }
}
