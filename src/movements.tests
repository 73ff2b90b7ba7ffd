import ./planner
import ./samples { Diary, Sketch, shot, timetable_of }
import ./shoot { Shoot }

test "a shared garment goes by way of the steamer" {
  day = timetable_of([shot(600, "a", "ada", ["COAT", "HAT"]), shot(645, "b", "bea", ["COAT"])])
  expect of(day).map(it => "{it.at} {it.garment} to {it.to.name} ({it.model})") == [
    "590 COAT to model (ada)",
    "590 HAT to model (ada)",
    "620 COAT to steamer (ada)",
    "620 HAT to rail (ada)",
    "635 COAT to rail (ada)",
    "635 COAT to model (bea)",
    "665 COAT to rail (bea)",
  ]
}

test "a dresser who follows the list finds each garment where it says" (
  sketches: List<Sketch>,
  diaries: [Diary; 3],
) {
  var day = Shoot(timetable.Window { from: 0, until: 170 })
  _ = planner.plan(edit day, samples.looks_from(sketches), samples.availability_from(diaries))

  movements = of(day.timetable)
  var places = Map<Text, Place>()
  for movement in movements {
    expect movement.from == (places.get(movement.garment) else :rail)
    places[movement.garment] = movement.to
  }

  expect places.all((_, place) => place is :rail) and movements.map(it => it.at).is_sorted()
  expect movements.count(it => it.to is :model)
    == day.timetable.shots.sum(it => it.look.pieces.size)
}
