import ./samples { BreakSketch, Diary, Sketch, look }

fn starts(looks: [Look], windows: [(Str, Int, Int)]) -> List<Int>? {
  item_starts(samples.items_of(looks), windows)
}

fn item_starts(take items: List<Item>, windows: [(Str, Int, Int)]) -> List<Int>? {
  var availability = Map<Text, List<Window>>()
  for (model, from, until) in windows {
    availability.get_or_insert(model, []).push(Window { from, until })
  }

  order = in_order(items.size)
  Timer(items, availability).time(order)?.starts
}

test "a shared garment is steamed and put on before its next shot" {
  looks = [look("a", "ada", ["COAT"]), look("b", "bea", ["COAT"])]
  expect starts(looks, [("ada", 540, 900), ("bea", 540, 900)]) == [550, 595]
  expect starts(looks, [("ada", 540, 900), ("bea", 540, 614)]) is none
}

test "a model isn't called early just to wait for another" {
  looks = [look("a", "ada"), look("b", "bea"), look("c", "ada")]
  expect starts(looks, [("ada", 540, 900), ("bea", 720, 900)]) == [710, 730, 750]
}

test "a model doesn't dress during a gap in her availability" {
  looks = [look("a", "ada"), look("b", "ada")]
  expect starts(looks, [("ada", 540, 590), ("ada", 660, 700)]) == [570, 670]
}

expect starts([look("a", "ada")], []) is none

test "a break is taken late if that spares a model a wait, but ends before anyone has to dress" {
  var slow = look("c", "ada")
  slow.dress_minutes = 50
  (stops, lunch) = each((timetable.Stops.all, 710), (timetable.Stops.set, 740))
  items: List<Item> = [
    :look(look("a", "ada")),
    :pause(samples.terms("lunch", stops)),
    :look(look("b", "bea")),
    :look(slow),
  ]
  windows = [("ada", 540, 900), ("bea", 760, 900)]
  expect item_starts(items, windows) == [lunch - 20, lunch, 770, 790]
}

// Returns the day with the item at its end, if that can be worked.
fn followed_by(day: Timetable, item: Item, start: Int, availability: Availability) -> Timetable? {
  if day.slots().any(slot => slot.start >= start) { return none }

  match item {
    :look(next) => {
      shot = Shot { look: next, start }
      if not availability[next.model].any(window => shot.fits(window)) { return none }
      Timetable.of(day.shots + [shot], day.breaks)
    }
    :pause(terms) => {
      if start < terms.range.from or start + terms.minutes > terms.range.until { return none }
      Timetable.of(day.shots, day.breaks + [Break { terms, start }])
    }
  }
}

// Tries each minute in turn, and takes the first at which the item can be worked.
fn slow_earliest(items: [Item], availability: Availability) -> Timetable? {
  var day = Timetable.empty()
  for next in items {
    start = try List
      .filled_by(200, i => i)
      .find_where(minute => { followed_by(day, next, minute, availability) is not none })

    day = try followed_by(day, next, start, availability)
  }

  day
}

test "an order is timed whenever it can be, and costs no more than at its earliest" (
  sketches: List<Sketch>,
  breaks: [BreakSketch?; 3],
  diaries: [Diary; 3],
) {
  items = samples.items_from(sketches, breaks[..each(0, 3)])
  availability = samples.availability_from(diaries)
  (timer, order) = (Timer(items, availability), in_order(items.size))
  earliest = slow_earliest(items, availability) else {
    expect timer.time(order) is none
    return
  }

  timing = try timer.time(order)
  day = timer.timetable(order, timing.starts)
  expect day.shots.all(shot => availability[shot.look.model].any(window => shot.fits(window)))
  expect timing.cost == calls.cost(day) and timing.cost <= calls.cost(earliest)
  expect timing.end == (earliest.shots.last()?.end() else 0)
}

test "the openings for an item are just the positions at which it can be timed" (
  sketches: List<Sketch>,
  breaks: [BreakSketch?; 3],
  diaries: [Diary; 3],
) {
  items = samples.items_from(sketches, breaks[..each(0, 3)])
  timer = Timer(items, samples.availability_from(diaries))
  var order = List<Size>()
  for extra in 0..items.size {
    workable = in_order(order.size + 1)
      .filter(at => timer.time(order[..at] + [extra] + order[at..]) is not none)
    expect timer.openings(order, extra) == workable
    if not workable.is_empty() { order.insert(workable[extra % workable.size], extra) }
  }
}

test "two models who have changed places go back together, and one who'd cost more doesn't" {
  looks = [look("a", "ada"), look("b", "bea"), look("c1", "cleo"), look("c2", "cleo")]
  free: List<Window> = [Window { from: 540, until: 1_080 }]
  timer = Timer(samples.items_of(looks), Map.of(looks, it => (it.model, free)))
  expect timer.put_back([570, 550, 700, 730], [550, 570, 700, 900]) == [550, 570, 700, 730]
}
