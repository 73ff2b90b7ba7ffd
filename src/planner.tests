import random
import ./break_placing { add_break }
import ./days { all_day, improve_fully, new_day, place_now, summary }
import ./samples { Diary, Short, Sketch, look }
import ./timetable { Break, BreakTerms, Item, Piece, Shot, Slot, Timetable, Window }

// Ada has to leave after an hour, so her second outfit fits only once Bea's have been moved. Her
// rate has risen since she was booked.
test "room is used even if the search stops early, and the saving isn't set against the new fee" {
  var day = new_day(540, 670), availability = all_day(["bea"])
  availability["ada"] = [Window { from: 540, until: 600 }]
  _ = place_now(edit day, [look("a1", "ada"), look("b1", "bea"), look("b2", "bea")], availability)
  looks = [Look { ..look("a2", "ada"), hourly_cents: 9_000 }]
  effort = each(1, exchanges.usual_effort)
  outcome = plan(edit day, looks, availability, effort)
  expect outcome.left_out == [] and calls.cost(day.timetable) == 10_000
  expect outcome.improvement
    == Improvement { exchanges: 1, saved_cents: 1_000, is_settled: effort > 1 }
}

// Once "x" is off, the timer puts Ada's first shot before her break. The search then spends its
// effort, which is more than a try of each exchange, on getting back to what the day costs already.
test "a day that has lost a shot is settled, though the search finds nothing to save" {
  var day = new_day(540, 1_080), availability = all_day(["xena", "bea"])
  availability["ada"] = [Window { from: 540, until: 570 }, Window { from: 580, until: 1_080 }]
  day.book(samples.timetable_of([
    samples.shot(550, "x", "xena"),
    samples.shot(590, "a1", "ada"),
    samples.shot(620, "a2", "ada"),
    samples.shot(640, "b", "bea"),
  ]))
  day.remove("x")
  expect plan(edit day, [], availability, effort: 40).improvement
    == Improvement { exchanges: 0, saved_cents: 0, is_settled: true }
}

// Bea's first two shots fit before her break, and her third has to follow Ada's.
fn day_with_a_break() -> (Shoot, Availability) {
  var day = new_day(540, 1_080), availability = Map<Text, List<Window>>()
  availability["ada"] = [Window { from: 540, until: 800 }]
  availability["bea"] = [Window { from: 540, until: 600 }, Window { from: 780, until: 1_080 }]
  day.book(samples.timetable_of([
    samples.shot(550, "b1", "bea"),
    samples.shot(580, "b2", "bea"),
    samples.shot(770, "a", "ada"),
    samples.shot(790, "b3", "bea"),
  ]))
  (day, availability)
}

test "moving a model's shots is one exchange, and the room that it makes is used" {
  (booked, usual) = day_with_a_break()
  var day = copy booked, availability = copy usual
  availability["cleo"] = [Window { from: 540, until: 570 }]
  outcome = plan(edit day, [look("c", "cleo")], availability)
  expect outcome.left_out == []
  expect outcome.improvement == Improvement { exchanges: 1, saved_cents: 18_000, is_settled: true }
  expect summary(day) == "c@550 a@770 b1@790 b2@820 b3@850"
}

type Step = add(Sketch) | plan(Sketch) | remove(Short) | improve(Tactic) | confirm

test "whatever is done to a day, nobody is called earlier than they were told" (
  steps: List<Step>,
  diaries: [Diary; 3],
) {
  availability = samples.availability_from(diaries)
  var day = new_day(5, 150), told = List<calls.Call>()
  for number, step in steps {
    match step {
      :add(sketch) =>
        _ = place_now(edit day, [samples.look_from("o{number}", sketch)], availability)
      :plan(sketch) => _ = plan(edit day, [samples.look_from("o{number}", sketch)], availability)
      :remove(outfit) => day.remove("o{outfit}")
      :improve(tactic) => _ = improve_fully(edit day, availability, tactic)
      :confirm => {
        day.confirm(Moment.epoch(), shoot.Names {})
        told += calls.of(day.timetable)
      }
    }

    for shot in day.timetable.shots {
      expect told.all(call => call.model != shot.look.model or call.arrives <= shot.dress_start())
      expect availability[shot.look.model].any(window => shot.fits(window))
    }
  }
}

// Some of a drawn day's outfits are booked already, and it may have been confirmed.
data Drawn { day: Shoot, candidates: List<Look>, availability: Availability }

// Outfits are often alike, and so compete for the same room.
fn draw_look(edit rng: random.Rng, outfit: Str, earlier: [Look]) -> Look {
  if rng.below(4) == 0 and rng.choice(earlier) is some(twin) { return Look { ..twin, outfit } }

  (model, garment) = (rng.below(4), rng.below(8))
  Look {
    outfit,
    model: "m{model}",
    hourly_cents: [10, 9_999, 12_000, 25_000][model],
    dress_minutes: rng.below(16),
    shot_minutes: 5 + rng.below(16),
    pieces: [Piece { code: "G{garment}", steam_minutes: 3 * garment }],
  }
}

// A day with more outfits than time.
fn draw_crowded(seed: u64) -> Drawn {
  var rng = random.new(seed), availability = Map<Text, List<Window>>(), looks = List<Look>()
  for model in 0..4 {
    from = 500 + rng.below(100)
    morning = Window { from, until: from + 10 + rng.below(120) }
    resumes = morning.until + 1 + rng.below(30)
    afternoon = Window { from: resumes, until: resumes + 1 + rng.below(150) }
    availability["m{model}"] = [morning, afternoon]
  }

  for number in 0..24 { looks.push(draw_look(edit rng, "o{number}", looks)) }

  var day = new_day(540, 660 + rng.below(180))
  _ = plan(edit day, looks[..rng.below(6)], availability)
  if rng.below(3) == 0 { day.confirm(Moment.epoch(), shoot.Names {}) }
  if rng.below(3) == 0 { day.remove("o0") }
  Drawn { day, candidates: unbooked(day, looks), availability }
}

fn unbooked(day: Shoot, looks: [Look]) -> List<Look> {
  looks.filter(it => not day.timetable.has(it))
}

// Gives each item the first minute from its own start that the rules allow, without the help of the
// planner's timer.
fn worked(wanted: [Slot], day: Shoot, availability: Availability) -> Timetable? {
  var shots = List<Shot>(), breaks = List<Break>()
  for slot in wanted {
    start = max(slot.start, max(shots.last()?.end() else 0, breaks.last()?.end() else 0))
    next = match slot.item {
      :look(next) => next
      :pause(terms) => {
        if start + terms.minutes > terms.range.until { return none }
        breaks.push(Break { terms, start: max(start, terms.range.from) })
        continue
      }
    }

    var shot = Shot { look: next, start }
    var ready = day.arrivals.get(next.model) else 0
    for earlier in shots {
      if earlier.look.model == next.model { ready = max(ready, earlier.end()) }
      for piece in earlier.look.pieces {
        if next.has_garment(piece.code) { ready = max(ready, earlier.end() + piece.steam_minutes) }
      }
    }

    for pause in breaks {
      if pause.terms.stops is :all { ready = max(ready, pause.end()) }
    }

    windows = availability[next.model]
    while not (ready <= shot.dress_start()
        and shot.fits(day.hours)
        and windows.any(it => shot.fits(it))) {
      if shot.end() >= day.hours.until { return none }
      shot.start += 1
    }

    shots.push(shot)
  }

  samples.timetable_of(shots, breaks)
}

fn at_earliest(items: [Item]) -> List<Slot> { items.map(item => Slot { item, start: 0 }) }

// Whether the day could have these items in this order, at any times.
fn can_be_worked(items: [Item], day: Shoot, availability: Availability) -> Bool {
  worked(at_earliest(items), day, availability) is not none
}

// Returns the cost of each workable place for the item among the others, with all at their
// earliest.
fn costs_with(item: Item, others: [Item], day: Shoot, availability: Availability) -> List<Int> {
  List
    .filled_by(others.size + 1, at => at_earliest(others[..at] + [item] + others[at..]))
    .filter_map(order => worked(order, day, availability).map(calls.cost))
}

// The small efforts cut the search short, at different points.
fn each_effort() -> Int { each(0, 1_000, 10_000, 30_000, exchanges.usual_effort) }

test "an outfit is left out only if it fits nowhere in the day that's given" (seed: u64) {
  Drawn { day: before, candidates, availability } = with_each_breaks(draw_crowded(seed), seed)
  var day = copy before
  outcome = plan(edit day, candidates, availability, each_effort())
  (booked, others) = (day.timetable.items(), unbooked(day, candidates))
  expect outcome.left_out == others.map(it => LeftOut {
    outfit: it.outfit,
    reason: if can_be_worked([:look(it)], day, availability) {
      :no_room
    } else {
      :model_unavailable
    },
  })

  expect can_be_worked(booked, day, availability)
  for other in others {
    expect costs_with(:look(other), booked, day, availability) == []
  }
}

test "no shot of a plan could wait for a later window, and make the day cheaper" (seed: u64) {
  Drawn { day: crowded, candidates, availability } = with_each_breaks(draw_crowded(seed), seed)
  var day = Shoot(crowded.hours)
  for pause in crowded.timetable.breaks { expect add_break(edit day, pause.terms, availability) }
  _ = plan(edit day, candidates[..each(3, 6, 12)], availability, each_effort())
  for at, slot in day.timetable.slots() {
    :look(worn) = slot.item else continue
    for window in availability[worn.model] {
      var held = day.timetable.slots()
      held[at].start = max(slot.start, window.from)
      other = worked(held, day, availability) else continue
      expect calls.cost(other) >= calls.cost(day.timetable)
    }
  }
}

test "an outfit never loses its room to one just like it that comes later" (seed: u64) {
  Drawn { day: before, candidates, availability } = with_each_breaks(draw_crowded(seed), seed)
  var day = copy before
  _ = plan(edit day, candidates, availability, each_effort())
  for at, later in candidates {
    if not day.timetable.has(later) { continue }
    expect unbooked(day, candidates[..at]).all(it => Look { ..it, outfit: later.outfit } != later)
  }
}

test "planning a settled day again changes nothing" (seed: u64) {
  Drawn { day: before, candidates, availability } = each_draw(seed)
  var day = copy before
  effort = each_effort()
  first = plan(edit day, candidates, availability, effort)
  expect first.improvement.is_settled or effort < exchanges.usual_effort
  if not first.improvement.is_settled { return }

  var again = copy day
  second = plan(edit again, unbooked(day, candidates), availability)
  expect again == day and second.left_out == first.left_out
  expect second.improvement == Improvement { exchanges: 0, saved_cents: 0, is_settled: true }
}

test "a plan counts the reorderings that its steps would adopt one at a time" (seed: u64) {
  Drawn { day: before, candidates, availability } = each_draw(seed)
  var day = copy before, stepped = copy before, exchange_count = 0, saved_cents = 0
  outcome = plan(edit day, candidates, availability)
  approach = Approach.of(before.timetable)
  _ = place_now(edit stepped, candidates, availability)
  loop {
    was = copy stepped
    _ = placing.place_more(edit stepped, approach, unbooked(stepped, candidates), availability)
    placed_cost = calls.cost(stepped.timetable)
    exchange_count += improve_fully(
      edit stepped,
      availability,
      :exchange_repeatedly,
      approach,
    ).exchanges
    for tactic in [Tactic.move_models, :exchange_once, :exchange_after_arrivals] {
      if stepped == was {
        exchange_count += improve_fully(edit stepped, availability, tactic, approach).exchanges
      }
    }

    saved_cents += placed_cost - calls.cost(stepped.timetable)
    if stepped == was { break }
  }

  expect day == stepped
  expect outcome.improvement
    == Improvement { exchanges: exchange_count, saved_cents, is_settled: true }
}

// A day with time to spare, in which a model has up to three windows with long breaks between.
fn draw_roomy(seed: u64) -> Drawn {
  var rng = random.new(seed), availability = Map<Text, List<Window>>(), looks = List<Look>()
  for model in 0..4 {
    var windows = List<Window>(), from = 500 + rng.below(120)
    for _ in 0..=rng.below(3) {
      until = from + 20 + rng.below(150)
      windows.push(Window { from, until })
      from = until + 1 + rng.below(120)
    }

    availability["m{model}"] = windows
  }

  for number in 0..4 + rng.below(12) { looks.push(draw_look(edit rng, "o{number}", looks)) }

  var day = new_day(540, 1_080)
  _ = plan(edit day, looks[..rng.below(5)], availability)
  if rng.below(3) == 0 { day.confirm(Moment.epoch(), shoot.Names {}) }
  if rng.below(3) == 0 { day.remove("o0") }
  Drawn { day, candidates: unbooked(day, looks), availability }
}

// Gives the day as it was drawn, and then with up to six breaks.
fn with_each_breaks(take drawn: Drawn, seed: u64) -> Drawn {
  var day = copy drawn.day, rng = random.new(~seed)
  for number in 0..each(0, 1 + rng.below(timetable.max_breaks)) {
    _ = add_break(edit day, draw_terms(edit rng, "p{number}", day.hours), drawn.availability)
  }

  Drawn { ..drawn, day }
}

fn each_draw(seed: u64) -> Drawn {
  with_each_breaks(each(draw_roomy(seed), draw_crowded(seed)), seed)
}

// Tries each model's shots at each place and from each window, without the planner's timer.
fn expect_no_cheaper_move(day: Shoot, availability: Availability) {
  (looks, cost) = (day.timetable.looks(), calls.cost(day.timetable))
  for model, windows in availability {
    others = at_earliest(
      day.timetable.items().filter(it => not (it is :look(worn) and worn.model == model))
    )
    for window in windows {
      own = looks
        .filter(it => it.model == model)
        .map(it => Slot { item: :look(it), start: window.from + it.dress_minutes })
      for at in 0..=others.size {
        other = worked(others[..at] + own + others[at..], day, availability) else continue
        expect calls.cost(other) >= cost
      }
    }
  }
}

test "no settled day gets cheaper by moving one model's shots together" (seed: u64) {
  Drawn { day: before, candidates, availability } = each_draw(seed)
  var day = copy before
  effort = each(10_000, exchanges.usual_effort)
  outcome = plan(edit day, candidates, availability, effort)
  expect outcome.improvement.is_settled or effort < exchanges.usual_effort
  if outcome.improvement.is_settled { expect_no_cheaper_move(day, availability) }
}

test "no settled day gets cheaper by swapping two shots or breaks, or moving up to three" (
  seed: u64,
) {
  Drawn { day: before, candidates, availability } = each_draw(seed)
  var day = copy before
  _ = plan(edit day, candidates, availability)
  expect_no_cheaper_exchange(day, availability)
}

// Here a model's move makes one exchange pay, and a search from the timer's own times misses it.
test "an exchange that pays only after a model's move is made" {
  Drawn { day: before, candidates, availability } = draw_roomy(16_225_224_929_238_495_200)
  var day = copy before
  _ = plan(edit day, candidates, availability)
  expect_no_cheaper_exchange(day, availability)
}

test "no settled day gets cheaper by a swap or a move for which nobody arrives earlier" (
  seed: u64,
) {
  Drawn { day: before, candidates, availability } = each(each_draw(seed), each_booked_draw(seed))
  var day = copy before
  outcome = plan(edit day, candidates, availability, each(0, 10_000, exchanges.usual_effort))
  if not outcome.improvement.is_settled { return }

  day.confirm(Moment.epoch(), shoot.Names {})  // Now nobody can arrive earlier.
  expect_no_cheaper_exchange(day, availability, longest_run: 1)
}

fn expect_no_cheaper_exchange(day: Shoot, availability: Availability, longest_run: Int = 3) {
  wanted = at_earliest(day.timetable.items())
  var orders = List<List<Slot>>()
  for from in 0..wanted.size {
    for to in 0..wanted.size {
      var swapped = copy wanted
      swapped.swap(from, to)
      orders.push(swapped)
      for length in 1..=min(longest_run, wanted.size - max(from, to)) {
        others = wanted[..from] + wanted[from + length..]
        orders.push(others[..to] + wanted[from..from + length] + others[to..])
      }
    }
  }

  for order in orders {
    other = worked(order, day, availability) else continue
    expect calls.cost(other) >= calls.cost(day.timetable)
  }
}

// Half of them have little or no choice of time.
fn draw_terms(edit rng: random.Rng, id: Str, hours: Window) -> BreakTerms {
  minutes = 1 + rng.below((hours.until - hours.from) / 8)
  from = hours.from + rng.below((hours.until - hours.from) * 2 / 3)
  slack = if rng.below(2) == 0 { rng.below(10) } else { rng.below(180) }
  range = Window { from, until: min(from + minutes + slack, hours.until) }
  BreakTerms { id, name: id, minutes, range, stops: if rng.below(2) == 0 { :all } else { :set } }
}

// Returns the first start at which no minute of the break has work that it would stop.
fn first_free_time(terms: BreakTerms, day: Timetable) -> Int? {
  var busy = day.breaks.map(pause => (Int(pause.start), pause.end()))
  for shot in day.shots {
    busy.push((if terms.stops is :all { shot.dress_start() } else { shot.start }, shot.end()))
  }

  var free_minutes = 0
  for minute in terms.range.from..terms.range.until {
    free_minutes = if busy.any(((from, until)) => from <= minute < until) {
      0
    } else {
      free_minutes + 1
    }

    if free_minutes == terms.minutes { return minute + 1 - terms.minutes }
  }

  none
}

test "a break takes the first free time, or else the cheapest place, or has none" (seed: u64) {
  Drawn { day: drawn, candidates, availability } = each_draw(seed)
  var day = copy drawn, rng = random.new(seed)
  _ = plan(edit day, candidates, availability)
  if each(true, false) { day.confirm(Moment.epoch(), shoot.Names {}) }

  for number in day.timetable.breaks.size..timetable.max_breaks {
    (terms, before) = (draw_terms(edit rng, "new{number}", day.hours), day.timetable)
    costs = costs_with(:pause(terms), before.items(), day, availability)
    if not add_break(edit day, terms, availability) {
      expect costs == [] and day.timetable == before
      continue
    }

    after = day.timetable
    expect after.items().filter(it => it != :pause(terms)) == before.items()
    expect after.shots.all(shot => availability[shot.look.model].any(window => shot.fits(window)))
    if first_free_time(terms, before) is some(start) {
      expect after.slots().filter(it => it != Slot { item: :pause(terms), start }) == before.slots()
    } else {
      expect calls.cost(after) <= try costs.min()
    }
  }
}

// The tests from here on are about plans for a day that has shots already.

// Most of a drawn day is planned, and then one, three or all of its other outfits wait.
fn each_booked_draw(seed: u64) -> Drawn {
  Drawn { day: drawn, candidates, availability } = each_draw(seed)
  var day = copy drawn, rng = random.new(seed +% 1)
  _ = plan(edit day, candidates[..rng.below(candidates.size + 1)], availability)
  if rng.below(3) == 0 { day.confirm(Moment.epoch(), shoot.Names {}) }
  if rng.below(4) == 0 { day.remove("o1") }
  waiting = unbooked(day, candidates).first_items(each(1, 3, 24))
  Drawn { day, candidates: waiting, availability }
}

// Returns none unless every item can be worked at just that time.
fn at_these_times(slots: [Slot], day: Shoot, availability: Availability) -> Timetable? {
  wanted = slots.sorted_by(slot => slot.start)
  found = try worked(wanted, day, availability)
  if found.slots() == wanted { found } else { none }
}

// Tries every minute for each outfit that the plan booked, and moves nothing.
fn undisturbed(before: Drawn, planned: Timetable) -> Timetable? {
  var day = copy before.day.timetable
  if day.shots.is_empty() { return none }

  for candidate in before.candidates.filter(it => planned.has(it)) {
    var fuller = List<Timetable>()
    for window in before.availability[candidate.model] {
      for start in window.from + candidate.dress_minutes..=window.until - candidate.shot_minutes {
        shot = Shot { look: candidate, start }
        if day.shots.any(it => it.start < shot.end() and start < it.end()) { continue }
        slots = day.slots() + [Slot { item: :look(candidate), start }]
        fuller.push(at_these_times(slots, before.day, before.availability) else continue)
      }
    }

    day = try fuller.min_by(calls.cost)
  }

  day
}

test "a plan returns the undisturbed day, or a cheaper one" (seed: u64) {
  before = each_booked_draw(seed)
  var day = copy before.day
  _ = plan(edit day, before.candidates, before.availability, each(0, exchanges.usual_effort))
  unmoved = undisturbed(before, day.timetable) else return
  expect day.timetable == unmoved or calls.cost(day.timetable) < calls.cost(unmoved)
}

// Returns none for an outfit that isn't booked.
fn start_in(day: Timetable, item: Item) -> Int? {
  day.slots().first_where(slot => slot.item == item)?.start
}

// Whether every booked item is as near to its old time as in the plan, on the same side, and one is
// nearer.
fn moves_less(other: Timetable, planned: Timetable, booked: Timetable) -> Bool {
  times = booked.slots().filter_map(
    slot => (Int(slot.start), try start_in(other, slot.item), try start_in(planned, slot.item))
  )
  times.all(((was, could, now)) => min(was, now) <= could <= max(was, now))
    and times.any(((_, could, now)) => could != now)
}

test "a plan that saves nothing keeps the order, and shifts nothing further than it must" (
  seed: u64,
) {
  Drawn { day: before, candidates, availability } = each_booked_draw(seed)
  var day = copy before
  outcome = plan(edit day, candidates, availability, each(0, exchanges.usual_effort))
  (booked, planned) = (before.timetable, day.timetable)
  if booked.shots.is_empty() or outcome.improvement.saved_cents > 0 { return }

  expect planned.items().filter(it => booked.items().has(it)) == booked.items()

  // New outfits give way, what was put off comes back if it can, and each item in turn tries to be
  // a minute later.
  soonest = planned.slots()
    .map(slot => Slot { ..slot, start: min(slot.start, start_in(booked, slot.item) else 0) })
  for at in 0..soonest.size {
    for delay in 0..2 {
      var wanted = copy soonest
      wanted[at].start += delay
      other = worked(wanted, before, availability) else continue
      expect not moves_less(other, planned, booked)
    }
  }
}

// Whether they're the same break, or shots of the same model.
fn go_together(one: Item, other: Item) -> Bool {
  one == other or (one is :look(worn) and other is :look(next) and worn.model == next.model)
}

test "a cheaper day moves no model or break that could stay for no more" (seed: u64) {
  Drawn { day: before, candidates, availability } = each_booked_draw(seed)
  var day = copy before
  outcome = plan(edit day, candidates, availability, each_effort())
  (booked, planned) = (before.timetable, day.timetable)
  if booked.shots.is_empty() or outcome.improvement.saved_cents == 0 { return }

  for item in booked.items() {
    stays = booked.slots().filter(slot => go_together(slot.item, item))
    rest = planned.slots().filter(slot => not stays.any(it => it.item == slot.item))
    other = at_these_times(stays + rest, before, availability) else continue
    expect other == planned or calls.cost(other) > calls.cost(planned)
  }
}

test "a plan saves what the undisturbed day would cost more" (seed: u64) {
  before = each_booked_draw(seed)
  var day = copy before.day
  outcome = plan(edit day, before.candidates, before.availability, each(0, exchanges.usual_effort))
  unmoved = undisturbed(before, day.timetable) else return
  expect outcome.improvement.saved_cents == calls.cost(unmoved) - calls.cost(day.timetable)
}

test "no saving is counted twice, by one plan or by several" (seed: u64) {
  expect_to_save_once(each_draw(seed))
}

test "a plan that uses the room it has made doesn't undo its saving and count it again" {
  expect_to_save_once(draw_roomy(1_608))
}

// Nora works at night, in nobody's way. Postponing her first shot saves far more than the rest of
// the day could, so the total shows how often that was counted.
fn expect_to_save_once(given: Drawn) {
  Drawn { day: drawn, candidates, availability: by_day } = given
  var day = new_day(0, drawn.hours.until), availability = copy by_day, saved_cents = 0
  availability["nora"] = [Window { from: 0, until: 30 }, Window { from: 180, until: 240 }]
  noras = ["n1", "n2"].map(outfit => Look { ..look(outfit, "nora"), hourly_cents: 600_000_000 })
  for pause in drawn.timetable.breaks { expect add_break(edit day, pause.terms, availability) }

  for waiting in (noras + candidates).chunks(each(2, 7, 26)) {
    saved_cents += plan(edit day, waiting, availability).improvement.saved_cents
  }

  noras_saving = 150 * 10_000_000
  expect saved_cents / noras_saving == 1
}

// Bea needs the set from 10:10 to 10:30, and Ada has five minutes of that.
test "a shift goes whichever way moves the booked shots least" {
  (start, shifted) = each((595, "a@590 b@610 c@700"), (625, "b@610 a@630 c@700"))
  var day = new_day(540, 1_080), availability = all_day(["ada", "cleo"])
  availability["bea"] = [Window { from: 600, until: 630 }]
  day.book(samples.timetable_of([samples.shot(start, "a", "ada"), samples.shot(700, "c", "cleo")]))
  expect plan(edit day, [look("b", "bea")], availability).improvement.saved_cents == 0
  expect summary(day) == shifted
}

test "an outfit that the plan has just booked gives way before an older one does" {
  var day = new_day(540, 1_080), availability = all_day(["ada", "cleo"])
  availability["bea"] = [Window { from: 540, until: 570 }]
  day.book(samples.timetable_of([samples.shot(590, "a", "ada")]))
  _ = plan(edit day, [look("c", "cleo"), look("b", "bea")], availability)
  expect summary(day) == "b@550 c@570 a@590"
}

test "a shot that made room keeps just that shift when another model's shots are made cheaper" {
  var day = new_day(540, 1_080), availability = all_day(["ada", "cleo"])
  availability["bea"] = [Window { from: 600, until: 630 }]
  day.book(samples.timetable_of([
    samples.shot(625, "a", "ada"),
    samples.shot(900, "c1", "cleo"),
    samples.shot(1_000, "c2", "cleo"),
  ]))
  availability["cleo"] = [Window { from: 890, until: 1_080 }]
  expect plan(edit day, [look("b", "bea")], availability).improvement.saved_cents == 7_000
  expect summary(day) == "b@610 a@630 c1@900 c2@930"
}
