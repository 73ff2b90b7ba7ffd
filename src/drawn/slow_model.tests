// A slow, plain model of what can be worked and what it costs. It judges the planner, so it shares
// no code with the planner or its timer.
import /src/calls
import /src/samples
import /src/shoot { Shoot }
import /src/timetable { Break, BreakTerms, Item, Shot, Slot, Timetable }
import /src/timing { Availability }
import ./draws { Drawn }

// Gives each item the first minute from its own start that the rules allow, without the help of the
// planner's timer.
pub fn worked(wanted: [Slot], day: Shoot, availability: Availability) -> Timetable? {
  var shots = List<Shot>(), breaks = List<Break>()
  for slot in wanted {
    start = max(slot.start, max(shots.last()?.end() else 0, breaks.last()?.end() else 0))
    next = match slot.item {
      :look(next) => next
      :pause(terms) => {
        if start + terms.minutes > terms.range.until { return none }
        breaks.push(Break { terms, start: max(start, terms.range.from) })
        continue
      }
    }

    var shot = Shot { look: next, start }
    var ready = day.arrivals.get(next.model) else 0
    for earlier in shots {
      if earlier.look.model == next.model { ready = max(ready, earlier.end()) }
      for piece in earlier.look.pieces {
        if next.has_garment(piece.code) { ready = max(ready, earlier.end() + piece.steam_minutes) }
      }
    }

    for pause in breaks {
      if pause.terms.stops is :all { ready = max(ready, pause.end()) }
    }

    windows = availability[next.model]
    while not (ready <= shot.dress_start()
        and shot.fits(day.hours)
        and windows.any(it => shot.fits(it))) {
      if shot.end() >= day.hours.until { return none }
      shot.start += 1
    }

    shots.push(shot)
  }

  samples.timetable_of(shots, breaks)
}

pub fn at_earliest(items: [Item]) -> List<Slot> { items.map(item => Slot { item, start: 0 }) }

// Whether the day could have these items in this order, at any times.
pub fn can_be_worked(items: [Item], day: Shoot, availability: Availability) -> Bool {
  worked(at_earliest(items), day, availability) is not none
}

// Returns none unless every item can be worked at just that time.
pub fn at_these_times(slots: [Slot], day: Shoot, availability: Availability) -> Timetable? {
  wanted = slots.sorted_by(slot => slot.start)
  found = try worked(wanted, day, availability)
  if found.slots() == wanted { found } else { none }
}

// Returns the cost of each workable place for the item among the others, with all at their
// earliest.
pub fn costs_with(item: Item, others: [Item], day: Shoot, availability: Availability) -> List<Int> {
  List
    .filled_by(others.size + 1, at => at_earliest(others[..at] + [item] + others[at..]))
    .filter_map(order => worked(order, day, availability).map(calls.cost))
}

// Tries every minute for each outfit that the plan booked, and moves nothing.
pub fn undisturbed(before: Drawn, planned: Timetable) -> Timetable? {
  var day = copy before.day.timetable
  if day.shots.is_empty() { return none }

  for candidate in before.candidates.filter(it => planned.has(it)) {
    var fuller = List<Timetable>()
    for window in before.availability[candidate.model] {
      for start in window.from + candidate.dress_minutes..=window.until - candidate.shot_minutes {
        shot = Shot { look: candidate, start }
        if day.shots.any(it => it.start < shot.end() and start < it.end()) { continue }
        slots = day.slots() + [Slot { item: :look(candidate), start }]
        fuller.push(at_these_times(slots, before.day, before.availability) else continue)
      }
    }

    day = try fuller.min_by(calls.cost)
  }

  day
}

// Returns the first start at which no minute of the break has work that it would stop.
pub fn first_free_time(terms: BreakTerms, day: Timetable) -> Int? {
  var busy = day.breaks.map(pause => (Int(pause.start), pause.end()))
  for shot in day.shots {
    busy.push((if terms.stops is :all { shot.dress_start() } else { shot.start }, shot.end()))
  }

  var free_minutes = 0
  for minute in terms.range.from..terms.range.until {
    free_minutes = if busy.any(((from, until)) => from <= minute < until) {
      0
    } else {
      free_minutes + 1
    }

    if free_minutes == terms.minutes { return minute + 1 - terms.minutes }
  }

  none
}

// Tries each model's shots at each place and from each window, without the planner's timer.
pub fn expect_no_cheaper_move(day: Shoot, availability: Availability) {
  (looks, cost) = (day.timetable.looks(), calls.cost(day.timetable))
  for model, windows in availability {
    others = at_earliest(
      day.timetable.items().filter(it => not (it is :look(worn) and worn.model == model))
    )
    for window in windows {
      own = looks
        .filter(it => it.model == model)
        .map(it => Slot { item: :look(it), start: window.from + it.dress_minutes })
      for at in 0..=others.size {
        other = worked(others[..at] + own + others[at..], day, availability) else continue
        expect calls.cost(other) >= cost
      }
    }
  }
}

pub fn expect_no_cheaper_exchange(day: Shoot, availability: Availability, longest_run: Int = 3) {
  wanted = at_earliest(day.timetable.items())
  var orders = List<List<Slot>>()
  for from in 0..wanted.size {
    for to in 0..wanted.size {
      var swapped = copy wanted
      swapped.swap(from, to)
      orders.push(swapped)
      for length in 1..=min(longest_run, wanted.size - max(from, to)) {
        others = wanted[..from] + wanted[from + length..]
        orders.push(others[..to] + wanted[from..from + length] + others[to..])
      }
    }
  }

  for order in orders {
    other = worked(order, day, availability) else continue
    expect calls.cost(other) >= calls.cost(day.timetable)
  }
}
