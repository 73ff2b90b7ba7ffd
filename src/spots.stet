// Finds a time for one more shot on a day that has its times already. The timer's items are those
// of the day, in order, and then the new one.
part of timing

// The new item's place in the order, and the start of each item once it's there.
pub data Spot { position: Size, starts: List<Int> }

pub fn Timer.order_with_last_at(self, position: Size) -> List<Size> {
  var order = in_order(@items.size - 1)
  order.insert(position, order.size)
  order
}

pub fn Timer.cost_with(self, spot: Spot) -> Int {
  @cost(@order_with_last_at(spot.position), spot.starts)
}

// Returns the cheapest spot at which nothing else moves, and the earliest among equals.
pub fn Timer.free_spot(self, starts: [Int]) -> Spot? {
  claim if result is some(spot) { spot.position < @items.size }

  job = @jobs[starts.size]
  var paid_from = unneeded, paid_until = 0
  for at, start in starts {
    if @jobs[at].model != job.model { continue }
    (paid_from, paid_until) = (min(paid_from, start), start + @jobs[at].shot_minutes)
  }

  (position, cheapest) = try @free_starts(starts).min_by(((_, start)) => {
    paid_minutes = max(paid_until, start + job.shot_minutes) - min(paid_from, start)
    calls.fee(@models[job.model].hourly_cents, paid_minutes)
  })

  Spot { position, starts: starts[..position] + [cheapest] + starts[position..] }
}

// Returns each position and start that the new item could have with nothing moved, earliest first.
fn Timer.free_starts(self, starts: [Int]) -> List<(Size, Int)> {
  job = @jobs[starts.size]
  var backward = @backward(), latest = List<Int?>()
  for position in reverse 0..=starts.size {
    if starts.get(position) is some(start) { backward.add(@jobs[position], start) }
    latest.push(@latest_start(backward, job))
  }

  var forward = @forward(), found = List<(Size, Int)>()
  for position, last in latest.reversed() {
    while last is some(limit) and @earliest_start(forward, job) is some(start) and start <= limit {
      found.push((position, start))
      forward.set_free_at = start + 1
    }

    if starts.get(position) is some(start) { forward.add(@jobs[position], start) }
  }

  found
}

// Makes room at one of the openings. An item's home is the time that it was booked for, if it was.
// Of the spots that no other beats for every booked item, this takes the cheapest, and then the one
// that moves them least in all.
pub fn Timer.shifted_spot(self, starts: [Int], homes: [Int?], openings: [Size]) -> Spot {
  require not openings.is_empty()
  claim result.position < @items.size

  shifts = openings
    .flat_map(position => @shifts_at(position, starts, homes))
    .sorted_by(shift => (shift.cost, shift.distances.sum()))
  best = shifts.first_where(shift => not shifts.any(other => other.moves_less_than(shift)))
    else panic("nothing moves less than the shift that moves least")
  best.spot
}

// `distances` has how far each booked item is from its home.
data Shift { spot: Spot, cost: Int, distances: List<Int> }

fn Shift.moves_less_than(self, other: Shift) -> Bool {
  every i, distance in @distances { distance <= other.distances[i] }
    and @distances != other.distances
}

// One shift pushes what follows the new item later, and the other pulls what precedes it earlier.
// Each does some of the other if it has to.
fn Timer.shifts_at(self, position: Size, starts: [Int], homes: [Int?]) -> List<Shift> {
  claim every shift in result { shift.spot.position < @items.size }

  order = @order_with_last_at(position)
  earliest = @earliest_after(order, List.filled(order.size, 0))
  latest = @latest_before(order, List.filled(order.size, unneeded))
  floors = List.filled_by(order.size, at => min(starts.get(order[at]) else 0, latest[at]))
  caps = List.filled_by(order.size, at => max(starts.get(order[at]) else unneeded, earliest[at]))
  placed_homes = order.map(index => homes[index])
  [@earliest_after(order, floors), @latest_before(order, caps)].map(pushed => {
    drawn = @drawn_home(order, pushed, placed_homes)
    var distances = List<Int>()
    for at, home in placed_homes { distances.push((drawn[at] - (home else continue)).abs()) }
    Shift { cost: @cost(order, drawn), spot: Spot { position, starts: drawn }, distances }
  })
}

// Brings each booked item as near to its home as the order allows. The others give way, and then
// go back as near to these starts as they can.
fn Timer.drawn_home(self, order: [Size], starts: [Int], homes: [Int?]) -> List<Int> {
  size = order.size
  early = @earliest_after(order, List.filled_by(size, at => min(starts[at], homes[at] else 0)))
  late = @latest_before(order, List.filled_by(size, at => max(early[at], homes[at] else unneeded)))
  floors =
    List.filled_by(size, at => if homes[at] is none { min(starts[at], late[at]) } else { late[at] })
  @earliest_after(order, floors)
}

fn Timer.earliest_after(self, order: [Size], floors: [Int]) -> List<Int> {
  @starts_from(order, floors) else panic("no floor is later than a workable start")
}

fn Timer.latest_before(self, order: [Size], caps: [Int]) -> List<Int> {
  var starts = copy caps, backward = @backward()
  for at, index in reverse order {
    job = @jobs[index]
    due = min(caps[at], timetable.minutes_per_day) + job.shot_minutes
    backward.set_needed_at = min(backward.set_needed_at, due)
    backward.rooms_needed_at = min(backward.rooms_needed_at, due)
    starts[at] = @latest_start(backward, job) else panic("no cap is earlier than a workable start")
    backward.add(job, starts[at])
  }

  starts
}
