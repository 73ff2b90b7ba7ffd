// Finds a time for one more item on a day. The timer's items are those of the day, in order, and
// then the new one.
part of timing

// The new item's place in the order, and the start of each item once it's there.
pub data Spot { position: Size, starts: List<Int> }

pub fn Timer.order_with_last_at(self, position: Size) -> List<Size> {
  var order = in_order(@items.size - 1)
  order.insert(position, order.size)
  order
}

pub fn Timer.cost_with(self, spot: Spot) -> Int {
  @cost(@order_with_last_at(spot.position), spot.starts)
}

// Of the positions at which an item fits, the one with the lowest rank is best.
pub type Rank = (Int, Int, Int)

// Times the whole day anew for each opening, and takes the best.
pub fn Timer.afresh_spot(self, openings: [Size], rank: fn(Timing, Size) -> Rank) -> Spot? {
  claim if result is some(spot) { openings.has(spot.position) } else { openings.is_empty() }

  timings = openings.map(position => {
    (position, @time(@order_with_last_at(position)) else panic("it fits an opening"))
  })

  (position, timing) = try timings.min_by(((at, timing)) => rank(timing, at))
  Spot { position, starts: timing.starts }
}

// Returns the cheapest spot at which nothing else moves, and the earliest among equals.
pub fn Timer.free_spot(self, starts: [Int]) -> Spot? {
  claim if result is some(spot) { spot.position < @items.size }

  job = @jobs[starts.size]
  var paid_from = timetable.minutes_per_day, paid_until = 0
  for at, start in starts {
    if @jobs[at].model != job.model { continue }
    (paid_from, paid_until) = (min(paid_from, start), start + @jobs[at].shot_minutes)
  }

  (position, cheapest) = try @free_starts(starts).min_by(((_, start)) => {
    paid_minutes = max(paid_until, start + job.shot_minutes) - min(paid_from, start)
    calls.fee(@models[job.model].hourly_cents, paid_minutes)
  })

  Spot { position, starts: starts[..position] + [cheapest] + starts[position..] }
}

// Returns each position and start that the new item could have with nothing moved, earliest first.
fn Timer.free_starts(self, starts: [Int]) -> List<(Size, Int)> {
  job = @jobs[starts.size]
  var backward = @backward(), latest = List<Int?>()
  for position in reverse 0..=starts.size {
    if starts.get(position) is some(start) { backward.add(@jobs[position], start) }
    latest.push(@latest_start(backward, job))
  }

  var forward = @forward(), found = List<(Size, Int)>()
  for position, last in latest.reversed() {
    while last is some(limit) and @earliest_start(forward, job) is some(start) and start <= limit {
      found.push((position, start))
      forward.hold_until(start + 1)
    }

    if starts.get(position) is some(start) { forward.add(@jobs[position], start) }
  }

  found
}

// Makes room at one of the openings. `booked` has each item's start when the placing began, and
// none for those that it has added. Of the spots that no other beats for every booked item, this
// takes the cheapest, and then the one that moves them least in all.
pub fn Timer.shifted_spot(self, starts: [Int], booked: [Int?], openings: [Size]) -> Spot {
  require not openings.is_empty()
  claim result.position < @items.size

  shifts = openings
    .flat_map(position => @shifts_at(position, starts, booked))
    .sorted_by(shift => (shift.cost, shift.distances.sum()))
  best = shifts.first_where(shift => not shifts.any(other => other.moves_less_than(shift)))
    else panic("nothing moves less than the shift that moves least")
  best.spot
}

// `distances` has how far each booked item is from its booked start.
data Shift { spot: Spot, cost: Int, distances: List<Int> }

fn Shift.moves_less_than(self, other: Shift) -> Bool {
  every i, distance in @distances { distance <= other.distances[i] }
    and @distances != other.distances
}

// One shift pushes what follows the new item later, and the other pulls what precedes it earlier.
// Each does some of the other if it has to.
fn Timer.shifts_at(self, position: Size, starts: [Int], booked: [Int?]) -> List<Shift> {
  claim every shift in result { shift.spot.position < @items.size }

  order = @order_with_last_at(position)
  size = order.size
  earliest = @pushed_later(order, List.filled(size, no_floor)) else panic("it fits an opening")
  latest = @pulled_earlier(order, List.filled(size, no_cap)) else panic("it fits an opening")

  // An item's floor is its start, so it's pushed only as far as those before it need. If no
  // workable times have it that late, its floor is the latest that any do, which is the least that
  // it can be pulled. The new item has no floor, so it pushes as little as it can.
  floors = List.filled_by(size, at => min(starts.get(order[at]) else no_floor, latest[at]))
  pushed = @pushed_later(order, floors) else panic("`latest` is above the floors")

  // The caps are the same in a mirror.
  caps = List.filled_by(size, at => max(starts.get(order[at]) else no_cap, earliest[at]))
  pulled = @pulled_earlier(order, caps) else panic("`earliest` is below the caps")

  booked_in_order = order.map(index => booked[index])
  [pushed, pulled].map(shifted => {
    near = @nearest_to_booked(order, shifted, booked_in_order)
    var distances = List<Int>()
    for at, start in booked_in_order { distances.push((near[at] - (start else continue)).abs()) }
    Shift { cost: @cost(order, near), spot: Spot { position, starts: near }, distances }
  })
}

// A shift spares all of the day's items alike, but those that this placing added should give way to
// the booked ones. So this brings each booked item as near to its booked start as the order allows.
fn Timer.nearest_to_booked(self, order: [Size], starts: [Int], booked: [Int?]) -> List<Int> {
  size = order.size

  // The added items go as early as they can, so that a booked one that's late can come back. None
  // gets earlier than both its booked start and its start now.
  floors = List.filled_by(size, at => min(starts[at], booked[at] else no_floor))
  early = @pushed_later(order, floors) else panic("`starts` is above the floors")

  // Then they go as late as they can, so that one that's early can come back. The caps keep what
  // the first pass won, and stop each booked item at its booked start.
  caps = List.filled_by(size, at => max(early[at], booked[at] else no_cap))
  late = @pulled_earlier(order, caps) else panic("`early` is below the caps")

  // The booked items stay there, and the added ones go back toward the starts that they had.
  kept = List.filled_by(size, at => if booked[at] is none {
    min(starts[at], late[at])
  } else {
    late[at]
  })

  @pushed_later(order, kept) else panic("`late` is above the floors")
}
