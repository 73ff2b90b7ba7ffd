// Finds a time for one more shot on a day that has its times already. The timer's items are those
// of the day, in order, and then the new one.
part of timing

// The new item's place in the order, and the start of each item once it's there.
pub data Spot { position: Size, starts: List<Int> }

pub fn Timer.order_with_last_at(self, position: Size) -> List<Size> {
  var order = List.filled_by(@items.size - 1, i => Size(i))
  order.insert(position, order.size)
  order
}

// Returns the cheapest spot at which nothing else moves, and the earliest among equals.
pub fn Timer.free_spot(self, starts: [Int]) -> Spot? {
  job = @jobs[starts.size]
  var paid_from = unneeded, paid_until = 0
  for at, start in starts {
    if @jobs[at].model != job.model { continue }
    (paid_from, paid_until) = (min(paid_from, start), start + @jobs[at].shot_minutes)
  }

  (position, cheapest) = try @free_starts(starts).min_by(((_, start)) => {
    paid_minutes = max(paid_until, start + job.shot_minutes) - min(paid_from, start)
    calls.fee(@models[job.model].hourly_cents, paid_minutes)
  })

  Spot { position, starts: starts[..position] + [cheapest] + starts[position..] }
}

// Returns each position and start that the new item could have with nothing moved, earliest first.
fn Timer.free_starts(self, starts: [Int]) -> List<(Size, Int)> {
  job = @jobs[starts.size]
  var backward = @backward(), latest = List<Int?>()
  for position in reverse 0..=starts.size {
    if starts.get(position) is some(start) { backward.add(@jobs[position], start) }
    latest.push(@latest_start(backward, job))
  }

  var forward = @forward(), found = List<(Size, Int)>()
  for position, last in latest.reversed() {
    while last is some(limit) and @earliest_start(forward, job) is some(start) and start <= limit {
      found.push((position, start))
      forward.set_free_at = start + 1
    }

    if starts.get(position) is some(start) { forward.add(@jobs[position], start) }
  }

  found
}
