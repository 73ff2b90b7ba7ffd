// Makes wanted times workable, in a given order, by moving them one way and no further than needed.
//
// Each rule either keeps one item within its windows, or keeps a gap between two. So if two sets of
// times can be worked, so can the earlier of each item's two times, and so can the later. That's
// why one answer here is the nearest for every item at once, and nothing has to be traded off.
part of timing

// The floor and the cap of an item that may start at any time.
const no_floor = 0
const no_cap = timetable.minutes_per_day

// Returns the earliest workable starts that are no earlier than `floors`, if there are any.
fn Timer.pushed_later(self, order: [Size], floors: [Int]) -> List<Int>? {
  var starts = copy floors, forward = @forward()
  for at, index in order {
    forward.hold_until(floors[at])
    starts[at] = try @earliest_start(forward, @jobs[index])
    forward.add(@jobs[index], starts[at])
  }

  starts
}

// Returns the latest workable starts that are no later than `caps`, if there are any.
fn Timer.pulled_earlier(self, order: [Size], caps: [Int]) -> List<Int>? {
  var starts = copy caps, backward = @backward()
  for at, index in reverse order {
    job = @jobs[index]
    backward.end_by(caps[at] + job.shot_minutes)
    starts[at] = try @latest_start(backward, job)
    backward.add(job, starts[at])
  }

  starts
}
