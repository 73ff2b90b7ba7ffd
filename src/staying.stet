// A search times the whole day anew, and so moves shots that have no part in its saving. This puts
// them back.
part of timing

// Takes a start for each of the timer's items, and returns others. `back_to` has the start that
// each would go back to, if it has one. For as long as it works and costs no more, all of a model's
// shots go back, and so does a break.
pub fn Timer.put_back(self, take starts: List<Int>, back_to: [Int?]) -> List<Int> {
  var best = starts, is_done = false
  var cost = @cost_at(best) else panic("the day can be worked")
  while not is_done {
    is_done = true
    for model in 0..@models.size {
      tried = @sent_back(model, best, back_to)
      if tried != best and @cost_at(tried) is some(found) and found <= cost {
        (best, cost, is_done) = (tried, found, false)
      }
    }
  }

  best
}

// Sends a model's shots back, and then those of anyone who has the set at those times, and so on.
// Two models who have changed places can only go back together.
fn Timer.sent_back(self, first: Size, starts: [Int], back_to: [Int?]) -> List<Int> {
  var sent = copy starts, going: List<Size> = [first]
  while going.pop() is some(model) {
    for i, job in @jobs {
      start = back_to[i] else continue
      if job.model != model or sent[i] == start { continue }

      sent[i] = start
      for j, other in @jobs {
        overlaps = sent[j] < start + job.shot_minutes and start < sent[j] + other.shot_minutes
        if overlaps and other.model != model { going.push(other.model) }
      }
    }
  }

  sent
}

// Returns none unless each item can be worked at just that start.
fn Timer.cost_at(self, starts: [Int]) -> Int? {
  (order, rising) = (order_of(starts), starts.sorted())
  if @pushed_later(order, rising) == some(rising) { @cost(order, rising) } else { none }
}

// The order in which items with these starts are taken.
pub fn order_of(starts: [Int]) -> List<Size> { in_order(starts.size).sorted_by(i => starts[i]) }
