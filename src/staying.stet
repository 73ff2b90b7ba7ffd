// A search times the whole day anew, and so moves shots that have no part in its saving. This puts
// them back.
part of timing

// Takes a start for each of the timer's items, and returns others. For as long as it works and
// costs no more, all of a model's shots that have a home go back there, and so does a break.
pub fn Timer.put_back(self, take starts: List<Int>, homes: [Int?]) -> List<Int> {
  var best = starts, is_done = false
  var cost = @cost_at(best) else panic("the day can be worked")
  while not is_done {
    is_done = true
    for model in 0..@models.size {
      tried = List.filled_by(best.size, i => {
        if @jobs[i].model == model and homes[i] is some(home) { home } else { best[i] }
      })

      if tried != best and @cost_at(tried) is some(found) and found <= cost {
        (best, cost, is_done) = (tried, found, false)
      }
    }
  }

  best
}

// Returns none unless each item can be worked at just that start.
fn Timer.cost_at(self, starts: [Int]) -> Int? {
  (order, rising) = (order_of(starts), starts.sorted())
  if @starts_from(order, rising) == some(rising) { @cost(order, rising) } else { none }
}

// The order in which items with these starts are taken.
pub fn order_of(starts: [Int]) -> List<Size> {
  List.filled_by(starts.size, i => Size(i)).sorted_by(i => starts[i])
}
