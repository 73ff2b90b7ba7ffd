// Improves an order of shots by local exchanges.
import ./timing { Timer, Timing }

// A plan that has changed its day stops searching after timing this many shots, which is more than
// one whole sweep of the largest day.
pub const usual_effort = 40_000_000

const longest_run = 3

// The cheapest order so far. It's settled if no single exchange would make it cheaper.
pub data Search { order: List<Size>, timing: Timing, exchanges: Int = 0, is_settled: Bool = false }

// Swaps two shots, or moves a short run of them elsewhere, for as long as that lowers the cost.
// Each shot that's timed is taken from `effort`, and the search stops early if that runs out.
pub fn search(timer: Timer, take order: List<Size>, edit effort: Int) -> Search {
  timing = timer.time(order) else panic("the order that's being improved can be worked")
  size = order.size
  var best = Search { order, timing }
  while not best.is_settled {
    before = best.exchanges
    for from in 0..size {
      if effort <= 0 { return best }

      for to in 0..size {
        if to == from { continue }
        for length in 1..=min(longest_run, size - max(from, to)) {
          best.consider(timer, moved(best.order, from, length, to))
          effort -= size
        }

        if to > from + 1 {
          best.consider(timer, swapped(best.order, from, to))
          effort -= size
        }
      }
    }

    best.is_settled = best.exchanges == before
  }

  best
}

fn Search.consider(edit self, timer: Timer, take order: List<Size>) {
  claim @timing.cost < old @timing.cost or identical(self, old self)

  timing = timer.time(order) else return
  if timing.cost < @timing.cost { self = Search { order, timing, exchanges: @exchanges + 1 } }
}

// Gives each model in turn the cheapest place for all their shots together, if that brings the day
// below `cost`. It doesn't stop early, and what it times is taken from `effort`.
pub fn move_models(timer: Timer, take order: List<Size>, cost: Int, edit effort: Int) -> Search {
  timing = timer.time(order) else panic("the order that's being improved can be worked")
  var best = Search { order, timing }, to_beat = cost
  for model in 0..timer.model_count() {
    move = timer.cheapest_move(best.order, model, to_beat, edit effort) else continue
    to_beat = move.timing.cost

    // A move that keeps the order only postpones shots.
    exchanges = best.exchanges + if move.order == best.order { 0 } else { 1 }
    best = Search { order: move.order, timing: move.timing, exchanges }
  }

  best
}

// The timer ends a day as early as it can, even if a model is then paid through a break. So this
// keeps the order, and postpones shots until after breaks for as long as that lowers the cost.
pub fn skip_breaks(timer: Timer, order: [Size], take timing: Timing) -> Timing {
  claim result.cost <= old timing.cost

  var best = timing
  loop {
    before = best.cost
    for at in 0..order.size {
      later = timer.postponements(order, best, at).min_by(it => it.cost) else continue
      if later.cost < best.cost { best = later }
    }

    if best.cost == before { return best }
  }
}

// Moves the run that begins at `from` so that it begins at `to`.
fn moved(order: [Size], from: Size, length: Size, to: Size) -> List<Size> {
  others = order[..from] + order[from + length..]
  others[..to] + order[from..from + length] + others[to..]
}

fn swapped(order: [Size], one: Size, other: Size) -> List<Size> {
  var changed = copy order
  changed.swap(one, other)
  changed
}
