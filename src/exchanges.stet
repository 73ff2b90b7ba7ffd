// Improves an order of shots by local exchanges. The crew's breaks are exchanged just as shots are.
import ./timing { Timer, Timing }

// A plan stops searching after timing this many shots, which is more than it takes to try each
// exchange once on the largest day.
pub const usual_effort = 40_000_000

const longest_run = 3

// The cheapest order so far. The search is exhausted if no single exchange would make it cheaper.
pub data Search {
  order: List<Size>,
  timing: Timing,
  exchanges: Int = 0,
  is_exhausted: Bool = false,
}

// Swaps two shots, or moves a short run of them elsewhere, for as long as that lowers the cost.
// Each shot that's timed is taken from `effort`, and the search stops early if that runs out.
pub fn exchange_repeatedly(timer: Timer, take order: List<Size>, edit effort: Int) -> Search {
  timing = timer.time(order) else panic("the order that's being improved can be worked")
  size = order.size
  var best = Search { order, timing }
  while not best.is_exhausted {
    before = best.exchanges
    for from in 0..size {
      if effort <= 0 { return best }
      best.exchange_from(timer, from, edit effort)
    }

    best.is_exhausted = best.exchanges == before
  }

  best
}

// Tries each exchange once, from times that may be cheaper than the timer's. It never stops early.
pub fn exchange_once(timer: Timer, take start: Search, edit effort: Int) -> Search {
  var best = start
  for from in 0..best.order.size { best.exchange_from(timer, from, edit effort) }
  best
}

// Tries each swap and each move of one shot once, and takes those that are cheaper with everything
// at its earliest. That's much quicker to find out than their full timings. It never stops early.
pub fn exchange_at_earliest(timer: Timer, take order: List<Size>, edit effort: Int) -> Search {
  timing = timer.time(order) else panic("the order that's being improved can be worked")
  var best = Search { order, timing }
  for from in 0..best.order.size {
    for to in 0..best.order.size {
      if to != from {
        best.screen(timer, moved(best.order, from, 1, to), edit effort)
      }

      if to > from + 1 {
        best.screen(timer, swapped(best.order, from, to), edit effort)
      }
    }
  }

  best
}

fn Search.screen(edit self, timer: Timer, take order: List<Size>, edit effort: Int) {
  if timer.is_cheaper_at_earliest(order, @timing.cost, edit effort) { @consider(timer, order) }
}

fn Search.exchange_from(edit self, timer: Timer, from: Size, edit effort: Int) {
  size = @order.size
  for to in 0..size {
    if to == from { continue }
    for length in 1..=min(longest_run, size - max(from, to)) {
      @consider(timer, moved(@order, from, length, to))
      effort -= size
    }

    if to > from + 1 {
      @consider(timer, swapped(@order, from, to))
      effort -= size
    }
  }
}

fn Search.consider(edit self, timer: Timer, take order: List<Size>) {
  claim @timing.cost < old @timing.cost or identical(self, old self)

  timing = timer.time(order) else return
  if timing.cost < @timing.cost { self = Search { order, timing, exchanges: @exchanges + 1 } }
}

// Gives each model in turn the cheapest place for all their shots together, if that lowers the
// cost. It never stops early.
pub fn move_models(timer: Timer, take start: Search, edit effort: Int) -> Search {
  var best = start
  for model in 0..timer.model_count() {
    move = timer.cheapest_move(best.order, model, best.timing.cost, edit effort) else continue

    // A move that keeps the order only postpones shots.
    exchanges = best.exchanges + if move.order == best.order { 0 } else { 1 }
    best = Search { order: move.order, timing: move.timing, exchanges }
  }

  best
}

// The timer ends a day as early as it can, even if a model is then paid between two windows. So
// this keeps the order, and postpones shots to later windows for as long as that lowers the cost.
pub fn postpone_shots(timer: Timer, order: [Size], take timing: Timing) -> Timing {
  claim result.cost <= old timing.cost

  var best = timing
  loop {
    before = best.cost
    for at in 0..order.size {
      later = timer.postponements(order, best, at).min_by(it => it.cost) else continue
      if later.cost < best.cost { best = later }
    }

    if best.cost == before { return best }
  }
}

// Moves the run that begins at `from` so that it begins at `to`.
fn moved(order: [Size], from: Size, length: Size, to: Size) -> List<Size> {
  others = order[..from] + order[from + length..]
  others[..to] + order[from..from + length] + others[to..]
}

fn swapped(order: [Size], one: Size, other: Size) -> List<Size> {
  var changed = copy order
  changed.swap(one, other)
  changed
}
