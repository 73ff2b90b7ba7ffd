// Finds the cheapest place for all of one model's shots together. That takes a try for each place
// and each window, so the shots before a place are timed once, and a try ends when it's too dear.
part of timing

pub data Move { order: List<Size>, timing: Timing }

// Models are numbered from 0 up to this. Each break has one, so it's tried at every place too.
pub fn Timer.model_count(self) -> Size { @models.size }

// Takes a model's shots out of a workable order, and puts them back one after another, to start in
// or after one of the model's windows. Returns the move that's cheapest with every shot at its
// earliest, if that costs less than `cost`. Each shot that's tried is taken from `effort`.
pub fn Timer.cheapest_move(self, order: [Size], model: Size, cost: Int, edit effort: Int) -> Move? {
  own = order.filter(index => @jobs[index].model == model)
  others = order.filter(index => @jobs[index].model != model)
  var best: Move? = none, to_beat = cost, before = @unstarted(order)
  for at in 0..=others.size {
    rest = copy own + others[at..]
    for window in @models[model].windows {
      if window.until <= before.forward.set_free_at { continue }

      held_until = window.from + @jobs[own[0]].dress_minutes
      var held = copy before
      held.forward.hold_until(held_until)

      // If the day can't be worked from this window, it can't from a later one.
      found = @cost_up_to(to_beat, held, rest, edit effort) else break
      if found < to_beat {
        to_beat = found
        best = @held_move(others[..at] + rest, at, held_until)
      }
    }

    if others.get(at) is some(index) and not @add_shot(edit before, @jobs[index]) {
      panic("an order can still be worked without some of its shots")
    }
  }

  best
}

// Times an order whose shot at that position starts no earlier than `held_until`.
fn Timer.held_move(self, take order: List<Size>, at: Size, held_until: Int) -> Move {
  var floors = List.filled(order.size, no_floor)
  floors[at] = held_until
  starts = @pushed_later(order, floors) else panic("the move has been tried")
  timing = @timing_from(order, starts)
  Move { order, timing }
}
