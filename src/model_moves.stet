// Finds the cheapest place for all of one model's shots together. That takes a try for each place
// and each window, so the shots before a place are timed once, and a try ends when it's too dear.
part of timing

pub data Move { order: List<Size>, timing: Timing }

// Models are numbered from 0 up to this. Each break has one, so it's tried at every place too.
pub fn Timer.model_count(self) -> Size { @models.size }

// Takes a model's shots out of a workable order, and puts them back one after another, to start in
// or after one of the model's windows. Returns the move that's cheapest with every shot at its
// earliest, if that costs less than `cost`. Each shot that's tried is taken from `effort`.
pub fn Timer.cheapest_move(self, order: [Size], model: Size, cost: Int, edit effort: Int) -> Move? {
  own = order.filter(index => @jobs[index].model == model)
  others = order.filter(index => @jobs[index].model != model)
  var best: Move? = none, to_beat = cost, before = @unstarted(order)
  for at in 0..=others.size {
    rest = copy own + others[at..]
    for window in @models[model].windows {
      if window.until <= before.forward.set_free_at { continue }

      held_until = window.from + @jobs[own[0]].dress_minutes
      var held = copy before
      held.forward.set_free_at = max(held.forward.set_free_at, held_until)

      // If the day can't be worked from this window, it can't from a later one.
      found = @cost_up_to(to_beat, held, rest, edit effort) else break
      if found < to_beat {
        to_beat = found
        best = @held_move(others[..at] + rest, at, held_until)
      }
    }

    if others.get(at) is some(index) and not @add_shot(edit before, @jobs[index]) {
      panic("an order can still be worked without some of its shots")
    }
  }

  best
}

// Whether the order can be worked for less than `cost` with every shot at its earliest.
pub fn Timer.is_cheaper_at_earliest(self, order: [Size], cost: Int, edit effort: Int) -> Bool {
  @cost_up_to(cost, @unstarted(order), order, edit effort) is some(found) and found < cost
}

// A day whose first shots have their times. The minutes and the cost are those of the whole day if
// no model has to wait again, so they never fall as shots are added.
data PartDay { forward: Forward, paid_minutes: List<Int>, cost: Int }

fn Timer.unstarted(self, order: [Size]) -> PartDay {
  var paid_minutes = List.filled(@models.size, 0), cost = 0
  for index in order {
    job = @jobs[index]
    edit paid = paid_minutes[job.model]
    paid += if paid == 0 { job.shot_minutes } else { job.dress_minutes + job.shot_minutes }
  }

  for number, model in @models { cost += calls.fee(model.hourly_cents, paid_minutes[number]) }
  PartDay { forward: @forward(), paid_minutes, cost }
}

// Gives the next shot its earliest start, and returns false if it has none.
fn Timer.add_shot(self, edit day: PartDay, job: Job) -> Bool {
  start = @earliest_start(day.forward, job) else return false
  last_end = day.forward.free_at[job.model]  // This is 0 until the model's first shot.
  if last_end > 0 {
    (rate, paid) = (@models[job.model].hourly_cents, day.paid_minutes[job.model])
    wait = start - job.dress_minutes - last_end
    day.paid_minutes[job.model] = paid + wait
    day.cost += calls.fee(rate, paid + wait) - calls.fee(rate, paid)
  }

  day.forward.add(job, start)
  true
}

// Returns what the day costs with the rest of its shots, or `limit` as soon as it costs that much.
// Returns none if it comes to a shot that can't be worked.
fn Timer.cost_up_to(self, limit: Int, take begun: PartDay, rest: [Size], edit effort: Int) -> Int? {
  var day = begun
  for index in rest {
    if day.cost >= limit { return limit }
    effort -= 1
    if not @add_shot(edit day, @jobs[index]) { return none }
  }

  min(day.cost, limit)
}

// Times an order whose shot at that position starts no earlier than `held_until`.
fn Timer.held_move(self, take order: List<Size>, at: Size, held_until: Int) -> Move {
  var wanted = List.filled(order.size, 0)
  wanted[at] = held_until
  starts = @starts_from(order, wanted) else panic("the move has been tried")
  timing = @timing_from(order, starts)
  Move { order, timing }
}
