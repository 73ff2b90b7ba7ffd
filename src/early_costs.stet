// Works out what an order costs with everything at its earliest. It goes a shot at a time, so that
// a try can end as soon as it's too dear.
part of timing

// Whether the order can be worked for less than `cost` with every shot at its earliest.
pub fn Timer.is_cheaper_at_earliest(self, order: [Size], cost: Int, edit effort: Int) -> Bool {
  @cost_up_to(cost, @unstarted(order), order, edit effort) is some(found) and found < cost
}

// A day whose first shots have their times. The minutes and the cost are those of the whole day if
// no model has to wait again, so they never fall as shots are added.
data PartDay { forward: Forward, paid_minutes: List<Int>, cost: Int }

fn Timer.unstarted(self, order: [Size]) -> PartDay {
  var paid_minutes = List.filled(@models.size, 0), cost = 0
  for index in order {
    job = @jobs[index]
    edit paid = paid_minutes[job.model]
    paid += if paid == 0 { job.shot_minutes } else { job.dress_minutes + job.shot_minutes }
  }

  for number, model in @models { cost += calls.fee(model.hourly_cents, paid_minutes[number]) }
  PartDay { forward: @forward(), paid_minutes, cost }
}

// Gives the next shot its earliest start, and returns false if it has none.
fn Timer.add_shot(self, edit day: PartDay, job: Job) -> Bool {
  start = @earliest_start(day.forward, job) else return false
  last_end = day.forward.free_at[job.model]  // This is 0 until the model's first shot.
  if last_end > 0 {
    (rate, paid) = (@models[job.model].hourly_cents, day.paid_minutes[job.model])
    wait = start - job.dress_minutes - last_end
    day.paid_minutes[job.model] = paid + wait
    day.cost += calls.fee(rate, paid + wait) - calls.fee(rate, paid)
  }

  day.forward.add(job, start)
  true
}

// Returns what the day costs with the rest of its shots, or `limit` as soon as it costs that much.
// Returns none if it comes to a shot that can't be worked.
fn Timer.cost_up_to(self, limit: Int, take begun: PartDay, rest: [Size], edit effort: Int) -> Int? {
  var day = begun
  for index in rest {
    if day.cost >= limit { return limit }
    effort -= 1
    if not @add_shot(edit day, @jobs[index]) { return none }
  }

  min(day.cost, limit)
}
