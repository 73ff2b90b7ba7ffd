// Gives times to shots and breaks in a given order. The planner tries many orders, so models and
// garments are numbered once, and an order is timed in two passes over it. A break is timed as the
// only shot of an unpaid model of its own, who is free just during its range.
part early_costs, model_moves, pushing, spots, staying, proofs/timing

import ./calls
import ./room { Fit }
import ./timetable { Break, HourlyCents, Item, Look, Minutes, Shot, Timetable, Window }

// When each model can work, in order. A shot and its dressing have to fit in one window.
pub type Availability = Map<Text, List<Window>>

data Model { hourly_cents: HourlyCents, windows: List<Window> }
  where timetable.are_in_order(windows)

// A model or a garment that a shot needs from the start of its dressing until `rest` minutes after
// its end. A model's resource has the model's own number.
data Need { resource: Size, rest: Minutes }

data Job {
  model: Size,
  dress_minutes: Int = 0,
  shot_minutes: Int,
  needs: List<Need> = [],
  stops_dressing: Bool = false,
}

// An order is a list of positions in `items`.
pub type Timer {
  pub readonly items: List<Item>,
  pub readonly availability: ProofOnly<Availability>,
  jobs: List<Job>,
  models: List<Model>,
  resource_count: Size,
}
  // The numbering asks no more of a job than its item does.
  claim @jobs.size == @items.size
  claim every i in 0..@jobs.size { is_job_for(@jobs[i], @items[i], @models, @availability) }
  claim every i in 0..@jobs.size {
    every j in 0..@jobs.size {
      shares_only_as_looks_do(@jobs[i], @items[i], @jobs[j], @items[j])
    }
  }

// The order that takes the first `size` items as they're listed.
pub fn in_order(size: Size) -> List<Size> { List.filled_by(size, i => Size(i)) }

// The start of each item of an order, when its last shot ends, and what it costs in cents.
pub data Timing { starts: List<Int>, end: Int, cost: Int }

pub fn Timing.of(day: Timetable) -> Timing {
  Timing { starts: day.starts(), end: day.shots.last()?.end() else 0, cost: calls.cost(day) }
}

fn Model.of(item: Item, availability: Availability) -> Model {
  match item {
    :look(look) => Model {
      hourly_cents: look.hourly_cents,
      windows: availability.get(look.model) else [],
    }
    :pause(terms) => Model { hourly_cents: 0, windows: [terms.range] }
  }
}

pub fn Timer.new(take items: List<Item>, availability: Availability) -> Timer {
  claim result.items == old items and identical(result.availability, availability)

  var model_numbers = Map<Text, Size>(), models = List<Model>(), item_models = List<Size>()
  spec var names = List<Text>()
  for at, item in items {
    invariant names.size == models.size and item_models.size == at
    invariant every name, number in model_numbers {
      number < models.size
        and names[number] == name
        and models[number].windows == (availability.get(name) else [])
    }

    invariant every i in 0..at {
      is_model_of(item_models[i], items[i], models, names, availability)
    }

    model = match item {
      :look(look) => model_numbers.get_or_insert(look.model, models.size)
      :pause(_) => models.size
    }

    item_models.push(model)
    if model < models.size { continue }
    spec names = names + [name_of(item)]
    models.push(Model.of(item, availability))
  }

  var garment_numbers = Map<Text, Size>(), jobs = List<Job>()
  spec var codes = List<Text>()
  for at, item in items {
    invariant are_numbered(garment_numbers, codes, models.size)
    invariant jobs.size == at
    invariant every i in 0..at { is_job_for(jobs[i], items[i], models, availability) }
    invariant every i in 0..at {
      every need in jobs[i].needs { is_need_of(need, items[i], names, codes) }
    }

    model = item_models[at]
    look = match item {
      :look(look) => look
      :pause(terms) => {
        jobs.push(Job { model, shot_minutes: terms.minutes, stops_dressing: terms.stops is :all })
        continue
      }
    }

    var needs: List<Need> = [Need { resource: model, rest: 0 }]
    for piece in look.pieces {
      invariant every i in 0..at {
        every need in jobs[i].needs { is_need_of(need, items[i], names, codes) }
      }

      invariant every need in needs { is_need_of(need, item, names, codes) }

      spec codes = if garment_numbers.has(piece.code) { codes } else { codes + [piece.code] }
      unused = models.size + garment_numbers.size
      resource = garment_numbers.get_or_insert(piece.code, unused)
      needs.push(Need { resource, rest: piece.steam_minutes })
    }

    jobs.push(Job {
      model,
      dress_minutes: look.dress_minutes,
      shot_minutes: look.shot_minutes,
      needs,
    })
  }

  resource_count = models.size + garment_numbers.size
  Timer { items, availability: proof_only(availability), jobs, models, resource_count }
}

pub spec fn Timer.has_all(self, order: [Size]) -> Bool {
  every index in order { index < @items.size }
}

pub spec fn Timer.items_in(self, order: [Size]) -> [Item] {
  require @has_all(order)
  claim result.size == order.size and every j in 0..order.size { result[j] == @items[order[j]] }

  order.map(index => @items[index])
}

pub spec fn Timer.is_fit(self, fit: Fit, order: [Size], extra: Size) -> Bool {
  @has_all(order)
    and extra < @items.size
    and room.is_fit(fit, @items_in(order), @items[extra], @availability)
}

// Returns none if the items can't be taken in this order, whatever their times.
pub fn Timer.time(self, order: [Size]) -> Timing? {
  claim if @has_all(order) and result is not none {
    every index in order {
      any start: Int { room.is_free(@items[index], start, @availability) }
    }
  }

  claim if @has_all(order) and result is none {
    every times: List<Int> { not room.is_workable(@items_in(order), times, @availability) }
  }

  @timing_from(order, try @earliest_starts(order))
}

// Returns the timings in which the shot at that position waits for one of its model's later
// windows.
pub fn Timer.postponements(self, order: [Size], timing: Timing, at: Size) -> List<Timing> {
  job = @jobs[order[at]]
  var found = List<Timing>(), starts = copy timing.starts
  for window in @models[job.model].windows {
    if window.from + job.dress_minutes <= starts[at] { continue }
    starts[at] = window.from + job.dress_minutes
    starts = @pushed_later(order, starts) else break
    found.push(@timing_from(order, starts))
  }

  found
}

fn Timer.timing_from(self, order: [Size], take workable: List<Int>) -> Timing {
  var starts = workable
  last_shot = order.find_last_where(index => @items[index] is :look(_))
    else return Timing { starts, end: 0, cost: 0 }
  @close_gaps(order, last_shot, edit starts)
  end = starts[last_shot] + @jobs[order[last_shot]].shot_minutes
  cost = @cost(order, starts)
  Timing { starts, end, cost }
}

// The timetable checks the times by its own rules, which share no code with this module.
pub fn Timer.timetable(self, order: [Size], starts: [Int]) -> Timetable {
  claim if @has_all(order) { result.items() == @items_in(order) }

  var shots = List<Shot>(), breaks = List<Break>()
  for at, index in order {
    match @items[index] {
      :look(look) => shots.push(Shot { look, start: starts[at] })
      :pause(terms) => breaks.push(Break { terms, start: starts[at] })
    }
  }

  day = Timetable.of(shots, breaks) else panic("items that were timed don't clash")
  if day.items() != order.map(index => @items[index]) { panic("an order's times rise") }
  day
}

// Returns each position of a workable order at which one more item could be inserted. It fits if
// its earliest start after the items before it is no later than its latest start before the others.
pub fn Timer.openings(self, order: [Size], extra: Size) -> List<Size> {
  claim every fit: Fit {
    if @is_fit(fit, order, extra) { result.has(fit.at) }
  }

  var forward = @forward(), earliest = List<Int?>()
  for position in 0..order.size + 1 {
    invariant earliest.size == position
    invariant every fit: Fit {
      if @is_fit(fit, order, extra) {
        every j in position..order.size { forward.admits(@jobs[order[j]], fit.starts[j]) }
      }
    }

    invariant every fit: Fit {
      if @is_fit(fit, order, extra) {
        if fit.at < position {
          earliest[fit.at] is some(first) and first <= fit.start
        } else {
          forward.admits(@jobs[extra], fit.start)
        }
      }
    }

    earliest.push(@earliest_start(forward, @jobs[extra]))
    if order.get(position) is some(index) {
      job = @jobs[index]
      forward.add(job, @earliest_start(forward, job) else panic("the order is workable"))
    }
  }

  var backward = @backward(), openings = List<Size>()
  for position in reverse 0..order.size + 1 {
    invariant every fit: Fit {
      if @is_fit(fit, order, extra) {
        every j in 0..min(position, order.size) { backward.admits(@jobs[order[j]], fit.starts[j]) }
      }
    }

    invariant every fit: Fit {
      if @is_fit(fit, order, extra) {
        if fit.at < position {
          backward.admits(@jobs[extra], fit.start)
        } else {
          openings.has(fit.at)
        }
      }
    }

    if order.get(position) is some(index) {
      job = @jobs[index]
      backward.add(job, @latest_start(backward, job) else panic("the order is workable"))
    }

    if earliest[position] is some(first)
        and @latest_start(backward, @jobs[extra]) is some(last)
        and first <= last {
      openings.push(position)
    }
  }

  openings.reversed()
}

// A pass from the start of the day knows when the set, the dressing rooms and each resource are
// next free.
data Forward { set_free_at: Int, rooms_free_at: Int, free_at: List<Int> }

fn Timer.forward(self) -> Forward {
  Forward { set_free_at: 0, rooms_free_at: 0, free_at: List.filled(@resource_count, 0) }
}

fn Forward.add(edit self, job: Job, start: Int) {
  claim @follows(old self, job, start)

  @set_free_at = start + job.shot_minutes
  if job.stops_dressing { @rooms_free_at = @set_free_at }
  for need in job.needs { @free_at[need.resource] = @set_free_at + need.rest }
}

// Nothing that's added from now on starts before this minute. Every job waits for the set, so
// keeping the set busy holds it back, and costs the timer's inner loop nothing.
fn Forward.hold_until(edit self, minute: Int) { @set_free_at = max(@set_free_at, minute) }

fn Timer.earliest_start(self, forward: Forward, job: Job) -> Int? {
  claim @is_earliest(result, forward, job)
  claim if result is some(start) { @is_in_window(job, start) }

  var ready = max(forward.set_free_at - job.dress_minutes, forward.rooms_free_at)
  for need in job.needs { ready = max(ready, forward.free_at[need.resource]) }

  length = job.dress_minutes + job.shot_minutes
  window =
    try @models[job.model].windows.first_where(it => max(ready, it.from) + length <= it.until)
  max(ready, window.from) + job.dress_minutes
}

// A pass from the end of the day knows when they're next needed.
data Backward { set_needed_at: Int, rooms_needed_at: Int, needed_at: List<Int> }

// When something is next needed, if it never is.
const unneeded = Int.max_value()

fn Timer.backward(self) -> Backward {
  Backward {
    set_needed_at: unneeded,
    rooms_needed_at: unneeded,
    needed_at: List.filled(@resource_count, unneeded),
  }
}

fn Backward.add(edit self, job: Job, start: Int) {
  claim @precedes(old self, job, start)

  @set_needed_at = start
  @rooms_needed_at = min(@rooms_needed_at, start - job.dress_minutes)
  for need in job.needs { @needed_at[need.resource] = start - job.dress_minutes }
}

// Nothing that's added from now on ends after this minute. A break that stops dressing has to end
// before the rooms are needed, and any other job before the set is.
fn Backward.end_by(edit self, minute: Int) {
  @set_needed_at = min(@set_needed_at, minute)
  @rooms_needed_at = min(@rooms_needed_at, minute)
}

fn Timer.latest_start(self, backward: Backward, job: Job) -> Int? {
  claim @is_latest(result, backward, job)

  var due = if job.stops_dressing { backward.rooms_needed_at } else { backward.set_needed_at }
  for need in job.needs {
    due = min(due, backward.needed_at[need.resource] - need.rest)
  }

  length = job.dress_minutes + job.shot_minutes
  window = try @models[job.model].windows.last_where(it => it.from + length <= min(due, it.until))
  min(due, window.until) - job.shot_minutes
}

fn Timer.earliest_starts(self, order: [Size]) -> List<Int>? {
  claim if @has_all(order) and result is some(times) {
    times.size == order.size
      and every j in 0..order.size { room.is_free(@items[order[j]], times[j], @availability) }
  }

  claim if @has_all(order) and result is none {
    every times: List<Int> { not room.is_workable(@items_in(order), times, @availability) }
  }

  var starts = List.filled(order.size, 0), forward = @forward()
  for at, index in order {
    invariant every times: List<Int> {
      if @has_all(order) and room.is_workable(@items_in(order), times, @availability) {
        every j in at..order.size { forward.admits(@jobs[order[j]], times[j]) }
      }
    }

    starts[at] = try @earliest_start(forward, @jobs[index])
    forward.add(@jobs[index], starts[at])
  }

  starts
}

// A model who starts as early as they can may then have to wait. So this moves each item before the
// day's last shot as late as it can go, except for the last of a model's several. No fee can rise.
fn Timer.close_gaps(self, order: [Size], last_shot: Size, edit starts: List<Int>) {
  var shot_counts = List.filled(@models.size, 0)
  for index in order { shot_counts[@jobs[index].model] += 1 }

  var backward = @backward()
  for at, index in reverse order {
    job = @jobs[index]
    is_last_of_several = backward.needed_at[job.model] == unneeded and shot_counts[job.model] > 1
    if not is_last_of_several and at < last_shot {
      starts[at] = @latest_start(backward, job) else panic("the shot fits where it is")
    }

    backward.add(job, starts[at])
  }
}

fn Timer.cost(self, order: [Size], starts: [Int]) -> Int {
  var first_starts = List.filled(@models.size, 0), paid_minutes = List.filled(@models.size, 0)
  for at, index in order {
    job = @jobs[index]
    if paid_minutes[job.model] == 0 { first_starts[job.model] = starts[at] }
    paid_minutes[job.model] = starts[at] + job.shot_minutes - first_starts[job.model]
  }

  var cost = 0
  for number, model in @models { cost += calls.fee(model.hourly_cents, paid_minutes[number]) }
  cost
}
