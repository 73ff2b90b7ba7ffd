// Why the timer misses no way to work an order: a pass from the start of the day is never later
// than any workable times, and a pass from the end is never earlier.
part of timing

// How jobs relate to items.

spec fn windows_for(item: Item, availability: Availability) -> [Window] {
  match item {
    :look(look) => availability.get(look.model) else []
    :pause(terms) => [terms.range]
  }
}

spec fn name_of(item: Item) -> Text {
  match item {
    :look(look) => look.model
    :pause(terms) => terms.name
  }
}

spec fn is_model_of(
  number: Size,
  item: Item,
  models: [Model],
  names: [Text],
  availability: Availability,
) -> Bool {
  number < min(models.size, names.size)
    and names[number] == name_of(item)
    and models[number].windows == windows_for(item, availability)
}

spec fn is_job_for(job: Job, item: Item, models: [Model], availability: Availability) -> Bool {
  job.dress_minutes == room.dress_minutes(item)
    and job.shot_minutes == room.set_minutes(item)
    and job.stops_dressing == room.stops_dressing(item)
    and job.model < models.size
    and models[job.model].windows == windows_for(item, availability)
}

spec fn shares_only_as_looks_do(job: Job, item: Item, other_job: Job, other_item: Item) -> Bool {
  every need in job.needs {
    every other in other_job.needs {
      if need.resource == other.resource {
        item is :look(look) and other_item is :look(next) and holds_up(look, need.rest, next)
      }
    }
  }
}

spec fn holds_up(look: Look, rest: Int, next: Look) -> Bool {
  (look.model == next.model and rest == 0)
    or any piece in look.pieces { piece.steam_minutes == rest and next.has_garment(piece.code) }
}

spec fn are_numbered(numbers: Map<Text, Size>, codes: [Text], first: Int) -> Bool {
  numbers.size == codes.size and every code, number in numbers { codes.get(number - first) == code }
}

// Resources are the models in `names`, and then the garments in `codes`.
spec fn is_need_of(need: Need, item: Item, names: [Text], codes: [Text]) -> Bool {
  :look(look) = item else return false
  if need.resource < names.size {
    names[need.resource] == look.model and need.rest == 0
  } else {
    need.resource - names.size < codes.size and any piece in look.pieces {
      piece.code == codes[need.resource - names.size] and piece.steam_minutes == need.rest
    }
  }
}

spec fn Timer.is_in_window(self, job: Job, start: Int) -> Bool {
  job.model < @models.size and any window in @models[job.model].windows {
    window.from <= start - job.dress_minutes and start + job.shot_minutes <= window.until
  }
}

// The pass from the start of the day.

spec fn Forward.admits(self, job: Job, start: Int) -> Bool {
  @set_free_at <= start
    and @rooms_free_at <= start - job.dress_minutes
    and every need in job.needs {
      if need.resource < @free_at.size { @free_at[need.resource] <= start - job.dress_minutes }
    }
}

spec fn Forward.follows(self, before: Forward, job: Job, start: Int) -> Bool {
  @set_free_at == start + job.shot_minutes
    and @rooms_free_at == (if job.stops_dressing { @set_free_at } else { before.rooms_free_at })
    and @free_at.size == before.free_at.size
    and every resource in 0..@free_at.size {
      @free_at[resource] == before.free_at[resource] or any need in job.needs {
        need.resource == resource and @free_at[resource] == @set_free_at + need.rest
      }
    }
}

spec fn Timer.is_earliest(self, found: Int?, forward: Forward, job: Job) -> Bool {
  every start: Int {
    if forward.admits(job, start) and @is_in_window(job, start) {
      found is some(first) and first <= start
    }
  }
}

// The pass from the end of the day.

spec fn Backward.admits(self, job: Job, start: Int) -> Bool {
  spec due = if job.stops_dressing { @rooms_needed_at } else { @set_needed_at }
  start + job.shot_minutes <= due and every need in job.needs {
    if need.resource < @needed_at.size {
      start + job.shot_minutes + need.rest <= @needed_at[need.resource]
    }
  }
}

spec fn Backward.precedes(self, before: Backward, job: Job, start: Int) -> Bool {
  @set_needed_at == start
    and @rooms_needed_at == min(before.rooms_needed_at, start - job.dress_minutes)
    and @needed_at.size == before.needed_at.size
    and every resource in 0..@needed_at.size {
      @needed_at[resource] == before.needed_at[resource]
        or (@needed_at[resource] == start - job.dress_minutes
          and any need in job.needs { need.resource == resource })
    }
}

spec fn Timer.is_latest(self, found: Int?, backward: Backward, job: Job) -> Bool {
  every start: Int {
    if backward.admits(job, start) and @is_in_window(job, start) {
      found is some(last) and start <= last
    }
  }
}
