// What it means for outfits and breaks to fit in a day. Only claims use these, and they share no
// code with the timer that they judge.
import ./shoot { Shoot }
import ./timetable { Item, Look, Timetable }
import ./timing { Availability }

pub spec fn dress_minutes(item: Item) -> Int {
  if item is :look(look) { look.dress_minutes } else { 0 }
}

// How long it has the set to itself.
pub spec fn set_minutes(item: Item) -> Int {
  match item {
    :look(look) => look.shot_minutes
    :pause(terms) => terms.minutes
  }
}

pub spec fn stops_dressing(item: Item) -> Bool { item is :pause(terms) and terms.stops is :all }

// The set, the dressing rooms, the model and each garment are ready in time for the later item.
pub spec fn leaves_time(earlier: Item, start: Int, later: Item, later_start: Int) -> Bool {
  spec (end, dresses) = (start + set_minutes(earlier), later_start - dress_minutes(later))
  end <= later_start
    and (not stops_dressing(earlier) or end <= dresses)
    and if earlier is :look(worn) and later is :look(next) {
      (worn.model != next.model or end <= dresses) and every piece in worn.pieces {
        if next.has_garment(piece.code) { end + piece.steam_minutes <= dresses }
      }
    }
}

// A shot and its dressing lie in one of the model's windows, and a break lies in its range.
pub spec fn is_free(item: Item, start: Int, availability: Availability) -> Bool {
  match item {
    :look(look) => availability.get(look.model) is some(windows) and any window in windows {
      window.from <= start - look.dress_minutes and start + look.shot_minutes <= window.until
    }
    :pause(terms) => terms.range.from <= start and start + terms.minutes <= terms.range.until
  }
}

// The items can be taken in this order, at these times.
pub spec fn is_workable(items: [Item], starts: [Int], availability: Availability) -> Bool {
  starts.size == items.size
    and every j in 0..items.size { is_free(items[j], starts[j], availability) }
    and every j in 0..items.size {
      every i in 0..j { leaves_time(items[i], starts[i], items[j], starts[j]) }
    }
}

// New times for the booked items, and the time of one more, which has `at` of them before it.
pub spec data Fit { starts: List<Int>, at: Int, start: Int }

pub spec fn is_fit(fit: Fit, booked: [Item], item: Item, availability: Availability) -> Bool {
  0 <= fit.at <= booked.size
    and is_workable(booked, fit.starts, availability)
    and is_free(item, fit.start, availability)
    and every i in 0..fit.at { leaves_time(booked[i], fit.starts[i], item, fit.start) }
    and every i in fit.at..booked.size { leaves_time(item, fit.start, booked[i], fit.starts[i]) }
}

pub spec fn has_no_fit(item: Item, booked: [Item], usable: Availability) -> Bool {
  every fit: Fit { not is_fit(fit, booked, item, usable) }
}

// A shot and its dressing lie within the studio's hours, and after any confirmed arrival. A break's
// range is within them already.
pub spec fn is_in_hours(item: Item, start: Int, day: Shoot) -> Bool {
  :look(look) = item else return true
  day.hours.from <= start - look.dress_minutes
    and (day.arrivals.get(look.model) else 0) <= start - look.dress_minutes
    and start + look.shot_minutes <= day.hours.until
}

// It could be the only shot of a day with no breaks.
pub spec fn fits_alone(look: Look, day: Shoot, availability: Availability) -> Bool {
  any start: Int {
    is_free(:look(look), start, availability) and is_in_hours(:look(look), start, day)
  }
}

// The day can't take the item at any place in its order, however its shots and breaks are shifted.
pub spec fn fits_nowhere(item: Item, day: Shoot, availability: Availability) -> Bool {
  spec booked = day.timetable.items()
  every fit: Fit {
    not (is_fit(fit, booked, item, availability)
      and is_in_hours(item, fit.start, day)
      and every i in 0..booked.size { is_in_hours(booked[i], fit.starts[i], day) })
  }
}

spec fn without_rate(item: Item) -> Item {
  if item is :look(look) { :look(Look { ..look, hourly_cents: 0 }) } else { item }
}

// A timetable's order is in order of time, and leaves time for everything.
pub proof fn a_timetable_leaves_time(day: Timetable) {
  spec slots = day.slots()
  claim every j, later in slots {
    every i in 0..j {
      leaves_time(slots[i].item, slots[i].start, later.item, later.start)
    }
  }

  prove slots.all_distinct(slot => slot.start)
  prove every one in slots {
    every other in slots {
      if one.start < other.start { leaves_time(one.item, one.start, other.item, other.start) }
    }
  }
}

// `fits_nowhere` asks no more of a day than a timetable does. So no timetable has that item, at any
// rate, among the day's items in their order, unless it puts one at a time that isn't allowed.
pub proof fn no_timetable_has_room(
  item: Item,
  day: Shoot,
  availability: Availability,
  fuller: Timetable,
  at: Size,
) {
  require fits_nowhere(item, day, availability), at < fuller.items().size
  require fuller.items().without(at) == day.timetable.items()
  require without_rate(fuller.items()[at]) == without_rate(item)

  claim any slot in fuller.slots() {
    not (is_free(slot.item, slot.start, availability) and is_in_hours(slot.item, slot.start, day))
  }

  a_timetable_leaves_time(fuller)
  spec slots = fuller.slots()
  spec fit = Fit { starts: slots.without(at).map(slot => slot.start), at, start: slots[at].start }
  spec booked = day.timetable.items()
  prove every i in 0..booked.size {
    spec slot = slots[if i < at { i } else { i + 1 }]
    booked[i] == slot.item and fit.starts[i] == slot.start
  }

  prove every i in at..booked.size {
    leaves_time(slots[at].item, fit.start, booked[i], fit.starts[i])
  }

  prove if every slot in slots { is_free(slot.item, slot.start, availability) } {
    is_fit(fit, day.timetable.items(), item, availability)
  }
}
