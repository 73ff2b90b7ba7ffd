// Books outfits into a day. This only proposes timetables, and the shoot decides whether to adopt
// them.
part proofs/placing

import json { Json }
import ./approach { Approach }
import ./cutting { are_cut_to_hours, usable_windows }
import ./improving
import ./room { Fit, has_no_fit }
import ./shoot { Shoot }
import ./timetable { Item, Look, Timetable }
import ./timing { Availability, Rank, Spot, Timer, Timing, in_order }

pub type Obstacle = model_unavailable | no_room

pub data LeftOut is Json { outfit: Text, reason: Obstacle }

// How many candidates are tried on one timer.
const batch_size = 100

// No outfit or break is lost, and the day is as it was unless an outfit is added.
spec fn is_as_full(before: Shoot, after: Shoot) -> Bool {
  spec (was, now) = (before.timetable, after.timetable)
  shoot.differs_only_in_timetable(before, after)
    and shoot.keeps_outfits(was, now)
    and shoot.keeps_breaks(was, now)
    and (identical(now, was) or now.shots.size > was.shots.size)
}

spec fn has_no_room(look: Look, day: Shoot, availability: Availability) -> Bool {
  day.timetable.shots.size >= timetable.max_shots
    or room.fits_nowhere(:look(look), day, availability)
}

// Each candidate is booked or listed. One that's listed has no room, and has the right reason.
pub spec fn explains(
  left_out: [LeftOut],
  candidates: [Look],
  day: Shoot,
  availability: Availability,
) -> Bool {
  every candidate in candidates {
    day.timetable.shots.any(shot => shot.look.outfit == candidate.outfit)
      or left_out.any(left => left.outfit == candidate.outfit)
  }
    and every left in left_out {
      any candidate in candidates {
        candidate.outfit == left.outfit
          and has_no_room(candidate, day, availability)
          and (left.reason is :no_room) == room.fits_alone(candidate, day, availability)
      }
    }
}

// Books each waiting candidate that fits, in the order given, and returns the others. A booking
// only takes room, so one pass is enough.
pub fn place(
  edit day: Shoot,
  candidates: [Look],
  availability: Availability,
  approach: Approach,
) -> List<LeftOut> {
  claim explains(result, candidates, day, availability)
  claim is_as_full(old day, day) and shoot.keeps_order(old day.timetable, day.timetable)

  usable = usable_windows(day, availability)
  most_items = timetable.max_shots + day.timetable.breaks.size
  var items = day.timetable.items(), left_out = List<LeftOut>()
  var starts = day.timetable.starts()
  var crowded_until = 0  // The candidates before this one are known to have no room.
  spec var refused = List<Look>()
  for done, candidate in candidates {
    invariant items == day.timetable.items() or items.size > day.timetable.items().size
    invariant every i in 0..done {
      items.any(it => it.is_outfit(candidates[i].outfit))
        or left_out.any(left => left.outfit == candidates[i].outfit)
    }

    invariant refused.size == left_out.size
    invariant every i in 0..refused.size {
      candidates.has(refused[i])
        and refused[i].outfit == left_out[i].outfit
        and (left_out[i].reason is :no_room) == has_a_window(refused[i], usable)
    }

    invariant items.size >= most_items
      or every i in 0..refused.size { has_no_fit(:look(refused[i]), items, usable) }

    invariant crowded_until <= candidates.size
    invariant every i in done..crowded_until { has_no_fit(:look(candidates[i]), items, usable) }

    if items.any(it => it.is_outfit(candidate.outfit)) { continue }

    look = at_booked_rate(candidate, items)
    if not can_go_alone(look, usable) {
      spec refused = refused + [candidate]
      left_out.push(LeftOut { outfit: look.outfit, reason: :model_unavailable })
    } else if items.size >= most_items or done < crowded_until {
      spec refused = refused + [candidate]
      left_out.push(LeftOut { outfit: look.outfit, reason: :no_room })
    } else if best_spot(look, items, starts, day.timetable, usable, approach) is some(spot) {
      position = spot.position
      prove every i in 0..refused.size {
        has_no_fit(
          :look(refused[i]),
          items[..position] + [Item.look(look)] + items[position..],
          usable,
        )
      } by {
        booking_only_takes_room(:look(refused[i]), items, position, :look(look), usable)
      }

      items.insert(position, :look(look))
      starts = spot.starts
    } else {
      spec refused = refused + [candidate]
      left_out.push(LeftOut { outfit: look.outfit, reason: :no_room })
      next = candidates[done + 1..].first_items(batch_size)
      crowded_until = done + 1 + count_without_room(items, next, usable)
    }
  }

  spec placed = items
  if items.size > day.timetable.items().size {
    fuller = Timer(items, usable).timetable(in_order(items.size), starts)
    day.book(fuller) catch fault { panic("a placing was refused: {fault}") }
  }

  proof timetable.items_are_shots_and_breaks(day.timetable)
  prove day.timetable.items() == placed and are_cut_to_hours(usable, availability, day)
  prove every i in 0..refused.size {
    has_no_room(refused[i], day, availability)
      and has_a_window(refused[i], usable) == room.fits_alone(refused[i], day, availability)
  } by {
    cutting_loses_no_room(:look(refused[i]), day, availability, usable)
  }

  left_out
}

// Places candidates after a saving. Making room for one may free the time that a booked shot had
// before the plan, and putting that back may make room for another.
pub fn place_more(
  edit day: Shoot,
  approach: Approach,
  candidates: [Look],
  availability: Availability,
) -> List<LeftOut> {
  claim explains(result, candidates, day, availability)
  claim is_as_full(old day, day)

  :around_booked(before_plan) =
    approach else return place(edit day, candidates, availability, :keeping_savings)

  loop {
    shot_count = day.timetable.shots.size
    left_out = place(edit day, candidates, availability, approach)
    if day.timetable.shots.size == shot_count { return left_out }
    if not improving.put_back(edit day, before_plan, availability) { return left_out }
  }
}

// A model keeps the rate at which they were booked for the day.
fn at_booked_rate(look: Look, booked: [Item]) -> Look {
  for item in booked {
    if item is :look(other) and other.model == look.model {
      return Look { ..look, hourly_cents: other.hourly_cents }
    }
  }

  look
}

fn can_go_alone(look: Look, usable: Availability) -> Bool {
  claim result == has_a_window(look, usable)

  prove every start: Int {
    room.is_workable([:look(look)], [start], usable) == room.is_free(:look(look), start, usable)
  }

  Timer([:look(look)], usable).time([0]) is not none
}

// Returns how many of the first looks fit nowhere. A day that refuses one usually refuses many, and
// making a timer takes far longer than trying a look, so these share one.
fn count_without_room(booked: [Item], looks: [Look], usable: Availability) -> Size {
  claim result <= looks.size
  claim every i in 0..result { has_no_fit(:look(looks[i]), booked, usable) }

  timer = Timer(booked + looks.map(look => Item.look(look)), usable)
  order = in_order(booked.size)
  for at in 0..looks.size {
    if not timer.openings(order, booked.size + at).is_empty() { return at }
  }

  looks.size
}

// `booked` and `starts` are the day so far, with the outfits that this placing has added.
fn best_spot(
  look: Look,
  booked: [Item],
  starts: [Int],
  before_placing: Timetable,
  usable: Availability,
  approach: Approach,
) -> Spot? {
  claim if result is some(spot) {
    spot.position <= booked.size
  } else {
    has_no_fit(:look(look), booked, usable)
  }

  timer = Timer(booked + [Item.look(look)], usable)
  openings = timer.openings(in_order(booked.size), booked.size)
  if openings.is_empty() { return none }

  match approach {
    :afresh => timer.afresh_spot(openings, outfit_rank)
    :around_booked(_) => timer.free_spot(starts)
      else timer.shifted_spot(starts, before_placing.starts_of(timer.items), openings)
    :keeping_savings => {
      // If new times undid a saving, the search would make it again, and count it twice.
      afresh = try timer.afresh_spot(openings, outfit_rank)
      shifted = timer.shifted_spot(starts, before_placing.starts_of(timer.items), [afresh.position])
      if timer.cost_with(shifted) < timer.cost_with(afresh) { shifted } else { afresh }
    }
  }
}

// Prefers the position that ends the shots soonest, which leaves room for other outfits. Among
// those it takes the cheapest, and then the last.
fn outfit_rank(timing: Timing, position: Size) -> Rank { (timing.end, timing.cost, -position) }
