// Places outfits in a shoot, and improves their order. The planner only proposes
// timetables, and the shoot decides whether to adopt them.
part proofs/planner

import json { Json }
import ./approach { Approach }
import ./calls
import ./exchanges { Search }
import ./cutting { are_cut_to_hours, from_arrivals, usable_windows }
import ./room { Fit, has_no_fit }
import ./shoot { Shoot }
import ./timetable { Item, Look, Timetable, Window }
import ./timing { Availability, Rank, Spot, Timer, Timing, in_order }

pub type Obstacle = model_unavailable | no_room

pub data LeftOut is Json { outfit: Text, reason: Obstacle }

pub data Outcome { left_out: List<LeftOut>, improvement: Improvement }

// Trying a candidate beside one booked shot counts as timing this many shots.
const placing_effort = 10

// How many candidates are tried on one timer.
const batch_size = 100

// No outfit or break is lost. If no outfit is added either, the day is as it was, or is cheaper by
// `saved_cents`.
pub spec fn is_fair_plan(before: Shoot, after: Shoot, saved_cents: Int) -> Bool {
  spec (was, now) = (before.timetable, after.timetable)
  shoot.differs_only_in_timetable(before, after)
    and shoot.keeps_outfits(was, now)
    and shoot.keeps_breaks(was, now)
    and now.shots.size >= was.shots.size
    and if now.shots.size == was.shots.size {
      shoot.keeps_outfits(now, was)
        and calls.cost(now) == calls.cost(was) - saved_cents
        and (saved_cents > 0 or now == was)
    }
}

// No outfit or break is lost, and the day is as it was unless an outfit is added.
spec fn is_as_full(before: Shoot, after: Shoot) -> Bool {
  spec (was, now) = (before.timetable, after.timetable)
  shoot.differs_only_in_timetable(before, after)
    and shoot.keeps_outfits(was, now)
    and shoot.keeps_breaks(was, now)
    and (identical(now, was) or now.shots.size > was.shots.size)
}

spec fn has_no_room(look: Look, day: Shoot, availability: Availability) -> Bool {
  day.timetable.shots.size >= timetable.max_shots
    or room.fits_nowhere(:look(look), day, availability)
}

// Each candidate is booked or listed. One that's listed has no room, and has the right reason.
pub spec fn explains(
  left_out: [LeftOut],
  candidates: [Look],
  day: Shoot,
  availability: Availability,
) -> Bool {
  every candidate in candidates {
    day.timetable.shots.any(shot => shot.look.outfit == candidate.outfit)
      or left_out.any(left => left.outfit == candidate.outfit)
  }
    and every left in left_out {
      any candidate in candidates {
        candidate.outfit == left.outfit
          and has_no_room(candidate, day, availability)
          and (left.reason is :no_room) == room.fits_alone(candidate, day, availability)
      }
    }
}

// Books the candidates that fit, in the order given, and lowers the day's cost. Those that are left
// out fit nowhere in the day's final order. The shots that are booked already have to fit
// `availability`.
pub fn plan(
  edit day: Shoot,
  candidates: [Look],
  availability: Availability,
  effort: Int = exchanges.usual_effort,
) -> Outcome {
  claim result.improvement.saved_cents >= 0
  claim result.improvement.exchanges == 0 or result.improvement.saved_cents > 0
  claim is_fair_plan(old day, day, result.improvement.saved_cents)
  claim explains(result.left_out, candidates, day, availability)
  claim result.improvement.saved_cents > 0 or shoot.keeps_order(old day.timetable, day.timetable)

  // A day can get fuller or cheaper only so often, so planning it again and again settles it.
  claim result.improvement.is_settled
    or day.timetable.shots.size > old day.timetable.shots.size
    or calls.cost(day.timetable) < calls.cost(old day.timetable)

  before_plan = day.timetable
  approach = Approach.of(before_plan)
  var left_out = place(edit day, candidates, availability, approach)
  var total = Improvement { exchanges: 0, saved_cents: 0, is_settled: false }
  var effort_left = effort

  // A new order may have room for more, and a fuller day may have a cheaper order. So the two take
  // turns until neither changes it. The effort never stops a placing, only the search after it.
  loop {
    invariant is_fair_plan(old day, day, total.saved_cents)
    invariant total.saved_cents > 0 or shoot.keeps_order(before_plan, day.timetable)
    invariant total.saved_cents >= 0 and (total.exchanges == 0 or total.saved_cents > 0)

    // A reordering would make the list stale, so each one is followed by a placing.
    invariant explains(left_out, candidates, day, availability)

    order = day.timetable.items()
    step = improve(edit day, approach, availability, :shots, edit effort_left)
    total.add(step)
    shot_count = day.timetable.shots.size
    if day.timetable.items() != order {
      left_out = place_more(edit day, approach, candidates, availability)
      effort_left -= placing_effort * left_out.size * shot_count
      if day.timetable.shots.size > shot_count { continue }
    }

    prove is_fair_plan(old day, day, total.saved_cents)
    prove explains(left_out, candidates, day, availability)

    // Putting shots back may have made an order that hasn't been searched.
    if step.saved_cents > 0 and not step.is_settled and effort_left > 0 { continue }

    // If the day is as it was, the next plan would stop at the same place, so this one goes on.
    if not total.is_settled and effort_left <= 0 and day.timetable != before_plan { break }

    // Whole models are moved last, so that this can't cost an outfit room that exchanges make.
    spec searched = day
    swept = sweep(edit day, approach, availability, total.is_settled, edit effort_left)
    prove is_fair_plan(searched, day, swept.saved_cents)
    proof savings_add_up(old day, searched, day, total.saved_cents, swept.saved_cents)
    total.add(swept)
    total.is_settled = swept.saved_cents == 0
    prove is_fair_plan(old day, day, total.saved_cents)
    if total.is_settled { break }

    left_out = place_more(edit day, approach, candidates, availability)
    effort_left -= placing_effort * left_out.size * shot_count
  }

  Outcome { left_out, improvement: total }
}

// Tries each of the searches that never stop early, until one of them saves something. A search of
// the shots that has settled needs no sweep.
fn sweep(
  edit day: Shoot,
  approach: Approach,
  availability: Availability,
  are_shots_settled: Bool,
  edit effort: Int,
) -> Improvement {
  claim is_fair_plan(old day, day, result.saved_cents) and result.saved_cents >= 0
  claim result.saved_cents > 0
    or (result.exchanges == 0 and identical(day.timetable, old day.timetable))
  claim day.timetable.shots.size == old day.timetable.shots.size

  var swept = improve(edit day, approach, availability, :models, edit effort)
  if swept.saved_cents > 0 { return swept }
  if not are_shots_settled {
    swept = improve(edit day, approach, availability, :shots_once, edit effort)
    if swept.saved_cents > 0 { return swept }
  }

  improve(edit day, approach, availability, :after_arrival, edit effort)
}

// Places candidates after a saving. Making room for one may free the time that a booked shot had
// before the plan, and putting that back may make room for another.
fn place_more(
  edit day: Shoot,
  approach: Approach,
  candidates: [Look],
  availability: Availability,
) -> List<LeftOut> {
  claim explains(result, candidates, day, availability)
  claim is_as_full(old day, day)

  :around_booked(before_plan) =
    approach else return place(edit day, candidates, availability, :keeping_savings)

  loop {
    shot_count = day.timetable.shots.size
    left_out = place(edit day, candidates, availability, approach)
    if day.timetable.shots.size == shot_count { return left_out }
    if not put_back(edit day, before_plan, availability) { return left_out }
  }
}

// Gives models and breaks the times that they have in `back_to`, where that works and costs no
// more. Returns whether anything moved.
fn put_back(edit day: Shoot, back_to: Timetable, availability: Availability) -> Bool {
  claim result or identical(day, old day)
  claim calls.cost(day.timetable) <= calls.cost(old day.timetable)
  claim shoot.differs_only_in_timetable(old day, day)
  claim shoot.has_same_items(old day.timetable, day.timetable)

  timer = Timer(day.timetable.items(), usable_windows(day, availability))
  starts = timer.put_back(day.timetable.starts(), back_to.starts_of(timer.items))
  if starts == day.timetable.starts() { return false }

  day.put_back(back_to, timer.timetable(timing.order_of(starts), starts.sorted())) catch fault {
    panic("putting shots back was refused: {fault}")
  }

  true
}

// Books each waiting candidate that fits, in the order given, and returns the others. A booking
// only takes room, so one pass is enough.
fn place(
  edit day: Shoot,
  candidates: [Look],
  availability: Availability,
  approach: Approach,
) -> List<LeftOut> {
  claim explains(result, candidates, day, availability)
  claim is_as_full(old day, day) and shoot.keeps_order(old day.timetable, day.timetable)

  usable = usable_windows(day, availability)
  most_items = timetable.max_shots + day.timetable.breaks.size
  var items = day.timetable.items(), left_out = List<LeftOut>()
  var starts = day.timetable.starts()
  var crowded_until = 0  // The candidates before this one are known to have no room.
  spec var refused = List<Look>()
  for done, candidate in candidates {
    invariant items == day.timetable.items() or items.size > day.timetable.items().size
    invariant every i in 0..done {
      items.any(it => it.is_outfit(candidates[i].outfit))
        or left_out.any(left => left.outfit == candidates[i].outfit)
    }

    invariant refused.size == left_out.size
    invariant every i in 0..refused.size {
      candidates.has(refused[i])
        and refused[i].outfit == left_out[i].outfit
        and (left_out[i].reason is :no_room) == has_a_window(refused[i], usable)
    }

    invariant items.size >= most_items
      or every i in 0..refused.size { has_no_fit(:look(refused[i]), items, usable) }

    invariant crowded_until <= candidates.size
    invariant every i in done..crowded_until { has_no_fit(:look(candidates[i]), items, usable) }

    if items.any(it => it.is_outfit(candidate.outfit)) { continue }

    look = at_booked_rate(candidate, items)
    if not can_go_alone(look, usable) {
      spec refused = refused + [candidate]
      left_out.push(LeftOut { outfit: look.outfit, reason: :model_unavailable })
    } else if items.size >= most_items or done < crowded_until {
      spec refused = refused + [candidate]
      left_out.push(LeftOut { outfit: look.outfit, reason: :no_room })
    } else if best_spot(look, items, starts, day.timetable, usable, approach) is some(spot) {
      position = spot.position
      prove every i in 0..refused.size {
        has_no_fit(
          :look(refused[i]),
          items[..position] + [Item.look(look)] + items[position..],
          usable,
        )
      } by {
        booking_only_takes_room(:look(refused[i]), items, position, :look(look), usable)
      }

      items.insert(position, :look(look))
      starts = spot.starts
    } else {
      spec refused = refused + [candidate]
      left_out.push(LeftOut { outfit: look.outfit, reason: :no_room })
      next = candidates[done + 1..].first_items(batch_size)
      crowded_until = done + 1 + count_without_room(items, next, usable)
    }
  }

  spec placed = items
  if items.size > day.timetable.items().size {
    fuller = Timer(items, usable).timetable(in_order(items.size), starts)
    day.book(fuller) catch fault { panic("a placing was refused: {fault}") }
  }

  proof timetable.items_are_shots_and_breaks(day.timetable)
  prove day.timetable.items() == placed and are_cut_to_hours(usable, availability, day)
  prove every i in 0..refused.size {
    has_no_room(refused[i], day, availability)
      and has_a_window(refused[i], usable) == room.fits_alone(refused[i], day, availability)
  } by {
    cutting_loses_no_room(:look(refused[i]), day, availability, usable)
  }

  left_out
}

// It's settled unless the search was cut short, in which case another may save more.
pub data Improvement is Json { exchanges: Int, saved_cents: Int, is_settled: Bool }

fn Improvement.add(edit self, later: Improvement) {
  @exchanges += later.exchanges
  @saved_cents += later.saved_cents
  @is_settled = later.is_settled
}

// A search of `shots` starts from the timer's own times. If the day holds a model back, those cost
// more than the day does, and the search may stray from its order and never beat it. So only a
// search that ends at the day's order is settled. The others are one sweep from the day's times.
// In `after_arrival` nobody comes earlier than they do now, so a model who is held back stays so.
type Moving = shots | shots_once | models | after_arrival

fn improve(
  edit day: Shoot,
  approach: Approach,
  availability: Availability,
  moving: Moving,
  edit effort: Int,
) -> Improvement {
  claim result.saved_cents == calls.cost(old day.timetable) - calls.cost(day.timetable)
  claim result.saved_cents >= 0
  claim result.saved_cents > 0 or identical(day.timetable, old day.timetable)
  claim result.exchanges == 0 or result.saved_cents > 0
  claim shoot.differs_only_in_timetable(old day, day)
  claim shoot.has_same_items(old day.timetable, day.timetable)

  before_search = day.timetable
  cost_before = calls.cost(before_search)
  var usable = usable_windows(day, availability)
  if moving is :after_arrival { usable = from_arrivals(before_search, usable) }
  timer = Timer(before_search.items(), usable)
  current = Search { order: in_order(timer.items.size), timing: Timing.of(day.timetable) }
  best = match moving {
    :shots => exchanges.search(timer, current.order, edit effort)
    :shots_once => exchanges.sweep(timer, current, edit effort)
    :after_arrival => exchanges.quick_sweep(timer, current.order, edit effort)
    :models => exchanges.move_models(timer, current, edit effort)
  }

  timing = exchanges.postpone_shots(timer, best.order, best.timing)
  is_adopted = day.reorder(timer.timetable(best.order, timing.starts)) catch fault {
    panic("a reordering was refused: {fault}")
  }

  if not is_adopted {
    return Improvement {
      exchanges: 0,
      saved_cents: 0,
      is_settled: best.is_settled and best.exchanges == 0,
    }
  }

  // A shot that had to make room can't have its time from before the plan, but may keep its shift.
  searched = day.timetable.items()
  if approach is :around_booked(before_plan) {
    _ = put_back(edit day, before_search, availability)
    prove shoot.has_same_items(before_search, day.timetable)
    _ = put_back(edit day, before_plan, availability)
  }

  order = day.timetable.items()
  Improvement {
    exchanges: if order == before_search.items() { 0 } else { max(best.exchanges, 1) },
    saved_cents: cost_before - calls.cost(day.timetable),
    is_settled: best.is_settled and order == searched,
  }
}

// A model keeps the rate at which they were booked for the day.
fn at_booked_rate(look: Look, booked: [Item]) -> Look {
  for item in booked {
    if item is :look(other) and other.model == look.model {
      return Look { ..look, hourly_cents: other.hourly_cents }
    }
  }

  look
}

fn can_go_alone(look: Look, usable: Availability) -> Bool {
  claim result == has_a_window(look, usable)

  prove every start: Int {
    room.is_workable([:look(look)], [start], usable) == room.is_free(:look(look), start, usable)
  }

  Timer([:look(look)], usable).time([0]) is not none
}

// Returns how many of the first looks fit nowhere. A day that refuses one usually refuses many, and
// making a timer takes far longer than trying a look, so these share one.
fn count_without_room(booked: [Item], looks: [Look], usable: Availability) -> Size {
  claim result <= looks.size
  claim every i in 0..result { has_no_fit(:look(looks[i]), booked, usable) }

  timer = Timer(booked + looks.map(look => Item.look(look)), usable)
  order = in_order(booked.size)
  for at in 0..looks.size {
    if not timer.openings(order, booked.size + at).is_empty() { return at }
  }

  looks.size
}

// Prefers the position that ends the shots soonest, which leaves room for other outfits. Among
// those it takes the cheapest, and then the last.
fn outfit_rank(timing: Timing, position: Size) -> Rank { (timing.end, timing.cost, -position) }

// `booked` and `starts` are the day so far, with the outfits that this placing has added.
fn best_spot(
  look: Look,
  booked: [Item],
  starts: [Int],
  before_placing: Timetable,
  usable: Availability,
  approach: Approach,
) -> Spot? {
  claim if result is some(spot) {
    spot.position <= booked.size
  } else {
    has_no_fit(:look(look), booked, usable)
  }

  timer = Timer(booked + [Item.look(look)], usable)
  openings = timer.openings(in_order(booked.size), booked.size)
  if openings.is_empty() { return none }

  match approach {
    :afresh => timer.afresh_spot(openings, outfit_rank)
    :around_booked(_) => timer.free_spot(starts)
      else timer.shifted_spot(starts, before_placing.starts_of(timer.items), openings)
    :keeping_savings => {
      // If new times undid a saving, the search would make it again, and count it twice.
      afresh = try timer.afresh_spot(openings, outfit_rank)
      shifted = timer.shifted_spot(starts, before_placing.starts_of(timer.items), [afresh.position])
      if timer.cost_with(shifted) < timer.cost_with(afresh) { shifted } else { afresh }
    }
  }
}
