// Plans a day, by placing outfits and improving their order in turn.
import ./approach { Approach }
import ./calls
import ./exchanges
import ./improving { Improvement, improve }
import ./placing { LeftOut, explains, place, place_more }
import ./shoot { Shoot }
import ./timetable { Look }
import ./timing { Availability }

pub data Outcome { left_out: List<LeftOut>, improvement: Improvement }

// Trying a candidate beside one booked shot counts as timing this many shots.
const placing_effort = 10

// No outfit or break is lost. If no outfit is added either, the day is as it was, or is cheaper by
// `saved_cents`.
pub spec fn is_fair_plan(before: Shoot, after: Shoot, saved_cents: Int) -> Bool {
  spec (was, now) = (before.timetable, after.timetable)
  shoot.differs_only_in_timetable(before, after)
    and shoot.keeps_outfits(was, now)
    and shoot.keeps_breaks(was, now)
    and now.shots.size >= was.shots.size
    and if now.shots.size == was.shots.size {
      shoot.keeps_outfits(now, was)
        and calls.cost(now) == calls.cost(was) - saved_cents
        and (saved_cents > 0 or now == was)
    }
}

// Books the candidates that fit, in the order given, and lowers the day's cost. Those that are left
// out fit nowhere in the day's final order. The shots that are booked already have to fit
// `availability`.
pub fn plan(
  edit day: Shoot,
  candidates: [Look],
  availability: Availability,
  effort: Int = exchanges.usual_effort,
) -> Outcome {
  claim result.improvement.saved_cents >= 0
  claim result.improvement.exchanges == 0 or result.improvement.saved_cents > 0
  claim is_fair_plan(old day, day, result.improvement.saved_cents)
  claim explains(result.left_out, candidates, day, availability)
  claim result.improvement.saved_cents > 0 or shoot.keeps_order(old day.timetable, day.timetable)

  // A day can get fuller or cheaper only so often, so planning it again and again settles it.
  claim result.improvement.is_settled
    or day.timetable.shots.size > old day.timetable.shots.size
    or calls.cost(day.timetable) < calls.cost(old day.timetable)

  before_plan = day.timetable
  approach = Approach.of(before_plan)
  var left_out = place(edit day, candidates, availability, approach)
  var total = Improvement { exchanges: 0, saved_cents: 0, is_settled: false }
  var effort_left = effort

  // A new order may have room for more, and a fuller day may have a cheaper order. So the two take
  // turns until neither changes it. The effort never stops a placing, only the search after it.
  loop {
    invariant is_fair_plan(old day, day, total.saved_cents)
    invariant total.saved_cents > 0 or shoot.keeps_order(before_plan, day.timetable)
    invariant total.saved_cents >= 0 and (total.exchanges == 0 or total.saved_cents > 0)

    // A reordering would make the list stale, so each one is followed by a placing.
    invariant explains(left_out, candidates, day, availability)

    order = day.timetable.items()
    step = improve(edit day, approach, availability, :shots, edit effort_left)
    total.add(step)
    shot_count = day.timetable.shots.size
    if day.timetable.items() != order {
      left_out = place_more(edit day, approach, candidates, availability)
      effort_left -= placing_effort * left_out.size * shot_count
      if day.timetable.shots.size > shot_count { continue }
    }

    prove is_fair_plan(old day, day, total.saved_cents)
    prove explains(left_out, candidates, day, availability)

    // Putting shots back may have made an order that hasn't been searched.
    if step.saved_cents > 0 and not step.is_settled and effort_left > 0 { continue }

    // If the day is as it was, the next plan would stop at the same place, so this one goes on.
    if not total.is_settled and effort_left <= 0 and day.timetable != before_plan { break }

    // Whole models are moved last, so that this can't cost an outfit room that exchanges make.
    spec searched = day
    swept = sweep(edit day, approach, availability, total.is_settled, edit effort_left)
    prove is_fair_plan(searched, day, swept.saved_cents)
    proof savings_add_up(old day, searched, day, total.saved_cents, swept.saved_cents)
    total.add(swept)
    total.is_settled = swept.saved_cents == 0
    prove is_fair_plan(old day, day, total.saved_cents)
    if total.is_settled { break }

    left_out = place_more(edit day, approach, candidates, availability)
    effort_left -= placing_effort * left_out.size * shot_count
  }

  Outcome { left_out, improvement: total }
}

// Tries each of the searches that never stop early, until one of them saves something. A search of
// the shots that has settled needs no sweep.
fn sweep(
  edit day: Shoot,
  approach: Approach,
  availability: Availability,
  are_shots_settled: Bool,
  edit effort: Int,
) -> Improvement {
  claim is_fair_plan(old day, day, result.saved_cents) and result.saved_cents >= 0
  claim result.saved_cents > 0
    or (result.exchanges == 0 and identical(day.timetable, old day.timetable))
  claim day.timetable.shots.size == old day.timetable.shots.size

  var swept = improve(edit day, approach, availability, :models, edit effort)
  if swept.saved_cents > 0 { return swept }
  if not are_shots_settled {
    swept = improve(edit day, approach, availability, :shots_once, edit effort)
    if swept.saved_cents > 0 { return swept }
  }

  improve(edit day, approach, availability, :after_arrival, edit effort)
}

proof fn savings_add_up(first: Shoot, second: Shoot, third: Shoot, saved: Int, more: Int) {
  require is_fair_plan(first, second, saved), is_fair_plan(second, third, more)
  claim is_fair_plan(first, third, saved + more)
}
