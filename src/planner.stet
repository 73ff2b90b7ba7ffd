// Plans a day, by placing outfits and improving their order in turn.
import json { Json }
import ./approach { Approach }
import ./calls
import ./exchanges
import ./improving { Saving, Tactic }
import ./placing { LeftOut, explains }
import ./shoot { Shoot }
import ./timetable { Look }
import ./timing { Availability }

// The day is settled unless the plan stopped early, in which case another may save more.
pub data Improvement is Json { exchanges: Int, saved_cents: Int, is_settled: Bool }

pub data Outcome { left_out: List<LeftOut>, improvement: Improvement }

// Trying a candidate beside one booked shot counts as timing this many shots.
const placing_effort = 10

// No outfit or break is lost. If no outfit is added either, the day is as it was, or is cheaper by
// `saved_cents`.
pub spec fn is_fair_plan(before: Shoot, after: Shoot, saved_cents: Int) -> Bool {
  spec (was, now) = (before.timetable, after.timetable)
  shoot.differs_only_in_timetable(before, after)
    and shoot.keeps_outfits(was, now)
    and shoot.keeps_breaks(was, now)
    and now.shots.size >= was.shots.size
    and if now.shots.size == was.shots.size {
      shoot.keeps_outfits(now, was)
        and calls.cost(now) == calls.cost(was) - saved_cents
        and (saved_cents > 0 or now == was)
    }
}

// Books the candidates that fit, in the order given, and lowers the day's cost. Those that are left
// out fit nowhere in the day's final order. The shots that are booked already have to fit
// `availability`.
pub fn plan(
  edit day: Shoot,
  candidates: [Look],
  availability: Availability,
  effort: Int = exchanges.usual_effort,
) -> Outcome {
  claim result.improvement.saved_cents >= 0
  claim result.improvement.exchanges == 0 or result.improvement.saved_cents > 0
  claim is_fair_plan(old day, day, result.improvement.saved_cents)
  claim explains(result.left_out, candidates, day, availability)
  claim result.improvement.saved_cents > 0 or shoot.keeps_order(old day.timetable, day.timetable)

  // A day can get fuller or cheaper only so often, so planning it again and again settles it.
  claim result.improvement.is_settled
    or day.timetable.shots.size > old day.timetable.shots.size
    or calls.cost(day.timetable) < calls.cost(old day.timetable)

  var progress = Progress.begin(day, candidates, availability, effort), stage = Stage.search

  // A new order may have room for more, and a fuller day may have a cheaper order. So the two take
  // turns until neither changes it.
  loop {
    // A reordering makes the list stale, so each stage that makes one places the candidates again.
    invariant progress.explains_left_out()
    invariant if stage is :stop_early { progress.day.timetable != old day.timetable }

    stage = match stage {
      :search => progress.search()
      :check(tactics) => progress.check(tactics)
      :settled | :stop_early => break
    }
  }

  day = progress.day
  improvement = Improvement {
    exchanges: progress.exchanges,
    saved_cents: progress.saved_cents,
    is_settled: stage is :settled,
  }

  Outcome { left_out: progress.left_out, improvement }
}

// What a plan does next. A day is settled once it has been searched, and no check makes it cheaper.
type Stage = search | check(List<Tactic>) | settled | stop_early

// Whole models are moved only after the search, so that this can't cost an outfit the room that
// exchanges make.
const usual_checks: List<Tactic> = [:move_models, :exchange_after_arrivals]

// A search that wasn't exhausted may have missed a single exchange.
const full_checks: List<Tactic> = [:move_models, :exchange_once, :exchange_after_arrivals]

// A plan that's under way. Running out of `effort` stops a search, but never a placing or a check.
type Progress {
  before_plan: Shoot,
  approach: Approach,
  candidates: [Look],
  availability: read Availability,
  day: Shoot,
  left_out: List<LeftOut>,
  effort: Int,
  exchanges: Int = 0,
  saved_cents: Int = 0,
}
  claim is_fair_plan(@before_plan, @day, @saved_cents)
  claim @saved_cents > 0 or shoot.keeps_order(@before_plan.timetable, @day.timetable)
  claim @saved_cents >= 0 and (@exchanges == 0 or @saved_cents > 0)

// A new order makes the list stale, until the candidates are placed again.
spec fn Progress.explains_left_out(self) -> Bool {
  explains(@left_out, @candidates, @day, @availability)
}

fn Progress.begin(
  before_plan: Shoot,
  candidates: [Look],
  availability: Availability,
  effort: Int,
) -> Progress {
  claim identical(result.before_plan, before_plan) and result.explains_left_out()
  claim result.candidates == candidates and identical(result.availability, availability)

  approach = Approach.of(before_plan.timetable)
  var day = copy before_plan
  left_out = placing.place(edit day, candidates, availability, approach)
  Progress { before_plan, approach, candidates, availability, day, left_out, effort }
}

// Exchanges shots for as long as that saves and the effort lasts, and uses any room that it makes.
fn Progress.search(edit self) -> Stage {
  claim if (old self).explains_left_out() { @explains_left_out() }
  claim if result is :stop_early { @day.timetable != @before_plan.timetable }

  (order, shot_count) = (@day.timetable.items(), @day.timetable.shots.size)
  saving = @improve(:exchange_repeatedly)
  if @day.timetable.items() != order { @place_more() }

  if @day.timetable.shots.size > shot_count { return :search }
  if saving.is_exhausted { return :check(usual_checks) }

  if @effort > 0 {
    // Either putting shots back made an order that hasn't been searched, or the search strayed.
    if saving.cents > 0 { :search } else { :check(full_checks) }
  } else {
    // If the day is as it was, the next plan would stop at the same place, so this one goes on.
    if @day.timetable != @before_plan.timetable { :stop_early } else { :check(full_checks) }
  }
}

// Tries each tactic until one saves something, and then uses any room that it makes.
fn Progress.check(edit self, tactics: [Tactic]) -> Stage {
  claim if (old self).explains_left_out() { @explains_left_out() }
  claim result is :search | :settled

  for tactic in tactics {
    if @improve(tactic).cents > 0 {
      @place_more()
      return :search
    }
  }

  :settled
}

fn Progress.improve(edit self, tactic: Tactic) -> Saving {
  claim if result.cents > 0 {
    @saved_cents > 0
  } else {
    identical(@day.timetable, old @day.timetable)
  }

  claim if (old self).explains_left_out() and @day.timetable.items() == old @day.timetable.items() {
    @explains_left_out()
  }

  saving = improving.improve(edit @day, @approach, @availability, tactic, edit @effort)
  @exchanges += saving.exchanges
  @saved_cents += saving.cents
  saving
}

fn Progress.place_more(edit self) {
  proved require @saved_cents > 0
  claim @explains_left_out()

  shot_count = @day.timetable.shots.size
  @left_out = placing.place_more(edit @day, @approach, @candidates, @availability)
  @effort -= placing_effort * @left_out.size * shot_count
}
