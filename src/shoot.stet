// One day in the studio. Its timetable changes only through this module, which keeps it within the
// studio's hours and the arrival times that were confirmed.
import server/store
import ./calls
import ./timetable { BreakTerms, Piece, Timetable, Window }

// The names of a timetable's models and outfits, by id.
pub data Names { models: Map<Text, Text> = Map(), outfits: Map<Text, Text> = Map() }

// What the producer last confirmed. One that an early release saved has no names.
pub data Confirmation { revision: Int, at: Moment, timetable: Timetable, names: Names? = none }

pub type Status = draft | confirmed | changed

// `arrivals` has the latest time that was confirmed for each model. It keeps a model who has been
// dropped since, because they may be booked again.
pub type Shoot {
  pub readonly hours: Window,
  pub readonly timetable: Timetable,
  pub readonly arrivals: Map<Text, Int> = Map(),
  pub readonly confirmation: Confirmation? = none,
}
  claim is_allowed(@timetable, @hours, @arrivals)
  claim has_ranges_in(@timetable, @hours)
  // allow(slow-guard): a day has few shots.
  claim if @confirmation is some(confirmation) {
    has_arrivals_of(confirmation.timetable, @arrivals)
  }
  claim every method { is_nobody_earlier(old @arrivals, @arrivals) }

pub Shoot is store.Row
pub Shoot is Equal

pub fn is_nobody_earlier(before: Map<Text, Int>, after: Map<Text, Int>) -> Bool {
  before.all((model, arrival) => after.get(model) is some(now) and now >= arrival)
}

// Every outfit of `before` is in `after`, with the same model, garments and rate.
pub spec fn keeps_outfits(before: Timetable, after: Timetable) -> Bool {
  every shot in before.shots {
    any kept in after.shots { kept.look == shot.look }
  }
}

// Every break of `before` is in `after`, as long and with the same range, and there's no other.
pub spec fn keeps_breaks(before: Timetable, after: Timetable) -> Bool {
  after.breaks.size == before.breaks.size and every pause in before.breaks {
    any kept in after.breaks { kept.terms == pause.terms }
  }
}

// They have the same outfits and breaks, whatever their order and times.
pub spec fn has_same_items(before: Timetable, after: Timetable) -> Bool {
  keeps_outfits(before, after)
    and keeps_outfits(after, before)
    and keeps_breaks(before, after)
    and after.shots.size == before.shots.size
}

// The shots and breaks of `before` are all in `after`, in the same order.
pub spec fn keeps_order(before: Timetable, after: Timetable) -> Bool {
  spec kept = before.items()
  after.items().filter(item => kept.has(item)) == kept
}

// `after` has that break, and otherwise the same outfits and breaks in the same order.
pub spec fn adds_break(before: Timetable, after: Timetable, terms: BreakTerms) -> Bool {
  after.looks() == before.looks()
    and keeps_order(before, after)
    and after.breaks.size == before.breaks.size + 1
    and any pause in after.breaks { pause.terms == terms }
}

// The hours, the arrivals and the call sheet are the same.
pub spec fn differs_only_in_timetable(before: Shoot, after: Shoot) -> Bool {
  after.hours == before.hours
    and after.arrivals == before.arrivals
    and after.confirmation == before.confirmation
}

fn is_allowed(day: Timetable, hours: Window, arrivals: Map<Text, Int>) -> Bool {
  day.shots.all(shot => {
    is_too_early = arrivals.get(shot.look.model) is some(arrival) and shot.dress_start() < arrival
    shot.fits(hours) and not is_too_early
  })
}

fn has_ranges_in(day: Timetable, hours: Window) -> Bool {
  day.breaks.all(pause => hours.covers(pause.terms.range))
}

// Each model of the day has an arrival, which is when they first dress.
fn has_arrivals_of(day: Timetable, arrivals: Map<Text, Int>) -> Bool {
  day.shots.all(shot => {
    arrivals.get(shot.look.model) is some(arrival)
      and arrival <= shot.dress_start()
      and day.shots.any(
        first => first.look.model == shot.look.model and first.dress_start() == arrival
      )
  })
}

pub fn Shoot.new(hours: Window) -> Shoot { Shoot { hours, timetable: Timetable.empty() } }

pub fn Shoot.status(self) -> Status {
  confirmation = @confirmation else return :draft
  if confirmation.timetable == @timetable { :confirmed } else { :changed }
}

// What new hours would shut out.
pub type ShutOut = shot | break_range

// If the hours would shut out both a shot and a break's range, this fails for the shot.
pub fn Shoot.set_hours(edit self, hours: Window) {
  spec shots_fit = (old @timetable).shots.all(shot => shot.fits(hours))
  claim succeeds == (shots_fit and has_ranges_in(@timetable, hours))
  claim if fails reason {
    reason == if shots_fit { ShutOut.break_range } else { ShutOut.shot }
  }

  claim identical(self, Shoot { ..old self, hours: @hours })
  claim @hours == if succeeds { hours } else { old @hours }

  if not @timetable.shots.all(shot => shot.fits(hours)) { fail ShutOut.shot }
  if not has_ranges_in(@timetable, hours) { fail ShutOut.break_range }
  @hours = hours
}

pub fn Shoot.remove(edit self, outfit: Str) { @timetable.remove(outfit) }

pub fn Shoot.remove_break(edit self, at: Size) { @timetable.remove_break(at) }

// Returns false if another shot needs one of these garments too soon before or after the outfit's.
pub fn Shoot.set_pieces(edit self, outfit: Str, pieces: List<Piece>) -> Bool {
  claim differs_only_in_timetable(old self, self)
  claim if result {
    timetable.is_restyling(old @timetable, @timetable, outfit, pieces)
  } else {
    identical(self, old self) and timetable.would_clash(@timetable, outfit, pieces)
  }

  @timetable = @timetable.with_pieces(outfit, pieces) else return false
  true
}

// Why a proposed timetable is refused. Each of these is a mistake in whatever proposed it.
pub type Fault =
  | outside_hours_or_too_early
  | nothing_added
  | reordered
  | other_outfits
  | other_breaks
  | not_put_back

fn Shoot.check_times(self, proposed: Timetable) {
  if not is_allowed(proposed, @hours, @arrivals) or not has_ranges_in(proposed, @hours) {
    fail Fault.outside_hours_or_too_early
  }
}

fn Shoot.check_order(self, fuller: Timetable) {
  booked = @timetable.items()
  if fuller.items().filter(item => booked.has(item)) != booked { fail Fault.reordered }
}

// Adopts a timetable that has more outfits. Its other shots and its breaks may move, but have to
// stay in order, or this would be a way to reorder them without lowering the cost.
pub fn Shoot.book(edit self, fuller: Timetable) {
  claim @timetable == if succeeds { fuller } else { old @timetable }
  claim if succeeds { keeps_order(old @timetable, fuller) }
  claim keeps_outfits(old @timetable, @timetable) and differs_only_in_timetable(old self, self)
  claim keeps_breaks(old @timetable, @timetable)

  @check_times(fuller)
  if fuller.shots.size <= @timetable.shots.size { fail Fault.nothing_added }
  if not fuller.has_same_breaks(@timetable) { fail Fault.other_breaks }
  @check_order(fuller)
  proof timetable.items_are_shots_and_breaks(@timetable)
  proof timetable.items_are_shots_and_breaks(fuller)

  @timetable = fuller
}

// Adopts a timetable that has this break too. The rest may move, but has to stay in order.
pub fn Shoot.add_break(edit self, terms: BreakTerms, fuller: Timetable) {
  claim @timetable == if succeeds { fuller } else { old @timetable }
  claim if succeeds { adds_break(old @timetable, fuller, terms) }
  claim differs_only_in_timetable(old self, self)

  @check_times(fuller)
  if fuller.breaks.size != @timetable.breaks.size + 1 { fail Fault.other_breaks }
  if not fuller.breaks.any(pause => pause.terms == terms) { fail Fault.nothing_added }
  @check_order(fuller)
  if fuller.looks() != @timetable.looks() { fail Fault.other_outfits }

  @timetable = fuller
}

// Adopts another timetable of the same outfits and breaks if it's cheaper, and says whether it was.
pub fn Shoot.reorder(edit self, proposed: Timetable) -> Bool {
  claim if succeeds {
    result == (calls.cost(proposed) < calls.cost(old @timetable))
  }

  claim @timetable == if succeeds and result { proposed } else { old @timetable }
  claim @timetable == old @timetable
    or calls.of(@timetable).sum(call => call.fee_cents)
      < calls.of(old @timetable).sum(call => call.fee_cents)
  claim has_same_items(old @timetable, @timetable) and differs_only_in_timetable(old self, self)

  @check_times(proposed)
  @check_same_items(proposed)
  if calls.cost(proposed) >= calls.cost(@timetable) { return false }
  @timetable = proposed
  true
}

// Undoes some of what has moved since the timetable was `back_to`. Each shot and break has to be at
// its time then or now, and the day can't cost more.
pub fn Shoot.put_back(edit self, back_to: Timetable, proposed: Timetable) {
  claim @timetable == if succeeds { proposed } else { old @timetable }
  claim calls.cost(@timetable) <= calls.cost(old @timetable)
  claim has_same_items(old @timetable, @timetable) and differs_only_in_timetable(old self, self)

  @check_times(proposed)
  @check_same_items(proposed)
  known = back_to.slots() + @timetable.slots()
  only_goes_back = proposed.slots().all(slot => known.has(slot))
  if not only_goes_back or calls.cost(proposed) > calls.cost(@timetable) { fail Fault.not_put_back }
  @timetable = proposed
}

fn Shoot.check_same_items(self, proposed: Timetable) {
  claim if succeeds { has_same_items(@timetable, proposed) }

  has_same_outfits = proposed.shots.all(shot => @timetable.has(shot.look))
    and @timetable.shots.all(shot => proposed.has(shot.look))
  if not has_same_outfits { fail Fault.other_outfits }
  if not proposed.has_same_breaks(@timetable) { fail Fault.other_breaks }
  proof no_larger_if_kept(proposed, @timetable)
  proof no_larger_if_kept(@timetable, proposed)
}

proof fn no_larger_if_kept(before: Timetable, after: Timetable) {
  require keeps_outfits(before, after)
  claim before.shots.size <= after.shots.size

  pigeonhole(before.shots, shot => shot.look, after.shots.map(shot => shot.look))
}

// Confirming the same timetable with the same names makes no new revision.
pub fn Shoot.confirm(edit self, now: Moment, names: Names) {
  claim @timetable == old @timetable and @confirmation?.timetable == @timetable
  claim @confirmation is some(issued) and issued.names == some(names)
  claim if old @confirmation is some(was) and was.names is not none {
    @confirmation is some(issued) and (issued == was or issued.revision == was.revision + 1)
  }

  // A sheet with no names has been showing these, and keeps them from now on.
  if @confirmation is some(last) and @status() is :confirmed and (last.names else names) == names {
    @confirmation = Confirmation { ..last, names }
    return
  }

  var arrivals = copy @arrivals
  for call in calls.of(@timetable) { arrivals[call.model] = call.arrives }
  @arrivals = arrivals
  revision = (@confirmation?.revision else 0) + 1
  @confirmation = Confirmation { revision, at: now, timetable: @timetable, names }
}

// Whatever happens between two confirmations, the second asks nobody to come earlier than the
// first.
pub proof fn nobody_is_called_earlier(before: Shoot, after: Shoot) {
  require is_nobody_earlier(before.arrivals, after.arrivals)

  claim if before.confirmation is some(first) and after.confirmation is some(second) {
    every told in calls.of(first.timetable) {
      every asked in calls.of(second.timetable) {
        if asked.model == told.model { asked.arrives >= told.arrives }
      }
    }
  }
}

// What `is_allowed` means for a model, without its helpers.
pub proof fn nobody_works_outside_their_times(day: Shoot) {
  claim every shot in day.timetable.shots {
    day.hours.from <= shot.start - shot.look.dress_minutes
      and shot.start + shot.look.shot_minutes <= day.hours.until
      and (day.arrivals.get(shot.look.model) else 0) <= shot.start - shot.look.dress_minutes
  }
}
