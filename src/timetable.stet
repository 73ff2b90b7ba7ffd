// A day's shots and breaks, and the rules that keep them out of each other's way. A time is a count
// of minutes since midnight, and a span includes its first minute but not its last.
import server/store

pub const minutes_per_day = 1_440
pub const max_shots = 200
pub const max_breaks = 6

pub type Minute = Int where 0 <= it <= minutes_per_day
pub type Minutes = Int where 0 <= it <= minutes_per_day
pub type ShotMinutes = Int where 1 <= it <= minutes_per_day
pub type HourlyCents = Int where 0 <= it <= 1_000_000_000

pub data Window { from: Minute, until: Minute } where from < until

pub fn Window.covers(self, inner: Window) -> Bool { @from <= inner.from and inner.until <= @until }

// Each window ends before the next begins.
pub fn are_in_order(windows: [Window]) -> Bool {
  every i in 1..windows.size { windows[i - 1].until < windows[i].from }
}

// A garment in a look. After a shot, nobody can wear it until it has been steamed.
pub data Piece { code: Text, steam_minutes: Minutes }

// All that scheduling needs to know about an outfit.
pub data Look {
  outfit: Text,
  model: Text,
  hourly_cents: HourlyCents,
  dress_minutes: Minutes,
  shot_minutes: ShotMinutes,
  pieces: List<Piece>,
}

pub data Shot { look: Look, start: Minute }

pub fn Shot.dress_start(self) -> Int { @start - @look.dress_minutes }
pub fn Shot.end(self) -> Int { @start + @look.shot_minutes }

pub fn Shot.fits(self, window: Window) -> Bool {
  window.from <= @dress_start() and @end() <= window.until
}

pub fn Look.has_garment(self, code: Str) -> Bool { @pieces.any(piece => piece.code == code) }

fn can_follow(earlier: Shot, later: Shot) -> Bool {
  is_set_free = earlier.end() <= later.start
  is_model_free = earlier.look.model != later.look.model or earlier.end() <= later.dress_start()
  are_garments_ready = earlier.look.pieces.all(piece => {
    earlier.end() + piece.steam_minutes <= later.dress_start()
      or not later.look.has_garment(piece.code)
  })

  has_one_rate =
    earlier.look.model != later.look.model or earlier.look.hourly_cents == later.look.hourly_cents

  is_set_free
    and is_model_free
    and are_garments_ready
    and has_one_rate
    and earlier.look.outfit != later.look.outfit
}

// Every break stops the set, and `all` stops dressing too. Neither stops steaming.
pub type Stops = all | set

// What a producer asks of a break. It may be taken anywhere in its range.
pub data BreakTerms { id: Text, name: Text, minutes: ShotMinutes, range: Window, stops: Stops }

// `break` is a keyword, so a variable that holds one is called `pause`.
pub data Break { terms: BreakTerms, start: Minute }
  where terms.range.from <= start and start + terms.minutes <= terms.range.until

pub fn Break.end(self) -> Int { @start + @terms.minutes }

fn Break.is_clear_of(self, shot: Shot) -> Bool {
  resumes = if @terms.stops is :all { shot.dress_start() } else { shot.start }
  shot.end() <= @start or @end() <= resumes
}

fn can_be_taken(breaks: [Break], shots: [Shot]) -> Bool {
  breaks.size <= max_breaks and every j, pause in breaks {
    breaks[..j].all(earlier => earlier.end() <= pause.start and earlier.terms.id != pause.terms.id)
      and shots.all(shot => pause.is_clear_of(shot))
  }
}

// What has a place in a day's order.
pub type Item = look(Look) | pause(BreakTerms)

pub fn Item.is_outfit(self, outfit: Str) -> Bool { self is :look(look) and look.outfit == outfit }

pub data Slot { item: Item, start: Minute }

// Shots and breaks, each in the order that they're taken, which can all be worked.
pub type Timetable { pub readonly shots: List<Shot> = [], pub readonly breaks: List<Break> = [] }
  claim @shots.size <= max_shots
  // allow(slow-guard): a day has few shots.
  claim every j, later in @shots {
    every i in 0..j { can_follow(@shots[i], later) }
  }
  claim can_be_taken(@breaks, @shots)

pub Timetable is store.Row

pub fn Timetable.empty() -> Timetable { Timetable {} }

// Returns none if there are too many shots or breaks, or any two of them clash.
pub fn Timetable.of(take shots: List<Shot>, take breaks: List<Break> = []) -> Timetable? {
  claim if result is some(timetable) {
    timetable.shots == old shots and timetable.breaks == old breaks
  }

  if shots.size > max_shots or not can_be_taken(breaks, shots) { return none }

  for j, later in shots {
    for i in 0..j {
      if not can_follow(shots[i], later) { return none }
    }
  }

  Timetable { shots, breaks }
}

pub fn Timetable.looks(self) -> List<Look> { @shots.map(shot => shot.look) }

pub fn Timetable.has(self, look: Look) -> Bool { @shots.any(shot => shot.look == look) }

// The shots and the breaks together, in order of time.
pub fn Timetable.slots(self) -> List<Slot> {
  shots = @shots.map(shot => Slot { item: :look(shot.look), start: shot.start })
  breaks = @breaks.map(pause => Slot { item: :pause(pause.terms), start: pause.start })
  (shots + breaks).sorted_by(slot => slot.start)
}

// The day's order.
pub fn Timetable.items(self) -> List<Item> { @slots().map(slot => slot.item) }

// The start of each of `items`.
pub fn Timetable.starts(self) -> List<Int> { @slots().map(slot => Int(slot.start)) }

// An item that isn't on this day gets none.
pub fn Timetable.starts_of(self, items: [Item]) -> List<Int?> {
  slots = @slots()
  items.map(item => slots.first_where(slot => slot.item == item).map(slot => Int(slot.start)))
}

pub proof fn items_are_shots_and_breaks(day: Timetable) {
  spec items = day.items()
  claim items.size == day.shots.size + day.breaks.size
  claim every shot in day.shots { items.has(:look(shot.look)) }
  claim every pause in day.breaks { items.has(:pause(pause.terms)) }
  claim every item in items {
    match item {
      :look(look) => any shot in day.shots { shot.look == look }
      :pause(terms) => any pause in day.breaks { pause.terms == terms }
    }
  }
}

// Their times may differ.
pub fn Timetable.has_same_breaks(self, other: Timetable) -> Bool {
  @breaks.size == other.breaks.size
    and other.breaks.all(pause => @breaks.any(it => it.terms == pause.terms))
}

fn Timetable.outfits(self) -> List<Text> { @looks().map(look => look.outfit) }

// The ids of the outfits and the breaks together, in order of time.
fn Timetable.ids(self) -> List<Text> {
  shots = @shots.map(shot => (shot.start, shot.look.outfit))
  breaks = @breaks.map(pause => (pause.start, pause.terms.id))
  (shots + breaks).sorted_by(((start, _)) => start).map(((_, id)) => id)
}

// Whether it has the same outfits, and either they or the same breaks have other places. An outfit
// is the same whatever its garments.
pub fn Timetable.is_reordering_of(self, other: Timetable) -> Bool {
  claim if self == other { not result }

  @shots.size == other.shots.size
    and (@outfits() != other.outfits() or (@has_same_breaks(other) and @ids() != other.ids()))
    and @shots.all(shot => other.shots.any(it => it.look.outfit == shot.look.outfit))
}

// The other shots keep their times, and so do the breaks.
pub fn Timetable.remove(edit self, outfit: Str) {
  claim @shots == (old @shots).filter(shot => shot.look.outfit != outfit)
  claim @breaks == old @breaks

  @shots.retain(shot => shot.look.outfit != outfit)
}

// That outfit's shot has these garments, and everything else is the same.
pub spec fn is_restyling(
  before: Timetable,
  after: Timetable,
  outfit: Str,
  pieces: [Piece],
) -> Bool {
  after.breaks == before.breaks
    and after.shots.size == before.shots.size
    and every i, now in after.shots {
      spec was = before.shots[i]
      now.start == was.start
        and now.look == Look { ..was.look, pieces: now.look.pieces }
        and if was.look.outfit == outfit { now.look.pieces == pieces } else { now == was }
    }
}

// The outfit's shot and another would have one garment at once, to put on, wear or steam.
pub spec fn would_clash(day: Timetable, outfit: Str, pieces: [Piece]) -> Bool {
  any own in day.shots {
    own.look.outfit == outfit and any other in day.shots {
      other.look.outfit != outfit and any piece in pieces {
        any worn in other.look.pieces {
          worn.code == piece.code
            and own.dress_start() < other.end() + worn.steam_minutes
            and other.dress_start() < own.end() + piece.steam_minutes
        }
      }
    }
  }
}

// Gives an outfit's shot other garments, at the same time. Returns none if that makes a clash.
pub fn Timetable.with_pieces(self, outfit: Str, pieces: List<Piece>) -> Timetable? {
  claim if result is some(restyled) {
    is_restyling(self, restyled, outfit, pieces)
  } else {
    would_clash(self, outfit, pieces)
  }

  shots = @shots.map(shot => {
    if shot.look.outfit == outfit {
      Shot { ..shot, look: Look { ..shot.look, pieces } }
    } else {
      shot
    }
  })

  Timetable.of(shots, copy @breaks)
}

// Gives the break the earliest time at which nothing else has to move, if there is one.
pub fn Timetable.with_break(self, terms: BreakTerms) -> Timetable? {
  for start in terms.range.from..=terms.range.until - terms.minutes {
    breaks = (@breaks + [Break { terms, start }]).sorted_by(pause => pause.start)
    if can_be_taken(breaks, @shots) { return Timetable { ..self, breaks } }
  }

  none
}

// Everything else keeps its time.
pub fn Timetable.remove_break(edit self, at: Size) {
  require at < @breaks.size
  claim @breaks == (old @breaks).without(at) and @shots == old @shots

  _ = @breaks.remove(at)
}

// The harms that a timetable rules out, minute by minute, and without the help of `can_follow`.

spec fn is_on_set(shot: Shot, minute: Int) -> Bool {
  shot.start <= minute < shot.start + shot.look.shot_minutes
}

spec fn is_dressing(shot: Shot, minute: Int) -> Bool {
  shot.start - shot.look.dress_minutes <= minute < shot.start
}

spec fn is_steaming(shot: Shot, piece: Piece, minute: Int) -> Bool {
  0 <= minute - (shot.start + shot.look.shot_minutes) < piece.steam_minutes
}

pub proof fn nothing_is_needed_twice(timetable: Timetable, i: Size, j: Size, minute: Int) {
  require i < timetable.shots.size and j < timetable.shots.size and i != j

  spec one = timetable.shots[i]
  spec other = timetable.shots[j]
  spec is_one_busy = is_dressing(one, minute) or is_on_set(one, minute)
  spec is_other_busy = is_dressing(other, minute) or is_on_set(other, minute)

  claim one.look.outfit != other.look.outfit
  claim not (is_on_set(one, minute) and is_on_set(other, minute))
  claim if is_one_busy and is_other_busy { one.look.model != other.look.model }

  // While a garment is being put on, worn or steamed, no other shot needs it.
  claim every piece in one.look.pieces {
    if (is_one_busy or is_steaming(one, piece, minute)) and is_other_busy {
      every wanted in other.look.pieces { wanted.code != piece.code }
    }
  }
}

spec fn is_paused(pause: Break, minute: Int) -> Bool {
  pause.start <= minute < pause.start + pause.terms.minutes
}

// Each minute of a break is in its range, and has no other break and none of the work that it
// stops.
pub proof fn nothing_disturbs_a_break(timetable: Timetable, at: Size, minute: Int) {
  require at < timetable.breaks.size and is_paused(timetable.breaks[at], minute)

  spec terms = timetable.breaks[at].terms
  claim terms.range.from <= minute < terms.range.until
  claim every i, other in timetable.breaks { i == at or not is_paused(other, minute) }
  claim every shot in timetable.shots {
    not is_on_set(shot, minute) and (terms.stops is :set or not is_dressing(shot, minute))
  }
}
