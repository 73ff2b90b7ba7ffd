// Draws the days on which the other files in this folder try the planner.
import random
import /src/break_placing { add_break }
import /src/days { new_day }
import /src/exchanges
import /src/planner { plan }
import /src/shoot { Shoot }
import /src/timetable { BreakTerms, Look, Piece, Window }
import /src/timing { Availability }

// Some of a drawn day's outfits are booked already, and it may have been confirmed.
pub data Drawn { day: Shoot, candidates: List<Look>, availability: Availability }

pub fn unbooked(day: Shoot, looks: [Look]) -> List<Look> {
  looks.filter(it => not day.timetable.has(it))
}

// Outfits are often alike, and so compete for the same room.
fn draw_look(edit rng: random.Rng, outfit: Str, earlier: [Look]) -> Look {
  if rng.below(4) == 0 and rng.choice(earlier) is some(twin) { return Look { ..twin, outfit } }

  (model, garment) = (rng.below(4), rng.below(8))
  Look {
    outfit,
    model: "m{model}",
    hourly_cents: [10, 9_999, 12_000, 25_000][model],
    dress_minutes: rng.below(16),
    shot_minutes: 5 + rng.below(16),
    pieces: [Piece { code: "G{garment}", steam_minutes: 3 * garment }],
  }
}

// Plans the first few looks, and may then confirm the day, or take its first outfit off.
fn partly_booked(
  edit rng: random.Rng,
  take empty: Shoot,
  looks: [Look],
  availability: Availability,
  most_booked: Int,
) -> Drawn {
  var day = empty
  _ = plan(edit day, looks[..rng.below(most_booked + 1)], availability)
  if rng.below(3) == 0 { day.confirm(Moment.epoch(), shoot.Names {}) }
  if rng.below(3) == 0 { day.remove("o0") }
  Drawn { day, candidates: unbooked(day, looks), availability }
}

// A day with more outfits than time.
pub fn draw_crowded(seed: u64) -> Drawn {
  var rng = random.new(seed), availability = Map<Text, List<Window>>(), looks = List<Look>()
  for model in 0..4 {
    from = 500 + rng.below(100)
    morning = Window { from, until: from + 10 + rng.below(120) }
    resumes = morning.until + 1 + rng.below(30)
    afternoon = Window { from: resumes, until: resumes + 1 + rng.below(150) }
    availability["m{model}"] = [morning, afternoon]
  }

  for number in 0..24 { looks.push(draw_look(edit rng, "o{number}", looks)) }

  closes = 660 + rng.below(180)
  partly_booked(edit rng, new_day(540, closes), looks, availability, most_booked: 5)
}

// A day with time to spare, in which a model has up to three windows with long gaps between.
pub fn draw_roomy(seed: u64) -> Drawn {
  var rng = random.new(seed), availability = Map<Text, List<Window>>(), looks = List<Look>()
  for model in 0..4 {
    var windows = List<Window>(), from = 500 + rng.below(120)
    for _ in 0..=rng.below(3) {
      until = from + 20 + rng.below(150)
      windows.push(Window { from, until })
      from = until + 1 + rng.below(120)
    }

    availability["m{model}"] = windows
  }

  for number in 0..4 + rng.below(12) { looks.push(draw_look(edit rng, "o{number}", looks)) }

  partly_booked(edit rng, new_day(540, 1_080), looks, availability, most_booked: 4)
}

// Half of them have little or no choice of time.
pub fn draw_terms(edit rng: random.Rng, id: Str, hours: Window) -> BreakTerms {
  minutes = 1 + rng.below((hours.until - hours.from) / 8)
  from = hours.from + rng.below((hours.until - hours.from) * 2 / 3)
  slack = if rng.below(2) == 0 { rng.below(10) } else { rng.below(180) }
  range = Window { from, until: min(from + minutes + slack, hours.until) }
  BreakTerms { id, name: id, minutes, range, stops: if rng.below(2) == 0 { :all } else { :set } }
}

// Gives the day as it was drawn, and then with up to six breaks.
pub fn with_each_breaks(take drawn: Drawn, seed: u64) -> Drawn {
  var day = copy drawn.day, rng = random.new(~seed)
  for number in 0..each(0, 1 + rng.below(timetable.max_breaks)) {
    _ = add_break(edit day, draw_terms(edit rng, "p{number}", day.hours), drawn.availability)
  }

  Drawn { ..drawn, day }
}

pub fn each_draw(seed: u64) -> Drawn {
  with_each_breaks(each(draw_roomy(seed), draw_crowded(seed)), seed)
}

// Most of a drawn day is planned, and then one, three or all of its other outfits wait.
pub fn each_booked_draw(seed: u64) -> Drawn {
  Drawn { day: drawn, candidates, availability } = each_draw(seed)
  var day = copy drawn, rng = random.new(seed +% 1)
  _ = plan(edit day, candidates[..rng.below(candidates.size + 1)], availability)
  if rng.below(3) == 0 { day.confirm(Moment.epoch(), shoot.Names {}) }
  if rng.below(4) == 0 { day.remove("o1") }
  waiting = unbooked(day, candidates).first_items(each(1, 3, 24))
  Drawn { day, candidates: waiting, availability }
}

// The small efforts cut the search short, at different points.
pub fn each_effort() -> Int { each(0, 1_000, 10_000, 30_000, exchanges.usual_effort) }
