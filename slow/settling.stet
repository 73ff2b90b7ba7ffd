// Plans days of 200 shots until they're settled, and checks that no plan takes over twice as long
// as its day's first, which spends the usual effort on exchanges. Build it with `stet build`, and
// run it on a quiet machine.
import random
import /src/planner
import /src/shoot { Shoot }
import /src/timetable { Look, Piece, Window }
import /src/timing { Availability }

fn draw_look(edit rng: random.Rng, number: Int, model: Int) -> Look {
  garment = rng.below(2_000)
  Look {
    outfit: "o{number}",
    model: "m{model}",
    hourly_cents: 1_000_000_000 - 777_777 * model,
    dress_minutes: 1 + rng.below(3),
    shot_minutes: 1 + rng.below(3),
    pieces: [Piece { code: "G{garment}", steam_minutes: garment % 20 }],
  }
}

// Each model has 24 windows, with a minute's gap between them. Returns whether it was in time.
fn settle(seed: u64, model_count: Int) -> Bool {
  var rng = random.new(seed), availability = Map<Text, List<Window>>(), looks = List<Look>()
  windows = List.filled_by(24, hour => Window { from: 60 * hour, until: 60 * hour + 59 })
  for model in 0..model_count { availability["m{model}"] = windows }
  for number in 0..timetable.max_shots {
    looks.push(draw_look(edit rng, number, rng.below(model_count)))
  }

  var day = Shoot(Window { from: 0, until: 1_440 }), times = List<Int>(), days = List<Shoot>()
  loop {
    days.push(day)
    began = Clock.monotonic()
    outcome = planner.plan(edit day, looks, availability)
    times.push((Clock.monotonic() - began).ms())
    if outcome.improvement.is_settled { break }
  }

  Console.print("seed {seed}, {model_count} models, in ms: {times}")
  var is_in_time = true
  for at, ms in times {
    if ms > 2 * times[0] and is_twice_as_slow(days[at], days[0], looks, availability) {
      is_in_time = false
    }
  }

  is_in_time
}

// A machine's speed drifts between plans, so this times the two in turn, and compares the totals.
fn is_twice_as_slow(later: Shoot, first: Shoot, looks: [Look], availability: Availability) -> Bool {
  var later_ms = 0, first_ms = 0
  for _ in 0..5 {
    later_ms += ms_to_plan(later, looks, availability)
    first_ms += ms_to_plan(first, looks, availability)
  }

  Console.print("  five times in turn with the first, in ms: {later_ms} and {first_ms}")
  later_ms > 2 * first_ms
}

fn ms_to_plan(given: Shoot, looks: [Look], availability: Availability) -> Int {
  var day = copy given
  began = Clock.monotonic()
  _ = planner.plan(edit day, looks, availability)
  (Clock.monotonic() - began).ms()
}

fn main() -> u8 {
  var is_in_time = true
  for seed in 0..8 {
    for model_count in [12, 200] {
      if not settle(u64(seed), model_count) { is_in_time = false }
    }
  }

  if is_in_time { 0 } else { 1 }
}
