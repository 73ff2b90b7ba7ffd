// Plans days from 10,000 outfits, and checks that six breaks don't make a plan take over twice as
// long. Build it with `stet build`, and run it on a quiet machine.
import random
import /src/break_placing
import /src/planner
import /src/shoot { Shoot }
import /src/timetable { BreakTerms, Look, Piece, Window }
import /src/timing { Availability }

const model_count = 12

fn draw_look(number: Int) -> Look {
  var rng = random.new(u64(number)), garments = Set<Int>()
  while garments.size < 12 { garments.add(rng.below(2_000)) }
  model = rng.below(model_count)
  Look {
    outfit: "o{number}",
    model: "m{model}",
    hourly_cents: 1_000_000_000 - 77_777_777 * model,
    dress_minutes: 2 + rng.below(6),
    shot_minutes: 3 + rng.below(3),
    pieces: garments.keys().map(it => Piece { code: "{it.zero_pad(40)}", steam_minutes: it % 20 }),
  }
}

// Their ranges begin two hours apart.
fn with_breaks(hours: Window, minutes: Int, slack: Int) -> Shoot {
  var day = Shoot(hours)
  for number in 0..timetable.max_breaks {
    from = 60 + 120 * number
    terms = BreakTerms {
      id: "{number}",
      name: "Rest",
      minutes,
      range: Window { from, until: min(from + minutes + slack, hours.until) },
      stops: if number % 2 == 0 { :all } else { :set },
    }

    if not break_placing.add_break(edit day, terms, Map()) { panic("an empty day has room") }
  }

  day
}

fn ms_to_plan(take empty: Shoot, looks: [Look], availability: Availability) -> Int {
  var day = empty
  began = Clock.monotonic()
  _ = planner.plan(edit day, looks, availability)
  (Clock.monotonic() - began).ms()
}

fn main() -> u8 {
  looks = List.filled_by(10_000, draw_look)
  windows = List.filled_by(24, hour => Window { from: 60 * hour, until: 60 * hour + 59 })
  var availability = Map<Text, List<Window>>(), is_in_time = true
  for model in 0..model_count { availability["m{model}"] = windows }

  // The shorter day takes 200 shots only if it has no breaks.
  for until in [1_440, 900] {
    hours = Window { from: 0, until }
    plain = ms_to_plan(Shoot(hours), looks, availability)
    times = [(10, 1_440), (15, 0), (60, 30)].map(((minutes, slack)) => {
      ms_to_plan(with_breaks(hours, minutes, slack), looks, availability)
    })

    Console.print("{until / 60} hours, in ms: {plain} without breaks, and {times} with them")
    if times.any(it => it > 2 * plain) { is_in_time = false }
  }

  if is_in_time { 0 } else { 1 }
}
