// When each model of a timetable has to come, and what they're paid.
import ./timetable { HourlyCents, Minutes, Piece, Shot, Timetable }

// One model's day. They're paid from `starts` until `ends`.
pub data Call { model: Text, arrives: Int, starts: Int, ends: Int, fee_cents: Size }

// Rounds to the nearest cent, and gives a half to the model.
pub fn fee(hourly_cents: HourlyCents, minutes: Int) -> Size {
  require 0 <= minutes <= 2 * timetable.minutes_per_day
  claim -30 < 60 * result - hourly_cents * minutes <= 30

  (hourly_cents * minutes + 30) / 60
}

// The call runs from the model's first shot to their last, and pays for that time.
pub spec fn is_call_for(call: Call, shots: [Shot]) -> Bool {
  spec owes = 60 * call.fee_cents
  every shot in shots {
    if shot.look.model == call.model {
      call.arrives <= shot.start - shot.look.dress_minutes
        and call.starts <= shot.start
        and shot.start + shot.look.shot_minutes <= call.ends
        and -30 < owes - shot.look.hourly_cents * (call.ends - call.starts) <= 30
    }
  }
    and any shot in shots {
      shot.look.model == call.model
        and shot.start == call.starts
        and shot.start - shot.look.dress_minutes == call.arrives
    }
    and any shot in shots {
      shot.look.model == call.model and shot.start + shot.look.shot_minutes == call.ends
    }
}

fn call_from(day: Timetable, at: Size) -> Call {
  require at < day.shots.size
  proved require every i in 0..at { day.shots[i].look.model != day.shots[at].look.model }
  claim result.model == day.shots[at].look.model and is_call_for(result, day.shots)

  first = day.shots[at]
  last = day.shots.last_where(shot => shot.look.model == first.look.model)
    else panic("the first shot is one")
  Call {
    model: first.look.model,
    arrives: first.dress_start(),
    starts: first.start,
    ends: last.end(),
    fee_cents: fee(first.look.hourly_cents, last.end() - first.start),
  }
}

// Returns one call for each model, in the order of their first shots.
pub fn of(day: Timetable) -> List<Call> {
  claim every call in result { is_call_for(call, day.shots) }
  claim every shot in day.shots {
    any call in result { call.model == shot.look.model }
  }

  claim every j, call in result {
    every i in 0..j { result[i].model != call.model }
  }

  claim result.size <= day.shots.size

  var calls = List<Call>()
  for at, shot in day.shots {
    if not calls.any(call => call.model == shot.look.model) { calls.push(call_from(day, at)) }
  }

  calls
}

// The day's cost in whole cents.
pub fn cost(day: Timetable) -> Int {
  claim never panics

  of(day).sum(call => call.fee_cents)
}

// Other garments alter no model's arrival, paid time or fee.
pub proof fn restyling_alters_no_call(
  before: Timetable,
  after: Timetable,
  outfit: Str,
  pieces: [Piece],
) {
  require timetable.is_restyling(before, after, outfit, pieces)

  claim every was in of(before) {
    every now in of(after) {
      if now.model == was.model { now == was }
    }
  }
}
