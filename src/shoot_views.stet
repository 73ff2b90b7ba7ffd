// A shoot as clients see it.
import json { Json }
import time { Date }
import ./calls { Call }
import ./shoot { Shoot, Status }
import ./state { State }
import ./studio_time { ClockTime, Span }
import ./timetable { Shot, Timetable }

// `name` is left out if the outfit has been withdrawn since.
pub data ShotView is Json {
  outfit: Text,
  name: Text?,
  model: Text,
  garments: List<Text>,
  dresses: ClockTime,
  starts: ClockTime,
  ends: ClockTime,
}

pub spec fn shows_shots(views: [ShotView], shots: [Shot]) -> Bool {
  views.size == shots.size and every i, view in views {
    spec (look, start) = (shots[i].look, shots[i].start)
    view.outfit == look.outfit
      and view.model == look.model
      and view.garments == look.pieces.map(piece => piece.code)
      and view.dresses.minute == start - look.dress_minutes
      and view.starts.minute == start
      and view.ends.minute == start + look.shot_minutes
  }
}

pub fn shots_of(state: State, day: Timetable) -> List<ShotView> {
  claim shows_shots(result, day.shots)

  day.shots.map(shot => shot_view(state, shot))
}

fn shot_view(state: State, shot: Shot) -> ShotView {
  ShotView {
    outfit: shot.look.outfit,
    name: state.outfits.get(shot.look.outfit)?.name,
    model: shot.look.model,
    garments: shot.look.pieces.map(piece => piece.code),
    dresses: ClockTime { minute: shot.dress_start() },
    starts: ClockTime { minute: shot.start },
    ends: ClockTime { minute: shot.end() },
  }
}

pub data CallView is Json {
  model: Text,
  name: Text,
  arrives: ClockTime,
  paid: Span,
  fee_cents: Size,
}

// The arrival, the paid time and the fee are right for that model's shots.
pub spec fn shows_call(view: CallView, shots: [Shot]) -> Bool {
  calls.is_call_for(
    Call {
      model: view.model,
      arrives: view.arrives.minute,
      starts: view.paid.from.minute,
      ends: view.paid.until.minute,
      fee_cents: view.fee_cents,
    },
    shots,
  )
}

// Each model who has a shot is called once, and nobody else is.
pub spec fn shows_calls(views: [CallView], shots: [Shot]) -> Bool {
  every view in views { shows_call(view, shots) }
    and every shot in shots {
      any view in views { view.model == shot.look.model }
    }
    and views.all_distinct(view => view.model)
}

pub fn calls_of(state: State, day: Timetable) -> List<CallView> {
  claim shows_calls(result, day.shots)
  claim result.sum(view => view.fee_cents) == calls.cost(day)

  calls.of(day).map(call => call_view(state, call))
}

pub fn call_view(state: State, call: Call) -> CallView {
  model = state.models.get(call.model) else panic("a model is never removed")
  CallView {
    model: call.model,
    name: model.name,
    arrives: ClockTime { minute: call.arrives },
    paid: Span { from: ClockTime { minute: call.starts }, until: ClockTime { minute: call.ends } },
    fee_cents: call.fee_cents,
  }
}

pub data ShootView is Json {
  date: Date,
  hours: Span,
  status: Status,
  shots: List<ShotView>,
  calls: List<CallView>,
  cost_cents: Int,
}

pub fn shoot_view(state: State, date: Date, day: Shoot) -> ShootView {
  claim shows_shots(result.shots, day.timetable.shots)
    and shows_calls(result.calls, day.timetable.shots)
  claim result.cost_cents == result.calls.sum(call => call.fee_cents)

  ShootView {
    date,
    hours: Span.of(day.hours),
    status: day.status(),
    shots: shots_of(state, day.timetable),
    calls: calls_of(state, day.timetable),
    cost_cents: calls.cost(day.timetable),
  }
}
