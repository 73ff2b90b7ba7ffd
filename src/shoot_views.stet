// A shoot as clients see it.
import json { Json }
import time { Date }
import ./calls { Call }
import ./shoot { Shoot, Status }
import ./state { State }
import ./studio_time { ClockTime, Span }
import ./timetable { Shot }

// `name` is left out if the outfit has been withdrawn since.
pub data ShotView is Json {
  outfit: Text,
  name: Text?,
  model: Text,
  garments: List<Text>,
  dresses: ClockTime,
  starts: ClockTime,
  ends: ClockTime,
}

pub fn shot_view(state: State, shot: Shot) -> ShotView {
  ShotView {
    outfit: shot.look.outfit,
    name: state.outfits.get(shot.look.outfit)?.name,
    model: shot.look.model,
    garments: shot.look.pieces.map(piece => piece.code),
    dresses: ClockTime { minute: shot.dress_start() },
    starts: ClockTime { minute: shot.start },
    ends: ClockTime { minute: shot.end() },
  }
}

pub data CallView is Json {
  model: Text,
  name: Text,
  arrives: ClockTime,
  paid: Span,
  fee_cents: Int,
}

pub fn call_view(state: State, call: Call) -> CallView {
  model = state.models.get(call.model) else panic("a model is never removed")
  CallView {
    model: call.model,
    name: model.name,
    arrives: ClockTime { minute: call.arrives },
    paid: Span { from: ClockTime { minute: call.starts }, until: ClockTime { minute: call.ends } },
    fee_cents: call.fee_cents,
  }
}

pub data ShootView is Json {
  date: Date,
  hours: Span,
  status: Status,
  shots: List<ShotView>,
  calls: List<CallView>,
  cost_cents: Int,
}

pub fn shoot_view(state: State, date: Date, day: Shoot) -> ShootView {
  ShootView {
    date,
    hours: Span.of(day.hours),
    status: day.status(),
    shots: day.timetable.shots.map(shot => shot_view(state, shot)),
    calls: calls.of(day.timetable).map(call => call_view(state, call)),
    cost_cents: calls.cost(day.timetable),
  }
}
