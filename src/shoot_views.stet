// A shoot as clients see it.
import json { Json }
import time { Date }
import ./calls { Call }
import ./shoot { Names, Shoot, Status }
import ./state { State }
import ./studio_time { ClockTime, Span }
import ./timetable { Break, Shot, Stops, Timetable, Window }

// An outfit that has been withdrawn has no name.
pub fn current_names(state: State, day: Timetable) -> Names {
  var names = Names {}
  for look in day.looks() {
    model = state.models.get(look.model) else panic("a model is never removed")
    names.models[look.model] = model.name
    if state.outfits.get(look.outfit) is some(outfit) { names.outfits[look.outfit] = outfit.name }
  }

  names
}

// `name` is left out only on a call sheet that kept no names, if the outfit has been withdrawn.
pub data ShotView is Json {
  outfit: Text,
  name: Text?,
  model: Text,
  garments: List<Text>,
  dresses: ClockTime,
  starts: ClockTime,
  ends: ClockTime,
}

pub spec fn shows_shots(views: [ShotView], shots: [Shot]) -> Bool {
  views.size == shots.size and every i, view in views {
    spec (look, start) = (shots[i].look, shots[i].start)
    view.outfit == look.outfit
      and view.model == look.model
      and view.garments == look.pieces.map(piece => piece.code)
      and view.dresses.minute == start - look.dress_minutes
      and view.starts.minute == start
      and view.ends.minute == start + look.shot_minutes
  }
}

pub fn shots_of(names: Names, day: Timetable) -> List<ShotView> {
  claim shows_shots(result, day.shots)

  day.shots.map(shot => shot_view(names, shot))
}

fn shot_view(names: Names, shot: Shot) -> ShotView {
  ShotView {
    outfit: shot.look.outfit,
    name: names.outfits.get(shot.look.outfit),
    model: shot.look.model,
    garments: shot.look.pieces.map(piece => piece.code),
    dresses: ClockTime { minute: shot.dress_start() },
    starts: ClockTime { minute: shot.start },
    ends: ClockTime { minute: shot.end() },
  }
}

pub data BreakView is Json {
  id: Text,
  name: Text,
  minutes: Int,
  from: ClockTime,
  until: ClockTime,
  stops: Stops,
  starts: ClockTime,
  ends: ClockTime,
}

pub spec fn shows_breaks(views: [BreakView], breaks: [Break]) -> Bool {
  views.size == breaks.size and every i, view in views {
    spec (terms, start) = (breaks[i].terms, breaks[i].start)
    view.id == terms.id
      and view.name == terms.name
      and view.minutes == terms.minutes
      and view.from.minute == terms.range.from
      and view.until.minute == terms.range.until
      and view.stops == terms.stops
      and view.starts.minute == start
      and view.ends.minute == start + terms.minutes
  }
}

pub fn breaks_of(day: Timetable) -> List<BreakView> {
  claim shows_breaks(result, day.breaks)

  day.breaks.map(pause => BreakView {
    id: pause.terms.id,
    name: pause.terms.name,
    minutes: pause.terms.minutes,
    from: ClockTime { minute: pause.terms.range.from },
    until: ClockTime { minute: pause.terms.range.until },
    stops: pause.terms.stops,
    starts: ClockTime { minute: pause.start },
    ends: ClockTime { minute: pause.end() },
  })
}

// Agents see calls, so one shows only the times of breaks, and only of those that are paid.
pub data CallView is Json {
  model: Text,
  name: Text,
  arrives: ClockTime,
  paid: Span,
  breaks: List<Span>,
  fee_cents: Size,
}

// The call has the times of the breaks within its paid time, in order, and no others.
spec fn shows_paid_breaks(view: CallView, breaks: [Break]) -> Bool {
  spec paid = breaks.filter(pause => {
    view.paid.from.minute <= pause.start
      and pause.start + pause.terms.minutes <= view.paid.until.minute
  })

  view.breaks.size == paid.size and every i, span in view.breaks {
    span.from.minute == paid[i].start and span.until.minute == paid[i].start + paid[i].terms.minutes
  }
}

// The arrival, the paid time, its breaks and the fee are right for that model's shots.
pub spec fn shows_call(view: CallView, day: Timetable) -> Bool {
  calls.is_call_for(
    Call {
      model: view.model,
      arrives: view.arrives.minute,
      starts: view.paid.from.minute,
      ends: view.paid.until.minute,
      fee_cents: view.fee_cents,
    },
    day.shots,
  ) and shows_paid_breaks(view, day.breaks)
}

// Each model who has a shot is called once, and nobody else is.
pub spec fn shows_calls(views: [CallView], day: Timetable) -> Bool {
  every view in views { shows_call(view, day) }
    and every shot in day.shots {
      any view in views { view.model == shot.look.model }
    }
    and views.all_distinct(view => view.model)
}

pub fn calls_of(names: Names, day: Timetable) -> List<CallView> {
  claim shows_calls(result, day)
  claim result.sum(view => view.fee_cents) == calls.cost(day)

  calls.of(day).map(call => call_view(names, call, day.breaks))
}

pub fn call_view(names: Names, call: Call, breaks: [Break]) -> CallView {
  paid_breaks = breaks.filter(pause => call.starts <= pause.start and pause.end() <= call.ends)
  CallView {
    model: call.model,
    name: names.models.get(call.model) else panic("each model of a day is named"),
    arrives: ClockTime { minute: call.arrives },
    paid: Span { from: ClockTime { minute: call.starts }, until: ClockTime { minute: call.ends } },
    breaks: paid_breaks.map(pause => Span.of(Window { from: pause.start, until: pause.end() })),
    fee_cents: call.fee_cents,
  }
}

pub data ShootView is Json {
  date: Date,
  hours: Span,
  status: Status,
  shots: List<ShotView>,
  breaks: List<BreakView>,
  calls: List<CallView>,
  cost_cents: Int,
}

pub fn shoot_view(state: State, date: Date, day: Shoot) -> ShootView {
  claim shows_shots(result.shots, day.timetable.shots)
    and shows_breaks(result.breaks, day.timetable.breaks)
    and shows_calls(result.calls, day.timetable)
  claim result.cost_cents == result.calls.sum(call => call.fee_cents)

  names = current_names(state, day.timetable)
  ShootView {
    date,
    hours: Span.of(day.hours),
    status: day.status(),
    shots: shots_of(names, day.timetable),
    breaks: breaks_of(day.timetable),
    calls: calls_of(names, day.timetable),
    cost_cents: calls.cost(day.timetable),
  }
}
