// The route that plans a day. A large day takes seconds, so it's planned from a snapshot while
// other requests go on, and is saved only if it still holds.
import error
import json { Json }
import time { Date }
import server/http { Request, Response }
import server/verbs { Verbs }
import ./access { Producer }
import ./bookings
import ./placing { LeftOut }
import ./planner { Improvement, Outcome }
import ./shoot { Shoot }
import ./shoot_views { ShootView }
import ./state { database, State }
import ./timetable { Look }
import ./timing { Availability }

pub fn add_routes(edit router: http.Router<Text>) {
  router.with(
    http.Options { time_limit: 120s },
    group => group.write("POST /shoots/:date/plan", plan),
  )
}

// Without `outfits`, every waiting outfit is a candidate.
data PlanForm is Json { outfits: List<Text>? }

data PlanView is Json { shoot: ShootView, left_out: List<LeftOut>, improvement: Improvement }

// What the planner works from.
type Brief { day: Shoot, candidates: List<Look>, availability: Availability }
  claim every look in @day.timetable.looks() + @candidates { @availability.has(look.model) }

// `day` can be saved only in place of the brief's.
type Plan { brief: Frozen<Brief>, day: Shoot, left_out: List<LeftOut>, improvement: Improvement }
  claim planner.is_fair_plan(@brief.day, @day, @improvement.saved_cents)
  claim placing.explains(@left_out, @brief.candidates, @day, @brief.availability)

fn plan(producer: Producer, request: Request, date: Date, form: PlanForm) -> Response {
  // Only a write notices a retry. This one saves nothing, and finds the first reply before the day
  // is checked or planned again.
  earlier = database.write(request, producer.caller, (_, tx) => {
    tx.rollback()
    http.empty(409)
  })

  if earlier.is_repeat { return earlier }

  now = Clock.now()
  brief = Frozen.of(database.read(request, state => brief_for(state, date, form.outfits, now)))
  proposed = request.compute(() => plan_from(brief))

  database.write(request, producer.caller, (state, tx) => {
    state.check_not_begun(date, tx.now)
    http.json_of(200, save(edit state, date, proposed))
  })
}

// The claims are about the stored rows, which may have changed since the brief was read.
fn save(edit state: State, date: Date, proposed: Plan) -> PlanView {
  spec brief = proposed.brief
  claim if succeeds {
    (old state).shoots.row(date) is some(before)
      and state.shoots.row(date) is some(after)
      and planner.is_fair_plan(before, after, result.improvement.saved_cents)
      and placing.explains(result.left_out, brief.candidates, after, brief.availability)
      and result.shoot == shoot_views.shoot_view(state, date, after)
  }

  // The availability by which outfits were left out is the one that's stored.
  claim if succeeds and not result.left_out.is_empty() {
    every look in brief.day.timetable.looks() + brief.candidates {
      brief.availability.get(look.model) is some(windows)
        and windows == (state.availability.row((look.model, date)) else [])
    }
  }

  // So are the garments, unless an outfit has been withdrawn.
  claim if succeeds and not result.left_out.is_empty() {
    every look in brief.candidates {
      if state.outfits.row(look.outfit) is some(outfit) {
        look.pieces.map(piece => piece.code) == outfit.garments
      }
    }
  }

  claim state.shoots.differs_only_at(old state.shoots, date)

  if not still_holds(state, date, proposed) {
    fail error.conflict(
      "something changed while the day was being planned, so plan it again",
      code: "changed_meanwhile",
    )
  }

  state.shoots.put(date, proposed.day)
  view = shoot_views.shoot_view(state, date, proposed.day)
  PlanView { shoot: view, left_out: proposed.left_out, improvement: proposed.improvement }
}

fn still_holds(state: State, date: Date, proposed: Plan) -> Bool {
  claim if result {
    state.shoots.row(date) is some(stored)
      and stored == proposed.brief.day
      and shoot.is_nobody_earlier(stored.arrivals, proposed.day.arrivals)
  }

  has_same_hours = proposed.brief.availability.all(
    (model, windows) => bookings.windows_of(state, model, date) == windows
  )

  // An outfit that was left out might fit, now that it has other garments or any of the models has
  // other hours.
  reasons_stand = proposed.left_out.is_empty()
    or (has_same_hours and not proposed.brief.candidates.any(look => is_restyled(state, look)))

  (booked, shots) = (proposed.brief.day.timetable.shots, proposed.day.timetable.shots)
  state.shoots.get(date) == some(proposed.brief.day)
    and reasons_stand
    and shots.all(shot => bookings.is_bookable(state, date, shot))
    and shots.all(shot => bookings.has_agreed_rate(state, booked, shot.look))
    and not state.shoots.has_conflict(date, proposed.day)
}

fn is_restyled(state: State, look: Look) -> Bool {
  outfit = state.outfits.get(look.outfit) else return false
  look.pieces.map(piece => piece.code) != outfit.garments
}

fn plan_from(brief: Frozen<Brief>) -> Plan {
  var day = copy brief.day
  Outcome { left_out, improvement } = planner.plan(edit day, brief.candidates, brief.availability)
  Plan { brief, day, left_out, improvement }
}

fn brief_for(state: State, date: Date, chosen: List<Text>?, now: Moment) -> Brief {
  claim if succeeds {
    every look in result.candidates { is_requested(state, look) }
  }

  day = error.found(state.shoots.get(date))
  state.check_not_begun(date, now)
  candidates = if chosen is some(ids) {
    chosen_looks(state, date, ids)
  } else {
    waiting_looks(state, date)
  }

  availability = bookings.availability_for(state, date, day.timetable.looks() + candidates)
  Brief { day, candidates, availability }
}

spec fn is_requested(state: State, look: Look) -> Bool {
  state.outfits.row(look.outfit) is some(outfit) and bookings.is_look_of(state, look, outfit)
}

// The soonest launch comes first, and then the earliest request.
fn waiting_looks(state: State, date: Date) -> List<Look> {
  claim every look in result { is_requested(state, look) }

  var looks = List<Look>()
  for (id, outfit) in state.outfits.all_by(it => it.launch).after(date).to_list() {
    if bookings.date_of(state, id) is none { looks.push(bookings.look_of(state, id, outfit)) }
  }

  looks
}

// Skips those that are on this day already, so that a request can be repeated.
fn chosen_looks(state: State, date: Date, ids: [Text]) -> List<Look> {
  claim if succeeds {
    every look in result { is_requested(state, look) }
  }

  claim if succeeds {
    every id in ids {
      bookings.date_of(state, id) == date or any look in result { look.outfit == id }
    }
  }

  var looks = List<Look>(), seen = Set<Text>()
  for at, id in ids {
    invariant every other in seen {
      bookings.date_of(state, other) == date or any look in looks { look.outfit == other }
    }

    field = "outfits[{at}]"
    outfit = state.outfits.get(id) else fail error.with_field(
      error.bad_request("there is no such outfit", code: "unknown_outfit"),
      field,
    )
    if outfit.launch <= date {
      fail error.with_field(
        error.conflict("that outfit launches too soon", code: "launched"),
        field,
      )
    }

    booked_on = bookings.date_of(state, id)
    if booked_on is some(other) and other != date {
      fail error.with_field(
        error.conflict("that outfit is booked on another day", code: "booked"),
        field,
      )
    }

    if booked_on is none and not seen.has(id) { looks.push(bookings.look_of(state, id, outfit)) }
    seen.add(id)
  }

  looks
}
