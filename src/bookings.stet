// How a shoot's shots relate to the outfits, garments and availability that they were planned from.
import time { Date }
import server/saved_state { Tx }
import ./shoot
import ./state { Outfit, State }
import ./studio_time
import ./timetable { Look, Piece, Shot, Window }
import ./timing { Availability }

pub fn date_of(state: State, outfit: Str) -> Date? {
  (try state.shoots.find(it => it.outfit, outfit)).0
}

// It has the outfit's model and times, and each of its garments with its stored steaming time.
pub spec fn is_look_of(state: State, look: Look, outfit: Outfit) -> Bool {
  look.model == outfit.model
    and look.dress_minutes == outfit.dress_minutes
    and look.shot_minutes == outfit.shot_minutes
    and look.pieces.size == outfit.garments.size
    and every i, piece in look.pieces {
      piece.code == outfit.garments[i]
        and state.garments.row(piece.code)?.steam_minutes == piece.steam_minutes
    }
}

pub fn look_of(state: State, id: Str, outfit: Outfit) -> Look {
  claim result.outfit == id and is_look_of(state, result, outfit)
  claim state.models.row(outfit.model)?.hourly_cents == result.hourly_cents

  model = state.models.get(outfit.model) else panic("a model is never removed")
  pieces = outfit.garments.map(code => {
    garment = state.garments.get(code) else panic("a garment is never removed")
    Piece { code, steam_minutes: garment.steam_minutes }
  })

  Look {
    outfit: id,
    model: outfit.model,
    hourly_cents: model.hourly_cents,
    dress_minutes: outfit.dress_minutes,
    shot_minutes: outfit.shot_minutes,
    pieces,
  }
}

pub fn windows_of(state: State, model: Str, date: Date) -> List<Window> {
  state.availability.get((model, date)) else []
}

// Returns the windows of each model who has one of these looks.
pub fn availability_for(state: State, date: Date, looks: [Look]) -> Availability {
  claim every look in looks {
    result.get(look.model) is some(windows)
      and windows == (state.availability.row((look.model, date)) else [])
  }

  var availability = Map<Text, List<Window>>()
  for look in looks {
    availability[look.model] = windows_of(state, look.model, date)
  }

  availability
}

pub fn is_model_free(state: State, date: Date, shot: Shot) -> Bool {
  windows = state.availability.get((shot.look.model, date)) else return false
  windows.any(window => shot.fits(window))
}

// Whether the shot is of an outfit as it stands now, before its launch and while its model is free.
// Its rate is left to `has_agreed_rate`.
pub fn is_bookable(state: State, date: Date, shot: Shot) -> Bool {
  claim if result {
    state.outfits.row(shot.look.outfit) is some(outfit)
      and is_look_of(state, shot.look, outfit)
      and date < outfit.launch
      and state.availability.row((outfit.model, date)) is some(windows)
      and any window in windows {
        window.from <= shot.start - outfit.dress_minutes
          and shot.start + outfit.shot_minutes <= window.until
      }
  }

  outfit = state.outfits.get(shot.look.outfit) else return false
  current = Look {
    ..look_of(state, shot.look.outfit, outfit),
    hourly_cents: shot.look.hourly_cents,
  }

  date < outfit.launch and shot.look == current and is_model_free(state, date, shot)
}

// A model who is booked on the day already keeps that rate, and any other gets their current one.
pub fn has_agreed_rate(state: State, booked: [Shot], look: Look) -> Bool {
  if booked.any(shot => shot.look.model == look.model) {
    booked.any(
      shot => shot.look.model == look.model and shot.look.hourly_cents == look.hourly_cents
    )
  } else {
    state.models.get(look.model)?.hourly_cents == look.hourly_cents
  }
}

// Whether a day that hasn't begun was planned around this garment.
pub fn needs_garment(state: State, code: Str, now: Moment) -> Bool {
  for row in state.shoots.all().from(studio_time.today(now)) {
    is_worn = row.value().timetable.shots.any(shot => shot.look.has_garment(code))
    if is_worn and not state.has_begun(row.key(), now) { return true }
  }

  false
}

// Takes off the day's shots whose model is no longer free, and returns their outfits.
pub fn release_unavailable(edit state: State, date: Date) -> List<Text> {
  claim if (old state).shoots.row(date) is some(was) {
    state.shoots.row(date) is some(now) and every shot in was.timetable.shots {
      now.timetable.shots.has(shot) == is_model_free(state, date, shot)
    }
  }

  var day = state.shoots.get(date) else return []
  released = day.timetable.shots
    .filter(shot => not is_model_free(state, date, shot))
    .map(shot => shot.look.outfit)
  if released.is_empty() { return [] }

  spec planned = day.timetable
  for done, outfit in released {
    invariant every shot in day.timetable.shots {
      planned.shots.has(shot) and not released[..done].has(shot.look.outfit)
    }

    invariant every shot in planned.shots {
      released.has(shot.look.outfit) or day.timetable.shots.has(shot)
    }

    invariant day.timetable == planned or day.timetable.shots.size < planned.shots.size

    day.remove(outfit)
  }

  state.shoots.put(date, day)
  released
}

// Gives the outfit's shot on that date the outfit's garments, and moves nothing. Returns false if
// another shot needs one of them too soon before or after it.
pub fn restyle_shot(edit state: State, date: Date, id: Str, outfit: Outfit) -> Bool {
  claim state.shoots.differs_only_at(old state.shoots, date)
  claim (old state).shoots.row(date) is some(was)
    and state.shoots.row(date) is some(now)
    and shoot.differs_only_in_timetable(was, now)
    and if result {
      timetable.is_restyling(
        was.timetable,
        now.timetable,
        id,
        look_of(old state, id, outfit).pieces,
      )
    } else {
      now == was and timetable.would_clash(was.timetable, id, look_of(old state, id, outfit).pieces)
    }

  var day = state.shoots.get(date) else panic("an outfit is booked on a shoot")
  if not day.set_pieces(id, look_of(state, id, outfit).pieces) { return false }

  state.shoots.put(date, day)
  if not is_booking_current(state, date, id) { panic("only a shot's garments were out of date") }
  true
}

fn is_booking_current(state: State, date: Date, outfit: Str) -> Bool {
  day = state.shoots.get(date) else return true
  day.timetable.shots.all(shot => shot.look.outfit != outfit or is_bookable(state, date, shot))
}

// The store's rules for bookings. Each side of a booking can change, so each has a rule.
pub fn guard_rules(before: State, after: State, edit tx: Tx) {
  shots_are_bookable = after.shoots.all_changes(before.shoots, (date, was, now) => {
    day = now else return true
    day.timetable.shots.all(shot => {
      is_unmoved = was is some(earlier) and earlier.timetable.shots.has(shot)
      is_unmoved or (is_bookable(after, date, shot) and not before.has_begun(date, tx.now))
    })
  })

  kept_shots = tx.keeps_rule(
    "a shot is booked ahead, before its launch, while its model is free",
    shots_are_bookable,
  )
  proved require kept_shots

  rates_are_agreed = after.shoots.all_changes(before.shoots, (_, was, now) => {
    day = now else return true
    booked = was?.timetable.shots else []
    day.timetable.shots.all(shot => has_agreed_rate(after, booked, shot.look))
  })

  kept_rates = tx.keeps_rule("a model is booked at their rate, and keeps it", rates_are_agreed)
  proved require kept_rates

  models_stay_free = after.availability.all_changes(before.availability, ((_, date), _, _) => {
    day = after.shoots.get(date) else return true
    day.timetable.shots.all(shot => is_model_free(after, date, shot))
  })

  kept_models = tx.keeps_rule("a booked model stays free", models_stay_free)
  proved require kept_models

  outfits_stay = after.outfits.all_changes(
    before.outfits,
    (id, _, now) => now is not none or date_of(after, id) is none,
  )
  kept_outfits = tx.keeps_rule("a booked outfit isn't withdrawn", outfits_stay)
  proved require kept_outfits

  shots_follow_outfits = after.outfits.all_changes(before.outfits, (id, was, now) => {
    if was is none or now is none { return true }
    is_booking_current(after, date_of(before, id) else return true, id)
  })

  kept_garments = tx.keeps_rule("a booked outfit's shot has its garments", shots_follow_outfits)
  proved require kept_garments

  steaming_stays = after.garments.all_changes(before.garments, (code, was, now) => {
    was is none
      or was?.steam_minutes == now?.steam_minutes
      or not needs_garment(after, code, tx.now)
  })

  kept_steaming = tx.keeps_rule("a booked garment keeps its steaming time", steaming_stays)
  proved require kept_steaming
}
