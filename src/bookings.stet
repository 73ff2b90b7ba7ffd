// How a shoot's shots relate to the outfits, garments and availability that they were planned from.
import time { Date }
import ./state { Outfit, State }
import ./timetable { Look, Piece, Shot }

pub fn date_of(state: State, outfit: Str) -> Date? {
  (try state.shoots.find(it => it.outfit, outfit)).0
}

pub fn look_of(state: State, id: Str, outfit: Outfit) -> Look {
  model = state.models.get(outfit.model) else panic("a model is never removed")
  pieces = outfit.garments.map(code => {
    garment = state.garments.get(code) else panic("a garment is never removed")
    Piece { code, steam_minutes: garment.steam_minutes }
  })

  Look {
    outfit: id,
    model: outfit.model,
    hourly_cents: model.hourly_cents,
    dress_minutes: outfit.dress_minutes,
    shot_minutes: outfit.shot_minutes,
    pieces,
  }
}

pub fn is_model_free(state: State, date: Date, shot: Shot) -> Bool {
  windows = state.availability.get((shot.look.model, date)) else return false
  windows.any(window => shot.fits(window))
}

// Whether the shot is of an outfit as it stands now, before its launch and while its model is free.
// The rate may differ, since a model keeps the one at which they were booked.
pub fn is_bookable(state: State, date: Date, shot: Shot) -> Bool {
  outfit = state.outfits.get(shot.look.outfit) else return false
  current = Look {
    ..look_of(state, shot.look.outfit, outfit),
    hourly_cents: shot.look.hourly_cents,
  }

  date < outfit.launch and shot.look == current and is_model_free(state, date, shot)
}
