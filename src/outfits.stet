// The routes with which merchandisers request outfits. Only a request's garments can be edited, but
// it can be withdrawn and made again.
import error
import json { Json }
import time { Date }
import server/http { Request, Response }
import server/verbs { Verbs }
import ./access { InHouse }
import ./bookings
import ./paging { Listing, PageWanted }
import ./state { database, GarmentCodes, Name, Outfit, State }
import ./studio_time
import ./timetable { Minutes, ShotMinutes }

pub fn add_routes(edit router: http.Router<Text>) {
  router.read("GET /outfits", list)
  router.read("GET /outfits/:id", show)
  router.write("POST /outfits", add)
  router.write("PUT /outfits/:id/garments", set_garments)
  router.write("DELETE /outfits/:id", withdraw)
}

// `shoot` is the date that it's booked on, and is null while it waits.
data OutfitView {
  id: Text,
  name: Text,
  model: Text,
  garments: List<Text>,
  launch: Date,
  dress_minutes: Int,
  shot_minutes: Int,
  requested_by: Text,
  shoot: Date?,
}

OutfitView is Json { writes_null = true }

fn view(state: State, id: Str, outfit: Outfit) -> OutfitView {
  Outfit { name, model, garments, launch, dress_minutes, shot_minutes, requested_by } = outfit
  shoot = bookings.date_of(state, id)
  OutfitView { id, name, model, garments, launch, dress_minutes, shot_minutes, requested_by, shoot }
}

// Merchandisers see outfits, so all that one shows of a model or a shoot is the date it's booked
// on.
pub proof fn an_outfit_shows_no_rate(one: State, other: State, id: Str, outfit: Outfit) {
  require bookings.date_of(one, id) == bookings.date_of(other, id)
  claim view(one, id, outfit) == view(other, id, outfit)
}

// Lists the outfits that haven't launched, soonest first.
fn list(_: InHouse, request: Request, wanted: PageWanted) -> Listing<OutfitView> {
  today = studio_time.today(Clock.now())
  database.read(request, state => {
    upcoming = state.outfits.all_by(it => it.launch).after(today)
    paging.listing(
      upcoming.page(wanted.from, wanted.limit, (id, outfit) => view(state, id, outfit))
    )
  })
}

fn show(_: InHouse, request: Request, id: Str) -> OutfitView {
  database.read(request, state => view(state, id, error.found(state.outfits.get(id))))
}

data OutfitForm is Json {
  name: Name,
  model: Text,
  garments: GarmentCodes,
  launch: Date,
  dress_minutes: Minutes = 10,
  shot_minutes: ShotMinutes = 15,
}

fn check_garments_exist(state: State, garments: GarmentCodes) {
  if garments.find_where(code => not state.garments.has(code)) is some(at) {
    fail error.with_field(
      error.bad_request("there is no such garment", code: "unknown_garment"),
      "garments[{at}]",
    )
  }
}

fn add(staff: InHouse, request: Request, form: OutfitForm) -> Response {
  OutfitForm { name, model, garments, launch, dress_minutes, shot_minutes } = form
  database.write(request, staff.caller, (state, tx) => {
    if not state.models.has(model) {
      fail error.with_field(
        error.bad_request("there is no such model", code: "unknown_model"),
        "model",
      )
    }

    check_garments_exist(state, garments)
    if launch <= studio_time.today(tx.now) {
      fail error.with_field(
        error.bad_request("the launch has to be after today", code: "launched"),
        "launch",
      )
    }

    id = tx.new_id()
    outfit = Outfit {
      name,
      model,
      garments,
      launch,
      dress_minutes,
      shot_minutes,
      requested_by: tx.user_id,
    }

    state.outfits.insert(id, outfit)
    http.json_of(201, view(state, id, outfit))
  })
}

fn own_outfit(state: State, user_id: Str, rank: Int, id: Str) -> Outfit {
  outfit = error.found(state.outfits.get(id))
  if not access.may_change(user_id, rank, outfit.requested_by) {
    fail error.forbidden("someone else requested this outfit", code: "not_yours")
  }

  outfit
}

data GarmentsForm is Json { garments: GarmentCodes }

fn set_garments(staff: InHouse, request: Request, id: Str, form: GarmentsForm) -> Response {
  database.write(request, staff.caller, (state, tx) => {
    check_garments_exist(state, form.garments)
    outfit = Outfit { ..own_outfit(state, tx.user_id, tx.role, id), garments: form.garments }
    state.outfits.put(id, outfit)
    if bookings.date_of(state, id) is some(date) {
      state.check_not_begun(date, tx.now)
      if not bookings.restyle_shot(edit state, date, id, outfit) {
        fail error.conflict(
          "another shot needs one of those garments too soon before or after this one",
          code: "garment_clash",
        )
      }
    }

    http.json_of(200, view(state, id, outfit))
  })
}

fn withdraw(staff: InHouse, request: Request, id: Str) -> Response {
  database.write(request, staff.caller, (state, tx) => {
    _ = own_outfit(state, tx.user_id, tx.role, id)
    if bookings.date_of(state, id) is not none {
      fail error.conflict("a producer has to take it off its shoot first", code: "booked")
    }

    state.outfits.remove(id)
    http.empty(204)
  })
}
