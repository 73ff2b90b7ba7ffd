// The routes for the rail of sample garments.
import error
import json { Json }
import server/http { Request, Response }
import server/verbs { Verbs }
import ./access { InHouse }
import ./bookings
import ./paging { Listing, PageWanted }
import ./state { database, Garment, GarmentCode, Name }
import ./timetable { Minutes }

pub fn add_routes(edit router: http.Router<Text>) {
  router.read("GET /garments", list)
  router.write("PUT /garments/:code", save)
}

data GarmentForm is Json { name: Name, steam_minutes: Minutes }
data GarmentView is Json { code: Text, name: Text, steam_minutes: Int }

fn view(code: Str, garment: Garment) -> GarmentView {
  GarmentView { code, name: garment.name, steam_minutes: garment.steam_minutes }
}

fn list(_: InHouse, request: Request, wanted: PageWanted) -> Listing<GarmentView> {
  database.read(request, state => {
    paging.listing(
      state.garments.all().page(wanted.from, wanted.limit, (code, garment) => view(code, garment))
    )
  })
}

fn save(staff: InHouse, request: Request, code: GarmentCode, form: GarmentForm) -> Response {
  database.write(request, staff.caller, (state, tx) => {
    garment = Garment { name: form.name, steam_minutes: form.steam_minutes }
    was = state.garments.get(code)
    changes_steaming = was is some(earlier) and earlier.steam_minutes != garment.steam_minutes
    if changes_steaming and bookings.needs_garment(state, code, tx.now) {
      fail error.conflict("a coming shoot was planned with this steaming time", code: "booked")
    }

    state.garments.put(code, garment)
    http.json_of(if was is none { 201 } else { 200 }, view(code, garment))
  })
}
