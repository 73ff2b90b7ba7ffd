// The routes for the rail of sample garments.
import json { Json }
import server/http { Request, Response, SignedIn }
import server/verbs { Verbs }
import ./state { database, Garment, GarmentCode, Name, SteamMinutes }

pub fn add_routes(edit router: http.Router<Text>) { router.write("PUT /garments/:code", save) }

data GarmentForm is Json { name: Name, steam_minutes: SteamMinutes }
data GarmentView is Json { code: Text, name: Text, steam_minutes: Int }

fn view(code: Str, garment: Garment) -> GarmentView {
  GarmentView { code, name: garment.name, steam_minutes: garment.steam_minutes }
}

fn save(
  caller: SignedIn<Text>,
  request: Request,
  code: GarmentCode,
  form: GarmentForm,
) -> Response {
  database.write(request, caller, (state, _) => {
    garment = Garment { name: form.name, steam_minutes: form.steam_minutes }
    is_new = not state.garments.has(code)
    state.garments.put(code, garment)
    http.json_of(if is_new { 201 } else { 200 }, view(code, garment))
  })
}
