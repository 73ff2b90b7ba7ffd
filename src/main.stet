// Books outfits into a boutique's photo shoots, and orders the shots so that models wait less.
// NOTES.md lists the rules that must always hold.

import cores
import settings
import system
import server/auth
import server/config
import server/http
import server/members
import server/saved_state
import ./access
import ./accounts
import ./availability
import ./breaks
import ./call_sheets
import ./garments
import ./models
import ./outfits
import ./planning
import ./shoots
import ./state { database }

fn add_routes(edit router: http.Router<Text>) {
  accounts.add_routes(edit router)
  garments.add_routes(edit router)
  models.add_routes(edit router)
  availability.add_routes(edit router)
  outfits.add_routes(edit router)
  shoots.add_routes(edit router)
  breaks.add_routes(edit router)
  planning.add_routes(edit router)
  call_sheets.add_routes(edit router)
  router.health("/healthz", () => true)
}

fn sign_in(request: http.SignInRequest) -> auth.SignIn<Text> {
  members.identify_caller(request, database.members())
}

pub fn main() {
  system.private_file_modes()  // so that this machine's other users can't read what it saves
  host = settings.host("HOST") else "127.0.0.1"
  port = settings.port("PORT") else 8080
  http_config = http.Config { max_body: 65_536, logged_params: ["code", "date", "id"] }

  // Check the settings first, since opening the data may upgrade it, and that can't be undone.
  http_config.validate(host)
  with saved_state.Store = database.open() {
    members.add_admin_from_env("PRODUCER_NAME", "PRODUCER_PASSWORD", database, access.producer_rank)
    cores.each(config.core_count(port), _ => {
      http.serve(
        host,
        port,
        http_config,
        sign_in,
        http.coded_errors,
        add_routes,
        store: database.upkeep(),
      )
    })
  }
}
