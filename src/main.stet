// A service that finds the train runs affected by track closures, and tracks the deadline for
// announcing each revised journey. NOTES.md lists the rules that must always hold.

import cores
import settings
import system
import server/auth
import server/config
import server/http
import server/members
import server/saved_state
import ./api/accounts
import ./api/announcements
import ./api/closures
import ./api/confirmations
import ./api/request_size
import ./api/runs
import ./api/sections
import ./api/trains
import ./railway { Railway }
import ./state { admin_role, database }

fn add_routes(edit router: http.Router<Text>) {
  accounts.add_routes(edit router)
  sections.add_routes(edit router)
  trains.add_routes(edit router)
  closures.add_routes(edit router)
  runs.add_routes(edit router)
  announcements.add_routes(edit router)
  confirmations.add_routes(edit router)
  router.health("/healthz", () => true)
}

fn sign_in(request: http.SignInRequest) -> auth.SignIn<Text> {
  members.identify_caller(request, database.members())
}

pub fn main() {
  system.private_file_modes()  // so that this machine's other users can't read what it saves
  host = settings.host("HOST") else "127.0.0.1"
  port = settings.port("PORT") else 8080
  railway_settings = Railway.from_settings()
  http_config = http.Config { max_body: request_size.limit, staff_role: admin_role }

  // Check the settings first, since opening the data may upgrade it, and that can't be undone.
  http_config.validate(host)
  with saved_state.Store = database.open(), settings.Given = settings.give(railway_settings) {
    members.add_admin_from_env("ADMIN_NAME", "ADMIN_PASSWORD", database, role: admin_role)
    cores.each(config.core_count(port), _ => {
      http.serve(
        host,
        port,
        http_config,
        sign_in,
        http.coded_errors,
        add_routes,
        store: database.upkeep(),
      )
    })
  }
}
