// Storm Track Forecast Trials: seals rival models' forecasts, and scores them against the observed
// track. NOTES.md lists the rules that must always hold.

import cores
import settings
import system
import server/auth
import server/config
import server/http
import server/members
import server/saved_state
import ./accounts
import ./forecasts
import ./head_to_head
import ./models
import ./roles { Role }
import ./secrecy
import ./state { database }
import ./storms
import ./tables
import ./track_rules

fn add_routes(edit router: http.Router<Text>) {
  accounts.add_routes(edit router)
  models.add_routes(edit router)
  storms.add_routes(edit router)
  forecasts.add_routes(edit router)
  tables.add_routes(edit router)
  head_to_head.add_routes(edit router)
  router.health("/healthz", () => true)
}

fn sign_in(request: http.SignInRequest) -> auth.SignIn<Text> {
  members.identify_caller(request, database.members())
}

pub fn main() {
  system.private_file_modes()  // so that this machine's other users can't read sealed forecasts
  host = settings.host("HOST") else "127.0.0.1"
  port = settings.port("PORT") else 8080
  http_config = http.Config { max_body: 1 << 20, staff_role: Int(Role.admin) }

  // Check the settings first, since opening the data may upgrade it, and that can't be undone.
  http_config.validate(host)
  with saved_state.Store = database.open() {
    members.add_admin_from_env("ADMIN_NAME", "ADMIN_PASSWORD", database, role: Int(Role.admin))
    cores.each(config.core_count(port), _ => {
      http.serve(
        host,
        port,
        http_config,
        sign_in,
        http.coded_errors,
        add_routes,
        store: database.upkeep(),
      )
    })
  }
}
