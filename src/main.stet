// A lockout service. Applications ask it before each sign-in attempt, and report the result.
// NOTES.md lists the rules that must always hold, and README.md says what checks each.

import cores
import settings
import system
import server/config
import server/http
import server/saved_state
import ./claims/narrowness
import ./claims/sequences
import ./logic/forgetting
import ./routes/attempts
import ./routes/callers
import ./routes/devices
import ./routes/health { Health, LastSave }
import ./routes/passes
import ./routes/restrictions
import ./state { database }

// Only a request to forget devices can do that.
claim never uses forgetting.forget_these except [devices.delete_all, devices.delete_one]

fn add_routes(edit router: http.Router<Text>) {
  attempts.add_routes(edit router)
  devices.add_routes(edit router)
  restrictions.add_routes(edit router)
  passes.add_routes(edit router)
  health.add_routes(edit router)
}

fn main() {
  system.private_file_modes()  // so that this machine's other users can't read what it saves
  host = settings.host("HOST") else "127.0.0.1"
  port = settings.port("PORT") else 8080
  tokens = callers.read_tokens()
  http_config = http.Config { max_body: 65_536, staff_role: callers.staff_role }

  // Check the settings first, since opening the data may upgrade it, and that can't be undone.
  http_config.validate(host)
  with saved_state.Store = database.open(), Health = LastSave() {
    cores.each(config.core_count(port), _ => {
      http.serve(
        host,
        port,
        http_config,
        request => callers.identify(tokens, request),
        http.coded_errors,
        add_routes,
        store: database.upkeep(),
      )
    })
  }
}
