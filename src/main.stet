// A service that measures the trigger skew of a rig's instruments, computes the delays that line
// them up, and programs those. NOTES.md lists the rules that must always hold.

import cores
import settings
import system
import server/auth
import server/config
import server/http
import server/saved_state
import ./application_routes
import ./calibration_routes
import ./job { Job }
import ./lab { Lab }
import ./rig_routes
import ./sessions
import ./state { database }

fn add_routes(edit router: http.Router<()>, leftovers: [Job]) {
  rig_routes.add_routes(edit router)
  calibration_routes.add_routes(edit router)
  application_routes.add_routes(edit router)
  router.background(() => sessions.run(leftovers))
  router.health("/healthz", () => true)
}

// HOSTS lists the names that the server answers to, and DATA is the folder for its data.
pub fn main() {
  system.private_file_modes()  // so that this machine's other users can't read what it saves
  host = settings.host("HOST") else "127.0.0.1"
  port = settings.port("PORT") else 8080
  lab = Lab.from_settings()
  http_config = http.Config { max_body: 1 << 20 }

  // Check the settings first, since opening the data may upgrade it, and that can't be undone.
  http_config.validate(host)
  with saved_state.Store = database.open(), settings.Given = settings.give(lab) {
    leftovers = sessions.interrupt_leftovers()
    cores.each(config.core_count(port), _ => {
      http.serve(
        host,
        port,
        http_config,
        auth.no_sign_in,
        http.coded_errors,
        router => add_routes(edit router, leftovers),
        store: database.upkeep(),
      )
    })
  }
}
