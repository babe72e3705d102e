// Stands in for any number of instruments, to try the service without a lab. Each endpoint's query
// says how that instrument behaves, as in /probe?arrival_ps=4200&jitter_ps=5.
import json { Json }
import settings
import server/auth
import server/http { Anyone }
import server/verbs { Verbs }
import ../units { Arrival, Tick, Tolerance }

// A reading is up to `jitter_ps` before or after `arrival_ps`.
data Cable is http.Query { arrival_ps: Arrival, jitter_ps: Tolerance = 0 }

data Reading is Json { arrival_ps: Int }

fn probe(_: Anyone, cable: Cable) -> Reading {
  noise = Random.below(2 * cable.jitter_ps + 1) - cable.jitter_ps
  Reading { arrival_ps: cable.arrival_ps + noise }
}

data Setting is Json { delay_ticks: Size, tick_ps: Tick }
data Held is Json { delay_ticks: Int }

// A reading never includes the delay, so there's nothing to remember.
fn set_delay(_: Anyone, setting: Setting) -> Held { Held { delay_ticks: setting.delay_ticks } }

fn add_routes(edit router: http.Router<()>) {
  router.read("POST /probe", probe)
  router.read("PUT /probe", set_delay)
}

fn main() {
  port = settings.port("PORT") else 5025
  http.serve("127.0.0.1", port, http.Config {}, auth.no_sign_in, http.coded_errors, add_routes)
}
