// The routes that define rigs and show them.
import error
import json { Json }
import settings
import server/http { Anyone, NoLimit, Request, Response }
import server/rules
import server/verbs { Verbs }
import ./endpoint
import ./paging { Paging }
import ./lab { Lab }
import ./rig { Rig, RigName }
import ./state { database }

pub fn add_routes(edit router: http.Router<()>) {
  router.read("GET /rigs", list)
  router.read("GET /rigs/:name", show)

  // allow(mass-assignment): Every field of a Rig is for the engineer to choose.
  router.write("PUT /rigs/:name", define)
}

data RigNames is Json { rigs: List<Text>, next: Text? }

fn list(_: Anyone, request: Request, paging: Paging) -> RigNames {
  database.read(request, state => {
    page = state.rigs.all().page<Text>(paging.cursor, paging.limit, (name, _) => name)
    RigNames { rigs: page.items, next: page.next }
  })
}

fn show(_: Anyone, request: Request, name: Str) -> Rig {
  error.found(database.read(request, state => state.rigs.get(name)))
}

fn check_endpoints(rig: Rig) {
  lab = settings.Given<Lab>.get()
  if rig.instruments.find_where(instrument => not lab.allows(instrument.endpoint)) is some(i) {
    refusal = error.bad_request("must be a valid URL at one of the INSTRUMENT_ORIGINS")
    fail error.with_field(refusal, "instruments[{i}].endpoint")
  }

  if endpoint.find_repeat(rig.instruments) is some(i) {
    refusal = error.bad_request("reaches the same place as an earlier instrument's")
    fail error.with_field(refusal, "instruments[{i}].endpoint")
  }
}

fn define(_: Anyone<NoLimit>, request: Request, name: Str, rig: Rig) -> Response {
  key = error.check_field("name", RigName.of(name), "must be 1 to 64 letters, digits, - or _")
  check_endpoints(rig)
  database.write(request, rules.no_caller(), (state, _) => {
    status: u16 = if state.rigs.has(key) { 200 } else { 201 }
    state.rigs.put(key, rig)
    http.json_of(status, rig)
  })
}
