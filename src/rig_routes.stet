// The routes that define rigs and show them.
import error
import server/http { Anyone, NoLimit, Request, Response }
import server/rules
import server/verbs { Verbs }
import ./rig { Rig, RigName }
import ./state { database }

pub fn add_routes(edit router: http.Router<()>) {
  // allow(mass-assignment): Every field of a Rig is for the engineer to choose.
  router.write("PUT /rigs/:name", define)
}

fn define(_: Anyone<NoLimit>, request: Request, name: Str, rig: Rig) -> Response {
  key = error.check_field("name", RigName.of(name), "must be 1 to 64 letters, digits, - or _")
  database.write(request, rules.no_caller(), (state, _) => {
    status: u16 = if state.rigs.has(key) { 200 } else { 201 }
    state.rigs.put(key, rig)
    http.json_of(status, rig)
  })
}
