// The routes that apply a calibration's delays and show what came of it.
import error
import json { Json }
import server/http { Anyone, NoLimit, Request, Response }
import server/rules
import server/verbs { Verbs }
import ./application { ApplicationId }
import ./application_report { Report, Summary, report, summary }
import ./in_force { InForce }
import ./paging { Paging }
import ./refusals { refuse }
import ./state { State, database }

pub fn add_routes(edit router: http.Router<()>) {
  router.write("POST /rigs/:rig/calibrations/:calibration/apply", start)
  router.write("POST /rigs/:rig/applications/:retried/retry", retry)
  router.write("POST /rigs/:rig/applications/:number/cancel", cancel)
  router.read("GET /rigs/:rig/applications", list)
  router.read("GET /rigs/:rig/applications/:number", show)
  router.read("GET /rigs/:rig/in-force", show_in_force)
}

fn report_of(state: State, id: ApplicationId) -> Report {
  application = error.found(state.applications.get(id))
  report(id, application, state.calibration_for(id))
}

fn accepted(state: State, id: ApplicationId) -> Response {
  http.json_of(202, report_of(state, id)).header("location", "/rigs/{id.0}/applications/{id.1}")
}

fn start(_: Anyone<NoLimit>, request: Request, rig: Str, calibration: Int) -> Response {
  database.write(request, rules.no_caller(), (state, tx) => {
    number = state.begin_application((rig, calibration), tx.now) catch refusal {
      return refuse(request, refusal)
    }

    accepted(state, (rig, number))
  })
}

fn retry(_: Anyone<NoLimit>, request: Request, rig: Str, retried: Int) -> Response {
  database.write(request, rules.no_caller(), (state, tx) => {
    number = state.begin_retry((rig, retried), tx.now) catch refusal {
      return refuse(request, refusal)
    }

    accepted(state, (rig, number))
  })
}

fn cancel(_: Anyone<NoLimit>, request: Request, rig: Str, number: Int) -> Response {
  database.write(request, rules.no_caller(), (state, tx) => {
    tx.allow_when_full()  // The delays have to stop even if there's little room left.
    state.cancel_application((rig, number)) catch refusal { return refuse(request, refusal) }
    http.json_of(200, report_of(state, (rig, number)))
  })
}

data History is Json { applications: List<Summary>, next: Text? }

// The newest comes first.
fn list(_: Anyone, request: Request, rig: Str, paging: Paging) -> History {
  database.read(request, state => {
    if not state.rigs.has(rig) { fail error.not_found() }
    page = state.applications.all()
      .under(rig)
      .reversed()
      .page(paging.cursor, paging.limit, (id, application) => summary(id, application))
    History { applications: page.items, next: page.next }
  })
}

fn show(_: Anyone, request: Request, rig: Str, number: Int) -> Report {
  database.read(request, state => report_of(state, (rig, number)))
}

fn show_in_force(_: Anyone, request: Request, rig: Str) -> InForce {
  database.read(request, state => error.found(in_force.of(state, rig)))
}
