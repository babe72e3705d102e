// The routes that apply a calibration's delays and show what came of it.
import error
import server/http { Anyone, NoLimit, Request, Response }
import server/rules
import server/verbs { Verbs }
import ./application { ApplicationId }
import ./application_report { Report, report }
import ./refusals { explain }
import ./state { State, database }

pub fn add_routes(edit router: http.Router<()>) {
  router.write("POST /rigs/:rig/calibrations/:calibration/apply", start)
  router.read("GET /rigs/:rig/applications/:number", show)
}

fn report_of(state: State, id: ApplicationId) -> Report {
  application = error.found(state.applications.get(id))
  report(id, application, state.calibration_for(id))
}

fn start(_: Anyone<NoLimit>, request: Request, rig: Str, calibration: Int) -> Response {
  database.write(request, rules.no_caller(), (state, tx) => {
    number = state.begin_application((rig, calibration), tx.now) catch refusal {
      fail explain(refusal)
    }

    http.json_of(202, report_of(state, (rig, number)))
      .header("location", "/rigs/{rig}/applications/{number}")
  })
}

fn show(_: Anyone, request: Request, rig: Str, number: Int) -> Report {
  database.read(request, state => report_of(state, (rig, number)))
}
