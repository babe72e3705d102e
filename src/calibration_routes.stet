// The routes that ask for a calibration and show its results.
import error
import json { Json }
import time
import server/http { Anyone, NoLimit, Request, Response }
import server/rules
import server/sheets
import server/verbs { Verbs }
import ./calibration { CalibrationId }
import ./calibration_report { Report, Summary, report, summary }
import ./comparison
import ./paging { Paging }
import ./refusals { refuse }
import ./spreadsheet
import ./state { Refusal, State, database }

pub fn add_routes(edit router: http.Router<()>) {
  router.write("POST /rigs/:rig/calibrations", start)
  router.write("POST /rigs/:rig/calibrations/:number/cancel", cancel)
  router.read("GET /rigs/:rig/calibrations", list)
  router.read("GET /rigs/:rig/calibrations/:number", show)
  router.read("GET /rigs/:rig/comparison", compare)
  router.read("GET /rigs/:rig/calibrations/:number/sheet.csv", download_one)
  router.read("GET /rigs/:rig/history.csv", download_history)
}

fn start(_: Anyone<NoLimit>, request: Request, rig: Str) -> Response {
  database.write(request, rules.no_caller(), (state, tx) => {
    number = state.begin_calibration(rig, tx.now) catch refusal { return refuse(request, refusal) }
    http.json_of(202, report((rig, number), state.calibration((rig, number))))
      .header("location", "/rigs/{rig}/calibrations/{number}")
  })
}

fn cancel(_: Anyone<NoLimit>, request: Request, rig: Str, number: Int) -> Response {
  database.write(request, rules.no_caller(), (state, tx) => {
    tx.allow_when_full()  // The pulses have to stop even if there's little room left.
    state.cancel_calibration((rig, number)) catch refusal { return refuse(request, refusal) }
    http.json_of(200, report((rig, number), state.calibration((rig, number))))
  })
}

data History is Json { calibrations: List<Summary>, next: Text? }

// The newest comes first.
fn list(_: Anyone, request: Request, rig: Str, paging: Paging) -> History {
  database.read(request, state => {
    if not state.rigs.has(rig) { fail error.not_found() }
    page = state.calibrations.all()
      .under(rig)
      .reversed()
      .page(paging.cursor, paging.limit, (id, calibration) => summary(id, calibration))
    History { calibrations: page.items, next: page.next }
  })
}

fn show(_: Anyone, request: Request, rig: Str, number: Int) -> Report {
  database.read(request, state => {
    report((rig, number), error.found(state.calibrations.get((rig, number))))
  })
}

fn finished_report(state: State, id: CalibrationId) -> Report {
  calibration = state.calibrations.get(id) else fail Refusal.no_such_calibration
  if calibration.progress is not :done(_) { fail Refusal.not_done }
  report(id, calibration)
}

data Pair is http.Query { from: Int, to: Int }

fn compare(_: Anyone, request: Request, rig: Str, pair: Pair) -> Response {
  database.read(request, state => {
    compared = comparison.compare(
      finished_report(state, (rig, pair.from)),
      finished_report(state, (rig, pair.to)),
    ) catch refusal {
      return refuse(request, refusal)
    }

    http.json_of(200, compared)
  })
}

fn download_one(_: Anyone, request: Request, rig: Str, number: Int) -> Response {
  database.read(request, state => {
    shown = finished_report(state, (rig, number)) catch refusal { return refuse(request, refusal) }
    var sheet = spreadsheet.new()
    spreadsheet.add(edit sheet, shown)
    sheets.download("{rig}-calibration-{number}.csv", sheet)
  })
}

// Days in UTC, including both ends.
data Period is http.Query { from: time.Date?, to: time.Date? }

fn Period.includes(self, moment: Moment) -> Bool {
  day = time.date(moment)
  (@from else day) <= day <= (@to else day)
}

// The oldest comes first.
fn download_history(_: Anyone, request: Request, rig: Str, period: Period) -> Response {
  if period.from is some(from) and period.to is some(to) and to < from {
    fail error.with_field(error.bad_request("can't be before `from`"), "to")
  }

  database.read(request, state => {
    if not state.rigs.has(rig) { fail error.not_found() }
    var sheet = spreadsheet.new()
    for row in state.calibrations.all().under(rig) {
      if period.includes(row.value().requested_at) {
        spreadsheet.add(edit sheet, report(row.key(), row.value()))
      }
    }

    sheets.download("{rig}-history.csv", sheet)
  })
}
