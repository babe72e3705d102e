// Calibrations as a spreadsheet, with a row for each instrument of each one.
import csv
import ./report { InstrumentReport, Report, Summary }

const calibration_headings: List<Text> = [
  "rig", "calibration", "calibration_status", "requested_at", "finished_at", "tick_ps",
  "tolerance_ps", "probes",
]

const instrument_headings: List<Text> = [
  "instrument", "endpoint", "status", "fault", "arrival_ps", "spread_ps", "delay_ticks", "delay_ps",
]

// A missing value is left blank, since a 0 would read as a delay of zero.
fn cell<T: Shown>(value: T?) -> Text {
  if value is some(shown) { "{shown}" } else { "" }
}

fn calibration_cells(summary: Summary) -> List<Text> {
  [
    summary.rig,
    "{summary.number}",
    summary.status.name,
    "{summary.requested_at}",
    cell(summary.finished_at),
    "{summary.tick_ps}",
    "{summary.tolerance_ps}",
    "{summary.probes}",
  ]
}

fn instrument_cells(instrument: InstrumentReport) -> List<Text> {
  [
    instrument.name,
    instrument.endpoint,
    instrument.status.name,
    cell(instrument.fault?.name),
    cell(instrument.arrival_ps),
    cell(instrument.spread_ps),
    cell(instrument.delay_ticks),
    cell(instrument.delay_ps),
  ]
}

// Returns a sheet that has just its headings.
pub fn new() -> csv.Writer {
  headings = calibration_headings + instrument_headings

  // Otherwise a spreadsheet would take a name such as 3-4 for a date.
  formats = headings.map(heading => {
    if heading is "rig" | "instrument" { csv.ColumnFormat.words } else { :general }
  })

  var sheet = csv.Writer.for_people(',', formats)
  sheet.write_row(headings)
  sheet
}

// A calibration that isn't done gets one row with no instrument, so a history has no gaps.
pub fn add(edit sheet: csv.Writer, calibration: Report) {
  shared_cells = calibration_cells(calibration.summary.value)
  for instrument in calibration.instruments {
    sheet.write_row((copy shared_cells) + instrument_cells(instrument))
  }

  if calibration.instruments.is_empty() {
    sheet.write_row(shared_cells + instrument_headings.map(_ => Text("")))
  }
}
