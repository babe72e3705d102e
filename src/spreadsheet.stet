// Calibrations as a spreadsheet, with a row for each instrument of each one.
import csv
import ./calibration_report { InstrumentReport, Report, Summary }

const calibration_headings: List<Text> = [
  "rig", "calibration", "calibration_status", "requested_at", "finished_at", "tick_ps",
  "tolerance_ps", "probes",
]

const instrument_headings: List<Text> = [
  "instrument", "endpoint", "status", "fault", "arrival_ps", "spread_ps", "delay_ticks", "delay_ps",
]

const headings: List<Text> = calibration_headings + instrument_headings

// A missing value is left blank, since a 0 would read as a delay of zero.
fn cell<T: Shown>(value: T?) -> Text {
  if value is some(shown) { "{shown}" } else { "" }
}

fn calibration_cells(summary: Summary) -> List<Text> {
  [
    summary.rig,
    "{summary.number}",
    summary.status.name,
    "{summary.requested_at}",
    cell(summary.finished_at),
    "{summary.tick_ps}",
    "{summary.tolerance_ps}",
    "{summary.probes}",
  ]
}

fn instrument_cells(instrument: InstrumentReport) -> List<Text> {
  [
    instrument.name,
    instrument.endpoint,
    instrument.status.name,
    cell(instrument.fault?.name),
    cell(instrument.arrival_ps),
    cell(instrument.spread_ps),
    cell(instrument.delay_ticks),
    cell(instrument.delay_ps),
  ]
}

const months: List<Text> = [
  "january", "february", "march", "april", "may", "june", "july", "august", "september", "october",
  "november", "december",
]

const non_letters = ascii_set_where(c => not c.is_letter())

fn is_month(word: Str) -> Bool {
  word.size >= 3 and months.any(month => month.starts_with(word.lower_ascii()))
}

// A spreadsheet would take a name such as 3-4 or OCT1 for a date. The format for words marks only
// the first of those, and the one for codes marks any name with a digit, even "scope 1".
fn name_format(name: Str) -> csv.ColumnFormat {
  if name.split_in(non_letters).filter(word => not word.is_empty()) is [word] and is_month(word) {
    :codes
  } else {
    :words
  }
}

fn write_row(edit sheet: csv.Writer, cells: [Text]) {
  formats = List.filled_by(cells.size, i => {
    if headings[i] is "rig" | "instrument" { name_format(cells[i]) } else { :general }
  })

  sheet.write_row_with_nulls(cells, nulls: [], kinds: formats)
}

// Returns a sheet that has just its headings.
pub fn new() -> csv.Writer {
  var sheet = csv.Writer.for_people(',')
  sheet.write_row(headings)
  sheet
}

// A calibration that isn't done gets one row with no instrument, so a history has no gaps.
pub fn add(edit sheet: csv.Writer, calibration: Report) {
  shared_cells = calibration_cells(calibration.summary.value)
  for instrument in calibration.instruments {
    write_row(edit sheet, (copy shared_cells) + instrument_cells(instrument))
  }

  if calibration.instruments.is_empty() {
    write_row(edit sheet, shared_cells + instrument_headings.map(_ => Text("")))
  }
}
