// How each instrument changed from one calibration of a rig to another.
import json { Json }
import ./calibration_report { InstrumentReport, InstrumentStatus, Report, Summary }

pub data Measurement { status: InstrumentStatus, arrival_ps: Int?, delay_ps: Int? }

// A side is none if the rig didn't have the instrument then. The changes are none unless it's
// aligned on both sides, and are in picoseconds, since the two ticks may differ.
pub data Change {
  name: Text,
  from: Measurement?,
  to: Measurement?,
  arrival_change_ps: Int?,
  delay_change_ps: Int?,
}

pub data Comparison is Json { from: Summary, to: Summary, instruments: List<Change> }

fn measurement(instruments: [InstrumentReport], name: Str) -> Measurement? {
  found = try instruments.first_where(instrument => instrument.name == name)
  Measurement { status: found.status, arrival_ps: found.arrival_ps, delay_ps: found.delay_ps }
}

fn difference(from: Int?, to: Int?) -> Int? { (try to) - (try from) }

// Instruments are matched by name. They're in the order of `to`, followed by those that it lacks.
pub fn compare(from: Report, to: Report) -> Comparison {
  var names = to.instruments.map(instrument => instrument.name)
  for instrument in from.instruments { names.push_unique(instrument.name) }
  instruments = names.map(name => {
    before = measurement(from.instruments, name)
    after = measurement(to.instruments, name)
    Change {
      name,
      from: before,
      to: after,
      arrival_change_ps: difference(before?.arrival_ps, after?.arrival_ps),
      delay_change_ps: difference(before?.delay_ps, after?.delay_ps),
    }
  })

  Comparison { from: from.summary.value, to: to.summary.value, instruments }
}
