// A calibration as an engineer sees it.
import format { Flat }
import json { Json }
import ./calibration { Calibration, CalibrationId }
import ./rig { Instrument }
import ./skew { Fault, Finding }
import ./units { Arrival }

pub type Status = pending | done | interrupted

pub data Summary is Json {
  rig: Text,
  number: Int,
  status: Status,
  requested_at: Moment,
  finished_at: Moment?,
  tick_ps: Int,
  tolerance_ps: Int,
  probes: Int,
  largest_delay_ps: Int?,
  without_delay: List<Text>,  // the instruments that are unstable or unmeasured
}

// It has no instruments unless it's done.
pub data Report is Json { summary: Flat<Summary>, instruments: List<InstrumentReport> }

pub type InstrumentStatus = aligned | unstable | unmeasured

pub data InstrumentReport is Json {
  name: Text,
  endpoint: Text,
  status: InstrumentStatus,
  fault: Fault?,
  arrival_ps: Int?,
  delay_ticks: Int?,
  delay_ps: Int?,
  spread_ps: Int?,
  readings_ps: List<Arrival>,
}

fn instrument_report(instrument: Instrument, finding: Finding) -> InstrumentReport {
  // What's shown is what was computed, and only an aligned instrument is shown with a delay.
  claim (result.status is :unstable) == (finding.outcome is :unstable)
  claim match finding.outcome {
    :aligned(a) => result.status is :aligned
      and result.arrival_ps == a.arrival_ps
      and result.delay_ticks == a.delay_ticks
      and result.delay_ps == a.delay_ps
    else => result.status is not :aligned
      and result.arrival_ps is none
      and result.delay_ticks is none
      and result.delay_ps is none
  }

  alignment = finding.alignment()
  InstrumentReport {
    name: instrument.name,
    endpoint: instrument.endpoint,
    status: match finding.outcome {
      :aligned(_) => :aligned
      :unstable => :unstable
      :unmeasured => :unmeasured
    },
    fault: finding.probed.fault,
    arrival_ps: alignment?.arrival_ps,
    delay_ticks: alignment?.delay_ticks,
    delay_ps: alignment?.delay_ps,
    spread_ps: finding.probed.spread(),
    readings_ps: finding.probed.readings,
  }
}

fn instrument_reports(calibration: Calibration) -> List<InstrumentReport> {
  findings = calibration.findings()
  List.filled_by(
    findings.size,
    i => instrument_report(calibration.setup.instruments[i], findings[i]),
  )
}

pub fn summary(id: CalibrationId, calibration: Calibration) -> Summary {
  findings = calibration.findings()
  Summary {
    rig: id.0,
    number: id.1,
    status: match calibration.progress {
      :pending => :pending
      :done(_) => :done
      :interrupted => :interrupted
    },
    requested_at: calibration.requested_at,
    finished_at: if calibration.progress is :done(results) { results.finished_at } else { none },
    tick_ps: calibration.setup.tick_ps,
    tolerance_ps: calibration.setup.tolerance_ps,
    probes: calibration.setup.probes,
    largest_delay_ps: findings.filter_map(finding => finding.alignment()?.delay_ps).max(),
    without_delay: findings
      .filter(finding => finding.alignment() is none)
      .map(finding => finding.probed.name),
  }
}

pub fn report(id: CalibrationId, calibration: Calibration) -> Report {
  Report { summary: Flat(summary(id, calibration)), instruments: instrument_reports(calibration) }
}
