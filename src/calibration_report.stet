// A calibration as an engineer sees it.
import format { Flat }
import json { Json }
import ./calibration { Calibration, CalibrationId }
import ./rig { Instrument }
import ./skew { Fault, Finding, disagree, is_last, is_nearest_to_mean }
import ./units { Arrival }

pub type Status = pending | done | interrupted | canceled

pub data Summary is Json {
  rig: Text,
  number: Int,
  status: Status,
  requested_at: Moment,
  finished_at: Moment?,
  tick_ps: Int,
  tolerance_ps: Int,
  probes: Int,
  largest_delay_ps: Int?,
  without_delay: List<Text>,  // the instruments that are unstable or unmeasured
}

// It has no instruments unless it's done.
pub data Report is Json { summary: Flat<Summary>, instruments: List<InstrumentReport> }

pub type InstrumentStatus = aligned | unstable | unmeasured

pub data InstrumentReport is Json {
  name: Text,
  endpoint: Text,
  status: InstrumentStatus,
  fault: Fault?,
  arrival_ps: Int?,
  delay_ticks: Int?,
  delay_ps: Int?,
  spread_ps: Int?,
  readings_ps: List<Arrival>,
}

fn instrument_report(instrument: Instrument, finding: Finding) -> InstrumentReport {
  // What's shown is what was computed, and only an aligned instrument is shown with a delay.
  claim (result.status is :unstable) == (finding.outcome is :unstable)
  claim match finding.outcome {
    :aligned(a) => result.status is :aligned
      and result.arrival_ps == a.arrival_ps
      and result.delay_ticks == a.delay_ticks
      and result.delay_ps == a.delay_ps
    else => result.status is not :aligned
      and result.arrival_ps is none
      and result.delay_ticks is none
      and result.delay_ps is none
  }

  alignment = finding.alignment()
  InstrumentReport {
    name: instrument.name,
    endpoint: instrument.endpoint,
    status: match finding.outcome {
      :aligned(_) => :aligned
      :unstable => :unstable
      :unmeasured => :unmeasured
    },
    fault: finding.probed.fault,
    arrival_ps: alignment?.arrival_ps,
    delay_ticks: alignment?.delay_ticks,
    delay_ps: alignment?.delay_ps,
    spread_ps: finding.probed.spread(),
    readings_ps: finding.probed.readings,
  }
}

fn instrument_reports(calibration: Calibration) -> List<InstrumentReport> {
  findings = calibration.findings()
  List.filled_by(
    findings.size,
    i => instrument_report(calibration.setup.instruments[i], findings[i]),
  )
}

pub fn summary(id: CalibrationId, calibration: Calibration) -> Summary {
  findings = calibration.findings()
  Summary {
    rig: id.0,
    number: id.1,
    status: match calibration.progress {
      :pending => :pending
      :done(_) => :done
      :interrupted => :interrupted
      :canceled => :canceled
    },
    requested_at: calibration.requested_at,
    finished_at: if calibration.progress is :done(results) { results.finished_at } else { none },
    tick_ps: calibration.setup.tick_ps,
    tolerance_ps: calibration.setup.tolerance_ps,
    probes: calibration.setup.probes,
    largest_delay_ps: findings.filter_map(finding => finding.alignment()?.delay_ps).max(),
    without_delay: findings
      .filter(finding => finding.alignment() is none)
      .map(finding => finding.probed.name),
  }
}

pub fn report(id: CalibrationId, calibration: Calibration) -> Report {
  // Nothing is shown as a result unless it's done.
  claim (result.summary.value.status is :done) == (calibration.progress is :done(_))
  claim if calibration.progress is not :done(_) { result.instruments.size == 0 }

  // The summary has the settings that were used, and the largest of the delays that are shown.
  claim result.summary.value.tick_ps == calibration.setup.tick_ps
  claim result.summary.value.tolerance_ps == calibration.setup.tolerance_ps
  claim every shown in result.instruments {
    if shown.delay_ps is some(delay) {
      result.summary.value.largest_delay_ps is some(largest) and delay <= largest
    }
  }

  claim if result.summary.value.largest_delay_ps is some(largest) {
    any shown in result.instruments { shown.delay_ps == largest }
  }

  Report { summary: Flat(summary(id, calibration)), instruments: instrument_reports(calibration) }
}

// SPEC.md's rules, said of the numbers that an engineer reads. `State.rules` sees to it that every
// calibration that's saved has the right findings.
pub proof fn report_keeps_the_rules(
  id: CalibrationId,
  calibration: Calibration,
  instruments: [InstrumentReport],
) {
  require calibration.progress is :done(_) and calibration.has_right_findings()
  require instruments == report(id, calibration).instruments

  spec setup = calibration.setup

  // Each instrument of the rig is shown once, with the readings that were saved under its name.
  claim instruments.size == setup.instruments.size
  claim every i, shown in instruments {
    shown.name == setup.instruments[i].name
      and shown.endpoint == setup.instruments[i].endpoint
      and shown.name == calibration.findings()[i].probed.name
      and shown.readings_ps == calibration.findings()[i].probed.readings
  }

  // It has a delay just when it answered every probe, and no two of its readings disagree.
  claim every shown in instruments {
    (shown.status is :unstable) == disagree(shown.readings_ps, setup.tolerance_ps)
      and (shown.status is :aligned)
        == (shown.readings_ps.size == setup.probes and shown.status is not :unstable)
      and (shown.arrival_ps is not none) == (shown.status is :aligned)
      and (shown.delay_ticks is not none) == (shown.status is :aligned)
      and (shown.delay_ps is not none) == (shown.status is :aligned)
  }

  claim every shown in instruments {
    if shown.arrival_ps is some(arrival) { is_nearest_to_mean(arrival, shown.readings_ps) }
  }

  claim every shown in instruments {
    if shown.delay_ticks is some(ticks) { ticks >= 0 and shown.delay_ps == ticks * setup.tick_ps }
  }

  // With the delays applied, any two instruments are less than a tick apart.
  claim every one in instruments {
    every other in instruments {
      if one.delayed_arrival() is some(a) and other.delayed_arrival() is some(b) {
        a - b < setup.tick_ps
      }
    }
  }

  // The last to arrive has no delay, and none is delayed past it. So with a tick less, any other
  // would be a whole tick ahead of it.
  claim every last in instruments {
    if last.arrival_ps is some(arrival) and none_arrives_after(arrival, instruments) {
      last.delay_ticks == 0 and every one in instruments {
        if one.delayed_arrival() is some(delayed) { delayed <= arrival }
      }
    }
  }

  spec findings = calibration.findings()
  prove every i, finding in findings {
    instruments[i].arrival_ps == finding.alignment()?.arrival_ps
  }

  prove every finding in findings {
    if finding.outcome is :aligned(a) and none_arrives_after(a.arrival_ps, instruments) {
      is_last(a.arrival_ps, findings)
    }
  }
}

spec fn none_arrives_after(time: Int, instruments: [InstrumentReport]) -> Bool {
  every shown in instruments {
    if shown.arrival_ps is some(arrival) { arrival <= time }
  }
}

spec fn InstrumentReport.delayed_arrival(self) -> Int? { (try @arrival_ps) + (try @delay_ps) }
