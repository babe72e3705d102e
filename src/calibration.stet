// One run of probes over a rig, as it's stored.
import ./application { Delay }
import ./endpoint
import ./rig { Rig }
import ./skew { Finding, Probed }

// A rig's name, and the calibration's number in that rig's history, which starts at 1.
pub type CalibrationId = (Text, Int)

// The findings are in the order of the rig's instruments.
pub data Results { finished_at: Moment, findings: List<Finding> }

pub type Progress = pending | done(Results) | interrupted | canceled

// `setup` is the rig as it was at the request, so a later edit of the rig doesn't reach it.
//
// `sequence` is how many calibrations and applications, of all rigs, were asked for before it.
// Times can't give that order, since two may be equal and the clock may be set back. It's 0 in rows
// that predate it.
pub data Calibration {
  requested_at: Moment,
  setup: Rig,
  progress: Progress = :pending,
  sequence: Int = 0,
}

// There are none unless it's done.
pub fn Calibration.findings(self) -> [Finding] {
  :done(results) = @progress else return []
  results.findings
}

pub fn Calibration.has_delays(self) -> Bool {
  @findings().any(finding => finding.alignment() is not none)
}

// Has an entry for each instrument, in order, if it's done.
pub fn Calibration.delays(self) -> List<Delay> {
  claim result.size == @findings().size
  claim every i, delay in result {
    delay.name == @setup.instruments[i].name
      and delay.endpoint == @setup.instruments[i].endpoint
      and delay.ticks == @findings()[i].alignment()?.delay_ticks
  }

  findings = @findings()
  List.filled_by(findings.size, i => Delay {
    name: @setup.instruments[i].name,
    endpoint: @setup.instruments[i].endpoint,
    ticks: findings[i].alignment()?.delay_ticks,
  })
}

// Whether the rig has the same tick, and the same names at the same endpoints, in any order.
pub fn Calibration.fits(self, rig: Rig) -> Bool {
  if @setup.tick_ps != rig.tick_ps or @setup.instruments.size != rig.instruments.size {
    return false
  }

  endpoints = Map.of(rig.instruments, instrument => (instrument.name[..], instrument.endpoint[..]))
  @setup.instruments.all(instrument => {
    endpoints.get(instrument.name) is some(now)
      and endpoint.reach_one_place(instrument.endpoint, now)
  })
}

// Whether these could be the probes of this rig. Each instrument has its own entry, in order, and
// that has a reading for every probe unless a fault cut it short.
pub fn are_probes_of(setup: Rig, probed: [Probed]) -> Bool {
  probed.size == setup.instruments.size and every i in 0..probed.size {
    probed[i].name == setup.instruments[i].name
      and probed[i].readings.size <= setup.probes
      and (probed[i].fault is none) == (probed[i].readings.size == setup.probes)
  }
}

// Whether its findings, if it's done, are what `skew.calibrate` makes of its own readings and
// setup.
pub fn Calibration.has_right_findings(self) -> Bool {
  :done(results) = @progress else return true
  probed = results.findings.map(finding => finding.probed)
  are_probes_of(@setup, probed)
    and results.findings == skew.calibrate(probed, @setup.tick_ps, @setup.tolerance_ps)
}
