// A calibration as an engineer sees it.
import json { Json }
import ./calibration { Calibration, CalibrationId }

pub type Status = pending | done | interrupted

pub data Report is Json {
  rig: Text,
  number: Int,
  status: Status,
  requested_at: Moment,
  finished_at: Moment?,
  tick_ps: Int,
  tolerance_ps: Int,
  probes: Int,
}

pub fn report(id: CalibrationId, calibration: Calibration) -> Report {
  Report {
    rig: id.0,
    number: id.1,
    status: match calibration.progress {
      :pending => :pending
      :done(_) => :done
      :interrupted => :interrupted
    },
    requested_at: calibration.requested_at,
    finished_at: if calibration.progress is :done(results) { results.finished_at } else { none },
    tick_ps: calibration.setup.tick_ps,
    tolerance_ps: calibration.setup.tolerance_ps,
    probes: calibration.setup.probes,
  }
}
