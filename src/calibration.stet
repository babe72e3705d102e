// One run of probes over a rig, as it's stored.
import ./rig { Rig }
import ./skew { Finding }

// A rig's name, and the calibration's number in that rig's history, which starts at 1.
pub type CalibrationId = (Text, Int)

// The findings are in the order of the rig's instruments.
pub data Results { finished_at: Moment, findings: List<Finding> }

pub type Progress = pending | done(Results) | interrupted

// `setup` is the rig as it was at the request, so a later edit of the rig doesn't reach it.
pub data Calibration { requested_at: Moment, setup: Rig, progress: Progress = :pending }

// There are none unless it's done.
pub fn Calibration.findings(self) -> [Finding] {
  :done(results) = @progress else return []
  results.findings
}
