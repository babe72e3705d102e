// The two kinds of work that use a rig's instruments, and so take turns.
import ./application { ApplicationId }
import ./calibration { CalibrationId }

pub type Job = calibration(CalibrationId) | application(ApplicationId)

pub fn Job.rig(self) -> Str {
  match self {
    :calibration(id) | :application(id) => id.0
  }
}
