// The programming of one calibration's delays into its instruments, as it's stored.
import json
import ./rig { Endpoint }

// A rig's name, and the application's number among that rig's, which starts at 1.
pub type ApplicationId = (Text, Int)

// What an instrument is to be sent. `ticks` is none if it gets nothing, as when it isn't aligned.
pub data Delay { name: Text, endpoint: Endpoint, ticks: Int? }

// A mismatch has the whole number that was read back, which may be too large for an Int.
pub type Fault = unreachable | bad_reply | mismatch(json.Number)

pub type Outcome = set | failed(Fault) | skipped

// The outcomes are in the order of the calibration's instruments.
pub data Ending { finished_at: Moment, outcomes: List<Outcome> }

pub type Progress = pending | finished(Ending) | interrupted | canceled | outdated

// `calibration` is the number of one of the same rig's, and `sequence` is as it is there. In a
// retry, `retry_of` is the number of the rig's application that it retries.
pub data Application {
  requested_at: Moment,
  calibration: Int,
  sequence: Int,
  progress: Progress = :pending,
  retry_of: Int? = none,
}

// There are none unless it has finished.
pub fn Application.outcomes(self) -> [Outcome] {
  :finished(ending) = @progress else return []
  ending.outcomes
}

pub fn Application.is_applied(self) -> Bool {
  @progress is :finished(ending) and ending.outcomes.all(outcome => outcome is not :failed(_))
}

pub fn Application.is_failed(self) -> Bool { @outcomes().any(outcome => outcome is :failed(_)) }

// Returns what a retry sends, given the outcomes of the application that it retries.
pub fn only_failed(delays: [Delay], earlier: [Outcome]) -> List<Delay> {
  List.filled_by(delays.size, i => {
    Delay { ..delays[i], ticks: if earlier[i] is :failed(_) { delays[i].ticks } else { none } }
  })
}

// Returns the delays that a retry carries over, given the outcomes of the application that it
// retries.
pub fn only_set(delays: [Delay], earlier: [Outcome]) -> List<Delay> {
  List.filled_by(earlier.size, i => {
    Delay { ..delays[i], ticks: if earlier[i] is :set { delays[i].ticks } else { none } }
  })
}

// Returns a retry's outcomes, given those of what it sent.
pub fn after_retry(earlier: [Outcome], sent: [Outcome]) -> List<Outcome> {
  List.filled_by(earlier.size, i => if earlier[i] is :failed(_) { sent[i] } else { earlier[i] })
}

// Whether these could be the outcomes of sending these delays. Each instrument has its own, in
// order, and just those with no delay are skipped.
pub fn are_outcomes_of(delays: [Delay], outcomes: [Outcome]) -> Bool {
  outcomes.size == delays.size
    and every i in 0..outcomes.size { (outcomes[i] is :skipped) == (delays[i].ticks is none) }
}
