// The programming of one calibration's delays into its instruments.
import json
import ./rig { Endpoint }

// What an instrument is to be sent. `ticks` is none if it isn't aligned.
pub data Delay { name: Text, endpoint: Endpoint, ticks: Int? }

// A mismatch has the whole number that was read back, which may be too large for an Int.
pub type Fault = unreachable | bad_reply | mismatch(json.Number)

pub type Outcome = set | failed(Fault) | skipped

// Whether these could be the outcomes of sending these delays. Each instrument has its own, in
// order, and just those with no delay are skipped.
pub fn are_outcomes_of(delays: [Delay], outcomes: [Outcome]) -> Bool {
  outcomes.size == delays.size and every i in 0..outcomes.size {
    (outcomes[i] is :skipped) == (delays[i].ticks is none)
  }
}
