// These tests break the rule in `State.rules` on purpose, to show that it refuses a bad change.
import ./calibration { Progress, Results }
import ./rig { Instrument }

fn row(take progress: Progress) -> Calibration {
  instrument = Instrument { name: "scope", endpoint: "http://lab.test" }
  setup = Rig { tick_ps: 100, tolerance_ps: 20, instruments: [instrument] }
  Calibration { requested_at: Moment.epoch(), setup, progress }
}

fn done_after(time: Duration) -> Progress {
  :done(Results { finished_at: Moment.epoch() + time, findings: [] })
}

// Returns whether a calibration may go from one state to another, or be removed if `to` is none.
fn may_change(from: Progress, to: Progress?) -> Bool {
  var before = State {}
  before.calibrations.insert(("bench", 1), row(from))
  var after = copy before, tx = saved_state.fake_tx("", Moment.epoch())
  match to {
    some(progress) => after.calibrations.put(("bench", 1), row(progress))
    none => after.calibrations.remove(("bench", 1))
  }

  saved_state.run_rules(before, after, edit tx)
  tx.broken_rule is none
}

test "a pending calibration may end" {
  expect may_change(:pending, done_after(1s)) and may_change(:pending, :interrupted)
}

test "one that has ended can't be changed or removed" {
  ended = each(done_after(1s), Progress.interrupted)
  expect not may_change(ended, done_after(2s))
  expect not may_change(ended, :pending)
  expect not may_change(ended, none)
}
