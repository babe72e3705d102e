// These tests break the rules in `State.rules` on purpose, to show that each refuses a bad change.
import ./application as applying
import ./calibration { Progress }
import ./rig { Instrument }
import ./skew { Alignment, Finding }

const first: CalibrationId = ("bench", 1)

fn setup() -> Rig {
  scope = Instrument { name: "scope", endpoint: "http://lab.test/a" }
  pulser = Instrument { name: "pulser", endpoint: "http://lab.test/b" }
  Rig { tick_ps: 100, tolerance_ps: 20, probes: 2, instruments: [scope, pulser] }
}

fn scope() -> Probed { Probed { name: "scope", readings: [990, 1010] } }
fn pulser() -> Probed { Probed { name: "pulser", readings: [1250, 1250] } }

fn aligned(probed: Probed, arrival_ps: Int, delay_ticks: Int) -> Finding {
  alignment = Alignment { arrival_ps, delay_ticks, delay_ps: delay_ticks * 100 }
  Finding { probed, outcome: :aligned(alignment) }
}

fn row(take progress: Progress) -> Calibration {
  Calibration { requested_at: Moment.epoch(), setup: setup(), progress }
}

fn done_after(time: Duration) -> Progress {
  findings: List<Finding> = [aligned(scope(), 1000, 2), aligned(pulser(), 1250, 0)]
  :done(Results { finished_at: Moment.epoch() + time, findings })
}

fn with_calibration(progress: Progress) -> State {
  var state = State {}
  state.rigs.put("bench", setup())
  state.calibrations.insert(first, row(progress))
  state
}

fn rule_broken_by(before: State, change: fn(edit State)) -> Text? {
  var after = copy before, tx = saved_state.fake_tx("", Moment.epoch())
  change(edit after)
  saved_state.run_rules(before, after, edit tx)
  tx.broken_rule.map(name => "{name}")
}

// Returns the rule that refuses a change, on a rig whose only calibration has got as far as `from`.
fn broken_rule(from: Progress, change: fn(edit State)) -> Text? {
  rule_broken_by(with_calibration(from), change)
}

fn rule_against_put(from: Progress, number: Int, calibration: Calibration) -> Text? {
  broken_rule(from, state => state.calibrations.put(("bench", number), calibration))
}

test "a pending calibration may end" {
  expect rule_against_put(
    :pending,
    1,
    row(each(done_after(1s), Progress.interrupted, Progress.canceled)),
  ) is none
}

test "a calibration that has ended can't be changed" {
  ended = each(done_after(1s), Progress.interrupted, Progress.canceled)
  expect rule_against_put(ended, 1, row(each(done_after(2s), Progress.pending)))
    == "a calibration that has ended never changes"
}

test "a calibration ends with the delays for its own setup, and a second ending changes nothing" {
  var state = with_calibration(:pending)
  state.rigs.put("bench", Rig { ..setup(), tick_ps: 7, tolerance_ps: 0 })
  state.end_calibration(first, [scope(), pulser()], Moment.epoch() + 1s)
  expect state.calibrations.get(first) == row(done_after(1s))
  state.end_calibration(first, none, Moment.epoch() + 2s)
  expect state.calibrations.get(first) == row(done_after(1s))
}

test "a session that ends after a cancel changes nothing" {
  var state = with_calibration(:pending)
  state.cancel_calibration(first)
  probed: List<Probed>? = each(some([scope(), pulser()]), none)
  state.end_calibration(first, probed, Moment.epoch() + 1s)
  expect state.calibrations.get(first) == row(:canceled)
}

test "pending calibrations are listed in the order asked, whatever their names and times" {
  var state = with_calibration(:interrupted)
  step = each(0s, -1h)
  for i, rig in ["west", "bench", "east"] {
    state.rigs.put(rig, setup())
    _ = state.begin_calibration(rig, Moment.epoch() + step * i)
  }

  expect state.pending_jobs()
    == [:calibration(("west", 1)), :calibration(("bench", 2)), :calibration(("east", 1))]
}

fn rule_against_findings(findings: List<Finding>) -> Text? {
  rule_against_put(:pending, 1, row(:done(Results { finished_at: Moment.epoch(), findings })))
}

test "a done calibration has every probe of each of its instruments, in order" {
  probed: List<Probed> = each(
    [],
    [scope()],
    [pulser(), scope()],
    [scope(), pulser(), pulser()],
    [scope(), Probed { ..pulser(), name: "other" }],
    [scope(), Probed { ..pulser(), readings: [1250] }],
    [scope(), Probed { ..pulser(), fault: :unreachable }],
    [scope(), Probed { ..pulser(), readings: [1250, 1250, 1250], fault: :unreachable }],
  )

  expect rule_against_findings(skew.calibrate(probed, 100, 20))
    == "findings are computed from their own setup"
}

test "a done calibration can't have other delays, or those for another tick or tolerance" {
  findings: List<Finding> = each(
    [aligned(scope(), 1000, 3), aligned(pulser(), 1250, 0)],
    [aligned(scope(), 1250, 0), aligned(pulser(), 1000, 2)],
    skew.calibrate([scope(), pulser()], 50, 20),
    skew.calibrate([scope(), pulser()], 100, 19),
  )

  expect rule_against_findings(findings) == "findings are computed from their own setup"
}

test "a done calibration may have an instrument that stopped answering" {
  silent = Probed { ..pulser(), readings: [1250], fault: :unreachable }
  expect rule_against_findings(skew.calibrate([scope(), silent], 100, 20)) is none
}

test "no calibration can be removed, even while it's pending" {
  progress = each(Progress.pending, done_after(1s), Progress.interrupted, Progress.canceled)
  expect broken_rule(progress, state => state.calibrations.remove(first))
    == "a calibration is never removed"
}

test "a rig can be replaced, but not removed" {
  expect broken_rule(:pending, state => state.rigs.put("bench", Rig { ..setup(), tick_ps: 7 }))
    is none
  expect broken_rule(:pending, state => state.rigs.remove("bench")) == "a rig is never removed"
}

test "a pending calibration's setup and date can't be changed, even as it ends" {
  calibration = row(each(Progress.pending, Progress.interrupted))
  edited = each(
    Calibration { ..calibration, setup: Rig { ..setup(), tick_ps: 7 } },
    Calibration { ..calibration, requested_at: Moment.epoch() + 1s },
  )

  expect rule_against_put(:pending, 1, edited) == "a calibration keeps its setup and its date"
}

test "a new calibration is pending, and has the setup of a rig that exists" {
  rule = "a calibration starts pending, with its rig's setup"
  other_setup = Calibration { ..row(:pending), setup: Rig { ..setup(), tick_ps: 7 } }
  expect rule_against_put(:interrupted, 2, row(:pending)) is none
  expect rule_against_put(:interrupted, 2, row(done_after(1s))) == rule
  expect rule_against_put(:interrupted, 2, other_setup) == rule
  expect broken_rule(:interrupted, state => state.calibrations.put(("other", 1), row(:pending)))
    == rule
}

test "a new calibration has the next number" {
  expect rule_against_put(:interrupted, each(-1, 0, 3), row(:pending))
    == "a rig's calibrations are numbered from 1, with no gap"
}

test "a rig can't have a second calibration pending" {
  expect rule_against_put(:pending, 2, row(:pending)) == "a rig has at most one job pending"
}

test "a rig that was saved with one endpoint in two spellings can't be calibrated" {
  alias = Instrument { name: "alias", endpoint: "HTTP://lab.test/a#x" }
  rig = Rig { ..setup(), instruments: setup().instruments + [alias] }
  var state = State {}
  state.rigs.put("bench", rig)
  expect state.begin_calibration("bench", Moment.epoch()) fails :repeated_endpoint

  broken = broken_rule(:interrupted, after => {
    after.rigs.put("bench", rig)
    after.calibrations.put(("bench", 2), Calibration { ..row(:pending), setup: rig })
  })

  expect broken == "a new calibration has no endpoint twice"
}

fn application_row(take progress: applying.Progress) -> Application {
  Application { requested_at: Moment.epoch(), calibration: 1, sequence: 1, progress }
}

fn finished_with(outcomes: [Outcome]) -> applying.Progress {
  :finished(Ending { finished_at: Moment.epoch(), outcomes })
}

// The rig has one calibration, which is done, and one application of it.
fn with_application(progress: applying.Progress) -> State {
  var state = with_calibration(done_after(1s))
  state.applications.insert(first, application_row(progress))
  state
}

fn rule_against_application(
  from: applying.Progress,
  number: Int,
  application: Application,
) -> Text? {
  rule_broken_by(
    with_application(from),
    state => state.applications.put(("bench", number), application),
  )
}

test "an application may end once, and keeps its request" {
  ended = each(
    finished_with([:set, :failed(:bad_reply)]),
    applying.Progress.interrupted,
    applying.Progress.canceled,
  )
  expect rule_against_application(:pending, 1, application_row(ended)) is none
  expect rule_against_application(ended, 1, application_row(finished_with([:set, :set])))
    == "an application that has ended never changes"
  expect rule_broken_by(with_application(ended), state => state.applications.remove(first))
    == "an application is never removed"

  edited = each(
    Application { ..application_row(:pending), calibration: 2 },
    Application { ..application_row(:pending), retry_of: 1 },
    Application { ..application_row(:pending), requested_at: Moment.epoch() + 1s },
  )

  expect rule_against_application(:pending, 1, edited) == "an application keeps what was asked for"
}

test "an application can't finish without an outcome for each delay" {
  outcomes: List<Outcome> = each([], [:set], [:set, :skipped], [:set, :set, :skipped])
  expect rule_against_application(:pending, 1, application_row(finished_with(outcomes)))
    == "just the instruments with no delay are skipped"
}

test "a new application is pending, has the next number, and is of a calibration that fits" {
  rule = "an application starts pending, with delays that fit"
  new = application_row(:pending)
  expect rule_against_application(:canceled, 2, new) is none
  expect rule_against_application(:canceled, each(0, 3), new)
    == "a rig's applications are numbered from 1, with no gap"
  expect rule_against_application(:canceled, 2, application_row(finished_with([:set, :set])))
    == rule
  expect rule_against_application(:canceled, 2, Application { ..new, calibration: 2 }) == rule
  expect broken_rule(:canceled, state => state.applications.put(first, new)) == rule

  broken = broken_rule(done_after(1s), state => {
    state.rigs.put("bench", Rig { ..setup(), tick_ps: 7 })
    state.applications.put(first, new)
  })

  expect broken == rule
}

test "nothing else can start on a rig that has an application pending" {
  rule = "a rig has at most one job pending"
  expect rule_against_application(:pending, 2, application_row(:pending)) == rule
  expect rule_broken_by(
    with_application(:pending),
    state => state.calibrations.put(("bench", 2), row(:pending)),
  ) == rule

  var state = with_application(:pending)
  expect state.begin_calibration("bench", Moment.epoch()) fails :rig_busy
  expect state.begin_application(first, Moment.epoch()) fails :rig_busy
}

test "a calibration that was saved with one endpoint in two spellings can't be applied" {
  alias = Instrument { name: "pulser", endpoint: "HTTP://lab.test/a#x" }
  rig = Rig { ..setup(), instruments: [setup().instruments[0], alias] }
  var state = State {}
  state.rigs.put("bench", rig)
  state.calibrations.insert(first, Calibration { ..row(done_after(1s)), setup: rig })
  expect state.begin_application(first, Moment.epoch()) fails :repeated_endpoint
  expect rule_broken_by(state, after => after.applications.put(first, application_row(:pending)))
    == "an application starts pending, with delays that fit"
}

test "applications and calibrations are listed together, in the order asked" {
  var state = with_application(:canceled)
  for rig in ["west", "east"] { state.rigs.put(rig, setup()) }
  _ = state.begin_calibration("west", Moment.epoch())
  _ = state.begin_application(first, Moment.epoch())
  _ = state.begin_calibration("east", Moment.epoch())
  expect state.pending_jobs()
    == [:calibration(("west", 1)), :application(("bench", 2)), :calibration(("east", 1))]
}

test "an application that has ended can't take anything over, and nothing is given back" {
  rule = "only a pending application takes anything over"
  need = turns.rig_need("bench")
  ended = with_application(each(finished_with([:set, :set]), applying.Progress.canceled))
  expect rule_broken_by(ended, state => state.last_begun.put(need, first)) == rule
  expect rule_broken_by(ended, state => state.begin_turn(first)) is none

  var begun = with_application(:pending)
  begun.begin_turn(first)
  expect rule_broken_by(begun, state => state.last_begun.remove(need)) == rule
}

test "any mix of applications and calibrations is listed in the order asked" {
  var state = State {}, asked = List<Job>()
  for rig in ["d", "b", "c", "a"] {
    state.rigs.put(rig, setup())
    state.calibrations.insert((rig, 1), row(done_after(1s)))
    asked.push(
      if each(true, false) {
        :calibration((rig, state.begin_calibration(rig, Moment.epoch())))
      } else {
        :application((rig, state.begin_application((rig, 1), Moment.epoch())))
      }
    )
  }

  expect state.pending_jobs() == asked
}

fn retry_row(take progress: applying.Progress) -> Application {
  Application { ..application_row(progress), sequence: 2, retry_of: 1 }
}

fn scope_failed() -> applying.Progress { finished_with([:failed(:bad_reply), :set]) }

// As `with_application(scope_failed())`, and the pulser still holds the delay that it confirmed.
fn with_failure() -> State {
  var state = with_application(:pending)
  state.begin_turn(first)
  state.end_application(first, [:failed(:bad_reply), :set], Moment.epoch())
  state
}

test "a failed application can be retried, and stays as it was" {
  var state = with_failure()
  expect state.begin_retry(("bench", 2), Moment.epoch()) fails :no_such_application
  expect state.begin_retry(first, Moment.epoch()) == 2
  expect state.applications.get(("bench", 2)) == retry_row(:pending)
  expect state.applications.get(first) == application_row(scope_failed())
}

test "an application that hasn't failed can't be retried" {
  var state = with_application(
    each(finished_with([:set, :set]), :pending, :interrupted, :canceled, :outdated)
  )
  expect state.begin_retry(first, Moment.epoch()) fails :not_failed
}

test "a retry names a failed application of its own calibration" {
  rule = "a retry is of a failed application, with its calibration"
  retry = retry_row(:pending)
  expect rule_against_application(scope_failed(), 2, retry) is none
  expect rule_against_application(each(finished_with([:set, :set]), :canceled), 2, retry) == rule
  expect rule_against_application(scope_failed(), 2, Application { ..retry, retry_of: each(2, 9) })
    == rule

  var state = with_application(scope_failed())
  state.calibrations.insert(("bench", 2), row(done_after(1s)))
  other = Application { ..retry, calibration: 2 }
  expect rule_broken_by(state, after => after.applications.put(("bench", 2), other)) == rule
}

test "a retry can't change the outcome of an instrument that hadn't failed" {
  var state = with_failure()
  _ = state.begin_retry(first, Moment.epoch())
  changed = retry_row(finished_with([:set, :failed(:bad_reply)]))
  expect rule_broken_by(state, after => after.applications.put(("bench", 2), changed))
    == "a retry shows those that hadn't failed as they were"

  outcomes: List<Outcome> = [each(Outcome.set, Outcome.failed(:unreachable)), :skipped]
  expect rule_broken_by(
    state,
    after => after.end_application(("bench", 2), outcomes, Moment.epoch()),
  ) is none
}

test "an outdated retry that an earlier version ran to its end still isn't in force" {
  var state = with_application(scope_failed())
  state.last_begun.put(turns.endpoint_need("http://lab.test/b"), ("bench", 2))
  state.applications.insert(("bench", 2), Application { ..application_row(:canceled), sequence: 2 })
  retry = Application { ..retry_row(finished_with([:set, :set])), sequence: 3 }
  state.applications.insert(("bench", 3), retry)
  for need in state.taken_over(("bench", 3)) { state.last_begun.put(need, ("bench", 3)) }
  expect state.standing_application("bench") is none

  state.last_begun.put(turns.endpoint_need("http://lab.test/b"), first)
  expect state.standing_application("bench") == 3
}
