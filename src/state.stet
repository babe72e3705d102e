// The stored data, and the rules that every change to it has to pass.
part state_applications, state_held, state_sending

import server/saved_state { Tx }
import server/store
import ./application {
  Application, ApplicationId, Delay, Ending, Outcome, after_retry, are_outcomes_of, only_failed,
  only_set,
}
import ./calibration { Calibration, CalibrationId, Results, are_probes_of }
import ./endpoint
import ./job { Job }
import ./rig { Rig }
import ./skew { Probed }
import ./specs
import ./turns { Need }
import ./units { Tick }

pub type State {
  pub rigs: store.Table<Text, Rig> = store.Table(),  // by name
  pub calibrations: store.Table<CalibrationId, Calibration, store.InMemory, CalibrationIndexes> =
    store.Table(),
  pub applications: store.Table<ApplicationId, Application, store.InMemory, ApplicationIndexes> =
    store.Table(),

  // For each rig, and each endpoint, the last application with delays for it that began its turn.
  pub last_begun: store.Table<Need, ApplicationId> = store.Table(),
}

pub State is store.Tables

pub const database = saved_state.Database<State>.new()

pub data CalibrationIndexes { pub pending: store.Index<Text>, pub pending_order: store.Index<Int> }

CalibrationIndexes is store.Indexes<CalibrationId, Calibration> {
  fn add_keys(edit self, id: CalibrationId, calibration: Calibration) {
    if calibration.progress is not :pending { return }

    // The key is the rig's name, and is unique, so a rig can't have two that are pending.
    @pending.add_unique(id.0)
    @pending_order.add(calibration.sequence)
  }
}

// These two take an id that the store gave out. Look up one from a caller with `get`.
pub fn State.calibration(self, id: CalibrationId) -> Calibration {
  @calibrations.get(id) else panic("no calibration is ever removed")
}

pub fn State.application(self, id: ApplicationId) -> Application {
  @applications.get(id) else panic("no application is ever removed")
}

// In the order that they were asked for.
pub fn State.pending_jobs(self) -> List<Job> {
  var jobs = List<Job>()
  for id in take @calibrations.all_by(it => it.pending_order).keys() { jobs.push(:calibration(id)) }

  // This runs after every change, and sorting a long line together was much slower.
  var applications_ahead = 0
  for row in @applications.all_by(it => it.pending_order) {
    calibrations_ahead = @calibrations.all_by(it => it.pending_order).before(row.walk_key()).count()
    jobs.insert(calibrations_ahead + applications_ahead, :application(row.key()))
    applications_ahead += 1
  }

  jobs
}

pub fn State.is_pending(self, job: Job) -> Bool {
  match job {
    :calibration(id) => @calibrations.read(id, row => row.progress is :pending) == true
    :application(id) => @applications.read(id, row => row.progress is :pending) == true
  }
}

// Returns the rig as it was when the job's calibration was asked for.
pub fn State.setup_of(self, job: Job) -> Rig {
  match job {
    :calibration(id) => @calibration(id).setup
    :application(id) => @calibration_for(id).setup
  }
}

fn State.pending_count(self, rig: Str) -> Int {
  @calibrations.count_by(it => it.pending, rig) + @applications.count_by(it => it.pending, rig)
}

fn State.is_busy(self, rig: Str) -> Bool { @pending_count(rig) > 0 }

fn State.next_sequence(self) -> Int { @calibrations.size() + @applications.size() }

pub type Refusal =
  | no_such_rig
  | no_such_calibration
  | no_such_application
  | not_failed
  | not_done
  | no_delays
  | setup_changed
  | rig_busy
  | repeated_endpoint
  | outdated(Text)  // the first instrument that has lost its delay

// Adds a pending calibration of the rig, and returns its number.
pub fn State.begin_calibration(edit self, rig: Str, now: Moment) -> Int {
  // A request is refused only for one of these reasons.
  claim succeeds
    == ((old @rigs).row(rig) is some(setup)
      and (old @calibrations).count_by(it => it.pending, rig) == 0
      and (old @applications).count_by(it => it.pending, rig) == 0
      and endpoint.find_repeat(setup.instruments) is none)
  claim if succeeds { @calibrations.row((rig, result))?.progress == :pending }

  setup = @rigs.get(rig) else fail Refusal.no_such_rig
  if @is_busy(rig) { fail Refusal.rig_busy }

  // Only a rig that was saved before its route checked this can have one.
  if endpoint.find_repeat(setup.instruments) is not none { fail Refusal.repeated_endpoint }

  number = @calibrations.count_under(rig) + 1
  sequence = @next_sequence()
  @calibrations.insert((rig, number), Calibration { requested_at: now, setup, sequence })
  number
}

// Ends a calibration as done, or as interrupted if `probed` is none. The delays are computed here,
// from the stored setup, so that no caller can supply others.
//
// Does nothing if it has ended already, so it's safe to repeat after a save whose outcome is
// unknown.
pub fn State.end_calibration(edit self, id: CalibrationId, probed: List<Probed>?, now: Moment) {
  var calibration = @calibration(id)
  if calibration.progress is not :pending { return }
  calibration.progress = match probed {
    some(instruments) => :done(results(calibration.setup, instruments, now))
    none => :interrupted
  }

  @calibrations.put(id, calibration)
}

pub type CancelRefusal = no_such_job | not_pending

// Ends a pending calibration as canceled. Does nothing to one that's canceled already.
pub fn State.cancel_calibration(edit self, id: CalibrationId) {
  claim succeeds == ((old @calibrations).row(id)?.progress is some(:pending | :canceled))
  claim if succeeds { @calibrations.row(id)?.progress == :canceled }

  var calibration = @calibrations.get(id) else fail CancelRefusal.no_such_job
  match calibration.progress {
    :pending => {
      calibration.progress = :canceled
      @calibrations.put(id, calibration)
    }
    :canceled => {}
    :done(_) | :interrupted => fail CancelRefusal.not_pending
  }
}

fn results(setup: Rig, probed: [Probed], now: Moment) -> Results {
  require are_probes_of(setup, probed)

  Results { finished_at: now, findings: skew.calibrate(probed, setup.tick_ps, setup.tolerance_ps) }
}

pub proof fn a_new_store_has_no_number_past_count() {
  claim specs.has_no_number_past_count(State {})
}

pub State is saved_state.Stored {
  fn rules(before: State, after: State, edit tx: Tx) {
    // A new table won't compile until it's listed here.
    State { rigs, calibrations, applications: _, last_begun: _ } = after

    rigs_stay = rigs.all_changes(before.rigs, (_, _, rig) => rig is not none)
    kept_rigs = tx.keeps_rule("a rig is never removed", rigs_stay)
    proved require kept_rigs

    rows_stay = calibrations.all_changes(before.calibrations, (_, _, row) => row is not none)
    kept_rows = tx.keeps_rule("a calibration is never removed", rows_stay)
    proved require kept_rows

    only_pending = calibrations.all_old_rows(before.calibrations, row => row.progress is :pending)
    kept_history = tx.keeps_rule("a calibration that has ended never changes", only_pending)
    proved require kept_history

    same_request = calibrations.all_changes(before.calibrations, (_, was, now) => {
      (some(old_row), some(row)) = (was, now) else return true
      row.setup == old_row.setup and row.requested_at == old_row.requested_at
    })

    kept_request = tx.keeps_rule("a calibration keeps its setup and its date", same_request)
    proved require kept_request

    starts_from_rig = calibrations.all_changes(before.calibrations, (id, was, now) => {
      (none, some(row)) = (was, now) else return true
      row.progress is :pending and rigs.get(id.0) == row.setup
    })

    kept_start =
      tx.keeps_rule("a calibration starts pending, with its rig's setup", starts_from_rig)
    proved require kept_start

    no_repeats = calibrations.all_changes(before.calibrations, (_, was, now) => {
      (none, some(row)) = (was, now) else return true
      endpoint.find_repeat(row.setup.instruments) is none
    })

    kept_endpoints = tx.keeps_rule("a new calibration has no endpoint twice", no_repeats)
    proved require kept_endpoints

    right_findings = calibrations.all_changes(before.calibrations, (_, _, now) => {
      row = now else return true
      row.has_right_findings()
    })

    kept_findings = tx.keeps_rule("findings are computed from their own setup", right_findings)
    proved require kept_findings

    // The next number is a count of the rig's rows, so a gap would make it one that's in use.
    no_gap = calibrations.all_changes(before.calibrations, (id, was, _) => {
      was is not none or 1 <= id.1 <= calibrations.count_under(id.0)
    })

    kept_numbers = tx.keeps_rule("a rig's calibrations are numbered from 1, with no gap", no_gap)
    proved require kept_numbers

    one_pending = calibrations.all_changes(before.calibrations, (id, _, now) => {
      now?.progress != :pending or calibrations.count_by(it => it.pending, id.0) <= 1
    })

    kept_one_pending = tx.keeps_rule("a rig has at most one calibration pending", one_pending)
    proved require kept_one_pending

    application_rules(before, after, edit tx)

    if not tx.skips_proof {
      proved require if specs.has_no_number_past_count(before) {
        specs.has_no_number_past_count(after)
      }
    }
  }
}
