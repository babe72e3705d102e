// The stored data. Every change to it has to pass the rules in state_rules.stet.
part state_applications, state_held, state_rules, state_sending

import server/saved_state { Tx }
import server/store
import ./application {
  Application, ApplicationId, Delay, Ending, Outcome, after_retry, are_outcomes_of, only_failed,
  only_set,
}
import ./calibration { Calibration, CalibrationId, Results, are_probes_of }
import ./endpoint
import ./job { Job }
import ./rig { Rig }
import ./skew { Probed }
import ./specs
import ./turns { Need }
import ./units { Tick }

pub type State {
  pub rigs: store.Table<Text, Rig> = store.Table(),  // by name
  pub calibrations: store.Table<CalibrationId, Calibration, store.InMemory, CalibrationIndexes> =
    store.Table(),
  pub applications: store.Table<ApplicationId, Application, store.InMemory, ApplicationIndexes> =
    store.Table(),

  // For each rig, and each endpoint, the last application with delays for it that began its turn.
  pub last_begun: store.Table<Need, ApplicationId> = store.Table(),
}

pub State is store.Tables

pub const database = saved_state.Database<State>.new()

pub data CalibrationIndexes { pub pending: store.Index<Text>, pub pending_order: store.Index<Int> }

CalibrationIndexes is store.Indexes<CalibrationId, Calibration> {
  fn add_keys(edit self, id: CalibrationId, calibration: Calibration) {
    if calibration.progress is not :pending { return }

    // The key is the rig's name, and is unique, so a rig can't have two that are pending.
    @pending.add_unique(id.0)
    @pending_order.add(calibration.sequence)
  }
}

// These two take an id that the store gave out. Look up one from a caller with `get`.
pub fn State.calibration(self, id: CalibrationId) -> Calibration {
  @calibrations.get(id) else panic("no calibration is ever removed")
}

pub fn State.application(self, id: ApplicationId) -> Application {
  @applications.get(id) else panic("no application is ever removed")
}

// In the order that they were asked for.
pub fn State.pending_jobs(self) -> List<Job> {
  var jobs = List<Job>()
  for id in take @calibrations.all_by(it => it.pending_order).keys() { jobs.push(:calibration(id)) }

  // This runs after every change, and sorting a long line together was much slower.
  var applications_ahead = 0
  for row in @applications.all_by(it => it.pending_order) {
    calibrations_ahead = @calibrations.all_by(it => it.pending_order).before(row.walk_key()).count()
    jobs.insert(calibrations_ahead + applications_ahead, :application(row.key()))
    applications_ahead += 1
  }

  jobs
}

pub fn State.is_pending(self, job: Job) -> Bool {
  match job {
    :calibration(id) => @calibrations.read(id, row => row.progress is :pending) == true
    :application(id) => @applications.read(id, row => row.progress is :pending) == true
  }
}

// Returns the rig as it was when the job's calibration was asked for.
pub fn State.setup_of(self, job: Job) -> Rig {
  match job {
    :calibration(id) => @calibration(id).setup
    :application(id) => @calibration_for(id).setup
  }
}

fn State.pending_count(self, rig: Str) -> Int {
  @calibrations.count_by(it => it.pending, rig) + @applications.count_by(it => it.pending, rig)
}

fn State.is_busy(self, rig: Str) -> Bool { @pending_count(rig) > 0 }

fn State.next_sequence(self) -> Int { @calibrations.size() + @applications.size() }

pub type Refusal =
  | no_such_rig
  | no_such_calibration
  | no_such_application
  | not_failed
  | not_done
  | no_delays
  | setup_changed
  | rig_busy
  | repeated_endpoint
  | outdated(Text)  // the first instrument that has lost its delay

// Adds a pending calibration of the rig, and returns its number.
pub fn State.begin_calibration(edit self, rig: Str, now: Moment) -> Int {
  // A request is refused only for one of these reasons.
  claim succeeds
    == ((old @rigs).row(rig) is some(setup)
      and (old @calibrations).count_by(it => it.pending, rig) == 0
      and (old @applications).count_by(it => it.pending, rig) == 0
      and endpoint.find_repeat(setup.instruments) is none)
  claim if succeeds { @calibrations.row((rig, result))?.progress == :pending }

  setup = @rigs.get(rig) else fail Refusal.no_such_rig
  if @is_busy(rig) { fail Refusal.rig_busy }

  // Only a rig that was saved before its route checked this can have one.
  if endpoint.find_repeat(setup.instruments) is not none { fail Refusal.repeated_endpoint }

  number = @calibrations.count_under(rig) + 1
  sequence = @next_sequence()
  @calibrations.insert((rig, number), Calibration { requested_at: now, setup, sequence })
  number
}

// Ends a calibration as done, or as interrupted if `probed` is none. The delays are computed here,
// from the stored setup, so that no caller can supply others.
//
// Does nothing if it has ended already, so it's safe to repeat after a save whose outcome is
// unknown.
pub fn State.end_calibration(edit self, id: CalibrationId, probed: List<Probed>?, now: Moment) {
  var calibration = @calibration(id)
  if calibration.progress is not :pending { return }
  calibration.progress = match probed {
    some(instruments) => :done(results(calibration.setup, instruments, now))
    none => :interrupted
  }

  @calibrations.put(id, calibration)
}

pub type CancelRefusal = no_such_job | not_pending

// Ends a pending calibration as canceled. Does nothing to one that's canceled already.
pub fn State.cancel_calibration(edit self, id: CalibrationId) {
  claim succeeds == ((old @calibrations).row(id)?.progress is some(:pending | :canceled))
  claim if succeeds { @calibrations.row(id)?.progress == :canceled }

  var calibration = @calibrations.get(id) else fail CancelRefusal.no_such_job
  match calibration.progress {
    :pending => {
      calibration.progress = :canceled
      @calibrations.put(id, calibration)
    }
    :canceled => {}
    :done(_) | :interrupted => fail CancelRefusal.not_pending
  }
}

fn results(setup: Rig, probed: [Probed], now: Moment) -> Results {
  require are_probes_of(setup, probed)

  Results { finished_at: now, findings: skew.calibrate(probed, setup.tick_ps, setup.tolerance_ps) }
}
