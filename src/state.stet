// The stored data. Every change to it has to pass the rules in state_rules.stet.
part state_applications, state_calibrations, state_held, state_rules, state_sending

import server/saved_state { Tx }
import server/store
import ./application {
  Application, ApplicationId, Delay, Ending, Outcome, after_retry, are_outcomes_of, only_failed,
  only_set,
}
import ./calibration { Calibration, CalibrationId, Results, are_probes_of }
import ./endpoint
import ./job { Job }
import ./rig { Rig }
import ./skew { Probed }
import ./specs
import ./turns { Need }
import ./units { Tick }

pub type State {
  pub rigs: store.Table<Text, Rig> = store.Table(),  // by name
  pub calibrations: store.Table<CalibrationId, Calibration, store.InMemory, CalibrationIndexes> =
    store.Table(),
  pub applications: store.Table<ApplicationId, Application, store.InMemory, ApplicationIndexes> =
    store.Table(),

  // For each rig, and each endpoint, the last application with delays for it that began its turn.
  pub last_begun: store.Table<Need, ApplicationId> = store.Table(),
}

pub State is store.Tables

pub const database = saved_state.Database<State>.new()

// These two take an id that the store gave out. Look up one from a caller with `get`.
pub fn State.calibration(self, id: CalibrationId) -> Calibration {
  @calibrations.get(id) else panic("no calibration is ever removed")
}

pub fn State.application(self, id: ApplicationId) -> Application {
  @applications.get(id) else panic("no application is ever removed")
}

// In the order that they were asked for.
pub fn State.pending_jobs(self) -> List<Job> {
  var jobs = List<Job>()
  for id in take @calibrations.all_by(it => it.pending_order).keys() { jobs.push(:calibration(id)) }

  // This runs after every change, and sorting a long line together was much slower.
  var applications_ahead = 0
  for row in @applications.all_by(it => it.pending_order) {
    calibrations_ahead = @calibrations.all_by(it => it.pending_order).before(row.walk_key()).count()
    jobs.insert(calibrations_ahead + applications_ahead, :application(row.key()))
    applications_ahead += 1
  }

  jobs
}

pub fn State.is_pending(self, job: Job) -> Bool {
  match job {
    :calibration(id) => @calibrations.read(id, row => row.progress is :pending) == true
    :application(id) => @applications.read(id, row => row.progress is :pending) == true
  }
}

// Returns the rig as it was when the job's calibration was asked for.
pub fn State.setup_of(self, job: Job) -> Rig {
  match job {
    :calibration(id) => @calibration(id).setup
    :application(id) => @calibration_for(id).setup
  }
}

fn State.pending_count(self, rig: Str) -> Int {
  @calibrations.count_by(it => it.pending, rig) + @applications.count_by(it => it.pending, rig)
}

fn State.is_busy(self, rig: Str) -> Bool { @pending_count(rig) > 0 }

fn State.next_sequence(self) -> Int { @calibrations.size() + @applications.size() }

// Why a request is ruled out. `refusals.refuse` words each for the caller.
pub type Refusal =
  | no_such_rig
  | no_such_calibration
  | no_such_application
  | calibration_ended
  | application_ended
  | not_failed
  | not_done
  | no_delays
  | setup_changed
  | rig_busy
  | repeated_endpoint
  | outdated(Text)  // the first instrument that has lost its delay
