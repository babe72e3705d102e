// The stored data, and the rules that every change to it has to pass.
import server/saved_state { Tx }
import server/store
import ./calibration { Calibration, CalibrationId, Progress }
import ./rig { Rig }

pub type State {
  pub rigs: store.Table<Text, Rig> = store.Table(),  // by name
  pub calibrations: store.Table<CalibrationId, Calibration, store.InMemory, CalibrationIndexes> =
    store.Table(),
}

pub State is store.Tables

pub const database = saved_state.Database<State>.new()

pub data CalibrationIndexes { pub pending: store.Index<Text> }

CalibrationIndexes is store.Indexes<CalibrationId, Calibration> {
  // The key is the rig's name, and is unique, so a rig can't have two that are pending.
  fn add_keys(edit self, id: CalibrationId, calibration: Calibration) {
    if calibration.progress is :pending { @pending.add_unique(id.0) }
  }
}

pub fn State.pending_ids(self) -> List<CalibrationId> {
  @calibrations.all_by(it => it.pending).keys()
}

// Does nothing if it has ended already, so it's safe to repeat after a save whose outcome is
// unknown.
pub fn State.end_calibration(edit self, id: CalibrationId, take progress: Progress) {
  var calibration = @calibrations.get(id) else panic("no calibration is ever removed")
  if calibration.progress is not :pending { return }
  calibration.progress = progress
  @calibrations.put(id, calibration)
}

pub State is saved_state.Stored {
  fn rules(before: State, after: State, edit tx: Tx) {
    // A new table won't compile until it's listed here.
    State { rigs: _, calibrations } = after

    only_pending = calibrations.all_old_rows(before.calibrations, row => row.progress is :pending)
    kept_history = tx.keeps_rule("a calibration that has ended never changes", only_pending)
    proved require kept_history
  }
}
