// How a calibration is asked for and ends.
part of state

pub data CalibrationIndexes { pub pending: store.Index<Text>, pub pending_order: store.Index<Int> }

CalibrationIndexes is store.Indexes<CalibrationId, Calibration> {
  fn add_keys(edit self, id: CalibrationId, calibration: Calibration) {
    if calibration.progress is not :pending { return }

    // The key is the rig's name, and is unique, so a rig can't have two that are pending.
    @pending.add_unique(id.0)
    @pending_order.add(calibration.sequence)
  }
}

// Adds a pending calibration of the rig, and returns its number.
pub fn State.begin_calibration(edit self, rig: Str, now: Moment) -> Int {
  // A request is refused only for one of these reasons.
  claim succeeds
    == ((old @rigs).row(rig) is some(setup)
      and (old @calibrations).count_by(it => it.pending, rig) == 0
      and (old @applications).count_by(it => it.pending, rig) == 0
      and endpoint.find_repeat(setup.instruments) is none)
  claim if succeeds { @calibrations.row((rig, result))?.progress == :pending }

  setup = @rigs.get(rig) else fail Refusal.no_such_rig
  if @is_busy(rig) { fail Refusal.rig_busy }

  // Only a rig that was saved before its route checked this can have one.
  if endpoint.find_repeat(setup.instruments) is not none { fail Refusal.repeated_endpoint }

  number = @calibrations.count_under(rig) + 1
  sequence = @next_sequence()
  @calibrations.insert((rig, number), Calibration { requested_at: now, setup, sequence })
  number
}

// Ends a calibration as done, or as interrupted if `probed` is none. The delays are computed here,
// from the stored setup, so that no caller can supply others.
//
// Does nothing if it has ended already, so it's safe to repeat after a save whose outcome is
// unknown.
pub fn State.end_calibration(edit self, id: CalibrationId, probed: List<Probed>?, now: Moment) {
  var calibration = @calibration(id)
  if calibration.progress is not :pending { return }
  calibration.progress = match probed {
    some(instruments) => :done(results(calibration.setup, instruments, now))
    none => :interrupted
  }

  @calibrations.put(id, calibration)
}

// Ends a pending calibration as canceled. Does nothing to one that's canceled already.
pub fn State.cancel_calibration(edit self, id: CalibrationId) {
  claim succeeds == ((old @calibrations).row(id)?.progress is some(:pending | :canceled))
  claim if succeeds { @calibrations.row(id)?.progress == :canceled }

  var calibration = @calibrations.get(id) else fail Refusal.no_such_calibration
  match calibration.progress {
    :pending => {
      calibration.progress = :canceled
      @calibrations.put(id, calibration)
    }
    :canceled => {}
    :done(_) | :interrupted => fail Refusal.calibration_ended
  }
}

fn results(setup: Rig, probed: [Probed], now: Moment) -> Results {
  require are_probes_of(setup, probed)

  Results { finished_at: now, findings: skew.calibrate(probed, setup.tick_ps, setup.tolerance_ps) }
}
