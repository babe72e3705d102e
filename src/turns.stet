// Decides when each calibration may be probed, so that none disturbs another.
import sha256
import ./calibration { CalibrationId }
import ./endpoint
import ./rig { Rig }

// A rig or an endpoint, which only one calibration at a time may probe. It's a digest, since
// `start_next` may go through those of a whole line, and a `Target` is slow to hash and copy.
pub type Need = [u8; 32]

pub fn needs_of(name: Str, setup: Rig) -> Set<Need> {
  targets = setup.instruments.filter_map(instrument => endpoint.target(instrument.endpoint))
  var needs = Set.of(targets.map(target => sha256.sha256("endpoint {target}")))
  needs.add(sha256.sha256("rig {name}"))
  needs
}

pub data Turn { id: CalibrationId, needs: Set<Need>, has_started: Bool = false }

// The calibrations that are waiting or being probed, in the order that they were asked for.
pub type Line { pub readonly turns: List<Turn> = [] }

pub fn Line.new() -> Line { Line {} }

pub fn Line.join(edit self, take id: CalibrationId, take needs: Set<Need>) {
  @turns.push(Turn { id, needs })
}

// Starts the first that's waiting and shares nothing with one ahead of it. One that's waiting
// counts as ahead too, or a stream of later ones could keep it out forever.
pub fn Line.start_next(edit self) -> CalibrationId? {
  var needed_ahead = Set<Need>()
  for edit turn in @turns {
    if not turn.has_started and not needed_ahead.has_any(turn.needs) {
      turn.has_started = true
      return turn.id
    }

    needed_ahead.add_all(turn.needs)
  }

  none
}

// Takes out a calibration that has ended while it was waiting. One that has started stays until
// `finish`, since it may still have a pulse under way.
pub fn Line.withdraw(edit self, id: CalibrationId) {
  @turns.retain(turn => turn.id != id or turn.has_started)
}

// Call this once its session is over, and has no pulse under way.
pub fn Line.finish(edit self, id: CalibrationId) { @turns.retain(turn => turn.id != id) }
