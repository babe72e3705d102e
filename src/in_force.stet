// Which calibration a rig runs on, and whether its delays still line the instruments up.
import json { Json }
import ./calibration { Calibration }
import ./rig { Rig }
import ./specs
import ./state { State }

// It has nothing else if `in_force` is false.
pub data InForce is Json {
  in_force: Bool,
  calibration: Int? = none,
  application: Int? = none,
  without_delay: List<Text>? = none,
  checked_by: Int? = none,
  skew_ps: Int? = none,
  within_tick: Bool? = none,
}

// Returns none if there's no such rig.
pub fn of(state: State, rig: Str) -> InForce? {
  // A calibration is shown just when an application of it stands, and it fits the rig now.
  claim if result is some(shown) and shown.in_force {
    shown.application is some(number)
      and specs.stands(state, (rig, number))
      and state.applications.row((rig, number))?.calibration == shown.calibration
      and specs.fits_now(state, (rig, number))
  }

  claim every number: Int {
    if specs.stands(state, (rig, number)) and specs.fits_now(state, (rig, number)) {
      result?.in_force == true
    }
  }

  setup = try state.rigs.get(rig)
  number = state.standing_application(rig) else return InForce { in_force: false }
  applied = state.calibration_for((rig, number))
  if not applied.fits(setup) { return InForce { in_force: false } }

  (checked_by, newest) = newest_that_fits(state, rig, setup) else panic("the one in force fits")
  skew_ps = skew(applied, newest)
  InForce {
    in_force: true,
    calibration: state.applications.get((rig, number))?.calibration,
    application: number,
    without_delay: applied.delays().filter(delay => delay.ticks is none).map(delay => delay.name),
    checked_by,
    skew_ps,
    within_tick: skew_ps.map(ps => ps < setup.tick_ps),
  }
}

// Only one that's done counts. Returns its number too.
fn newest_that_fits(state: State, rig: Str, setup: Rig) -> (Int, Calibration)? {
  for row in state.calibrations.all().under(rig).reversed() {
    if row.read(calibration => calibration.progress is :done(_) and calibration.fits(setup)) {
      return (row.key().1, row.value())
    }
  }

  none
}

// Returns how far apart the delays of `applied` leave the arrivals in `check`, or none if an
// instrument that has a delay isn't aligned there. They may be in another order.
fn skew(applied: Calibration, check: Calibration) -> Int? {
  var sums = List<Int>()
  for finding in applied.findings() {
    set = finding.alignment() else continue
    checked = try check.findings().first_where(other => other.probed.name == finding.probed.name)
    sums.push((try checked.alignment()).arrival_ps + set.delay_ps)
  }

  (try sums.max()) - (try sums.min())
}
