import ./rig { Instrument }

fn at(name: Str, path: Str) -> Instrument {
  Instrument { name, endpoint: "http://lab.test/{path}" }
}

fn rig_of(instruments: [Instrument]) -> Rig {
  Rig { tick_ps: 100, tolerance_ps: 20, probes: 2, instruments }
}

fn usual_rig() -> Rig { rig_of([at("scope", "a?x=1&y=2"), at("pulser", "b")]) }

fn fits(rig: Rig) -> Bool {
  Calibration { requested_at: Moment.epoch(), setup: usual_rig() }.fits(rig)
}

test "a calibration fits whatever the order, the spelling, the tolerance and the probes" {
  expect fits(usual_rig())
  expect fits(Rig { ..usual_rig(), tolerance_ps: 0, probes: 5 })
  expect fits(rig_of([at("pulser", "%62#c"), at("scope", "a?y=2&x=1")]))
}

test "a calibration doesn't fit another tick, other names or other endpoints" {
  scope = at("scope", "a?x=1&y=2")
  expect not fits(Rig { ..usual_rig(), tick_ps: 50 })
  expect not fits(rig_of([scope]))
  expect not fits(rig_of([scope, at("pulser", "b"), at("spare", "c")]))
  expect not fits(rig_of([scope, at("Pulser", "b")]))
  expect not fits(rig_of([scope, at("pulser", "B")]))
  expect not fits(rig_of([at("scope", "b"), at("pulser", "a?x=1&y=2")]))
}
