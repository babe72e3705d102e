// Runs generated steps on the server and on a plain model of what's in force, and compares them.
import json
import server/scenarios { FakeResponse, Peers, power_loss, start }
import ./bench {
  calibrate, define, delay_bench, fetch_in_force, is_refused, request_application, request_retry,
  wait_for_application, with_server,
}

with scenarios, Peers = delay_bench()

type RigName = a | b
type Device = scope | pulser | far

table Wiring | devices: List<Text> | tick_ps: Int {
  near       | ["scope", "pulser"] | 100
  reversed   | ["pulser", "scope"] | 100
  fine       | ["scope", "pulser"] | 30
  wide       | ["far", "scope"]    | 100
  apart      | ["far"]             | 100
}

fn Wiring.fits(self, other: Wiring) -> Bool {
  @tick_ps == other.tick_ps and Set.of(@devices) == Set.of(other.devices)
}

type Arrival = Int where 4000 <= it <= 4400
type Back = Int where 0 <= it <= 1
type Faulty = List<Device> where it.size <= 2

// `drift` with no arrival makes an instrument unstable. `apply` counts back from the newest
// calibration, and `retry` from the newest failed application. Each may name instruments that read
// back another count.
type Step =
  | wire(RigName, Wiring)
  | drift(Device, Arrival?)
  | calibrate(RigName)
  | apply(RigName, Back, Faulty)
  | retry(RigName, Back, Faulty)
  | restart

type Steps = List<Step> where 4 <= it.size <= 14

// `arrivals` has just the aligned instruments.
data Measured { wiring: Wiring, arrivals: Map<Text, Int> }

fn Measured.ticks(self, name: Str) -> Int {
  last = @arrivals.values().max() else panic("it's aligned")
  (last - @arrivals[name]) / @wiring.tick_ps
}

data Standing { calibration: Int, application: Int, measured: Measured }

// `names` are the instruments that failed.
data Failure { application: Int, calibration: Int, names: List<Text> }

data RigModel {
  wiring: Wiring,
  calibrations: List<Measured> = [],
  applications: Int = 0,
  failures: List<Failure> = [],
  standing: Standing? = none,
}

// `held` has the count that each instrument last read back, and the tick that it was sent.
data Model { rigs: Map<RigName, RigModel> = Map(), held: Map<Text, (Int, Int)> = Map() }

fn Model.wire(edit self, rig: RigName, wiring: Wiring) {
  define(rig.name, wiring.devices.map(name => name[..]), wiring.tick_ps, probes: 2)
  @rigs.get_or_insert(rig, RigModel { wiring }).wiring = wiring
}

fn Model.calibrate(edit self, rig: RigName) {
  _ = calibrate(rig.name)
  wiring = @rigs[rig].wiring
  stable = wiring.devices.filter(name => Peers.readings[name].size == 1)
  arrivals = Map.of(stable, name => (name, Peers.readings[name][0]))
  @rigs[rig].calibrations.push(Measured { wiring, arrivals })
}

// Has these instruments read back another count, and forgets what has been sent so far.
fn make_faulty(devices: [Device]) {
  Peers.delays = []
  Peers.delay_replies = Map()
  for device in devices {
    Peers.delay_replies[device.name] = [FakeResponse { body: `{"delay_ticks":-1}` }]
  }
}

fn Model.apply(edit self, rig: RigName, back: Back, faulty: [Device]) {
  calibration = max(@rigs[rig].calibrations.size - back, 1)
  measured = copy @rigs[rig].calibrations[calibration - 1]
  make_faulty(faulty)
  reply = request_application(rig.name, calibration)
  if measured.arrivals.is_empty() or not measured.wiring.fits(@rigs[rig].wiring) {
    expect is_refused(
      reply,
      if measured.arrivals.is_empty() { "no_delays" } else { "setup_changed" },
    )
    return
  }

  @send(rig, calibration, measured.arrivals.keys(), faulty)
}

fn Model.retry(edit self, rig: RigName, back: Back, faulty: [Device]) {
  failures = copy @rigs[rig].failures
  retried = failures.get(max(failures.size - 1 - back, 0)) else {
    expect is_refused(request_retry(rig.name, 1), "not_failed")
    return
  }

  make_faulty(faulty)
  reply = request_retry(rig.name, retried.application)
  measured = copy @rigs[rig].calibrations[retried.calibration - 1]
  if not measured.wiring.fits(@rigs[rig].wiring) {
    expect is_refused(reply, "setup_changed")
    return
  }

  for name in measured.arrivals.keys() {
    if retried.names.has(name) or @held[name] == (measured.ticks(name), measured.wiring.tick_ps) {
      continue
    }

    expect is_refused(reply, "outdated") and reply.text_at("message").starts_with(name)
    return
  }

  expect reply.int_at("retry_of") == retried.application
  @send(rig, retried.calibration, retried.names, faulty)
}

// Follows an application that was accepted, and that sends to these instruments.
fn Model.send(edit self, rig: RigName, calibration: Int, names: [Text], faulty: [Device]) {
  measured = copy @rigs[rig].calibrations[calibration - 1]
  @rigs[rig].applications += 1
  application = @rigs[rig].applications
  for name in @rigs.keys() {
    standing = @rigs[name].standing else continue
    if name == rig or standing.measured.arrivals.any((set, _) => names.has(set)) {
      @rigs[name].standing = none
    }
  }

  failed = names.filter(name => faulty.any(device => device.name == name))
  for name in names {
    @held[name] =
      (if failed.has(name) { -1 } else { measured.ticks(name) }, measured.wiring.tick_ps)
  }

  if not failed.is_empty() {
    @rigs[rig].failures.push(Failure { application, calibration, names: failed })
  } else {
    @rigs[rig].standing = Standing { calibration, application, measured }
  }

  ended = wait_for_application(rig.name, application)
  expect ended.text_at("status") == if failed.is_empty() { "applied" } else { "failed" }
  expect Peers.delays_sent() == names.map(name => "{name}={measured.ticks(name)}").join(" ")
  for i, name in measured.wiring.devices {
    expect ended.text_at("instruments.{i}.status")
      == if failed.has(name) {
        "failed"
      } else if measured.arrivals.has(name) {
        "set"
      } else {
        "skipped"
      }
  }
}

fn RigModel.expected(self) -> Text {
  standing = @standing else return `{"in_force":false}`
  applied = standing.measured
  if not applied.wiring.fits(@wiring) { return `{"in_force":false}` }
  newest = @calibrations.find_last_where(it => it.wiring.fits(@wiring)) else panic("one fits")
  shown = json.object()
    .put("in_force", true)
    .put("calibration", standing.calibration)
    .put("application", standing.application)
    .put("without_delay", applied.wiring.devices.filter(name => not applied.arrivals.has(name)))
    .put("checked_by", newest + 1)

  arrivals = @calibrations[newest].arrivals
  if applied.arrivals.any((name, _) => not arrivals.has(name)) { return shown.finish() }
  sums = applied.arrivals
    .map((name, _) => arrivals[name] + applied.ticks(name) * @wiring.tick_ps)
    .sorted()
  skew = sums[sums.size - 1] - sums[0]
  shown.put("skew_ps", skew).put("within_tick", skew < @wiring.tick_ps).finish()
}

fn Model.take_step(edit self, step: Step) {
  match step {
    :wire(rig, wiring) => {
      @wire(rig, wiring)
      @calibrate(rig)
    }
    :drift(device, arrival) => Peers.readings[device.name] = if arrival is some(ps) {
      [ps]
    } else {
      [0, 500]
    }
    :calibrate(rig) => @calibrate(rig)
    :apply(rig, back, faulty) => @apply(rig, back, faulty)
    :retry(rig, back, faulty) => @retry(rig, back, faulty)
    :restart => {
      power_loss()
      start([])
    }
  }

  for rig in RigName.all {
    expect fetch_in_force(rig.name).body == @rigs[rig].expected()
  }
}

test "what's shown as in force agrees with a plain model" (steps: Steps) {
  with_server(() => {
    var model = Model {}
    for (rig, wiring) in [(RigName.a, Wiring.near), (RigName.b, Wiring.apart)] {
      model.wire(rig, wiring)
      model.calibrate(rig)
      model.apply(rig, 0, [])
    }

    for step in steps { model.take_step(step) }
  })
}

test "what's in force agrees with the model when both rigs start with a failure to retry" (
  wirings: (Wiring, Wiring),
  steps: Steps,
) {
  with_server(() => {
    var model = Model {}
    for (rig, wiring) in [(RigName.a, wirings.0), (RigName.b, wirings.1)] {
      model.wire(rig, wiring)
      model.calibrate(rig)
      model.apply(rig, 0, [:pulser, :far])
    }

    for step in steps { model.take_step(step) }
    for rig in RigName.all { model.take_step(:retry(rig, 0, [])) }
  })
}
