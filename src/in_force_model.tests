// Runs generated steps on the server and on a plain model of what's in force, and compares them.
import json
import server/scenarios { FakeResponse, Peers, power_loss, start }
import ./bench {
  calibrate, define, delay_bench, fetch_in_force, request_apply, wait_for_application, with_server,
}

with scenarios, Peers = delay_bench()

type RigName = a | b
type Device = scope | pulser | far

table Wiring | devices: List<Text> | tick_ps: Int {
  near       | ["scope", "pulser"] | 100
  reversed   | ["pulser", "scope"] | 100
  fine       | ["scope", "pulser"] | 30
  wide       | ["far", "scope"]    | 100
  apart      | ["far"]             | 100
}

fn Wiring.fits(self, other: Wiring) -> Bool {
  @tick_ps == other.tick_ps and Set.of(@devices) == Set.of(other.devices)
}

type Arrival = Int where 4000 <= it <= 4400
type Back = Int where 0 <= it <= 1

// `drift` with no arrival makes an instrument unstable. `apply` counts back from the newest
// calibration, and may name an instrument that reads back another count.
type Step =
  | wire(RigName, Wiring)
  | drift(Device, Arrival?)
  | calibrate(RigName)
  | apply(RigName, Back, Device?)
  | restart

type Steps = List<Step> where 4 <= it.size <= 14

// `arrivals` has just the aligned instruments.
data Measured { wiring: Wiring, arrivals: Map<Text, Int> }

fn Measured.ticks(self, name: Str) -> Int {
  last = @arrivals.values().max() else panic("it's aligned")
  (last - @arrivals[name]) / @wiring.tick_ps
}

data Standing { calibration: Int, application: Int, measured: Measured }

data RigModel {
  wiring: Wiring,
  calibrations: List<Measured> = [],
  applications: Int = 0,
  standing: Standing? = none,
}

data Model { rigs: Map<RigName, RigModel> = Map() }

fn Model.wire(edit self, rig: RigName, wiring: Wiring) {
  define(rig.name, wiring.devices.map(name => name[..]), wiring.tick_ps, probes: 2)
  @rigs.get_or_insert(rig, RigModel { wiring }).wiring = wiring
}

fn Model.calibrate(edit self, rig: RigName) {
  _ = calibrate(rig.name)
  wiring = @rigs[rig].wiring
  stable = wiring.devices.filter(name => Peers.readings[name].size == 1)
  arrivals = Map.of(stable, name => (name, Peers.readings[name][0]))
  @rigs[rig].calibrations.push(Measured { wiring, arrivals })
}

fn Model.apply(edit self, rig: RigName, back: Back, faulty: Device?) {
  calibration = max(@rigs[rig].calibrations.size - back, 1)
  measured = copy @rigs[rig].calibrations[calibration - 1]
  Peers.delays = []
  Peers.delay_replies = Map()
  if faulty is some(device) {
    Peers.delay_replies[device.name] = [FakeResponse { body: `{"delay_ticks":-1}` }]
  }

  reply = request_apply(rig.name, calibration)
  if measured.arrivals.is_empty() or not measured.wiring.fits(@rigs[rig].wiring) {
    expect reply.contains(if measured.arrivals.is_empty() { "no_delays" } else { "setup_changed" })
    return
  }

  @rigs[rig].applications += 1
  application = @rigs[rig].applications
  for name in @rigs.keys() {
    standing = @rigs[name].standing else continue
    if name == rig or standing.measured.arrivals.any((set, _) => measured.arrivals.has(set)) {
      @rigs[name].standing = none
    }
  }

  has_failed = faulty is some(device) and measured.arrivals.has(device.name)
  if not has_failed {
    @rigs[rig].standing = Standing { calibration, application, measured }
  }

  status = wait_for_application(rig.name, application).text_at("status")
  expect status == if has_failed { "failed" } else { "applied" }
  expect Peers.delays_sent()
    == measured.arrivals.map((name, _) => "{name}={measured.ticks(name)}").join(" ")
}

fn RigModel.expected(self) -> Text {
  standing = @standing else return `{"in_force":false}`
  applied = standing.measured
  if not applied.wiring.fits(@wiring) { return `{"in_force":false}` }
  newest = @calibrations.find_last_where(it => it.wiring.fits(@wiring)) else panic("one fits")
  shown = json.object()
    .put("in_force", true)
    .put("calibration", standing.calibration)
    .put("application", standing.application)
    .put("without_delay", applied.wiring.devices.filter(name => not applied.arrivals.has(name)))
    .put("checked_by", newest + 1)

  arrivals = @calibrations[newest].arrivals
  if applied.arrivals.any((name, _) => not arrivals.has(name)) { return shown.finish() }
  sums = applied.arrivals
    .map((name, _) => arrivals[name] + applied.ticks(name) * @wiring.tick_ps)
    .sorted()
  skew = sums[sums.size - 1] - sums[0]
  shown.put("skew_ps", skew).put("within_tick", skew < @wiring.tick_ps).finish()
}

test "what's shown as in force agrees with a plain model" (steps: Steps) {
  with_server(() => {
    var model = Model {}
    for (rig, wiring) in [(RigName.a, Wiring.near), (RigName.b, Wiring.apart)] {
      model.wire(rig, wiring)
      model.calibrate(rig)
      model.apply(rig, 0, none)
    }

    for step in steps {
      match step {
        :wire(rig, wiring) => {
          model.wire(rig, wiring)
          model.calibrate(rig)
        }
        :drift(device, arrival) => Peers.readings[device.name] = if arrival is some(ps) {
          [ps]
        } else {
          [0, 500]
        }
        :calibrate(rig) => model.calibrate(rig)
        :apply(rig, back, faulty) => model.apply(rig, back, faulty)
        :restart => {
          power_loss()
          start([])
        }
      }

      for rig in RigName.all {
        expect fetch_in_force(rig.name).body == model.rigs[rig].expected()
      }
    }
  })
}
