// What the scenes share: the real server, beside a bench of fake instruments.
import json
import server/scenarios {
  FakeResponse, PeerRequest, Peers, Reply, anonymous, becomes_true, kill, peer_address, power_loss,
  send_sigterm,
}
import ./main

pub const answer_time = 100ms

pub data SentDelay { name: Text, ticks: Int, tick_ps: Int, at: Moment }

// Each instrument is at /NAME. It sends its readings in turn, and then starts them again.
pub shared type Bench {
  pub readings: Map<Text, List<Int>> = Map(),
  pub answer_times: Map<Text, Duration> = Map(),  // where it isn't `answer_time`
  pub rearm_times: Map<Text, Duration> = Map(),   // how long it answers 429 after each reading
  pub always_busy: Map<Text, Text> = Map(),       // the Retry-After of one that only answers 503
  pub pulses: List<Text> = [],                    // the instrument that each pulse went to
  pub fired_at: List<Moment> = [],                // and when
  pub delays: List<SentDelay> = [],
  pub delay_replies: Map<Text, List<FakeResponse>> = Map(),  // sent before any that confirms
  ready_at: Map<Text, Moment> = Map(),
}

pub fn busy(status: Int, retry_after: Str) -> FakeResponse {
  FakeResponse { status, headers: [("Retry-After", retry_after)] }
}

fn Bench.take_delay(edit self, name: Str, call: PeerRequest) -> FakeResponse {
  ticks = call.int_at("delay_ticks")
  @delays.push(SentDelay { name, ticks, tick_ps: call.int_at("tick_ps"), at: call.at })
  if edit @delay_replies.get(name) is some(replies) and not replies.is_empty() {
    return replies.remove(0)
  }

  body = json.object().put("delay_ticks", ticks).finish()
  FakeResponse { body, delay_ms: (@answer_times.get(name) else answer_time).ms() }
}

// Lists the delays that have been sent, as in "scope=9 pulser=0".
pub fn Bench.delays_sent(self) -> Text { @delays.map(sent => "{sent.name}={sent.ticks}").join(" ") }

pub Bench is Peers {
  fn respond(edit self, call: PeerRequest) -> FakeResponse {
    if call.route is ["PUT", name] { return @take_delay(name, call) }
    ["POST", name] = call.route else return FakeResponse { status: 404 }
    turn = @pulses.count(earlier => earlier == name)
    @pulses.push(name)
    @fired_at.push(call.at)
    if @always_busy.get(name) is some(retry_after) { return busy(503, retry_after) }
    if @ready_at.get(name) is some(ready) and call.at < ready { return busy(429, "1") }
    delay = @answer_times.get(name) else answer_time
    if @rearm_times.get(name) is some(time) { @ready_at[name] = call.at + delay + time }
    readings = @readings.get(name) else return FakeResponse { status: 404 }
    body = json.object().put("arrival_ps", readings[turn % readings.size]).finish()
    FakeResponse { body, delay_ms: delay.ms() }
  }
}

pub fn usual_bench() -> Bench {
  Bench {
    readings: Map.of_pairs([
      ("scope", [1010, 1000, 1020]),
      ("pulser", [1980]),
      ("digitizer", [1500]),
      ("loose", [9000, 9021, 9000]),
    ]),
  }
}

pub fn with_server(scene: fn()) {
  scenarios.run(main.main, settings: ["INSTRUMENT_ORIGINS={peer_address("bench")}"], scene)
}

pub type Crash = kill | power_loss

pub fn crash(how: Crash) {
  match how {
    :kill => kill()
    :power_loss => power_loss()
  }
}

// Tries each kind of crash, and a shutdown.
pub fn stop_each_way() {
  if each(true, false) { crash(each(Crash.all)) } else { send_sigterm() }
}

// Defines a rig with a tolerance of 20 ps.
pub fn define(rig: Str, names: [Str], tick_ps: Int = 100, probes: Int = 3, scheme: Str = "http") {
  origin = peer_address("bench").replace("http:", "{scheme}:")
  instruments = names.map(name => {
    json.object().put("name", name).put("endpoint", "{origin}/{name.percent_encode()}").finish()
  })

  body = "\{\"tick_ps\":{tick_ps},\"tolerance_ps\":20,\"probes\":{probes},\"instruments\":[{instruments.join(",")}]}"
  expect anonymous().put("/rigs/{rig}", body).status() is 200 | 201
}

pub fn request_calibration(rig: Str) -> Reply { anonymous().post("/rigs/{rig}/calibrations", "") }

pub fn cancel_calibration(rig: Str, number: Int) -> Reply {
  anonymous().post("/rigs/{rig}/calibrations/{number}/cancel", "")
}

pub fn fetch_calibration(rig: Str, number: Int) -> Reply {
  anonymous().get("/rigs/{rig}/calibrations/{number}")
}

pub fn wait_for_calibration(rig: Str, number: Int) -> Reply {
  expect becomes_true(2m, () => fetch_calibration(rig, number).text_at("status") != "pending")
  fetch_calibration(rig, number)
}

pub fn calibrate(rig: Str) -> Reply {
  wait_for_calibration(rig, request_calibration(rig).int_at("number"))
}

pub fn request_application(rig: Str, calibration: Int) -> Reply {
  anonymous().post("/rigs/{rig}/calibrations/{calibration}/apply", "")
}

pub fn cancel_application(rig: Str, number: Int) -> Reply {
  anonymous().post("/rigs/{rig}/applications/{number}/cancel", "")
}

pub fn fetch_application(rig: Str, number: Int) -> Reply {
  anonymous().get("/rigs/{rig}/applications/{number}")
}

pub fn wait_for_application(rig: Str, number: Int) -> Reply {
  expect becomes_true(2m, () => fetch_application(rig, number).text_at("status") != "pending")
  fetch_application(rig, number)
}

pub fn apply(rig: Str, calibration: Int) -> Reply {
  wait_for_application(rig, request_application(rig, calibration).int_at("number"))
}

pub fn request_retry(rig: Str, number: Int) -> Reply {
  anonymous().post("/rigs/{rig}/applications/{number}/retry", "")
}

pub fn retry(rig: Str, number: Int) -> Reply {
  wait_for_application(rig, request_retry(rig, number).int_at("number"))
}

pub fn is_refused(reply: Reply, code: Str) -> Bool {
  reply.status() == 409 and reply.text_at("error") == code
}

pub fn fetch_in_force(rig: Str) -> Reply { anonymous().get("/rigs/{rig}/in-force") }

pub fn in_force_on(rig: Str) -> Text { fetch_in_force(rig).body }

pub const nothing_in_force = `{"in_force":false}`

// What's shown when that application has brought calibration 1 of a rig on the `delay_bench` into
// force.
pub fn in_force_by(application: Int) -> Text {
  shown = `{"in_force":true,"calibration":1,"application":N,"without_delay":["loose"],"checked_by":1,"skew_ps":50,"within_tick":true}`
  shown.replace("N", "{application}")
}

// The scope's delay comes to 9 ticks beside the pulser, and to 18 beside "far".
pub fn delay_bench() -> Bench {
  Bench {
    readings: Map.of_pairs([
      ("scope", [4200]),
      ("pulser", [5150]),
      ("loose", [7000, 7400]),
      ("far", [6000]),
    ]),
  }
}

// Runs a scene in which calibration 1 of the rig "a" is done.
pub fn with_calibrated_rig(scene: fn()) {
  with_server(() => {
    define("a", ["scope", "pulser", "loose"], probes: 2)
    expect calibrate("a").text_at("status") == "done"
    scene()
  })
}

// Calibrates a second rig, once with each of two spellings of its endpoints.
pub fn calibrate_b(names: [Str], tick_ps: Int = 100) {
  define("b", names, tick_ps, probes: 2, scheme: each("http", "HTTP"))
  _ = calibrate("b")
}
