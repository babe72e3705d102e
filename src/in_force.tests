import server/scenarios {
  FakeResponse, Peers, anonymous, kill, send_sigterm, set_disk_fault, start, wait,
}
import ./bench {
  Crash, apply, busy, calibrate, calibrate_b, cancel_application, cancel_calibration, crash, define,
  delay_bench, fetch_application, fetch_in_force, in_force_by, in_force_on, is_refused,
  nothing_in_force, request_application, request_calibration, stop_each_way, wait_for_application,
  wait_for_calibration, with_calibrated_rig, with_server,
}

with scenarios, Peers = delay_bench()

test "a calibration is in force once it's applied, also after a restart" {
  with_calibrated_rig(() => {
    expect fetch_in_force("a").status() == 200 and in_force_on("a") == nothing_in_force
    expect fetch_in_force("b").status() == 404
    _ = request_application("a", 1)
    expect in_force_on("a") == nothing_in_force
    _ = wait_for_application("a", 1)
    expect in_force_on("a") == in_force_by(1)
    stop_each_way()
    start([])
    expect in_force_on("a") == in_force_by(1)
  })
}

// Calibrates "a" with these readings, and returns what's then shown of the check.
fn check_with(scope: [Int], pulser: Int) -> Text {
  Peers.readings["scope"] = scope
  Peers.readings["pulser"] = [pulser]
  _ = calibrate("a")
  in_force_on("a")
    .trim_prefix(`{"in_force":true,"calibration":1,"application":1,"without_delay":["loose"],`)
}

test "the delays in force are checked against the newest calibration" {
  with_calibrated_rig(() => {
    _ = apply("a", 1)
    expect check_with([4500], 5450) == `"checked_by":2,"skew_ps":50,"within_tick":true}`
    expect check_with([4200], 5200) == `"checked_by":3,"skew_ps":100,"within_tick":false}`
    expect check_with([4200, 4300], 5150) == `"checked_by":4}`

    _ = apply("a", 3)
    expect Peers.delays_sent() == "scope=9 pulser=0 scope=10 pulser=0"
    expect in_force_on("a")
      == `{"in_force":true,"calibration":3,"application":2,"without_delay":["loose"],"checked_by":4}`
  })
}

test "delays in force are checked by name, without skipped instruments or other calibrations" {
  with_calibrated_rig(() => {
    _ = apply("a", 1)
    Peers.readings["loose"] = [9000]
    define("a", ["loose", "pulser", "scope"], probes: 2)
    expect check_with([4349], 5150) == `"checked_by":2,"skew_ps":99,"within_tick":true}`

    // One doesn't fit, and the next is pending.
    checked = in_force_on("a")
    define("a", ["scope", "pulser"], probes: 2)
    _ = calibrate("a")
    define("a", ["scope", "pulser", "loose"], probes: 1000)
    _ = request_calibration("a")
    expect in_force_on("a") == checked
  })
}

test "an instrument that has become unstable is skipped, and the newer calibration is in force" {
  with_server(() => {
    Peers.readings["counter"] = [4700]
    define("a", ["scope", "counter", "pulser"], probes: 10)
    _ = calibrate("a")
    _ = apply("a", 1)
    Peers.readings["scope"] = [4200, 4600]
    _ = calibrate("a")
    Peers.delays = []
    expect apply("a", 2).text_at("instruments.0.status") == "skipped"
    expect Peers.delays_sent() == "counter=4 pulser=0"
    expect in_force_on("a")
      == `{"in_force":true,"calibration":2,"application":2,"without_delay":["scope"],"checked_by":2,"skew_ps":50,"within_tick":true}`
  })
}

test "an application that fails leaves nothing in force, until another succeeds" {
  with_calibrated_rig(() => {
    _ = apply("a", 1)
    for body in [`{"delay_ticks": 7}`, `{"arrival_ps": 4200}`] {
      Peers.delay_replies["scope"] = [FakeResponse { body }]
      expect apply("a", 1).text_at("status") == "failed" and in_force_on("a") == nothing_in_force
    }

    Peers.delay_replies["scope"] = [busy(429, "1")]
    _ = apply("a", 1)
    expect in_force_on("a") == in_force_by(4)
    list = anonymous().get("/rigs/a/applications")
    expect [0, 1, 2, 3].map(i => list.int_at("applications.{i}.number")) == [4, 3, 2, 1]
  })
}

test "a calibration is in force only while it fits" {
  with_calibrated_rig(() => {
    _ = apply("a", 1)
    rig = anonymous().get("/rigs/a").body
    swapped =
      rig.replace("/scope", "/other").replace("/pulser", "/scope").replace("/other", "/pulser")
    match each(0..3) {
      0 => define("a", ["scope", "pulser", "loose"], tick_ps: 50)
      1 => expect anonymous().put("/rigs/a", swapped).status() == 200
      else => define("a", ["scope", "pulser", "loose", "far"])
    }

    refusal = request_application("a", 1)
    expect in_force_on("a") == nothing_in_force and is_refused(refusal, "setup_changed")
    define("a", ["loose", "pulser", "scope"], probes: 5, scheme: each("http", "HTTP"))
    expect in_force_on("a") == in_force_by(1)
    expect apply("a", 1).int_at("number") == 2
    expect Peers.delays_sent() == "scope=9 pulser=0 scope=9 pulser=0"
  })
}

test "a rig's next application ends what's in force for good, even with other instruments" {
  with_calibrated_rig(() => {
    _ = apply("a", 1)
    define("a", ["far"])
    _ = calibrate("a")
    _ = apply("a", 2)
    define("a", ["scope", "pulser", "loose"])
    expect in_force_on("a") == nothing_in_force
  })
}

test "another rig's delay for one of its instruments takes a calibration out of force" {
  with_calibrated_rig(() => {
    calibrate_b(["far", "scope"])
    _ = apply("a", 1)
    _ = apply("b", 1)
    expect Peers.delays_sent() == "scope=9 pulser=0 far=0 scope=18"
    expect fetch_in_force("b").int_at("calibration") == 1 and in_force_on("a") == nothing_in_force
  })
}

test "an instrument that either rig skips takes nothing out of force" {
  with_calibrated_rig(() => {
    Peers.readings["scope"] = [4200, 4300]
    Peers.readings["loose"] = [6000]
    define("b", ["far", "scope", "loose"], probes: 2)
    _ = calibrate("b")
    _ = apply("a", 1)
    _ = apply("b", 1)
    expect Peers.delays_sent() == "scope=9 pulser=0 far=0 loose=0"
    expect fetch_in_force("b").int_at("calibration") == 1 and in_force_on("a") == in_force_by(1)
  })
}

test "an application that ends while it waits changes nothing" {
  with_calibrated_rig(() => {
    _ = apply("a", 1)
    calibrate_b(["far", "scope"])
    define("c", ["far"], probes: 100)
    _ = request_calibration("c")
    _ = request_application("b", 1)
    wait(1s)
    expect fetch_application("b", 1).text_at("status") == "pending"
      and in_force_on("a") == in_force_by(1)
    expect is_refused(request_calibration("b"), "rig_busy")
    if each(true, false) {
      expect cancel_application("b", 1).text_at("status") == "canceled"
    } else {
      kill()
      start([])
      expect wait_for_application("b", 1).text_at("status") == "interrupted"
    }

    _ = wait_for_calibration("c", 1)
    wait(1s)
    expect Peers.delays_sent() == "scope=9 pulser=0" and in_force_on("a") == in_force_by(1)
  })
}

test "an application that's cut off in its turn leaves nothing in force" {
  with_calibrated_rig(() => {
    _ = apply("a", 1)
    Peers.answer_times["scope"] = 2s
    _ = request_application("a", 1)
    wait(1s)
    expect in_force_on("a") == nothing_in_force
    ending = each("canceled", "interrupted")
    if ending == "canceled" {
      _ = cancel_application("a", 2)
    } else {
      crash(each(Crash.all))
      start([])
    }

    wait(10s)
    expect fetch_application("a", 2).text_at("status") == ending
      and in_force_on("a") == nothing_in_force
    expect Peers.delays_sent() == "scope=9 pulser=0 scope=9"
  })
}

// A shutdown waits for the request under way, and cuts the session off a moment later.
test "an application that a shutdown cuts off leaves nothing in force" {
  with_calibrated_rig(() => {
    _ = apply("a", 1)
    for name in ["scope", "pulser"] { Peers.answer_times[name] = 2s }
    _ = request_application("a", 1)
    wait(1s)
    send_sigterm()
    start([])
    expect wait_for_application("a", 2).text_at("status") == "interrupted"
      and in_force_on("a") == nothing_in_force
  })
}

test "on a full disk, nothing is sent until the turn can be saved" {
  with_calibrated_rig(() => {
    _ = apply("a", 1)
    define("b", ["loose"], probes: 20)
    _ = request_calibration("b")
    _ = request_application("a", 1)
    Peers.answer_times["loose"] = 2s
    wait(500ms)
    _ = cancel_calibration("b", 1)
    set_disk_fault(:full)
    wait(1m)
    expect Peers.delays.size == 2 and in_force_on("a") == in_force_by(1)
    set_disk_fault(:ok)
    expect wait_for_application("a", 2).text_at("status") == "applied"
    expect fetch_in_force("a").int_at("application") == 2
  })
}
