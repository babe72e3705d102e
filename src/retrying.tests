// What a retry sends and reports, when one is refused, and what it leaves in force.
import tasks
import server/scenarios { FakeResponse, Peers, anonymous, kill, start, wait }
import ./bench {
  answer_time, apply, busy, calibrate, calibrate_b, cancel_application, define, delay_bench,
  fetch_application, fetch_in_force, in_force_by, in_force_on, is_refused, nothing_in_force,
  request_application, request_calibration, request_retry, retry, wait_for_application,
  wait_for_calibration, with_server,
}

with scenarios, Peers = delay_bench()

fn define_a(tick_ps: Int = 100) {
  define("a", ["scope", "counter", "pulser", "loose"], tick_ps, probes: 2)
}

// The pulser answers its next delay with a 500, and any other instrument reads back 7.
fn fail_next(names: [Str]) {
  for name in names {
    Peers.delay_replies[name] = [
      if name == "pulser" {
        FakeResponse { status: 500 }
      } else {
        FakeResponse { body: `{"delay_ticks": 7}` }
      },
    ]
  }
}

// Runs a scene in which these instruments failed in application 1 of the rig "a". The bench has
// forgotten what that sent.
fn with_failed(names: [Str], scene: fn()) {
  with_server(() => {
    Peers.readings["counter"] = [4700]
    define_a()
    _ = calibrate("a")
    fail_next(names)
    expect apply("a", 1).text_at("status") == "failed"
    expect Peers.delays_sent() == "scope=9 counter=4 pulser=0"
    Peers.delays = []
    scene()
  })
}

test "a retry sends only to the instrument that failed, and the first report stays as it was" {
  with_failed(["scope"], () => {
    first = fetch_application("a", 1)
    accepted = request_retry("a", 1)
    expect accepted.status() == 202 and accepted.text_at("status") == "pending"
    expect ["number", "calibration", "retry_of"].map(field => accepted.int_at(field)) == [2, 1, 1]
    expect accepted.header("location") == "/rigs/a/applications/2"
    expect accepted.int_at("instruments.size") == 0

    ended = wait_for_application("a", 2)
    expect ended.text_at("status") == "applied" and ended.int_at("retry_of") == 1
    expect [0, 1, 2, 3].map(i => ended.json_at("instruments.{i}")) == [
      `{"name":"scope","delay_ticks":9,"status":"set"}`,
      `{"name":"counter","delay_ticks":4,"status":"set"}`,
      `{"name":"pulser","delay_ticks":0,"status":"set"}`,
      `{"name":"loose","status":"skipped"}`,
    ]
    expect Peers.delays_sent() == "scope=9" and Peers.delays[0].tick_ps == 100
    expect in_force_on("a") == in_force_by(2)

    kill()
    start([])
    expect in_force_on("a") == in_force_by(2)
    expect fetch_application("a", 2).body == ended.body
    expect fetch_application("a", 1).body == first.body and not first.contains("retry_of")
  })
}

test "a retry that fails can be retried in its turn" {
  with_failed(["scope", "pulser"], () => {
    fail_next(["pulser"])
    second = retry("a", 1)
    expect Peers.delays_sent() == "scope=9 pulser=0"
    expect Peers.delays[1].at - Peers.delays[0].at >= answer_time
    expect second.text_at("status") == "failed" and in_force_on("a") == nothing_in_force
    expect second.text_at("instruments.0.status") == "set"
    expect second.text_at("instruments.2.fault") == "bad_reply"

    expect retry("a", 2).text_at("status") == "applied"
    expect Peers.delays_sent() == "scope=9 pulser=0 pulser=0" and in_force_on("a") == in_force_by(3)
    list = anonymous().get("/rigs/a/applications")
    expect [0, 1, 2].map(i => list.int_at("applications.{i}.number")) == [3, 2, 1]
    expect [0, 1].map(i => list.int_at("applications.{i}.retry_of")) == [2, 1]
    expect not list.json_at("applications.2").contains("retry_of")
  })
}

test "a retry shows this time's fault, after the usual tries and waits" {
  with_failed(["scope"], () => {
    Peers.delay_replies["scope"] = List.filled(3, busy(429, "1"))
    expect retry("a", 1).json_at("instruments.0")
      == `{"name":"scope","delay_ticks":9,"status":"failed","fault":"bad_reply"}`
    expect Peers.delays_sent() == "scope=9 scope=9 scope=9"
    expect Peers.delays[2].at - Peers.delays[0].at >= 2s
  })
}

test "a retry sends the delay of its own calibration, and not the newest" {
  with_failed(["scope"], () => {
    Peers.readings["pulser"] = [5200]
    expect calibrate("a").int_at("instruments.0.delay_ticks") == 10
    expect retry("a", 1).int_at("calibration") == 1 and Peers.delays_sent() == "scope=9"
    expect in_force_on("a")
      == `{"in_force":true,"calibration":1,"application":2,"without_delay":["loose"],"checked_by":2,"skew_ps":100,"within_tick":false}`
  })
}

test "a retry's refusals come in order, and take no number" {
  with_failed(["scope"], () => {
    for number in [-1, 0, 2, 9] { expect request_retry("a", number).status() == 404 }
    expect request_retry("b", 1).status() == 404
    define_a(tick_ps: 50)
    expect is_refused(request_retry("a", 1), "setup_changed")
    _ = request_calibration("a")
    expect is_refused(request_retry("a", 1), "setup_changed")
    define_a()
    expect is_refused(request_retry("a", 1), "rig_busy")
    _ = wait_for_calibration("a", 2)

    expect request_retry("a", 1).int_at("number") == 2
    expect is_refused(request_retry("a", 2), "not_failed")
    for reply in [request_retry("a", 1), request_application("a", 1), request_calibration("a")] {
      expect is_refused(reply, "rig_busy")
    }

    expect wait_for_application("a", 2).text_at("status") == "applied"
    expect is_refused(request_retry("a", 2), "not_failed")
    define_a(tick_ps: 50)
    expect is_refused(request_retry("a", 2), "not_failed")
  })
}

test "a retry waits for an instrument that it leaves alone, and can be canceled meanwhile" {
  with_failed(["scope"], () => {
    define("b", ["counter"], probes: 50)
    _ = request_calibration("b")
    _ = request_retry("a", 1)
    wait(1s)
    expect fetch_application("a", 2).text_at("status") == "pending" and Peers.delays.is_empty()
    canceled = cancel_application("a", 2)
    expect canceled.status() == 200 and canceled.text_at("status") == "canceled"
    expect canceled.int_at("retry_of") == 1 and is_refused(request_retry("a", 2), "not_failed")

    _ = wait_for_calibration("b", 1)
    expect retry("a", 1).int_at("number") == 3 and Peers.delays_sent() == "scope=9"
    expect in_force_on("a") == in_force_by(3)
  })
}

test "a restart interrupts a retry, and applying again sends every delay" {
  with_failed(["scope"], () => {
    Peers.answer_times["scope"] = 2s
    _ = request_retry("a", 1)
    wait(1s)
    kill()
    start([])
    cut_off = wait_for_application("a", 2)
    expect cut_off.text_at("status") == "interrupted" and cut_off.int_at("retry_of") == 1
    expect in_force_on("a") == nothing_in_force and is_refused(request_retry("a", 2), "not_failed")

    whole = apply("a", 1)
    expect whole.int_at("number") == 3 and whole.text_at("status") == "applied"
    expect not whole.contains("retry_of")
    expect Peers.delays_sent() == "scope=9 scope=9 counter=4 pulser=0"
  })
}

test "when engineers ask to retry and to apply at once, only one is accepted" {
  with_failed(["scope"], () => {
    Peers.answer_times["scope"] = 4s
    statuses = simulate(only: [], () => tasks.map_index(3, i => {
      (if i == 1 { request_application("a", 1) } else { request_retry("a", 1) }).status()
    }))

    expect statuses.sorted() == [202, 409, 409]
  })
}

fn apply_b(names: [Str], tick_ps: Int = 100) {
  calibrate_b(names, tick_ps)
  _ = apply("b", 1)
}

test "a retry ends another rig's calibration only if it sends to one of its instruments" {
  common = each("scope", "pulser")
  with_failed(["scope"], () => {
    apply_b([common])
    before = in_force_on("b")
    expect before != nothing_in_force and retry("a", 1).text_at("status") == "applied"
    expect in_force_on("b") == if common == "scope" { nothing_in_force } else { before }
  })
}

// Retries an application, which has to be refused because of that instrument, and send nothing.
fn expect_outdated(number: Int, name: Str) {
  sent = Peers.delays.size
  refusal = request_retry("a", number)
  expect is_refused(refusal, "outdated")
  expect refusal.text_at("message")
    == "{name} no longer holds its delay, so apply a calibration instead"
  wait(1s)
  expect Peers.delays.size == sent
}

test "a retry is refused if an instrument that it leaves alone was changed" {
  change = each(0..4)
  with_failed(["scope"], () => {
    match change {
      0 => apply_b(["counter"])              // another count
      1 => apply_b(["pulser"], tick_ps: 50)  // the same count of another tick
      2 => {
        Peers.readings["pulser"] = [5200]
        _ = calibrate("a")
        _ = apply("a", 2)
      }
      else => {
        fail_next(["counter"])  // the same delay, which it doesn't confirm
        _ = apply("a", 1)
      }
    }

    before = in_force_on("a")
    expect_outdated(1, if change == 1 { "pulser" } else { "counter" })
    expect in_force_on("a") == before
    _ = apply("a", 1)
    expect fetch_in_force("a").int_at("calibration") == 1
  })
}

test "a retry is refused while an instrument it leaves alone is being set, or if that's cut off" {
  with_failed(["scope"], () => {
    calibrate_b(["pulser"])  // the same delay
    Peers.answer_times["pulser"] = 4s
    _ = request_application("b", 1)
    wait(1s)
    expect_outdated(1, "pulser")
    expect cancel_application("b", 1).status() == 200
    wait(5s)
    expect_outdated(1, "pulser")
  })
}

test "a retry is refused if an instrument that it takes to be set has failed in another retry" {
  with_failed(["scope", "pulser"], () => {
    fail_next(["pulser"])
    _ = retry("a", 1)
    fail_next(["scope"])
    _ = retry("a", 1)
    expect_outdated(2, "scope")
    _ = retry("a", 3)
    expect in_force_on("a") == in_force_by(4)
  })
}

test "an outdated retry names the first instrument to lack its delay, in the calibration's order" {
  with_failed(["scope"], () => {
    apply_b(["pulser", "counter", "scope"], tick_ps: 50)
    define("a", ["loose", "pulser", "counter", "scope"], probes: 2)
    expect_outdated(1, "counter")
  })
}

test "an outdated retry's refusal spells an instrument's name as the rig does" {
  name = each(`ch "1" {name}`, "Zähler ±5")
  with_server(() => {
    Peers.readings[name] = [4700]
    define("a", ["scope", name], probes: 2)
    _ = calibrate("a")
    for failing in ["scope", name] {
      fail_next([failing])
      _ = apply("a", 1)
    }

    expect_outdated(1, name)
  })
}

test "a retry comes into force after other applications that left the same delays" {
  with_failed(["scope"], () => {
    match each(0..5) {
      0 => _ = retry("a", 1)
      1 => _ = apply("a", 1)
      2 => apply_b(["pulser"])
      3 => apply_b(["far", "scope"])
      else => {
        Peers.answer_times["scope"] = 2s
        _ = request_retry("a", 1)
        wait(1s)
        expect cancel_application("a", 2).status() == 200
      }
    }

    number = retry("a", 1).int_at("number")
    expect in_force_on("a") == in_force_by(number)
  })
}

test "a later delay for any of its instruments ends a retry's calibration, even the same delay" {
  name = each("scope", "counter", "pulser")
  with_failed(["scope"], () => {
    _ = retry("a", 1)
    expect in_force_on("a") == in_force_by(2)
    apply_b([name])
    expect in_force_on("a") == nothing_in_force
  })
}

test "an old failure can't be retried once another calibration has been applied" {
  with_failed(["scope"], () => {
    Peers.readings["pulser"] = [5500]
    _ = calibrate("a")
    _ = apply("a", 2)
    lined_up = `{"in_force":true,"calibration":2,"application":2,"without_delay":["loose"],"checked_by":2,"skew_ps":0,"within_tick":true}`
    expect in_force_on("a") == lined_up

    expect_outdated(1, "counter")
    expect Peers.delays_sent() == "scope=13 counter=8 pulser=0" and in_force_on("a") == lined_up

    define_a(tick_ps: 50)
    expect is_refused(request_retry("a", 1), "setup_changed")
    define_a()
    _ = request_calibration("a")
    expect is_refused(request_retry("a", 1), "rig_busy")
    _ = wait_for_calibration("a", 3)
    Peers.delays = []
    expect apply("a", 1).int_at("number") == 3
    expect Peers.delays_sent() == "scope=9 counter=4 pulser=0"
  })
}

// Has a retry of application 1 accepted, behind an application of the rig "b" that's itself
// waiting. That rig has the scope, the counter and an instrument of its own, which arrives at this
// time.
fn retry_behind_b(own_ps: Int) {
  Peers.readings["own"] = [own_ps]
  calibrate_b(["own", "scope", "counter"])
  define("c", ["own"], probes: 20)
  _ = request_calibration("c")
  expect request_application("b", 1).status() == 202
  accepted = request_retry("a", 1)
  expect accepted.status() == 202 and accepted.int_at("number") == 2
}

test "a retry that's outdated by its turn sends nothing, and takes nothing out of force" {
  with_failed(["scope"], () => {
    retry_behind_b(6000)
    ended = wait_for_application("a", 2)
    expect Peers.delays_sent() == "own=0 scope=18 counter=13"
    expect ended.text_at("status") == "outdated" and ended.int_at("retry_of") == 1
    expect ended.int_at("instruments.size") == 0 and not ended.contains("finished_at")
    listed = anonymous().get("/rigs/a/applications")
    expect listed.text_at("applications.0.status") == "outdated"
    expect listed.int_at("applications.0.retry_of") == 1

    if each(true, false) {
      kill()
      start([])
    }

    expect fetch_in_force("b").int_at("application") == 1 and in_force_on("a") == nothing_in_force
    expect is_refused(request_retry("a", 2), "not_failed")
    expect is_refused(cancel_application("a", 2), "not_pending")
    expect fetch_application("a", 2).body == ended.body
    expect calibrate("a").text_at("status") == "done" and Peers.delays.size == 3
  })
}

test "a retry goes ahead if what was applied while it waited left the same delays" {
  with_failed(["scope"], () => {
    retry_behind_b(5150)
    expect wait_for_application("a", 2).text_at("status") == "applied"
    expect Peers.delays_sent() == "own=0 scope=9 counter=4 scope=9"
    expect in_force_on("a") == in_force_by(2) and in_force_on("b") == nothing_in_force
  })
}

test "a retry is outdated if an application ahead of it is cut off before confirming its delays" {
  with_failed(["scope"], () => {
    retry_behind_b(5150)
    Peers.answer_times["scope"] = 4s
    _ = wait_for_calibration("c", 1)
    wait(1s)
    expect cancel_application("b", 1).status() == 200
    expect wait_for_application("a", 2).text_at("status") == "outdated"
    expect Peers.delays_sent() == "own=0 scope=9" and in_force_on("a") == nothing_in_force
  })
}

// Runs a scene in which these instruments read back 7 in application 1 of a rig with no loose
// cable. The pulser then drifted, and calibration 2 was applied.
fn with_overtaken_failure(names: [Str], scene: fn()) {
  with_server(() => {
    Peers.readings["counter"] = [4700]
    define("a", ["scope", "counter", "pulser"], probes: 10)
    _ = calibrate("a")
    for name in names {
      Peers.delay_replies[name] = [FakeResponse { body: `{"delay_ticks": 7}` }]
    }

    expect apply("a", 1).text_at("status") == "failed"
    Peers.readings["pulser"] = [5500]
    _ = calibrate("a")
    expect apply("a", 2).text_at("status") == "applied"
    Peers.delays = []
    scene()
  })
}

test "an outdated failure can be retried again once its own calibration has been applied" {
  with_overtaken_failure(["scope"], () => {
    expect_outdated(1, "counter")
    expect apply("a", 1).int_at("number") == 3
    Peers.delays = []
    ended = retry("a", 1)
    expect ended.int_at("number") == 4 and ended.text_at("status") == "applied"
    expect Peers.delays_sent() == "scope=9"
    expect in_force_on("a")
      == `{"in_force":true,"calibration":1,"application":4,"without_delay":[],"checked_by":2,"skew_ps":400,"within_tick":false}`
  })
}

test "a retry that carries nothing over isn't outdated" {
  with_overtaken_failure(["scope", "counter", "pulser"], () => {
    ended = retry("a", 1)
    expect ended.int_at("number") == 3 and ended.text_at("status") == "applied"
    expect Peers.delays_sent() == "scope=9 counter=4 pulser=0"
    expect in_force_on("a")
      == `{"in_force":true,"calibration":1,"application":3,"without_delay":[],"checked_by":2,"skew_ps":400,"within_tick":false}`
  })
}
