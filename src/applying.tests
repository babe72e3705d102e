// What an application sends and reports, and when one is refused.
import tasks
import server/scenarios { FakeResponse, Peers, anonymous, checkpoint, kill, set_peer, start, wait }
import ./bench {
  answer_time, apply, busy, calibrate, cancel_application, cancel_calibration, define, delay_bench,
  fetch_application, fetch_calibration, is_refused, request_application, request_calibration,
  wait_for_application, with_calibrated_rig,
}

with scenarios, Peers = delay_bench()

test "each aligned instrument gets its delay in turn, and the calibration stays as it was" {
  with_calibrated_rig(() => {
    paths = ["calibrations/1", "calibrations/1/sheet.csv", "calibrations", "history.csv"]
    before = paths.map(path => anonymous().get("/rigs/a/{path}").body)
    accepted = request_application("a", 1)
    expect accepted.status() == 202 and accepted.text_at("status") == "pending"
    expect accepted.text_at("rig") == "a" and accepted.int_at("calibration") == 1
    expect accepted.int_at("number") == 1
      and accepted.header("location") == "/rigs/a/applications/1"
    expect accepted.int_at("instruments.size") == 0 and not accepted.contains("finished_at")

    ended = wait_for_application("a", 1)
    expect ended.text_at("status") == "applied"
    expect ended.text_at("requested_at") == accepted.text_at("requested_at")
    expect ended.text_at("finished_at") > ended.text_at("requested_at")
    expect ended.json_at("instruments.0") == `{"name":"scope","delay_ticks":9,"status":"set"}`
    expect ended.json_at("instruments.1") == `{"name":"pulser","delay_ticks":0,"status":"set"}`
    expect ended.json_at("instruments.2") == `{"name":"loose","status":"skipped"}`
    expect Peers.delays_sent() == "scope=9 pulser=0"
      and Peers.delays.all(sent => sent.tick_ps == 100)
    expect Peers.delays[1].at - Peers.delays[0].at >= answer_time
    expect paths.map(path => anonymous().get("/rigs/a/{path}").body) == before
  })
}

test "an instrument that fails is reported, and the rest still get their delays" {
  (body, fault) = each(
    (`{"delay_ticks": 7}`, `"mismatch","read_back_ticks":7`),
    (`{"delay_ticks": 9.9E+37}`, `"mismatch","read_back_ticks":9.9E+37`),
    (`{"arrival_ps": 4200}`, `"bad_reply"`),
  )

  with_calibrated_rig(() => {
    Peers.delay_replies["scope"] = [FakeResponse { body }]
    ended = apply("a", 1)
    expect ended.text_at("status") == "failed" and ended.contains("finished_at")
    expect ended.body.contains(
      `{"name":"scope","delay_ticks":9,"status":"failed","fault":` + "{fault}\}"
    )
    expect ended.text_at("instruments.1.status") == "set"
    expect Peers.delays_sent() == "scope=9 pulser=0"

    kill()
    start([])
    expect fetch_application("a", 1).body == ended.body
  })
}

test "a busy instrument is waited for, and no other gets its delay meanwhile" {
  with_calibrated_rig(() => {
    Peers.delay_replies["scope"] = [busy(429, "1")]
    expect apply("a", 1).text_at("status") == "applied"
    expect Peers.delays_sent() == "scope=9 scope=9 pulser=0"
    expect Peers.delays[1].at - Peers.delays[0].at >= 1s
  })
}

test "a delay that gets no answer within five seconds is sent three times" {
  with_calibrated_rig(() => {
    set_peer("bench", :slow(4800ms))
    expect apply("a", 1).text_at("status") == "applied"
    set_peer("bench", each(:slow(5100ms), :stall, :drop))
    since = checkpoint()
    expect apply("a", 1).text_at("instruments.0.fault") == "unreachable"
    expect since.outgoing_calls("PUT").size == 6
  })
}

test "a host that's taken off the list gets no delay" {
  with_calibrated_rig(() => {
    kill()
    start(["INSTRUMENT_ORIGINS=http://elsewhere.test"])
    expect apply("a", 1).text_at("instruments.0.fault") == "unreachable"
    expect Peers.delays.is_empty()
  })
}

test "an application's refusals come in order, and take no number" {
  with_calibrated_rig(() => {
    define("a", ["loose"], probes: 2)
    _ = calibrate("a")
    define("a", ["far"], probes: 1000)
    _ = request_calibration("a")
    _ = cancel_calibration("a", 3)
    _ = request_calibration("a")

    // The rig is busy, and only calibrations 3 and 4 fit it.
    for number in [-1, 0, 9] { expect request_application("a", number).status() == 404 }
    expect request_application("b", 1).status() == 404
    for number in [3, 4] {
      expect is_refused(request_application("a", number), "not_done")
    }

    expect is_refused(request_application("a", 2), "no_delays")
    expect is_refused(request_application("a", 1), "setup_changed")
    define("a", ["scope", "pulser", "loose"], probes: 2)
    expect is_refused(request_application("a", 3), "not_done")
    expect is_refused(request_application("a", 1), "rig_busy")
    expect fetch_application("a", 1).status() == 404 and fetch_application("b", 1).status() == 404

    _ = cancel_calibration("a", 4)
    expect request_application("a", 1).int_at("number") == 1
    expect is_refused(request_application("a", 1), "rig_busy")
      and is_refused(request_calibration("a"), "rig_busy")
    _ = wait_for_application("a", 1)
    expect request_calibration("a").int_at("number") == 5
  })
}

test "when engineers ask to apply and to calibrate at once, only one is accepted" {
  with_calibrated_rig(() => {
    set_peer("bench", :slow(4s), optional: true)
    statuses = simulate(only: [], () => tasks.map_index(3, i => {
      (if i == 1 { request_calibration("a") } else { request_application("a", 1) }).status()
    }))

    expect statuses.sorted() == [202, 409, 409]
  })
}

test "applications and calibrations share the four places" {
  with_calibrated_rig(() => {
    for rig in ["b", "c", "d", "e"] {
      Peers.readings[rig] = [1000]
      define(rig, [rig], probes: 20)
      _ = request_calibration(rig)
    }

    _ = request_application("a", 1)
    wait(1s)
    expect Peers.delays.is_empty()
    expect wait_for_application("a", 1).text_at("status") == "applied"
  })
}

test "an application waits for an instrument that it skips, and ignores a later edit of its rig" {
  with_calibrated_rig(() => {
    define("b", ["loose"], probes: 20)
    _ = request_calibration("b")
    _ = request_application("a", 1)
    define("a", ["far", "pulser"], tick_ps: 50)
    wait(1s)
    expect Peers.delays.is_empty()
    expect wait_for_application("a", 1).text_at("status") == "applied"
    expect Peers.delays_sent() == "scope=9 pulser=0" and Peers.delays[0].tick_ps == 100
  })
}

test "a rig's list has only its own applications, newest first and without instruments" {
  with_calibrated_rig(() => {
    define("a-2", ["far"])
    _ = calibrate("a-2")
    expect anonymous().get("/rigs/a-2/applications").body == `{"applications":[]}`
    expect apply("a-2", 1).int_at("number") == 1
    expect anonymous().get("/rigs/b/applications").status() == 404

    _ = apply("a", 1)
    Peers.delay_replies["pulser"] = [FakeResponse { status: 500 }]
    _ = apply("a", 1)
    _ = request_application("a", 1)
    first = anonymous().get("/rigs/a/applications?limit=2")
    expect [0, 1].map(i => first.int_at("applications.{i}.number")) == [3, 2]
    expect [0, 1].map(i => first.text_at("applications.{i}.status")) == ["pending", "failed"]
    expect not first.contains("instruments")

    second = anonymous().get("/rigs/a/applications?cursor={first.text_at("next")}")
    expect second.int_at("applications.size") == 1
    expect second.text_at("applications.0.status") == "applied"
  })
}

test "a canceled application sends nothing more, and its request under way is waited for" {
  with_calibrated_rig(() => {
    Peers.answer_times["scope"] = 2s
    _ = request_application("a", 1)
    wait(1s)
    canceled = cancel_application("a", 1)
    expect canceled.status() == 200 and canceled.text_at("status") == "canceled"
    expect canceled.int_at("instruments.size") == 0 and not canceled.contains("finished_at")

    pulses = Peers.pulses.size
    expect calibrate("a").text_at("status") == "done"
    expect Peers.fired_at[pulses] - Peers.delays[0].at >= 2s
    expect Peers.delays_sent() == "scope=9"
    expect cancel_application("a", 1).body == canceled.body
  })
}

test "a cancel ends a wait for a busy instrument, and that delay isn't tried again" {
  with_calibrated_rig(() => {
    Peers.delay_replies["scope"] = [busy(503, "10")]
    _ = request_application("a", 1)
    wait(1s)
    _ = cancel_application("a", 1)
    _ = request_calibration("a")
    wait(1s)
    expect fetch_calibration("a", 2).text_at("status") == "done"
    wait(30s)
    expect Peers.delays_sent() == "scope=9"
  })
}

test "only a pending application can be canceled, and not as a calibration" {
  with_calibrated_rig(() => {
    _ = request_application("a", 1)
    expect is_refused(cancel_calibration("a", 1), "not_pending")
    expect wait_for_application("a", 1).text_at("status") == "applied"
    Peers.delay_replies["scope"] = [FakeResponse { status: 500 }]
    expect apply("a", 1).text_at("status") == "failed"
    _ = request_application("a", 1)
    kill()
    start([])
    expect wait_for_application("a", 3).text_at("status") == "interrupted"

    for number in 1..=3 {
      expect is_refused(cancel_application("a", number), "not_pending")
    }

    for number in [-1, 0, 4] { expect cancel_application("a", number).status() == 404 }
    expect cancel_application("b", 1).status() == 404
  })
}

test "a cancel's refusal names the kind of job that has ended" {
  with_calibrated_rig(() => {
    _ = apply("a", 1)
    for kind in ["calibration", "application"] {
      ended = anonymous().post("/rigs/a/{kind}s/1/cancel", "")
      expect is_refused(ended, "not_pending")
      expect ended.text_at("message") == "the {kind} has already ended"
      missing = anonymous().post("/rigs/a/{kind}s/9/cancel", "")
      expect missing.status() == 404 and missing.text_at("error") == "not_found"
    }
  })
}

test "a list of applications takes a limit from 1 to 200" {
  with_calibrated_rig(() => {
    for limit in [1, 200] {
      expect anonymous().get("/rigs/a/applications?limit={limit}").status() == 200
    }

    for limit in [0, 201] {
      refusal = anonymous().get("/rigs/a/applications?limit={limit}")
      expect refusal.status() == 400 and refusal.text_at("error") == "bad_request"
      expect refusal.text_at("field") == "limit"
    }
  })
}
