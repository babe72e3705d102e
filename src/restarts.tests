// What becomes of a job when the server stops, or its disk or network fails.
import server/scenarios { Peers, anonymous, kill, set_disk_fault, start, wait }
import ./bench {
  calibrate, cancel_application, cancel_calibration, define, fetch_application, fetch_calibration,
  is_refused, request_application, request_calibration, stop_each_way, usual_bench,
  wait_for_calibration, with_server,
}

with scenarios, Peers = usual_bench()

test "a finished calibration is the same after a restart" {
  with_server(() => {
    define("east", ["scope", "pulser", "loose", "absent"])
    done = calibrate("east")
    stop_each_way()
    start([])
    expect fetch_calibration("east", 1).body == done.body
  })
}

test "a restart interrupts a session, which fires no more pulses and gives no delays" {
  with_server(() => {
    define("east", ["scope", "pulser"])
    _ = request_calibration("east")
    wait(250ms)
    stop_each_way()
    fired = Peers.pulses.size
    expect 0 < fired < 6

    start([])
    interrupted = wait_for_calibration("east", 1)
    expect interrupted.text_at("status") == "interrupted"
    expect interrupted.int_at("instruments.size") == 0
    wait(10s)
    expect Peers.pulses.size == fired
    expect calibrate("east").int_at("instruments.0.delay_ticks") == 9
  })
}

test "findings wait for room on a full disk, without being probed again" {
  with_server(() => {
    define("east", ["scope", "pulser"])
    _ = request_calibration("east")
    set_disk_fault(:full)
    wait(1m)
    expect fetch_calibration("east", 1).text_at("status") == "pending"
    set_disk_fault(:ok)
    expect wait_for_calibration("east", 1).int_at("instruments.0.delay_ticks") == 9
    expect Peers.pulses.size == 6
  })
}

test "a host that's taken off the list gets no more pulses" {
  with_server(() => {
    define("east", ["scope"])
    kill()
    start(["INSTRUMENT_ORIGINS=http://elsewhere.test"])
    expect calibrate("east").text_at("instruments.0.fault") == "unreachable"
    expect Peers.pulses.is_empty()
  })
}

test "whatever fails, a calibration ends, gives no wrong delay and frees its rig" {
  set_time_limit(120s)
  with_server(() => {
    define("east", ["digitizer", "pulser"])
    engineer = anonymous().with_header("idempotency-key", "k")
    simulate(() => {
      _ = engineer.post("/rigs/east/calibrations", "")
      wait(1s)
    })

    expect engineer.post("/rigs/east/calibrations", "").int_at("number") == 1
    ended = wait_for_calibration("east", 1)
    if ended.text_at("status") == "done" {
      is_aligned = [0, 1].map(i => ended.text_at("instruments.{i}.status") == "aligned")
      if is_aligned[0] {
        expect ended.int_at("instruments.0.delay_ticks") == if is_aligned[1] { 4 } else { 0 }
      }

      if is_aligned[1] { expect ended.int_at("instruments.1.delay_ticks") == 0 }
    }

    next = calibrate("east")
    expect next.int_at("number") == 2 and next.int_at("instruments.0.delay_ticks") == 4
  })
}

test "the server starts on a full disk, even with a session to interrupt" {
  with_server(() => {
    define("east", ["scope", "pulser"])
    _ = request_calibration("east")
    kill()
    set_disk_fault(:full)
    start([])
    expect fetch_calibration("east", 1).text_at("status") == "pending"
    set_disk_fault(:ok)
    expect wait_for_calibration("east", 1).text_at("status") == "interrupted"
  })
}

// Starts the server on a disk that's slow enough for a request to get ahead of a save.
fn start_until_healthy() {
  set_disk_fault(:slow(50ms))
  start([])
  expect anonymous().get("/healthz").status() == 200
}

test "an application that was cut off is interrupted by the time that the server is healthy" {
  with_server(() => {
    define("east", ["scope", "pulser"])
    _ = calibrate("east")
    Peers.answer_times["scope"] = 2s
    _ = request_application("east", 1)
    wait(1s)
    kill()
    start_until_healthy()
    match each(0..3) {
      0 => expect fetch_application("east", 1).text_at("status") == "interrupted"
      1 => expect is_refused(cancel_application("east", 1), "not_pending")
      else => expect request_application("east", 1).int_at("number") == 2
    }
  })
}

test "a calibration that was cut off is interrupted by the time that the server is healthy" {
  with_server(() => {
    define("east", ["scope", "pulser"])
    _ = request_calibration("east")
    kill()
    start_until_healthy()
    match each(0..3) {
      0 => expect fetch_calibration("east", 1).text_at("status") == "interrupted"
      1 => expect is_refused(cancel_calibration("east", 1), "not_pending")
      else => expect request_calibration("east").int_at("number") == 2
    }
  })
}
