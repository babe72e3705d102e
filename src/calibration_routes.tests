import tasks
import server/scenarios { Peers, anonymous, set_disk_fault, set_peer }
import ./bench {
  calibrate, define, fetch_calibration, is_refused, request_calibration, usual_bench,
  wait_for_calibration, with_server,
}

with scenarios, Peers = usual_bench()

test "a calibration is pending at first, and each rig numbers its own" {
  with_server(() => {
    for rig in ["east", "west"] {
      define(rig, ["scope"])
      accepted = request_calibration(rig)
      expect accepted.status() == 202 and accepted.int_at("number") == 1
      expect anonymous().get(accepted.header("location")).text_at("status") == "pending"
    }
  })
}

test "a rig or a calibration that doesn't exist gets 404" {
  with_server(() => {
    define("east", ["scope"])
    expect request_calibration("west").status() == 404
    expect anonymous().get("/rigs/west/calibrations").status() == 404
    for number in [-1, 0, 1] { expect fetch_calibration("east", number).status() == 404 }
  })
}

test "when three engineers ask at once, the rig is calibrated for only one" {
  with_server(() => {
    set_peer("bench", :slow(4s), optional: true)
    define("east", ["scope"])
    statuses =
      simulate(only: [], () => tasks.map_index(3, _ => request_calibration("east").status()))
    expect statuses.sorted() == [202, 409, 409]
    expect is_refused(request_calibration("east"), "rig_busy")
  })
}

test "no refusal may be cached" {
  with_server(() => {
    define("east", ["scope"])
    _ = request_calibration("east")
    sheet = anonymous().get("/rigs/east/calibrations/1/sheet.csv")
    for refusal in [
      request_calibration("east"),
      request_calibration("west"),
      fetch_calibration("east", 2),
      sheet,
    ] {
      expect refusal.status() is 404 | 409 and refusal.header("cache-control") == "no-store"
    }
  })
}

test "a refusal needs no room on the disk, and doesn't use up its idempotency key" {
  with_server(() => {
    define("east", ["scope"], probes: 10)
    _ = request_calibration("east")
    engineer = anonymous().with_header("idempotency-key", "k")
    set_disk_fault(each(:ok, :full), optional: true)  // Nothing should be written meanwhile.
    expect is_refused(engineer.post("/rigs/east/calibrations", ""), "rig_busy")
    set_disk_fault(:ok)
    _ = wait_for_calibration("east", 1)
    expect engineer.post("/rigs/east/calibrations", "").int_at("number") == 2
  })
}

test "a rig's history has only its own calibrations, newest first" {
  with_server(() => {
    define("east-2", ["scope"])
    _ = calibrate("east-2")
    define("east", ["pulser", "scope", "loose", "digitizer", "absent"])
    for _ in 0..2 { _ = calibrate("east") }
    _ = request_calibration("east")

    first = anonymous().get("/rigs/east/calibrations?limit=2")
    expect first.int_at("calibrations.0.number") == 3
    expect first.text_at("calibrations.0.status") == "pending"
    expect first.int_at("calibrations.1.largest_delay_ps") == 900
    expect first.json_at("calibrations.1.without_delay") == `["loose","absent"]`

    second = anonymous().get("/rigs/east/calibrations?cursor={first.text_at("next")}")
    expect second.int_at("calibrations.size") == 1 and second.int_at("calibrations.0.number") == 1
  })
}
