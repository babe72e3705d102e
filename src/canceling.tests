// What becomes of a calibration that's canceled, and of those that wait for it.
import tasks
import server/scenarios { Peers, Reply, anonymous, kill, set_disk_fault, start, wait }
import ./bench {
  Crash, calibrate, cancel_calibration, crash, define, fetch_calibration, is_refused,
  request_calibration, usual_bench, wait_for_calibration, with_server,
}

with scenarios, Peers = usual_bench()

// Begins a long calibration of "east", and cancels it while its second pulse is under way.
fn cancel_during_a_pulse() -> Reply {
  Peers.answer_times["scope"] = 1s
  define("east", ["scope"], probes: 1000)
  _ = request_calibration("east")
  wait(1500ms)
  expect Peers.pulses.size == 2
  cancel_calibration("east", 1)
}

test "a canceled calibration keeps its number and no readings, also after a restart" {
  with_server(() => {
    canceled = cancel_during_a_pulse()
    expect canceled.status() == 200 and canceled.text_at("status") == "canceled"
    expect canceled.int_at("instruments.size") == 0 and not canceled.contains("finished_at")
    define("east", ["scope"], probes: 2)
    next = request_calibration("east")
    expect next.status() == 202 and next.int_at("number") == 2
    expect wait_for_calibration("east", 2).text_at("status") == "done"
    expect Peers.pulses.size == 4 and Peers.fired_at[2] - Peers.fired_at[1] >= 1s

    crash(each(Crash.all))
    start([])
    wait(1s)
    expect fetch_calibration("east", 1).body == canceled.body
  })
}

test "a pulse that's under way holds up its rig, and any rig that shares an endpoint" {
  with_server(() => {
    _ = cancel_during_a_pulse()
    (rig, names) = each(("east", ["pulser", "digitizer"]), ("west", ["pulser", "scope"]))
    define(rig, names)
    expect calibrate(rig).text_at("status") == "done"
    expect Peers.pulses[2] == "pulser" and Peers.fired_at[2] - Peers.fired_at[1] >= 1s
  })
}

test "a pulse that times out after a cancel is waited for, and isn't tried again" {
  with_server(() => {
    Peers.answer_times["scope"] = 20s
    define("east", ["scope"])
    _ = request_calibration("east")
    wait(1s)
    _ = cancel_calibration("east", 1)
    define("east", ["pulser"])
    _ = calibrate("east")
    expect Peers.pulses == ["scope", "pulser", "pulser", "pulser"]
    expect Peers.fired_at[1] - Peers.fired_at[0] >= 4990ms
  })
}

test "a calibration that's canceled while it waits fires nothing, and holds up nobody" {
  with_server(() => {
    Peers.readings = Map.of_pairs([("scope", [4200]), ("pulser", [4000]), ("digitizer", [5150])])
    Peers.readings["spare"] = [1000]
    define("a", ["scope", "digitizer"], probes: 5)
    define("b", ["pulser", "digitizer", "spare"], probes: 5, scheme: "HTTP")
    define("c", ["spare"], probes: 2)
    for rig in ["a", "b", "c"] { _ = request_calibration(rig) }
    wait(200ms)
    expect not Peers.pulses.has("spare")
    expect cancel_calibration("b", 1).text_at("status") == "canceled"
    expect wait_for_calibration("c", 1).text_at("status") == "done"
    expect fetch_calibration("a", 1).text_at("status") == "pending"

    done = wait_for_calibration("a", 1)
    expect [0, 1].map(i => done.int_at("instruments.{i}.delay_ticks")) == [9, 0]
    wait(10s)
    expect not Peers.pulses.has("pulser") and Peers.pulses.size == 12
  })
}

test "a cancel ends a wait for a busy instrument, and that pulse isn't tried again" {
  with_server(() => {
    Peers.always_busy["scope"] = "10"
    define("east", ["scope"])
    _ = request_calibration("east")
    wait(2s)
    canceled_at = Clock.monotonic()
    expect cancel_calibration("east", 1).status() == 200
    define("east", ["pulser"], probes: 2)
    expect calibrate("east").text_at("status") == "done"
    expect Clock.monotonic() - canceled_at < 1s
    wait(30s)
    expect Peers.pulses == ["scope", "pulser", "pulser"]
  })
}

test "only a pending calibration can be canceled, and canceling again changes nothing" {
  with_server(() => {
    canceled = cancel_during_a_pulse()
    define("east", ["scope"], probes: 2)
    done = calibrate("east")
    again = cancel_calibration("east", 1)
    expect again.status() == 200 and again.body == canceled.body
    for number in [-1, 0, 3] { expect cancel_calibration("east", number).status() == 404 }
    expect cancel_calibration("west", 1).status() == 404

    _ = request_calibration("east")
    kill()
    start([])
    for number, status in Map.of_pairs([(2, "done"), (3, "interrupted")]) {
      expect wait_for_calibration("east", number).text_at("status") == status
      expect is_refused(cancel_calibration("east", number), "not_pending")
    }

    expect fetch_calibration("east", 2).body == done.body
  })
}

test "lists, spreadsheets and comparisons treat a canceled calibration as an interrupted one" {
  with_server(() => {
    _ = cancel_during_a_pulse()
    define("east", ["scope"], probes: 2)
    _ = calibrate("east")
    for path in ["calibrations/1/sheet.csv", "comparison?from=1&to=2", "comparison?from=2&to=1"] {
      expect is_refused(anonymous().get("/rigs/east/{path}"), "not_done")
    }

    expect anonymous().get("/rigs/east/calibrations").text_at("calibrations.1.status") == "canceled"
    history = anonymous().get("/rigs/east/history.csv").body
    rows = history.lines().filter(row => row.starts_with("east,1,"))
    expect rows.size == 1 and rows[0].starts_with("east,1,canceled,")
    expect rows[0].ends_with(",,100,20,1000,,,,,,,,")
  })
}

test "when cancels race with the last pulse, all of them hear the ending that's saved" {
  with_server(() => {
    define("east", ["scope"], probes: 2)
    _ = request_calibration("east")
    wait(190ms + 5ms * each(0..8))
    statuses =
      simulate(only: [], () => tasks.map_index(3, _ => cancel_calibration("east", 1).status()))
    ended = fetch_calibration("east", 1)
    expect (ended.text_at("status"), statuses) is ("canceled", [200, 200, 200])
      | ("done", [409, 409, 409])
    wait(10s)
    expect fetch_calibration("east", 1).body == ended.body
  })
}

test "whatever fails, a cancel that's acknowledged holds, and the next in line ends" {
  set_time_limit(120s)
  with_server(() => {
    define("east", ["scope", "digitizer"], probes: 1000)
    define("west", ["digitizer", "pulser"], probes: 2)
    for rig in ["east", "west"] { _ = request_calibration(rig) }
    reply = simulate(() => {
      first_try = cancel_calibration("east", 1)
      wait(1s)
      first_try
    })

    if reply.end is :status(200) {
      expect fetch_calibration("east", 1).text_at("status") == "canceled"
    }

    _ = cancel_calibration("east", 1)
    _ = wait_for_calibration("west", 1)
    fired = Peers.pulses.count(name => name == "scope")
    expect calibrate("west").int_at("instruments.0.delay_ticks") == 4
    expect Peers.pulses.count(name => name == "scope") == fired
  })
}

test "a cancel that can't be saved is refused, and works once there's room" {
  with_server(() => {
    define("east", ["scope"], probes: 1000)
    _ = request_calibration("east")
    set_disk_fault(:full)
    expect cancel_calibration("east", 1).status() == 507
    expect fetch_calibration("east", 1).text_at("status") == "pending"
    set_disk_fault(:ok)
    expect cancel_calibration("east", 1).status() == 200
  })
}
