import json
import server/scenarios { Peers, Reply, anonymous, checkpoint, set_peer, wait }
import ./bench {
  calibrate, define, fetch_calibration, request_calibration, usual_bench, wait_for_calibration,
  with_server,
}

with scenarios, Peers = usual_bench()

// Returns one field of each instrument as JSON, with "-" where it's left out.
fn column(reply: Reply, field: Str) -> Text {
  instruments = json.decode<List<Map<Text, json.RawJson>>>(reply.json_at("instruments"))
  instruments.map(fields => fields.get(field).map(value => json.encode(value)) else "-").join(" ")
}

test "a calibration gives a delay to each stable instrument, and to no other" {
  with_server(() => {
    define("east", ["scope", "pulser", "loose", "absent", "digitizer"])
    done = calibrate("east")
    expect done.text_at("status") == "done"
    expect column(done, "name") == `"scope" "pulser" "loose" "absent" "digitizer"`
    expect column(done, "status") == `"aligned" "aligned" "unstable" "unmeasured" "aligned"`
    expect column(done, "fault") == `- - - "bad_reply" -`
    expect column(done, "arrival_ps") == "1010 1980 - - 1500"
    expect column(done, "delay_ticks") == "9 0 - - 4"
    expect column(done, "delay_ps") == "900 0 - - 400"
    expect column(done, "spread_ps") == "20 0 21 - 0"
    expect done.json_at("instruments.2.readings_ps") == "[9000,9021,9000]"
  })
}

test "instruments take turns, and one that has failed is left out" {
  with_server(() => {
    define("east", ["scope", "absent", "pulser"])
    _ = calibrate("east")
    expect Peers.pulses == ["scope", "absent", "pulser", "scope", "pulser", "scope", "pulser"]
  })
}

test "an instrument that's off or hangs doesn't keep the rig busy" {
  with_server(() => {
    define("east", ["scope"])
    set_peer("bench", each(:down, :stall, :drop))
    expect column(calibrate("east"), "fault") == `"unreachable"`
    set_peer("bench", :ok)
    expect column(calibrate("east"), "status") == `"aligned"`
  })
}

test "a pulse that gets no answer is fired three times" {
  with_server(() => {
    define("east", ["scope"])
    set_peer("bench", each(:stall, :drop))
    since = checkpoint()
    expect column(calibrate("east"), "fault") == `"unreachable"`
    expect since.outgoing_calls("POST").size == 3
  })
}

test "an instrument has five seconds to answer" {
  with_server(() => {
    define("east", ["scope"])
    set_peer("bench", :slow(4800ms))
    expect column(calibrate("east"), "status") == `"aligned"`
    set_peer("bench", :slow(5100ms))
    expect column(calibrate("east"), "fault") == `"unreachable"`
  })
}

test "an instrument that needs time to rearm is waited for" {
  with_server(() => {
    Peers.readings["scope"] = [4200]
    Peers.readings["digitizer"] = [5150]
    Peers.rearm_times["digitizer"] = 500ms
    define("east", ["scope", "digitizer"])
    done = calibrate("east")
    expect done.text_at("status") == "done"
    expect done.json_at("instruments.1.readings_ps") == "[5150,5150,5150]"
    expect column(done, "delay_ticks") == "9 0"
  })
}

test "an instrument that stays busy gets three tries, and the rig has no other pulse meanwhile" {
  with_server(() => {
    Peers.always_busy["scope"] = "1"
    define("east", ["scope", "pulser"])
    done = calibrate("east")
    expect column(done, "status") == `"unmeasured" "aligned"`
    expect column(done, "fault") == `"bad_reply" -`
    expect Peers.pulses == ["scope", "scope", "scope", "pulser", "pulser", "pulser"]
    for i in 1..3 { expect Peers.fired_at[i] - Peers.fired_at[i - 1] >= 1s }
  })
}

test "an instrument that asks for over ten seconds gets one pulse, and isn't waited for" {
  with_server(() => {
    Peers.always_busy["scope"] = "11"
    define("east", ["scope"])
    _ = request_calibration("east")
    wait(500ms)
    expect column(fetch_calibration("east", 1), "status") == `"unmeasured"`
    expect column(fetch_calibration("east", 1), "fault") == `"bad_reply"`
    expect Peers.pulses.size == 1
  })
}

test "editing a rig changes only the calibrations that are asked for later" {
  with_server(() => {
    define("east", ["scope", "pulser"])
    _ = request_calibration("east")
    define("east", ["digitizer", "pulser"], tick_ps: 7)
    expect fetch_calibration("east", 1).text_at("status") == "pending"
    first = wait_for_calibration("east", 1)
    expect column(first, "delay_ticks") == "9 0"
    expect column(calibrate("east"), "delay_ticks") == "68 0"
    expect fetch_calibration("east", 1).body == first.body
  })
}

test "a request that's repeated with its key fires no more pulses" {
  with_server(() => {
    define("east", ["scope"])
    engineer = anonymous().with_header("idempotency-key", "k")
    for _ in 0..2 {
      expect engineer.post("/rigs/east/calibrations", "").int_at("number") == 1
    }

    wait(10s)
    expect Peers.pulses.size == 3 and fetch_calibration("east", 2).status() == 404
  })
}

test "four rigs are probed at once, and the rest wait for their turn" {
  with_server(() => {
    set_peer("bench", :slow(2s))
    rigs: List<Text> = ["a", "b", "c", "d", "e", "f"]
    for rig in rigs {
      Peers.readings[rig] = [1980]
      define(rig, [rig])
    }

    since = checkpoint()
    for rig in rigs { _ = request_calibration(rig) }
    wait(1s)
    expect since.outgoing_calls("POST").size == 4
    for rig in rigs {
      expect column(wait_for_calibration(rig, 1), "delay_ticks") == "0"
    }

    expect Peers.pulses.size == 18
  })
}
