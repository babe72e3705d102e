import server/scenarios { Peers, anonymous, day, move_clock }
import ./bench { calibrate, define, is_refused, request_calibration, usual_bench, with_server }

with scenarios, Peers = usual_bench()

test "a comparison shows the drift over weeks, and instruments that came or went" {
  with_server(() => {
    define("east", ["digitizer", "scope", "pulser", "loose"])
    _ = calibrate("east")
    move_clock(day * 21)
    Peers.readings["scope"] = [1095]
    Peers.readings["loose"] = [50]
    Peers.readings["spare"] = [1980]
    define("east", ["loose", "scope", "spare"], tick_ps: 50)
    _ = calibrate("east")

    compared = anonymous().get("/rigs/east/comparison?from=1&to=2")
    expect compared.text_at("from.requested_at").starts_with("2027-03-01")
    expect compared.text_at("to.requested_at").starts_with("2027-03-22")
    expect compared.int_at("instruments.size") == 5
    expect compared.json_at("instruments.0")
      == `{"name":"loose","from":{"status":"unstable"},"to":{"status":"aligned","arrival_ps":50,"delay_ps":1900}}`
    expect compared.int_at("instruments.1.arrival_change_ps") == 85
    expect compared.int_at("instruments.1.delay_change_ps") == -50
    expect compared.json_at("instruments.2")
      == `{"name":"spare","to":{"status":"aligned","arrival_ps":1980,"delay_ps":0}}`
    expect compared.json_at("instruments.3")
      == `{"name":"digitizer","from":{"status":"aligned","arrival_ps":1500,"delay_ps":400}}`
  })
}

test "only calibrations that are done can be compared" {
  with_server(() => {
    define("east", ["scope"])
    _ = calibrate("east")
    _ = request_calibration("east")
    expect is_refused(anonymous().get("/rigs/east/comparison?from=1&to=2"), "not_done")
    expect is_refused(anonymous().get("/rigs/east/comparison?from=2&to=1"), "not_done")
    expect anonymous().get("/rigs/east/comparison?from=1&to=3").status() == 404
    expect anonymous().get("/rigs/east/comparison?from=1").status() == 400
  })
}
