import server/scenarios { Reply, anonymous, kill, start }
import ./main

with scenarios

const scope = `{"name":"scope","endpoint":"http://lab.test/a"}`

fn put(
  name: Str,
  settings: Str = `"tick_ps":100,"tolerance_ps":20`,
  instruments: Str = scope,
) -> Reply {
  anonymous().put("/rigs/{name}", "\{{settings},\"instruments\":[{instruments}]}")
}

fn with_server(scene: fn()) {
  scenarios.run(main.main, settings: ["INSTRUMENT_ORIGINS=http://lab.test"], scene)
}

test "a rig is created once, survives a crash and can be replaced" {
  with_server(() => {
    created = put("bench")
    expect created.status() == 201 and created.int_at("probes") == 10
    kill()
    start([])
    expect anonymous().get("/rigs/bench").body == created.body
    replaced = put("bench", `"tick_ps":50,"tolerance_ps":0`)
    expect replaced.status() == 200 and replaced.int_at("tick_ps") == 50
  })
}

test "settings that are missing or out of range are refused" {
  with_server(() => {
    for settings in [
      `"tolerance_ps":20`,
      `"tick_ps":100`,
      `"tick_ps":0,"tolerance_ps":20`,
      `"tick_ps":2.5,"tolerance_ps":20`,
      `"tick_ps":1000000000001,"tolerance_ps":20`,
      `"tick_ps":100,"tolerance_ps":-1`,
      `"tick_ps":100,"tolerance_ps":20,"probes":1`,
      `"tick_ps":100,"tolerance_ps":20,"probes":1001`,
    ] {
      expect put("bench", settings).status() == 400
    }
  })
}

test "a rig needs instruments, each with its own name and endpoint" {
  with_server(() => {
    same_name = `{"name":"scope","endpoint":"http://lab.test/b"}`
    same_endpoint = `{"name":"pulser","endpoint":"http://lab.test/a"}`
    expect put("bench", instruments: "").status() == 400
    expect put("bench", instruments: "{scope},{same_name}").status() == 400
    expect put("bench", instruments: "{scope},{same_endpoint}").status() == 400
  })
}

test "an endpoint can't be listed again in another spelling" {
  with_server(() => {
    for endpoint in [
      "HTTP://lab.test/a",
      "http://LAB.test/a",
      "http://lab.test/a#x",
      "http://lab.test:80/a",
      "http://lab.test/%61",
    ] {
      pulser = "\{\"name\":\"pulser\",\"endpoint\":\"{endpoint}\"}"
      refused = put("bench", instruments: "{scope},{pulser}")
      expect refused.status() == 400 and refused.contains("instruments[1].endpoint")
      expect put("alone", instruments: pulser).text_at("instruments.0.endpoint") == endpoint
    }

    expect anonymous().get("/rigs/bench").status() == 404
  })
}

test "a rig's name has to be safe in a path and a file name" {
  with_server(() => {
    expect put("Bench_2-b").status() == 201
    for name in ["a%20b", "a%22b", "a.b", "a".repeat(65)] { expect put(name).status() == 400 }
  })
}

test "an endpoint has to be at a listed host" {
  with_server(() => {
    for endpoint in [
      "http://elsewhere.test/a",
      "http://lab.test:81/a",
      "http://lab.test@elsewhere.test/a",
      "http://lab.test.elsewhere.test/a",
      "https://lab.test/a",
      "ftp://lab.test/a",
      "lab.test",
    ] {
      refused = put("bench", instruments: "{scope},\{\"name\":\"b\",\"endpoint\":\"{endpoint}\"}")
      expect refused.status() == 400 and refused.contains("instruments[1].endpoint")
    }

    expect anonymous().get("/rigs/bench").status() == 404
  })
}

test "an endpoint that no pulse could be sent to is refused" {
  with_server(() => {
    for path in ["a%00", "%C0%AE", "%252e%252e/a"] {
      refused =
        put("bench", instruments: "\{\"name\":\"a\",\"endpoint\":\"http://lab.test/{path}\"}")
      expect refused.status() == 400 and refused.contains("instruments[0].endpoint")
    }
  })
}

test "rigs are listed by name, a page at a time" {
  with_server(() => {
    for name in ["c", "a", "b"] { _ = put(name) }
    first = anonymous().get("/rigs?limit=2")
    expect first.json_at("rigs") == `["a","b"]`
    expect anonymous().get("/rigs?cursor={first.text_at("next")}").body == `{"rigs":["c"]}`
  })
}

test "the server doesn't start without a list of whole origins" {
  setting = each("OTHER=1", "INSTRUMENT_ORIGINS=lab.test")
  scenarios.run(main.main, autostart: false, settings: [setting], () => {
    expect scenarios.run_command("").exit_code == 2
  })
}
