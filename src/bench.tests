// What the scenes share: the real server, beside a bench of fake instruments.
import json
import server/scenarios { Reply, anonymous, peer_address }
import ./main

pub fn with_server(scene: fn()) {
  host = peer_address("bench").trim_prefix("http://").trim_suffix("/")
  scenarios.run(main.main, settings: ["INSTRUMENT_HOSTS={host}"], scene)
}

// Defines a rig that's probed three times, with a tolerance of 20 ps.
pub fn define(rig: Str, names: [Str], tick_ps: Int = 100) {
  instruments = names.map(name => {
    json.object()
      .put("name", name)
      .put("endpoint", "{peer_address("bench")}/{name.percent_encode()}")
      .finish()
  })

  body = "\{\"tick_ps\":{tick_ps},\"tolerance_ps\":20,\"probes\":3,\"instruments\":[{instruments.join(",")}]}"
  expect anonymous().put("/rigs/{rig}", body).status() is 200 | 201
}

pub fn request(rig: Str) -> Reply { anonymous().post("/rigs/{rig}/calibrations", "") }

pub fn fetch(rig: Str, number: Int) -> Reply {
  anonymous().get("/rigs/{rig}/calibrations/{number}")
}
