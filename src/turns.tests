import codec
import ./rig { Instrument }

fn needs_at(name: Str, endpoint: Str) -> Set<Need> {
  instruments: List<Instrument> = [Instrument { name: "scope", endpoint }]
  needs_of(name, Rig { tick_ps: 100, tolerance_ps: 20, instruments })
}

test "two rigs share a need just when one rig couldn't list both of their endpoints" {
  long = "x".repeat(480)
  endpoints: List<Text> = [
    "http://lab.test/a",
    "HTTP://LAB.test:80/%61?#x",
    "https://lab.test/a",
    "http://lab.test:81/a",
    "http://lab2.test/a",
    "http://lab.test/a/b",
    "http://lab.test/a%2Fb",
    "http://lab.test/a?b",
    "http://lab.test/?s=1&c=2",
    "http://lab.test/?c=2&s=1",
    "http://lab.test/?c=1&s=2",
    "http://[::1]/a",
    "http://[0::0001]/a",
    "http://lab.test/{long}1",
    "http://lab.test/{long}2",
  ]

  for one in endpoints {
    for other in endpoints {
      both = [one, other].map(url => Instrument { name: "scope", endpoint: url })
      is_repeat = endpoint.find_repeat(both) is not none
      expect needs_at("east", one).has_any(needs_at("west", other)) == is_repeat
      expect needs_at("east", one).has_any(needs_at("east", other))
    }
  }
}

test "needs are made as the saved ones were" {
  expect codec.hex(rig_need("east"))
    == "d7a9d429ed2ea5d73e4a0cd6c1f3e3de38243191a3842bb7a08bfab92ee7fc5c"
  expect codec.hex(endpoint_need("http://lab.test/a?b=c"))
    == "0490e33891236280925a1bb790d3f6d4f7bb25420cfabf3a553d63e121242be1"
}
