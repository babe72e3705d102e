import net

fn is_same(one: Str, other: Str) -> Bool {
  instruments: List<Instrument> = [
    Instrument { name: "scope", endpoint: one },
    Instrument { name: "pulser", endpoint: other },
  ]

  find_repeat(instruments) == 1
}

test is_same {
  "http://lab.test/a", "HTTP://LAB.test/a"                       => true
  "http://lab.test/a", "http://lab.test/a#x"                     => true
  "http://lab.test/a", "http://lab.test:80/a"                    => true
  "http://lab.test/a", "http://lab.test:/a"                      => true
  "https://lab.test/a", "HTTPS://lab.test:0443/a"                => true
  "http://[::1]/a", "http://[0:0::0001]/a"                       => true
  "http://lab.test", "http://lab.test/"                          => true
  "http://lab.test/a", "http://lab.test/a?"                      => true
  "http://lab.test/a", "http://lab.test/%61"                     => true
  "http://lab.test/%ff", "http://lab.test/%FF"                   => true
  "http://lab.test/a:b", "http://lab.test/a%3Ab"                 => true
  "http://lab.test/5%", "http://lab.test/5%25"                   => true
  "http://lab.test/?n=a+b", "http://lab.test/?%6e=a%20b"         => true
  "http://lab.test/?slot=1&ch=2", "http://lab.test/?ch=2&slot=1" => true

  "http://lab.test/a", "http://lab.test/b"                       => false
  "http://lab.test/a", "http://lab.test/A"                       => false
  "http://lab.test/a", "http://lab.test/a/"                      => false
  "http://lab.test/a", "http://lab2.test/a"                      => false
  "http://lab.test/a", "http://lab.test:443/a"                   => false
  "http://lab.test:8/a", "https://lab.test:8/a"                  => false
  "http://[::1]/a", "http://[::2]/a"                             => false
  "http://lab.test/a/b", "http://lab.test/a%2Fb"                 => false
  "http://lab.test/a", "http://lab.test/a%23x"                   => false
  "http://lab.test/a+b", "http://lab.test/a%20b"                 => false
  "http://lab.test/?ch=1", "http://lab.test/?ch=2"               => false
  "http://lab.test/?1", "http://lab.test/?2"                     => false
  "http://lab.test/?ch=%fe", "http://lab.test/?ch=%ff"           => false
  "http://lab.test/?ch=1&ch=2", "http://lab.test/?ch=2&ch=1"     => false
}

test "a repeat is found wherever it is in the list" {
  (first, second) = (each(0..3), each(3..5))
  instruments = List.filled_by(5, i => {
    path = if i == second { "{first}#x" } else { "{i}" }
    Instrument { name: "scope {i}", endpoint: "http://lab.test/{path}" }
  })

  expect find_repeat(instruments) == second
}

// Returns where the HTTP client would send a pulse, or none if it would refuse to.
fn sent_to(endpoint: Str) -> Text? {
  origins: List<Url> = ["http://lab.test", "https://lab.test", "http://[::1]", "http://10.0.0.5:81"]
  to = net.check_allowed_url(origins, endpoint) catch _ { return none }
  "{to.tls} {to.host} {to.port.number()} {to.path_and_query}"
}

test "any two spellings that the client sends to one place are found" {
  var endpoints = List<Text>()
  for scheme in ["http", "hTTp", "https"] {
    for host in ["lab.test", "Lab.Test", "lab.test.", "[::1]", "[0::1]", "10.0.0.5", "10.5"] {
      for port in ["", ":", ":80", ":081", ":443"] {
        for rest in ["", "/", "?a", "/?a", "/a", "/a#", "/./a", "/b/../a", "/%2e/a", "/a "] {
          endpoints.push("{scheme}://{host}{port}{rest}")
        }
      }
    }
  }

  var first_spelling = Map<Text, Text>()
  for endpoint in endpoints {
    place = sent_to(endpoint) else continue
    expect is_same(first_spelling.get_or_insert(place, endpoint), endpoint)
  }

  expect first_spelling.size == 12
}

test "no character hides a repeat from the check, if the client would send it" {
  for start in ["/a", "/a%", "/a?b", "/a?b=%", "/a#b"] {
    for byte in 0..=255 {
      endpoint = "http://lab.test{start}{Char(u8(byte))}"
      if sent_to(endpoint) is not none { expect is_same(endpoint, "{endpoint}#x") }
    }
  }
}
