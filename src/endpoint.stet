// What an endpoint reaches, apart from how it's spelled.
import addr
import url
import ./rig { Instrument }

// A URL as an instrument's server reads it. It has no fragment, since that's never sent.
pub data Target {
  is_https: Bool,
  host: Text,
  port: Int,
  segments: List<List<u8>>,
  params: List<(List<u8>, List<u8>)>,
}

// An IPv6 address can be written in many ways, such as [::1] and [0::0001].
fn one_spelling(host: Str) -> Text {
  address = addr.parse(host.trim_prefix("[").trim_suffix("]")) else return host
  "{address.unmapped()}"
}

// Returns none if it isn't a URL, and then no pulse is ever sent to it.
pub fn target(endpoint: Str) -> Target? {
  repaired = try url.repair(endpoint.cut('#').0)
  parts = try url.parse(repaired)
  is_https = parts.normalized_scheme() == "https"
  usual_port = if is_https { 443 } else { 80 }
  var segments = List<List<u8>>()
  for segment in parts.path.trim_prefix("/").split('/') {
    segments.push(try segment.bytes.percent_decode())
  }

  // The sort is stable, so the order still counts among values of one name.
  params = url.parse_query_bytes(parts.query else "", :ampersand)
    .map(param => (param.name, param.value))
    .sorted_by(param => param.0)
  Target {
    is_https,
    host: one_spelling(try parts.normalized_host()),
    port: parts.port.map(port => Int(port)) else usual_port,
    segments,
    params,
  }
}

pub fn reach_one_place(one: Str, other: Str) -> Bool {
  one == other or (target(one) is some(reached) and target(other) == reached)
}

// Returns the position of the first instrument whose endpoint reaches the same place as an earlier
// one's.
pub fn find_repeat(instruments: [Instrument]) -> Int? {
  var seen = Set<Target>()
  for i, instrument in instruments {
    reached = target(instrument.endpoint) else continue
    if seen.has(reached) { return i }
    seen.add(reached)
  }

  none
}
