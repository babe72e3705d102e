// What the tests share that play an instrument byte by byte, on a simulated network.
import net
import tasks

// For a session that's never told to stop.
pub fn go_on(time: Duration) -> Bool { time == 0s or tasks.sleep(time) is :woke }

pub fn reply(body: Str, status: Int = 200, headers: Str = "") -> Text {
  "HTTP/1.1 {status} X\r\n{headers}content-length: {body.size}\r\n\r\n{body}"
}

// The reply of an instrument that says it will hang up next.
pub fn last_reply(body: Str, status: Int = 200, headers: Str = "") -> Text {
  reply(body, status, "{headers}connection: close\r\n")
}

// `name` is its path, without the slash. A pulse has no body, and a delay's is a JSON object.
pub data Received { name: Text, body: List<u8> }

// Waits for a whole pulse or delay, which may come in pieces.
pub fn next_request(connection: net.Conn) -> Received? {
  var bytes = List<u8>()
  while not bytes.ends_with(if bytes.starts_with("PUT") { "\}" } else { "\r\n\r\n" }) {
    bytes.append(try connection.next())
  }

  path = bytes.words().get(1) else panic("a request has a path")
  body = bytes.cut_bytes("\r\n\r\n").1 else panic("its headers have ended")
  Received { name: path[1..].utf8_lossy(), body }
}
