// These tests play an instrument byte by byte, on a simulated network.
import client
import error
import fake_net
import sim
import server/fakes
import ./rig { Instrument }
import ./wire { go_on, last_reply, next_request, reply }

with fake_net, Http = client.new_pool()

fn lab() -> Lab { Lab { origins: ["http://127.0.0.1:5025"] } }

fn rig_at(endpoint: Str) -> Rig {
  Rig {
    tick_ps: 100,
    tolerance_ps: 20,
    probes: 2,
    instruments: [Instrument { name: "scope", endpoint }],
  }
}

// Probes twice an instrument that sends these replies in turn, and is then switched off. It gives
// up on those that no pulse asks for.
fn probe_with(replies: [Text], endpoint: Str = "http://127.0.0.1:5025/probe") -> Probed {
  (results, _) = tasks.all(
    () => lab().probe(rig_at(endpoint), go_on),
    () => tasks.limit_waits(1m, () => {
      for bytes in replies { _ = fakes.serve_once(5025, bytes) }
    }),
  )

  (results else panic("nothing canceled it"))[0]
}

fn saw(arrival: Int) -> Text { last_reply("\{\"arrival_ps\":{arrival},\"model\":\"DS-4\"}") }

test "a pulse is a POST to the endpoint" {
  (arrival, request) = tasks.all(
    () => lab().fire("http://127.0.0.1:5025/probe?channel=2", go_on),
    () => fakes.serve_once(5025, saw(4200)),
  )

  expect arrival == 4200 and request.starts_with("POST /probe?channel=2 HTTP/1.1\r\n")
}

test "every reading is recorded, in order" {
  expect probe_with([saw(4200), saw(-7)]) == Probed { name: "scope", readings: [4200, -7] }
}

test "a whole number is a reading, however it's written" {
  written = each("-4200", "-4200.0", "-4.2e3", "-4.200000E+03", "-42000e-1")
  expect probe_with([last_reply("\{\"arrival_ps\":{written}}"), last_reply(`{"arrival_ps":1e12}`)])
    == Probed { name: "scope", readings: [-4200, 1_000_000_000_000] }
}

test "a pulse is fired again if the instrument is busy or hangs up" {
  probed = probe_with([last_reply("", 503), "", saw(4200), saw(4201)])
  expect probed == Probed { name: "scope", readings: [4200, 4201] }
}

// Each way in which a pulse may fail and be fired again. An empty reply is a hang-up.
fn busy() -> Text {
  each(
    "",
    last_reply("", 429),
    last_reply("", 502),
    last_reply("", 503),
    last_reply("", 504),
    last_reply("x".repeat(70_000), 503),
    "HTTP/1.1 503 X\r\ncontent-length: 9\r\n\r\ncut",
  )
}

test "each pulse has three tries" {
  failure = busy()
  probed = probe_with([failure, failure, saw(4200), failure, failure, saw(4201)])
  expect probed == Probed { name: "scope", readings: [4200, 4201] }
}

test "a reading isn't taken from a reply that breaks off after it" {
  cut = "HTTP/1.1 200 X\r\ncontent-length: 99\r\n\r\n" + `{"arrival_ps":7}`
  expect probe_with([cut, saw(4200), saw(4201)]) == Probed { name: "scope", readings: [4200, 4201] }
}

test "after a third failure, an instrument gets no more pulses" {
  failure = busy()
  fault: Fault = if failure == "" { :unreachable } else { :bad_reply }
  expect probe_with([failure, failure, failure, saw(4200), saw(4201)])
    == Probed { name: "scope", fault }
}

test "while this machine has no port to connect from, a pulse waits and keeps its tries" {
  for _ in 0..55 { Net.connect.answer_next(:too_many) }
  probed = probe_with([last_reply("", 503), last_reply("", 503), saw(4200), saw(4201)])
  expect probed == Probed { name: "scope", readings: [4200, 4201] }
}

test "a pulse waits for a port for two minutes, and no longer" {
  for _ in 0..120 + 3 { Net.connect.answer_next(:too_many) }  // once a second, and three tries
  began = Clock.monotonic()
  expect lab().fire("http://127.0.0.1:5025/probe", go_on) fails :unreachable
  expect 2m <= Clock.monotonic() - began < 130s
}

// What a busy instrument may put in Retry-After. Only `seconds` and `too_long` are whole numbers.
type Advice = seconds(ShortWait) | too_long(LongWait) | other(OtherForm) | absent
type ShortWait = Int where 0 <= it <= 10

table LongWait | text: Str {
  eleven       | "11"
  a_day        | "86400"
  past_64_bits | "18446744073709551617"
}

table OtherForm | text: Str {
  empty         | ""
  fraction      | "1.5"
  large_float   | "20.0"
  negative      | "-20"
  signed        | "+5"
  with_unit     | "20s"
  list          | "5, 20"
  two_headers   | "5\r\nretry-after: 20"
  date          | "Fri, 01 Jan 2100 00:00:00 GMT"
}

table BusyStatus | code: Int | may_advise: Bool {
  too_many       | 429       | true
  unavailable    | 503       | true
  bad_gateway    | 502       | false
  gateway_late   | 504       | false
}

data Busy { status: BusyStatus, advice: Advice }

fn Busy.reply(self) -> Text {
  value: Text = match @advice {
    :seconds(seconds) => "{seconds}"
    :too_long(wait) => wait.text
    :other(form) => form.text
    :absent => return last_reply("", @status.code)
  }

  last_reply("", @status.code, "Retry-After: {value}\r\n")
}

// Sends these replies in turn, and returns when each one was asked for.
fn serve_and_time(replies: [Text]) -> List<MonotonicTime> {
  replies.filter_map(bytes => {
    if fakes.serve_once(5025, bytes) == "" { none } else { Clock.monotonic() }
  })
}

// Fires a pulse at an instrument that's busy in these ways, and then has a reading.
fn check_tries(refusals: [Busy]) {
  sim.set_max_delay(0ms)
  replies = refusals.map(busy => busy.reply()) + [saw(4200)]
  ((outcome, ended_at), times) = tasks.all(
    () => {
      arrival = "{lab().fire("http://127.0.0.1:5025/probe", go_on)}" catch fault { "{fault}" }

      (arrival, Clock.monotonic())
    },
    () => tasks.limit_waits(1m, () => serve_and_time(replies)),
  )

  for i, busy in refusals {
    advice = if busy.status.may_advise { busy.advice } else { Advice.absent }
    if i == 2 or advice is :too_long(_) {
      expect outcome == "bad_reply" and times.size == i + 1
      expect ended_at - times[i] < 50ms
      return
    }

    asked = if advice is :seconds(seconds) { 1s * seconds } else { 0s }
    expect asked <= times[i + 1] - times[i] < asked + 300ms
  }

  expect outcome == "4200" and times.size == refusals.size + 1
}

type Refusals = List<Busy> where it.size <= 3

test "whatever a busy instrument says, a pulse's next try comes when it should" (
  refusals: Refusals,
) {
  check_tries(refusals)
}

test "the next try comes when it should for every form of Retry-After, and the longest waits" {
  advice: Advice = match each(0..3) {
    0 => :seconds(each(0..=10))
    1 => :too_long(each(LongWait.all))
    else => :other(each(OtherForm.all))
  }

  check_tries(List.filled(each(1..=3), Busy { status: each(BusyStatus.all), advice }))
}

test "too long a Retry-After ends the tries as a bad reply, whatever came before it or with it" {
  earlier = List.filled(each(0..=2), busy())
  headers = "retry-after: 11\r\n" + each("", "x-should-retry: true\r\n")
  too_long = last_reply(each("", "x".repeat(70_000)), each(429, 503), headers)
  expect set_nine_with(earlier + [too_long, holds("9")]) == (:failed(:bad_reply), earlier.size + 1)
}

// Plays an instrument that answers one pulse and keeps the connection open, and then hangs up on
// each pulse that it gets. Returns how many it hung up on, and how many connections it was given.
fn answer_once_and_hang_up() -> (Int, Int) {
  listener = net.listen("127.0.0.1", 5025)
  var pulses = 0, connections = 0
  while listener.next_client() is :ok(connection) {
    connections += 1
    while connection.next() is not none {
      pulses += 1
      if pulses > 1 { break }
      connection.add(reply(`{"arrival_ps":7}`))
    }
  }

  (pulses - 1, connections)
}

test "a hang-up with no reply counts as one of the three tries, each on a new connection" {
  ((hang_ups, connections), results) = tasks.all(
    () => tasks.limit_waits(1m, answer_once_and_hang_up),
    () => lab().probe(rig_at("http://127.0.0.1:5025/probe"), go_on),
  )

  expect results == [Probed { name: "scope", readings: [7], fault: :unreachable }]
  expect hang_ups == 3
  expect connections == 4
}

// What an adapter does with a connection once it has answered on it. One that `forgets` says
// nothing, and hangs up on the next pulse.
type Habit = keeps | forgets

const slow_arrival = 4200

// The instrument at /N sees every pulse at N ps. The one at `slow_arrival` takes a second over
// each.
fn answer_pulses(connection: net.Conn, habit: Habit) {
  while next_request(connection) is some(request) {
    _ = tasks.sleep(if request.name == "{slow_arrival}" { 1s } else { 10ms })
    connection.add(reply("\{\"arrival_ps\":{request.name}}"))
    if habit is :forgets {
      _ = next_request(connection)
      return
    }
  }
}

// Plays an adapter that has room for so many clients at once, until it's canceled. Returns how many
// were still connected then.
fn serve(port: net.Port, habit: Habit, room: Int) -> Int {
  listener = net.listen("127.0.0.1", port) catch _ { panic("the port is free") }
  connected = tasks.map_index(room, _ => {
    while listener.next_client() is :ok(connection) {
      answer_pulses(connection, habit) catch error.Error { cause: :stopped, .. } { return 1 }
    }

    0
  })

  connected.sum()
}

test "once a session is over, an instrument that takes one client is free for another" {
  (answer, _) = tasks.race(
    () => {
      _ = lab().probe(rig_at("http://127.0.0.1:5025/7"), go_on)
      tasks.limit_waits(1s, () => fakes.send_request(5025, "POST /8 HTTP/1.1\r\n\r\n", true, 0).0)
    },
    () => serve(5025, :keeps, 1),
  )

  expect answer.ends_with(`{"arrival_ps":8}`)
}

// Probes the instrument at /N that many times, and returns when that ended.
fn time_session(arrival: Int, probes: Int) -> MonotonicTime {
  rig = Rig { ..rig_at("http://127.0.0.1:5025/{arrival}"), probes }
  expect lab().probe(rig, go_on)
    == [Probed { name: "scope", readings: List.filled(probes, arrival) }]
  Clock.monotonic()
}

test "a quick rig doesn't wait for a slow one whose adapter takes one client at a time" {
  ((slow_ended, quick_ended), _) = tasks.race(
    () => tasks.all(
      () => time_session(slow_arrival, 20),
      () => {
        _ = tasks.sleep(100ms)
        time_session(5150, 2)
      },
    ),
    () => serve(5025, :keeps, 1),
  )

  expect quick_ended + 10s < slow_ended and Http.send_listed.calls.size == 20 + 2
}

test "rigs get their readings from an adapter that answers only once on each connection" {
  (sessions, _) = tasks.race(
    () => tasks.map_index(4, i => {
      _ = tasks.sleep(40ms * i)
      lab().probe(rig_at("http://127.0.0.1:5025/{i}"), go_on)
    }),
    () => serve(5025, :forgets, 8),
  )

  for i, results in sessions {
    expect results == [Probed { name: "scope", readings: [i, i] }]
  }
}

table Adapter | port: net.Port | habit: Habit {
  steady      | 5025           | :keeps
  forgetful   | 5026           | :forgets
}

type StartMs = Int where 0 <= it <= 300
type Wiring = List<Adapter> where 1 <= it.size <= 3  // where each instrument is

data Session { start_ms: StartMs, wiring: Wiring }

type Sessions = List<Session> where it.size <= 4

// Each instrument of each rig has an arrival of its own, which is also its name.
fn check_session(number: Int, session: Session) {
  arrivals = List.filled_by(session.wiring.size, i => 10 * number + i)
  instruments = List.filled_by(arrivals.size, i => Instrument {
    name: "{arrivals[i]}",
    endpoint: "http://127.0.0.1:{session.wiring[i].port}/{arrivals[i]}",
  })

  _ = tasks.sleep(Duration.from_ms(session.start_ms))
  both = Lab { origins: ["http://127.0.0.1:5025", "http://127.0.0.1:5026"] }
  expect both.probe(Rig { tick_ps: 100, tolerance_ps: 20, probes: 2, instruments }, go_on)
    == arrivals.map(arrival => Probed { name: "{arrival}", readings: [arrival, arrival] })
}

test "however sessions overlap, each gets its own readings and leaves no connection open" (
  sessions: Sessions,
) {
  (_, left_open) = tasks.race(
    () => {
      tasks.each_index(sessions.size, i => check_session(i, sessions[i]))
      _ = tasks.sleep(10ms)
    },
    () => tasks.map(Adapter.all, adapter => serve(adapter.port, adapter.habit, 8)),
  )

  expect left_open == [0, 0]
}

test "a bad reply that doesn't say busy is followed by no other pulse" {
  bad = each(
    last_reply("", 400),
    last_reply("", 404),
    last_reply("", 408),
    last_reply("", 500),
    last_reply("", 501),
    last_reply(`{}`),
    last_reply(`{"arrival_ps":4200}` + " ".repeat(70_000)),
  )

  expect probe_with([bad, saw(4200), saw(4201)]) == Probed { name: "scope", fault: :bad_reply }
}

test "a redirect isn't followed, even to a listed origin that would answer" {
  location = each("http://127.0.0.1:5025/other", "/other")
  redirect = last_reply("", each(301, 302, 303, 307, 308), "location: {location}\r\n")
  expect probe_with([redirect, saw(4200), saw(4201)]) == Probed { name: "scope", fault: :bad_reply }
}

test "an instrument that goes away is unreachable, and keeps its readings" {
  expect probe_with([saw(4200)]) == Probed { name: "scope", readings: [4200], fault: :unreachable }
}

test "a reply without a whole number of picoseconds is never taken for a reading" {
  bad = each(
    last_reply(`{}`),
    last_reply(`{"arrival_ps":null}`),
    last_reply(`{"arrival_ps":41.5}`),
    last_reply(`{"arrival_ps":4.2e-9}`),
    last_reply(`{"arrival_ps":4200.0000000000000000001}`),
    last_reply(`{"arrival_ps":"4200"}`),
    last_reply(`{"arrival_ps":1000000000001}`),
    last_reply(`{"arrival_ps":-1.000000000001e12}`),
    last_reply(`{"arrival_ps":1e999999999}`),
    last_reply(`{"arrival_ps":1,"arrival_ps":2}`),
    last_reply("4200"),
    last_reply(`{"arrival_ps":4200}`, 500),
    last_reply(`{"arrival_ps":4200}`, 302),
  )

  expect probe_with([bad]) == Probed { name: "scope", fault: :bad_reply }
}

test "a host that isn't listed is never called" {
  (results, request) = tasks.all(
    () => lab().probe(rig_at("http://127.0.0.1:5026/probe"), go_on),
    () => tasks.limit_waits(1m, () => fakes.serve_once(5026, saw(4200))),
  )

  expect request == "" and results == [Probed { name: "scope", fault: :unreachable }]
}

test "whatever its characters, an endpoint that's allowed gets its pulse" {
  byte = u8(each(0..=255))
  escape = "%{byte.hex(2)}"
  for text in ["{Char(byte)}", escape, escape.replace("%", "%25")] {
    for rest in ["/a{text}", "/{text}/a", "/?a={text}", "/a#{text}"] {
      endpoint = "http://127.0.0.1:5025{rest}"
      if not lab().allows(endpoint) { continue }
      expect probe_with([saw(7), saw(7)], endpoint) == Probed { name: "scope", readings: [7, 7] }
    }
  }
}

test "a session that's canceled has no results" {
  rig = rig_at("http://127.0.0.1:5025/probe")
  expect tasks.cancel_when(() => lab().probe(rig, go_on), () => { _ = tasks.sleep(1ms) }) is none
}

test "a session that's told to stop has no results, and starts no other pulse or try" {
  replies: List<Text> = [
    last_reply("", 503),
    "",
    saw(4200),
    last_reply("", 429, "retry-after: 2\r\n"),
    saw(4201),
  ]
  tries = each(0..=5)  // It's told while the last of these is under way.
  (results, times) = tasks.all(
    () => lab().probe(
      rig_at("http://127.0.0.1:5025/probe"),
      time => go_on(time) and Http.send_listed.calls.size < tries,
    ),
    () => tasks.limit_waits(1m, () => serve_and_time(replies)),
  )

  expect results is none and times.size == tries
}

fn holds(count: Str) -> Text { last_reply("\{\"delay_ticks\":{count},\"model\":\"DS-4\"}") }

fn delay(name: Str, ticks: Int?) -> Delay {
  Delay { name, endpoint: "http://127.0.0.1:5025/{name}", ticks }
}

// Sends the delays to instruments that give these replies in turn. Returns the requests too.
fn program_with(delays: [Delay], replies: [Text]) -> (List<Outcome>, List<Text>) {
  (outcomes, requests) = tasks.all(
    () => lab().program(delays, 100, go_on),
    () => tasks.limit_waits(1m, () => replies.map(bytes => fakes.serve_once(5025, bytes))),
  )

  (outcomes else panic("nothing canceled it"), requests.filter(request => request != ""))
}

// Returns what comes of sending a delay of 9, and how many requests that took.
fn set_nine_with(replies: [Text]) -> (Outcome, Int) {
  (outcomes, requests) = program_with([delay("scope", 9)], replies)
  (outcomes[0], requests.size)
}

test "each delay is a PUT to its own endpoint, even zero, and even after one has failed" {
  delays = [delay("scope", 9), delay("loose", none), delay("pulser", 0)]
  (outcomes, requests) = program_with(delays, [last_reply("", 500), holds("0"), holds("0")])
  expect outcomes == [:failed(:bad_reply), :skipped, :set] and requests.size == 2
  expect requests[0].starts_with("PUT /scope ") and requests[1].starts_with("PUT /pulser ")
  expect requests[0].ends_with(`{"delay_ticks":9,"tick_ps":100}`)
  expect requests[1].ends_with(`{"delay_ticks":0,"tick_ps":100}`)
  expect requests[0].lower_ascii().contains("content-type: application/json")
}

test "the count that was sent confirms a delay, however it's written" {
  expect set_nine_with([holds(each("9", "9.0", "0.9e1", "9.000000E+00", "90e-1"))]) == (:set, 1)
}

test "a count other than the one sent is a mismatch, and isn't tried again" {
  (written, shown) = each(
    ("7", "7"),
    ("0", "0"),
    ("-9", "-9"),
    ("9.0E+02", "900"),
    ("18446744073709551625", "18446744073709551625"),
    ("9.9E+37", "9.9E+37"),
    ("1e999999999", "1e999999999"),
  )

  (outcome, tries) = set_nine_with([holds(written), holds("9")])
  expect outcome is :failed(:mismatch(count)) and count.source == shown and tries == 1
}

test "a reply without a whole number of ticks confirms nothing, and isn't tried again" {
  bad = each(
    saw(9),
    holds("null"),
    holds(`"9"`),
    holds("9.5"),
    holds("9.0000000000000000000001"),
    holds("18446744073709551625.5"),
    holds(`9,"delay_ticks":7`),
    last_reply("9"),
    last_reply("", 204),
    last_reply(`{"delay_ticks":9}`, 500),
    last_reply(`{"delay_ticks":9}`, 307, "location: /other\r\n"),
    last_reply(`{"delay_ticks":9}` + " ".repeat(70_000)),
  )

  expect set_nine_with([bad, holds("9")]) == (:failed(:bad_reply), 1)
}

test "a delay has three tries, as a pulse does" {
  failure = busy()
  expect set_nine_with([failure, failure, holds("9")]) == (:set, 3)
  last: Outcome = if failure == "" { :failed(:unreachable) } else { :failed(:bad_reply) }
  expect set_nine_with([failure, failure, failure, holds("9")]) == (last, 3)
  expect set_nine_with([last_reply("", 429, "retry-after: 11\r\n"), holds("9")])
    == (:failed(:bad_reply), 1)
}
