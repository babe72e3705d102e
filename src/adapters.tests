// Probes and programs instruments behind an adapter with odd habits, on a simulated network.
import client
import fake_net
import json
import net
import tasks
import ./application { Delay, Outcome }
import ./lab { Lab }
import ./rig { Instrument, Rig }
import ./skew { Fault, Probed }
import ./wire { Received, go_on, next_request, reply }

// Counts the requests that each instrument has had.
shared type Tally { counts: Map<Text, Int> = Map() }

fn Tally.add(edit self, name: Str) -> Int {
  @counts.increment(name)
  @counts[name]
}

fn Tally.take_counts(edit self) -> Map<Text, Int> { replace(edit @counts, Map()) }

shared port Requests = Tally { add, take_counts }

with fake_net, Http = client.new_pool(), Requests = Tally {}

// `earlier` is how many that instrument has had before it. A pulse has no `ticks`.
data Asked { name: Text, earlier: Int, ticks: Int? }

// The connection stays open unless the adapter hangs up.
type Act = send(Text) | pause(Duration) | hang_up

fn count(request: Received) -> Asked {
  Received { name, body } = request
  ticks = if body.is_empty() { none } else { some(json.parse(body).at("delay_ticks").int()) }
  Asked { earlier: Requests.add(name) - 1, name, ticks }
}

fn talk(connection: net.Conn, habit: fn(Asked) -> List<Act>) {
  while next_request(connection) is some(request) {
    for act in habit(count(request)) {
      match act {
        :send(text) => connection.add(text)
        :pause(time) => _ = tasks.sleep(time)
        :hang_up => return
      }
    }
  }
}

// Returns what comes of the session, and how many requests each instrument got.
fn beside_adapter<R: Owned>(
  habit: concurrent fn(Asked) -> List<Act>,
  session: fn(Lab) -> R?,
) -> (R, Map<Text, Int>) {
  (result, _) = tasks.race(
    () => session(Lab { origins: ["http://127.0.0.1:5025"] }),
    () => {
      listener = net.listen("127.0.0.1", 5025) catch _ { panic("the port is free") }
      tasks.each_index(30, _ => {
        while listener.next_client() is :ok(connection) {
          talk(connection, habit) catch _ {}  // The service may have hung up first.
        }
      })
    },
  )

  (result else panic("nothing canceled it"), Requests.take_counts())
}

fn endpoint_of(name: Str) -> Text { "http://127.0.0.1:5025/{name}" }

fn probe_all(
  names: [Text],
  probes: Int,
  habit: concurrent fn(Asked) -> List<Act>,
) -> (List<Probed>, List<Int>) {
  instruments = names.map(name => Instrument { name, endpoint: endpoint_of(name) })
  rig = Rig { tick_ps: 100, tolerance_ps: 20, probes, instruments }
  (probed, counts) = beside_adapter(habit, lab => lab.probe(rig, go_on))
  (probed, names.map(name => counts.get(name) else 0))
}

const usual: List<Text> = ["scope", "counter", "pulser"]

table arrival_of(name: Str) -> Int {
  "scope"   => 4200
  "counter" => 4700
  else      => 5150
}

// Probes the usual rig ten times. Returns each instrument's delay or fault, as in "5 0
// unreachable".
fn calibrate(habit: concurrent fn(Asked) -> List<Act>) -> (Text, List<Int>) {
  (probed, counts) = probe_all(usual, 10, habit)
  for it in probed {
    expect it.readings.all(reading => reading == arrival_of(it.name))
  }

  shown = skew.calibrate(probed, 100, 20).map(finding => match finding.probed.fault {
    some(fault) => "{fault}"
    none => "{finding.alignment()?.delay_ticks else panic("it's stable")}"
  })

  (shown.join(" "), counts)
}

// Sends the usual rig 9, 4 and 0.
fn apply(habit: concurrent fn(Asked) -> List<Act>) -> (List<Outcome>, List<Int>) {
  delays = List.filled_by(3, i => Delay {
    name: usual[i],
    endpoint: endpoint_of(usual[i]),
    ticks: [9, 4, 0][i],
  })

  (outcomes, counts) = beside_adapter(habit, lab => lab.program(delays, 100, go_on))
  (outcomes, usual.map(name => counts.get(name) else 0))
}

const all_set: List<Outcome> = [:set, :set, :set]

fn Asked.body(self, arrival: Int) -> Text {
  match @ticks {
    some(ticks) => json.object().put("delay_ticks", ticks).finish()
    none => json.object().put("arrival_ps", arrival).finish()
  }
}

fn Asked.reply(self, headers: Str = "") -> Text { reply(@body(arrival_of(@name)), 200, headers) }

fn repeats_the_scope(asked: Asked) -> List<Act> {
  if asked.name != "scope" { return [:send(asked.reply())] }
  [:send(asked.reply()), :pause(50ms), :send(asked.reply())]
}

fn adds_a_line_ending(asked: Asked) -> List<Act> {
  [:send(asked.reply()), :pause(2ms), :send("\r\n")]
}

test "a reply that's sent twice changes nothing" {
  expect calibrate(repeats_the_scope) == ("9 4 0", [10, 10, 10])
  expect apply(repeats_the_scope) == (all_set, [1, 1, 1])
}

test "a line ending after each reply changes nothing" {
  expect calibrate(adds_a_line_ending) == ("9 4 0", [10, 10, 10])
  expect apply(adds_a_line_ending) == (all_set, [1, 1, 1])
}

test "an instrument that never answers isn't given its neighbor's reading" {
  expect calibrate(asked => if asked.name == "pulser" { [] } else { repeats_the_scope(asked) })
    == ("5 0 unreachable", [10, 10, 3])
}

fn then_hangs_up(take text: Text) -> List<Act> { [:send(text), :pause(1ms), :hang_up] }

fn rearms_and_hangs_up(asked: Asked) -> List<Act> {
  is_busy = asked.name == "counter" and asked.earlier % 3 < 2
  then_hangs_up(if is_busy { reply("", 503, "retry-after: 0\r\n") } else { asked.reply() })
}

test "an adapter that hangs up without saying so costs no try" {
  expect calibrate(rearms_and_hangs_up) == ("9 4 0", [10, 30, 10])
  expect apply(rearms_and_hangs_up) == (all_set, [1, 3, 1])
}

test "an adapter that hangs up without saying so is no slower than one that says so" {
  names = List.filled_by(40, i => "channel{i}")
  times = ["connection: close\r\n", ""].map(header => {
    began = Clock.monotonic()
    (probed, counts) = probe_all(names, 10, asked => then_hangs_up(asked.reply(header)))
    expect probed.all(it => it.fault is none) and counts == List.filled(40, 10)
    Clock.monotonic() - began
  })

  expect times[1] < times[0] + 200ms
}

// What an adapter does with one request, and then with the connection, a little later.
data Try { first: First, then: Afterwards, after_ms: PauseMs }
type First = answer | busy | silence | part(Cut)
type Afterwards = nothing | hang_up | repeat | line_ending | busy | half_a_reply | junk
type PauseMs = Int where 0 <= it <= 3 or it == 50 or it == 6000

// An answer without its last so many bytes, after which the adapter stalls or hangs up.
data Cut { missing: Missing, has_chunks: Bool, hangs_up: Bool }
type Missing = Int where 1 <= it <= 80

fn Cut.acts(self, body: Str) -> List<Act> {
  whole = if @has_chunks { in_chunks(body) } else { reply(body) }
  sent = whole.first_bytes(max(whole.size - @missing, 0))
  if @hangs_up { then_hangs_up(sent) } else { [:send(sent)] }
}

// An instrument's tries are used in turn, and then start again.
type Script = List<Try> where 1 <= it.size <= 4

// No two requests have the same right answer.
fn own_arrival(instrument: Int, earlier: Int) -> Int { 100 * instrument + earlier }

fn follow(scripts: [Script], asked: Asked) -> List<Act> {
  instrument = usual.find(asked.name) else panic("it's in the rig")
  planned = scripts[instrument][asked.earlier % scripts[instrument].size]
  body = asked.body(own_arrival(instrument, asked.earlier))
  answer = reply(body)
  whole = match planned.first {
    :answer => answer
    :busy => reply("", 503)
    :silence => return []
    :part(cut) => return cut.acts(body)
  }

  last: Act = match planned.then {
    :nothing => return [:send(whole)]
    :hang_up => :hang_up
    :repeat => :send(whole)
    :line_ending => :send("\r\n")
    :busy => :send(reply("", 503))
    :half_a_reply => :send(answer[..answer.size / 2])
    :junk => :send("ready> ")
  }

  [:send(whole), :pause(Duration.from_ms(planned.after_ms)), last]
}

// Goes through one pulse's or delay's tries, looking only at what comes first in each. Returns the
// fault, or none if the last of them was answered.
fn take_tries(script: Script, edit requests: Int) -> Fault? {
  var fault = Fault.unreachable
  for _ in 0..3 {
    requests += 1
    fault = match script[(requests - 1) % script.size].first {
      :answer => return none
      :busy => :bad_reply
      :silence | :part(_) => :unreachable
    }
  }

  fault
}

test "only the first reply to a pulse counts, whatever the adapter does next" (
  scripts: [Script; 3],
) {
  (probed, counts) = probe_all(usual, 3, asked => follow(scripts, asked))
  for i, script in scripts {
    var expected = Probed { name: usual[i] }, requests = 0
    while expected.readings.size < 3 and expected.fault is none {
      expected.fault = take_tries(script, edit requests)
      if expected.fault is none { expected.readings.push(own_arrival(i, requests - 1)) }
    }

    expect probed[i] == expected and counts[i] == requests
  }
}

test "only the first reply to a delay counts, whatever the adapter does next" (
  scripts: [Script; 3],
) {
  (outcomes, counts) = apply(asked => follow(scripts, asked))
  for i, script in scripts {
    var requests = 0
    expected: Outcome = match take_tries(script, edit requests) {
      none => :set
      some(:unreachable) => :failed(:unreachable)
      some(:bad_reply) => :failed(:bad_reply)
    }

    expect outcomes[i] == expected and counts[i] == requests
  }
}

fn in_chunks(body: Str) -> Text {
  "HTTP/1.1 200 X\r\ntransfer-encoding: chunked\r\n\r\n{body.size.hex(1)}\r\n{body}\r\n0\r\n\r\n"
}

// Sends its headers at once, and the pulser's first body 6 s later.
fn is_slow_once(asked: Asked, has_chunks: Bool) -> List<Act> {
  whole = if has_chunks { in_chunks(asked.body(arrival_of(asked.name))) } else { asked.reply() }
  (head, body) = whole.cut_text("\r\n\r\n")
  delay = if asked.name == "pulser" and asked.earlier == 0 { 6s } else { 0s }
  [:send("{head}\r\n\r\n"), :pause(delay), :send(body else panic("it has a body"))]
}

test "a reply whose body comes too late is tried again" {
  has_chunks = each(false, true)
  expect calibrate(asked => is_slow_once(asked, has_chunks)) == ("9 4 0", [10, 10, 11])
  expect apply(asked => is_slow_once(asked, has_chunks)) == (all_set, [1, 1, 2])
}

fn with_pulser_sending(text: Str, asked: Asked) -> List<Act> {
  then_hangs_up(if asked.name == "pulser" { text } else { asked.reply() })
}

test "an instrument whose replies all break off gets three tries, and is unreachable" {
  cut = "HTTP/1.1 200 X\r\ncontent-length: 20\r\n\r\n\{\"arr"
  expect calibrate(asked => with_pulser_sending(cut, asked)) == ("5 0 unreachable", [10, 10, 3])
  expect apply(asked => with_pulser_sending(cut, asked))
    == ([:set, :set, :failed(:unreachable)], [1, 1, 3])
}

test "a body that's too long or garbled, or another status that breaks off, is a bad reply at once" {
  bad = each(
    reply(" ".repeat(70_000)),
    in_chunks(" ".repeat(70_000)),
    "HTTP/1.1 200 X\r\ntransfer-encoding: chunked\r\n\r\nzz\r\n",
    "HTTP/1.1 302 X\r\ncontent-length: 20\r\n\r\ncut",
    "HTTP/1.1 500 X\r\ncontent-length: 20\r\n\r\ncut",
  )

  expect calibrate(asked => with_pulser_sending(bad, asked)) == ("5 0 bad_reply", [10, 10, 1])
}

test "a body with no length ends at the hang-up, and is a bad reply if it's cut short" {
  head = "HTTP/1.1 200 X\r\n\r\n"
  expect calibrate(asked => with_pulser_sending(head + `{"arrival_ps": 5150}`, asked))
    == ("9 4 0", [10, 10, 10])
  expect calibrate(asked => with_pulser_sending(head + `{"arrival_ps": 51`, asked))
    == ("5 0 bad_reply", [10, 10, 1])
}

test "a reply has to be strict JSON, even in a field that's ignored" {
  loose = reply(`{"arrival_ps": 5150, "temperature": NaN}`)
  expect calibrate(asked => with_pulser_sending(loose, asked)) == ("5 0 bad_reply", [10, 10, 1])
}

test "a reply that isn't HTTP counts as no answer" {
  expect calibrate(asked => with_pulser_sending("5150\r\n", asked))
    == ("5 0 unreachable", [10, 10, 3])
}

test "wherever an answer stops short, it counts as none" {
  cut = Cut { missing: each(1..=80), has_chunks: each(false, true), hangs_up: each(false, true) }
  (probed, counts) = probe_all(["scope"], 2, asked => {
    if asked.earlier == 2 { [:send(asked.reply())] } else { cut.acts(asked.body(7)) }
  })

  expect probed == [Probed { name: "scope", readings: [4200], fault: :unreachable }]
  expect counts == [6]
}
