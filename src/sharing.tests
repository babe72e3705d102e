// What happens when rigs list the same endpoint.
import time
import server/scenarios { Peers, wait }
import ./bench {
  answer_time, cancel_calibration, define, fetch_calibration, is_refused, request_calibration,
  usual_bench, wait_for_calibration, with_server,
}

with scenarios, Peers = usual_bench()

fn delays(rig: Str) -> List<Int> {
  done = wait_for_calibration(rig, 1)
  List.filled_by(2, i => done.int_at("instruments.{i}.delay_ticks"))
}

test "a rig waits for an earlier one that shares an instrument, however that's spelled" {
  with_server(() => {
    Peers.readings = Map.of_pairs([("scope", [4200]), ("pulser", [4000]), ("digitizer", [5150])])
    define("a", ["scope", "digitizer"], probes: 5)
    define("b", ["pulser", "digitizer"], probes: 5, scheme: "HTTP")
    expect request_calibration("a").status() == 202 and request_calibration("b").status() == 202
    expect delays("a") == [9, 0] and delays("b") == [11, 0]
    expect Peers.pulses.size == 20 and Peers.pulses.find("pulser") == 10
    expect Peers.fired_at[10] - Peers.fired_at[9] >= answer_time
  })
}

test "rigs that share an instrument go in the order asked, and take no place while they wait" {
  with_server(() => {
    Peers.answer_times["digitizer"] = 200ms
    rigs: List<Text> = ["d", "e", "b", "c", "a"]
    for rig in rigs {
      Peers.readings[rig] = [1000]
      define(rig, [rig, "digitizer"], probes: 10)
    }

    define("quick", ["scope", "pulser"])
    for rig in rigs { _ = request_calibration(rig) }
    _ = request_calibration("quick")
    expect delays("quick") == [9, 0]
    expect fetch_calibration("d", 1).text_at("status") == "pending"

    for rig in rigs { expect delays(rig) == [5, 0] }
    expect Peers.pulses.filter(name => rigs.has(name)) == rigs.flat_map(rig => List.filled(10, rig))
  })
}

test "a free place goes to the earliest calibration that can use it" {
  with_server(() => {
    for rig in ["b", "c", "d", "late"] {
      Peers.readings[rig] = [1000]
      define(rig, [rig], probes: 100)
    }

    define("a", ["digitizer"])
    define("early", ["scope", "digitizer"])
    for rig in ["a", "b", "c", "d", "early", "late"] { _ = request_calibration(rig) }
    expect delays("early") == [4, 0]
    expect fetch_calibration("b", 1).text_at("status") == "pending"
  })
}

test "what's shared is decided by the setups as they were asked for" {
  with_server(() => {
    define("a", ["scope", "digitizer"])
    define("b", ["digitizer", "pulser"])
    for rig in ["a", "b"] { _ = request_calibration(rig) }
    define("a", ["loose"])
    define("b", ["absent"])
    define("c", ["loose", "absent"])
    _ = request_calibration("c")
    expect delays("b") == [4, 0]
    expect pulse_times("loose")[0] < pulse_times("digitizer")[0]
    expect pulse_times("digitizer")[3] > pulse_times("scope")[2]
  })
}

fn define_two_at_a_slow_instrument() {
  Peers.answer_times["digitizer"] = 1s
  for rig in ["a", "b"] { define(rig, ["digitizer"], probes: 2) }
}

fn ask_for_both() {
  for rig in ["a", "b"] { _ = request_calibration(rig) }
  wait(3s)
}

fn check_that_both_end_in_turn() {
  for rig in ["a", "b"] {
    if fetch_calibration(rig, 1).status() == 200 { _ = wait_for_calibration(rig, 1) }
  }

  times = pulse_times("digitizer")
  for i in 1..times.size { expect times[i] - times[i - 1] >= 1s }
}

test "a session that's stopped, as for memory, ends and passes its turn on" {
  with_server(() => {
    define_two_at_a_slow_instrument()
    simulate(only: [:task_panic, :cancel], ask_for_both)
    check_that_both_end_in_turn()
  })
}

test "a session that's stopped again while its ending is saved still passes its turn on" {
  with_server(() => {
    define_two_at_a_slow_instrument()
    simulate(
      replay: "cancel(Disk.sync_yielding, 1), cancel(Net.connect, 4), task_panic(Disk.sync_yielding, 4)",
      ask_for_both,
    )
    check_that_both_end_in_turn()
  })
}

type RigNumber = Int where 0 <= it < 6
type PauseMs = Int where 0 <= it <= 500
type Common = scope | pulser | digitizer

// The rig has one or two of the instruments that others may have too.
data Wiring { rig: RigNumber, one: Common, other: Common, is_in_capitals: Bool }

// A request and a pause, and then perhaps a cancel of one of the last few that were accepted.
data Step { wiring: Wiring, pause_ms: PauseMs, cancels: StepsBack? }

type StepsBack = Int where 1 <= it <= 3

type Steps = List<Step> where 4 <= it.size <= 10

// A request that was accepted. Its first instrument is `own`, which no other calibration has.
data Asked { wiring: Wiring, number: Int, own: Text, cancel: CancelCall? = none }
data CancelCall { sent_at: Moment, answered_at: Moment }

fn Wiring.name(self) -> Text { "rig-{@rig}" }

fn Wiring.common(self) -> Set<Common> { Set.of([@one, @other]) }

fn Wiring.overlaps(self, other: Wiring) -> Bool {
  @rig == other.rig or @common().has_any(other.common())
}

fn ask(edit accepted: List<Asked>, wiring: Wiring) {
  own = "own-{accepted.size}"
  Peers.readings[own] = [1000]
  names = [own] + wiring.common().map(common => Text(common.name))
  scheme = if wiring.is_in_capitals { "HTTP" } else { "http" }
  define(wiring.name(), names.map(name => name[..]), probes: 2, scheme: scheme)
  reply = request_calibration(wiring.name())
  if is_refused(reply, "rig_busy") { return }
  accepted.push(Asked { wiring, number: reply.int_at("number"), own })
}

fn try_to_cancel(edit asked: Asked) {
  sent_at = Clock.now()
  if cancel_calibration(asked.wiring.name(), asked.number).status() == 200
      and asked.cancel is none {
    asked.cancel = CancelCall { sent_at, answered_at: Clock.now() }
  }
}

fn pulse_times(instrument: Str) -> List<Moment> {
  var times = List<Moment>()
  for i, name in Peers.pulses {
    if name == instrument { times.push(Peers.fired_at[i]) }
  }

  times
}

// The most that a pulse takes to arrive in a scene with no faults.
const travel_time = 10ms

// One that's canceled holds its turn until the cancel is sent, and while it has a pulse under way.
fn end_of(asked: Asked) -> Moment {
  if asked.cancel is some(call) {
    last_pulse = pulse_times(asked.own).last() else return call.sent_at
    return max(call.sent_at, last_pulse + answer_time)
  }

  finished_at = fetch_calibration(asked.wiring.name(), asked.number).text_at("finished_at")
  time.parse(finished_at) else panic("it's a time")
}

fn check_turns(accepted: [Asked]) {
  for asked in accepted {
    ended = wait_for_calibration(asked.wiring.name(), asked.number)
    expect ended.text_at("status") == if asked.cancel is none { "done" } else { "canceled" }
    expect ended.int_at("without_delay.size") == 0
    if asked.cancel is some(call) {
      expect pulse_times(asked.own).all(fired_at => fired_at < call.answered_at + travel_time)
    }
  }

  // No instrument ever had two pulses in hand.
  for common in Common.all {
    times = pulse_times(common.name)
    for i in 1..times.size { expect times[i] - times[i - 1] >= answer_time }
  }

  // None began until each earlier one with its rig or one of its instruments had ended.
  for i, earlier in accepted {
    ended_at = end_of(earlier)
    for later in accepted[i + 1..] {
      if later.wiring.overlaps(earlier.wiring) {
        expect pulse_times(later.own).all(fired_at => fired_at >= ended_at)
      }
    }
  }
}

test "however rigs share instruments, each calibration gets its turn, alone and in order" (
  steps: Steps,
) {
  with_server(() => {
    var accepted = List<Asked>()
    for step in steps {
      ask(edit accepted, step.wiring)
      wait(Duration.from_ms(step.pause_ms))
      if step.cancels is some(back) and back <= accepted.size {
        try_to_cancel(edit accepted[accepted.size - back])
      }
    }

    check_turns(accepted)
  })
}
