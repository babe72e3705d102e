// What must hold of applications however they overlap, and whatever fails. It's judged by what the
// instruments were sent.
import tasks
import time
import server/scenarios { FakeResponse, Peers, anonymous, power_loss, set_disk_fault, start, wait }
import ./bench {
  Crash, answer_time, apply, calibrate, cancel_application, crash, define, delay_bench,
  fetch_application, fetch_in_force, is_refused, request_application, request_calibration,
  request_retry, retry, wait_for_application, with_server,
}

with scenarios, Peers = delay_bench()

// Each rig has its own tick, which tells whose a delay is. The first three share instruments.
table Rig | tick_ps: Int | delays: List<(Text, Int)> {
  a       | 100          | [("scope", 9), ("pulser", 0)]
  b       | 50           | [("far", 0), ("scope", 36)]
  c       | 25           | [("pulser", 34), ("far", 0)]
  d       | 10           | [("spare", 0)]
}

fn set_up(rigs: [Rig]) {
  Peers.readings["spare"] = [1000]
  for rig in rigs {
    define(rig.name, rig.delays.map(delay => delay.0[..]), rig.tick_ps, probes: 2)
    _ = calibrate(rig.name)
  }
}

// If the rig has a calibration in force, each of its instruments' last delay came from there.
fn check_in_force(rig: Rig) {
  asked_at = Clock.now()
  shown = fetch_in_force(rig.name)
  if shown.json_at("in_force") == "false" { return }
  ended = fetch_application(rig.name, shown.int_at("application"))
  expect ended.text_at("status") == "applied"
  finished_at = time.parse(ended.text_at("finished_at")) else panic("it's a time")

  // A later delay may have been sent after the reply was made.
  known = Peers.delays.filter(delay => delay.at <= max(asked_at, finished_at))
  for (name, _) in rig.delays {
    last = known.last_where(delay => delay.name == name) else panic("it was never sent one")
    expect last.tick_ps == rig.tick_ps and last.at <= finished_at
  }
}

fn check_each_got_its_own() {
  for sent in Peers.delays {
    expect Rig.all.any(
      rig => rig.tick_ps == sent.tick_ps and rig.delays.has((sent.name, sent.ticks))
    )
  }
}

fn check_none_had_two_in_hand() {
  var requests = Peers.delays.map(sent => (sent.name, sent.at))
  for i, name in Peers.pulses { requests.push((name, Peers.fired_at[i])) }
  requests.sort()
  for i in 1..requests.size {
    if requests[i].0 == requests[i - 1].0 {
      expect requests[i].1 - requests[i - 1].1 >= answer_time
    }
  }
}

type PauseMs = Int where 0 <= it <= 250
type Action = apply | calibrate | cancel
data Step { rig: Rig, action: Action, pause_ms: PauseMs }
type Steps = List<Step> where 6 <= it.size <= 14

// Where each job that was accepted is shown, in the order asked.
data Accepted { rig: Rig, path: Text }

fn take_step(edit accepted: List<Accepted>, step: Step) {
  if step.action is :cancel {
    last = accepted.last_where(job => job.rig == step.rig) else return
    expect anonymous().post("{last.path}/cancel", "").status() is 200 | 409
    return
  }

  reply = if step.action is :apply {
    request_application(step.rig.name, 1)
  } else {
    request_calibration(step.rig.name)
  }

  if is_refused(reply, "rig_busy") { return }
  accepted.push(Accepted { rig: step.rig, path: reply.header("location") })
}

test "however jobs overlap, they take turns in order, and what's in force is what was sent last" (
  steps: Steps,
) {
  with_server(() => {
    set_up(Rig.all)
    var accepted = List<Accepted>()
    for step in steps {
      take_step(edit accepted, step)
      wait(Duration.from_ms(step.pause_ms))
      for rig in Rig.all { check_in_force(rig) }
    }

    wait(10s)
    for rig in Rig.all { check_in_force(rig) }
    check_each_got_its_own()
    check_none_had_two_in_hand()

    var endings = List<Moment>()
    for job in accepted {
      ended = anonymous().get(job.path)
      expect ended.text_at("status") is "done" | "applied" | "canceled"
      if ended.contains("finished_at") and job.rig is not :d {
        endings.push(time.parse(ended.text_at("finished_at")) else panic("it's a time"))
      }
    }

    expect endings.is_sorted()
  })
}

type SyncMs = Int where 0 <= it <= 200

test "however jobs are cut off, and however slow the disk, none is pending after a start" (
  steps: Steps,
  how: Crash,
  sync_ms: SyncMs,
) {
  with_server(() => {
    set_up(Rig.all)
    var accepted = List<Accepted>()
    for step in steps {
      wait(Duration.from_ms(step.pause_ms))
      take_step(edit accepted, step)
    }

    crash(how)
    set_disk_fault(:slow(Duration.from_ms(sync_ms)))
    start([])
    expect anonymous().get("/healthz").status() == 200
    for shown in tasks.map(accepted, job => anonymous().get(job.path)) {
      expect shown.text_at("status") is "done" | "applied" | "canceled" | "interrupted"
    }

    for rig in Rig.all { expect request_calibration(rig.name).status() == 202 }
  })
}

test "whatever fails, an application ends, and nothing that it replaced is shown as in force" {
  set_time_limit(120s)
  with_server(() => {
    set_up([:a, :b])
    _ = apply("a", 1)
    engineer = anonymous().with_header("idempotency-key", "k")
    simulate(() => {
      _ = engineer.post("/rigs/b/calibrations/1/apply", "")
      wait(1s)
    })

    for rig in [Rig.a, Rig.b] { check_in_force(rig) }
    power_loss()
    start([])
    for rig in [Rig.a, Rig.b] { check_in_force(rig) }

    expect engineer.post("/rigs/b/calibrations/1/apply", "").int_at("number") == 1
    is_applied = wait_for_application("b", 1).text_at("status") == "applied"
    expect fetch_in_force("b").json_at("in_force") == "{is_applied}"
    expect apply("b", 1).int_at("number") == 2 and fetch_in_force("b").int_at("application") == 2
    expect fetch_in_force("a").json_at("in_force") == "false"
    check_each_got_its_own()
  })
}

test "when a cancel races with the start of a turn, nothing is sent behind what's in force" {
  with_server(() => {
    set_up([:a, :b])
    _ = apply("a", 1)
    pause = 2ms * each(0..8)
    simulate(only: [], () => {
      _ = tasks.all(
        () => request_application("b", 1),
        () => {
          wait(pause)
          cancel_application("b", 1)
        },
      )
    })

    wait(1s)
    if Peers.delays.size > 2 { expect fetch_in_force("a").json_at("in_force") == "false" }
    check_in_force(:b)
  })
}

// Leaves the rig with a failed application, in which only the instrument at that position failed.
fn fail_one(rig: Rig, at: Int) {
  Peers.delay_replies[rig.delays[at].0] = [FakeResponse { status: 500 }]
  expect apply(rig.name, 1).text_at("status") == "failed"
}

test "when retries race with another rig's application, what's in force is what was sent last" {
  (in_a, in_b) = (each(0, 1), each(0, 1))
  with_server(() => {
    set_up([:a, :b, :c])
    fail_one(:b, in_b)
    fail_one(:a, in_a)
    earlier = Peers.delays.size
    (of_a, of_b, of_c) = simulate(
      only: [],
      () => tasks.all(
        () => request_retry("a", 1),
        () => request_retry("b", 1),
        () => request_application("c", 1),
      ),
    )

    for _ in 0..10 {
      for rig in [Rig.a, Rig.b, Rig.c] { check_in_force(rig) }
      wait(answer_time)
    }

    var sent = check_report(Accepted { rig: :c, path: of_c.header("location") })
    for (rig, reply) in [(Rig.a, of_a), (Rig.b, of_b)] {
      if is_refused(reply, "outdated") { continue }
      expect not fetch_application(rig.name, 2).contains("failed")
      sent += check_report(Accepted { rig, path: reply.header("location") })
    }

    expect Peers.delays.size == earlier + sent
    check_each_got_its_own()
    check_none_had_two_in_hand()
  })
}

test "whatever fails, a retry ends, sends only to the one that failed, and leaves its report alone" {
  set_time_limit(120s)
  with_server(() => {
    set_up([:a])
    fail_one(:a, 0)
    first = fetch_application("a", 1).body
    engineer = anonymous().with_header("idempotency-key", "k")
    simulate(() => {
      _ = engineer.post("/rigs/a/applications/1/retry", "")
      wait(1s)
    })

    power_loss()
    start([])
    expect engineer.post("/rigs/a/applications/1/retry", "").int_at("number") == 2
    is_applied = wait_for_application("a", 2).text_at("status") == "applied"
    expect fetch_in_force("a").json_at("in_force") == "{is_applied}"
    if is_applied { expect Peers.delays.size > 2 }

    expect retry("a", 1).int_at("number") == 3 and fetch_in_force("a").int_at("application") == 3
    expect Peers.delays[2..].all(sent => sent.name == "scope" and sent.ticks == 9)
    expect fetch_application("a", 1).body == first
  })
}

// `fail_at` applies the rig's calibration, and has the instrument at that position fail. `retry` is
// of the rig's application with that number.
type Attempt = apply | fail_at(Position) | retry(EarlyNumber)
type Position = Int where 0 <= it <= 1
type EarlyNumber = Int where 1 <= it <= 2
data Attempted { rig: Rig, attempt: Attempt, pause_ms: PauseMs }
type Attempts = List<Attempted> where 4 <= it.size <= 10

// Checks that each instrument shown as set had that delay when the application ended. Returns how
// many delays its report accounts for.
fn check_report(job: Accepted) -> Int {
  ended = anonymous().get(job.path)
  expect ended.text_at("status") is "applied" | "failed" | "outdated"
  if ended.text_at("status") == "outdated" { return 0 }
  finished_at = time.parse(ended.text_at("finished_at")) else panic("it's a time")
  for i, (name, ticks) in job.rig.delays {
    if ended.text_at("instruments.{i}.status") != "set" { continue }
    last = Peers.delays.last_where(sent => sent.name == name and sent.at < finished_at)
      else panic("it was never sent one")
    expect (last.ticks, last.tick_ps) == (ticks, job.rig.tick_ps)
  }

  if not ended.contains("retry_of") { return job.rig.delays.size }
  fetch_application(job.rig.name, ended.int_at("retry_of")).body.count(`"fault"`)
}

test "however retries overlap, what's shown as set was in the instrument, and no more was sent" (
  attempts: Attempts,
) {
  with_server(() => {
    set_up(Rig.all)
    for rig in [Rig.a, Rig.b, Rig.c] { fail_one(rig, 0) }
    var accepted = List<Accepted>()
    earlier = Peers.delays.size
    for step in attempts {
      if step.attempt is :fail_at(at) and step.rig.delays.get(at) is some((name, _)) {
        Peers.delay_replies[name] = [FakeResponse { status: 500, delay_ms: answer_time.ms() }]
      }

      reply = match step.attempt {
        :apply | :fail_at(_) => request_application(step.rig.name, 1)
        :retry(number) => request_retry(step.rig.name, number)
      }

      if reply.status() == 202 {
        accepted.push(Accepted { rig: step.rig, path: reply.header("location") })
      }

      wait(Duration.from_ms(step.pause_ms))
    }

    wait(10s)
    expect accepted.map(job => check_report(job)).sum() == Peers.delays.size - earlier
  })
}
