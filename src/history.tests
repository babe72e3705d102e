// Runs generated steps on the server and on a plain list of calibrations, and compares them.
import tasks
import server/scenarios { Peers, anonymous, start, wait }
import ./bench {
  Crash, answer_time, crash, define, fetch_calibration, request_calibration, usual_bench,
  with_server,
}

with scenarios, Peers = usual_bench()

// Three ways to set the rig up, and the delay that each gives its first instrument.
table Wiring | first: Str  | tick_ps: Int | delay_ticks: Int {
  coarse     | "digitizer" | 100          | 4
  fine       | "digitizer" | 7            | 68
  rewired    | "scope"     | 100          | 9
}

type Step = wire(Wiring) | ask | three_ask | finish | kill | power_loss
type Steps = List<Step> where it.size <= 12

// `report` is what it showed when it was first seen to have ended.
data Entry { wiring: Wiring, status: Text = "pending", report: Text? = none }

fn wire(wiring: Wiring) { define("east", [wiring.first, "pulser"], wiring.tick_ps) }

fn end_pending(edit history: List<Entry>, status: Str) {
  for edit entry in history {
    if entry.status == "pending" { entry.status = status }
  }
}

fn ask(edit history: List<Entry>, wiring: Wiring, engineers: Int) {
  is_free = history.all(entry => entry.status != "pending")
  statuses = tasks.map_index(engineers, _ => request_calibration("east").status())
  accepted = if is_free { 1 } else { 0 }
  expect statuses.count(status => status == 202) == accepted
  expect statuses.count(status => status == 409) == engineers - accepted
  if is_free { history.push(Entry { wiring }) }
}

fn restart(edit history: List<Entry>, how: Crash) {
  crash(how)
  start([])
  wait(1s)
  end_pending(edit history, "interrupted")
}

fn compare(edit history: List<Entry>) {
  expect anonymous().get("/rigs/east/calibrations").int_at("calibrations.size") == history.size
  for i, edit entry in history {
    shown = fetch_calibration("east", i + 1)
    expect shown.text_at("status") == entry.status
    expect shown.int_at("tick_ps") == entry.wiring.tick_ps
    if entry.status == "done" {
      expect shown.text_at("instruments.0.name") == entry.wiring.first
      expect shown.int_at("instruments.0.delay_ticks") == entry.wiring.delay_ticks
    }

    if entry.report is some(report) { expect shown.body == report }
    if entry.status != "pending" { entry.report = shown.body }
  }
}

fn check_steps(steps: [Step]) {
  with_server(() => {
    var wiring = Wiring.coarse, history = List<Entry>()
    wire(wiring)
    for step in steps {
      match step {
        :wire(chosen) => {
          wiring = chosen
          wire(wiring)
        }
        :ask => ask(edit history, wiring, 1)
        :three_ask => ask(edit history, wiring, 3)
        :finish => {
          wait(10s)
          end_pending(edit history, "done")
        }
        :kill => restart(edit history, :kill)
        :power_loss => restart(edit history, :power_loss)
      }

      compare(edit history)
    }

    // No pulse was fired while another was still waiting for its answer.
    times = Peers.fired_at
    for i in 1..times.size { expect times[i] - times[i - 1] >= answer_time }
  })
}

test "a rig's history agrees with a plain list, and its pulses never overlap" (steps: Steps) {
  check_steps(steps)
}

test "a history with every kind of step agrees with a plain list" {
  check_steps([
    :three_ask,
    :wire(:fine),
    :ask,
    :finish,
    :ask,
    :kill,
    :three_ask,
    :wire(:rewired),
    :finish,
    :ask,
    :power_loss,
    :ask,
    :finish,
  ])
}
