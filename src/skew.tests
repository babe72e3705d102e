fn saw(take readings: List<Arrival>) -> Probed { Probed { name: "scope", readings } }

fn outcome(probed: Probed, tolerance: Tolerance) -> Outcome {
  calibrate([probed], 100, tolerance)[0].outcome
}

fn alone_at(arrival_ps: Arrival) -> Outcome {
  :aligned(Alignment { arrival_ps, delay_ticks: 0, delay_ps: 0 })
}

// Returns the delays, in ticks, of steady instruments with these arrivals.
fn delays(arrivals: [Arrival], tick: Tick) -> List<Int> {
  calibrate(arrivals.map(arrival => saw([arrival, arrival])), tick, 0).map(finding => {
    :aligned(alignment) = finding.outcome else panic("a steady instrument is aligned")
    alignment.delay_ticks
  })
}

expect delays([1000, 1250, 1990], 100) == [9, 7, 0]
expect delays([0, 1, 100], 100) == [1, 0, 0]  // A gap of just one tick has to be closed.
expect delays([700, 200, 700], 100) == [0, 5, 0]
expect delays([-350, -100], 100) == [2, 0]
expect delays([-1_000_000_000_000, 1_000_000_000_000], 1) == [2_000_000_000_000, 0]
expect delays([], 100) == []

test "probes may differ by the tolerance, and no more" {
  expect outcome(saw([1010, 1000, 1020]), 20) == alone_at(1010)
  expect outcome(saw([1010, 1000, 1021]), 20) == :unstable
}

test "an arrival is the mean of the probes, to the nearest picosecond" {
  expect outcome(saw([10, 10, 11]), 5) == alone_at(10)
  expect outcome(saw([10, 11]), 5) == alone_at(11)
  expect outcome(saw([-10, -11]), 5) == alone_at(-10)
  expect outcome(saw([-10, -11, -11]), 5) == alone_at(-11)
}

test "an instrument that stopped answering gets no delay" {
  expect outcome(saw([]), 5) == :unmeasured
  expect outcome(Probed { ..saw([10, 10]), fault: :unreachable }, 5) == :unmeasured
  expect outcome(Probed { ..saw([10, 90]), fault: :unreachable }, 5) == :unstable
}

test "an unstable instrument that arrives last doesn't delay the others" {
  findings = calibrate([saw([100, 100]), saw([9000, 9900]), saw([350, 350])], 100, 20)
  expect findings.map(finding => finding.outcome) == [
    :aligned(Alignment { arrival_ps: 100, delay_ticks: 2, delay_ps: 200 }),
    :unstable,
    alone_at(350),
  ]
}

fn lines_up(arrivals: [Arrival], ticks: [Int], tick: Tick) -> Bool {
  effective = List.filled_by(arrivals.size, i => arrivals[i] + ticks[i] * tick)
  effective.all(a => effective.all(b => a - b < tick))
}

type Near = Int where -6 <= it <= 6
type ShortTick = Int where 1 <= it <= 5

test "a search of every choice finds none with a smaller largest delay" (
  a: Near,
  b: Near,
  c: Near,
  tick: ShortTick,
) {
  arrivals: List<Arrival> = [a, b, c]
  chosen = delays(arrivals, tick)
  expect lines_up(arrivals, chosen, tick) and chosen.min() == 0

  largest = chosen.max() else panic("there are three delays")
  for x in 0..largest {
    for y in 0..largest {
      for z in 0..largest { expect not lines_up(arrivals, [x, y, z], tick) }
    }
  }
}
