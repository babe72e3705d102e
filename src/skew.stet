// Turns what the probes saw into a delay for each instrument. It uses no ports.
import ./units { Arrival, Tick, Tolerance }

// Why the probing of an instrument stopped early.
pub type Fault = unreachable | bad_reply

// What the probes of one instrument saw.
pub data Probed { name: Text, readings: List<Arrival> = [], fault: Fault? = none }

pub data Alignment { arrival_ps: Arrival, delay_ticks: Int, delay_ps: Int }

// Only an aligned instrument has a delay. One is unmeasured if some of its probes got no reading.
pub type Outcome = aligned(Alignment) | unstable | unmeasured

pub data Finding { probed: Probed, outcome: Outcome }

type Verdict = stable(Arrival) | unstable | unmeasured

// Returns how far apart the earliest and the latest reading are, or none if there are no readings.
pub fn Probed.spread(self) -> Int? { (try @readings.max()) - (try @readings.min()) }

// Rounds to the nearest picosecond, and a half upward.
fn mean(readings: [Arrival]) -> Arrival {
  require not readings.is_empty()

  (2 * readings.sum() + readings.size).floor_div(2 * readings.size)
}

// Probes that disagree make an instrument unstable, even if it then stopped answering.
fn judge(probed: Probed, tolerance: Tolerance) -> Verdict {
  spread = probed.spread() else return :unmeasured
  if spread > tolerance { return :unstable }
  if probed.fault is not none { return :unmeasured }
  :stable(mean(probed.readings))
}

fn last_arrival(verdicts: [Verdict]) -> Arrival? {
  var last: Arrival? = none
  for verdict in verdicts {
    if verdict is :stable(arrival) { last = max(last else arrival, arrival) }
  }

  last
}

// Rounding down puts every instrument within the tick that ends at `last`. Rounding to the nearest
// tick would sometimes give a larger delay than is needed.
fn align(arrival: Arrival, last: Arrival, tick: Tick) -> Alignment {
  require arrival <= last

  delay_ticks = (last - arrival) / tick
  Alignment { arrival_ps: arrival, delay_ticks, delay_ps: delay_ticks * tick }
}

// Returns a finding for each instrument, in the same order.
pub fn calibrate(instruments: [Probed], tick: Tick, tolerance: Tolerance) -> List<Finding> {
  verdicts = instruments.map(probed => judge(probed, tolerance))
  last = last_arrival(verdicts)
  List.filled_by(instruments.size, i => {
    outcome: Outcome = match verdicts[i] {
      :stable(arrival) =>
        :aligned(align(arrival, last else panic("one instrument is stable"), tick))
      :unstable => :unstable
      :unmeasured => :unmeasured
    }

    Finding { probed: instruments[i], outcome }
  })
}
