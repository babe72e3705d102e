// Turns what the probes saw into a delay for each instrument. It uses no ports.
import ./units { Arrival, Tick, Tolerance }

// Why the probing of an instrument stopped early.
pub type Fault = unreachable | bad_reply

// What the probes of one instrument saw.
pub data Probed { name: Text, readings: List<Arrival> = [], fault: Fault? = none }

pub data Alignment { arrival_ps: Arrival, delay_ticks: Int, delay_ps: Int }

// Only an aligned instrument has a delay. One is unmeasured if some of its probes got no reading.
pub type Outcome = aligned(Alignment) | unstable | unmeasured

pub data Finding { probed: Probed, outcome: Outcome }

pub fn Finding.alignment(self) -> Alignment? {
  if @outcome is :aligned(alignment) { alignment } else { none }
}

type Verdict = stable(Arrival) | unstable | unmeasured

// Returns how far apart the earliest and the latest reading are, or none if there are no readings.
pub fn Probed.spread(self) -> Int? { (try @readings.max()) - (try @readings.min()) }

pub spec fn disagree(readings: [Arrival], tolerance: Int) -> Bool {
  any a in readings {
    any b in readings { a - b > tolerance }
  }
}

// Of two that are equally near, only the later one counts.
pub spec fn is_nearest_to_mean(arrival: Int, readings: [Arrival]) -> Bool {
  -readings.size < 2 * (arrival * readings.size - readings.sum()) <= readings.size
}

// Rounds to the nearest picosecond, and a half upward.
fn mean(readings: [Arrival]) -> Arrival {
  require not readings.is_empty()
  claim is_nearest_to_mean(result, readings)

  (2 * readings.sum() + readings.size).floor_div(2 * readings.size)
}

// Probes that disagree make an instrument unstable, even if it then stopped answering.
fn judge(probed: Probed, tolerance: Tolerance) -> Verdict {
  claim (result is :unstable) == disagree(probed.readings, tolerance)
  claim (result is :stable(_))
    == (probed.fault is none and probed.readings.size > 0 and result is not :unstable)
  claim if result is :stable(arrival) { is_nearest_to_mean(arrival, probed.readings) }

  spread = probed.spread() else return :unmeasured
  if spread > tolerance { return :unstable }
  if probed.fault is not none { return :unmeasured }
  :stable(mean(probed.readings))
}

fn last_arrival(verdicts: [Verdict]) -> Arrival? {
  claim every verdict in verdicts {
    if verdict is :stable(arrival) { result is some(last) and arrival <= last }
  }

  claim if result is some(last) { verdicts.has(:stable(last)) }

  var last: Arrival? = none
  for verdict in verdicts {
    if verdict is :stable(arrival) { last = max(last else arrival, arrival) }
  }

  last
}

// Rounding down puts every instrument within the tick that ends at `last`. Rounding to the nearest
// tick would sometimes give a larger delay than is needed.
fn align(arrival: Arrival, last: Arrival, tick: Tick) -> Alignment {
  require arrival <= last
  claim result.arrival_ps == arrival
  claim result.delay_ticks >= 0 and result.delay_ps == result.delay_ticks * tick
  claim last - tick < arrival + result.delay_ps <= last

  delay_ticks = (last - arrival) / tick
  Alignment { arrival_ps: arrival, delay_ticks, delay_ps: delay_ticks * tick }
}

pub spec fn is_last(arrival: Int, findings: [Finding]) -> Bool {
  every finding in findings {
    if finding.outcome is :aligned(a) { a.arrival_ps <= arrival }
  }
}

// Returns a finding for each instrument, in the same order.
pub fn calibrate(instruments: [Probed], tick: Tick, tolerance: Tolerance) -> List<Finding> {
  claim result.size == instruments.size
  claim every i, finding in result { finding.probed == instruments[i] }

  // An instrument is unstable just when two of its probes disagree. Any other gets a delay if it
  // answered every probe, and that's based on its own readings.
  claim every finding in result {
    (finding.outcome is :unstable) == disagree(finding.probed.readings, tolerance)
  }

  claim every finding in result {
    (finding.outcome is :aligned(_))
      == (finding.probed.fault is none
        and finding.probed.readings.size > 0
        and finding.outcome is not :unstable)
  }

  claim every finding in result {
    if finding.outcome is :aligned(a) { is_nearest_to_mean(a.arrival_ps, finding.probed.readings) }
  }

  // Every delay is a whole number of ticks, and none is negative.
  claim every finding in result {
    if finding.outcome is :aligned(a) { a.delay_ticks >= 0 and a.delay_ps == a.delay_ticks * tick }
  }

  // An instrument that no other arrives after has no delay.
  claim every finding in result {
    if finding.outcome is :aligned(a) and is_last(a.arrival_ps, result) { a.delay_ticks == 0 }
  }

  // None is delayed past that one.
  claim every last in result {
    every one in result {
      if last.outcome is :aligned(a)
          and is_last(a.arrival_ps, result)
          and one.outcome is :aligned(b) {
        b.arrival_ps + b.delay_ps <= a.arrival_ps
      }
    }
  }

  // With the delays applied, any two instruments are less than a tick apart.
  claim every one in result {
    every other in result {
      if one.outcome is :aligned(a) and other.outcome is :aligned(b) {
        (a.arrival_ps + a.delay_ps) - (b.arrival_ps + b.delay_ps) < tick
      }
    }
  }

  verdicts = instruments.map(probed => judge(probed, tolerance))
  last = last_arrival(verdicts)
  List.filled_by(instruments.size, i => {
    outcome: Outcome = match verdicts[i] {
      :stable(arrival) =>
        :aligned(align(arrival, last else panic("one instrument is stable"), tick))
      :unstable => :unstable
      :unmeasured => :unmeasured
    }

    Finding { probed: instruments[i], outcome }
  })
}

// Whether these delays, in ticks, would also line up the instruments that the findings align.
spec fn is_valid_choice(ticks: [Int], findings: [Finding], tick: Int) -> Bool {
  ticks.size == findings.size and every i in 0..findings.size {
    every j in 0..findings.size {
      if findings[i].outcome is :aligned(a) and findings[j].outcome is :aligned(b) {
        ticks[i] >= 0 and (a.arrival_ps + ticks[i] * tick) - (b.arrival_ps + ticks[j] * tick) < tick
      }
    }
  }
}

// No valid choice gives any instrument a smaller delay, so none has a smaller largest delay.
pub proof fn delays_are_least(
  instruments: [Probed],
  tick: Tick,
  tolerance: Tolerance,
  ticks: [Int],
) {
  claim if is_valid_choice(ticks, calibrate(instruments, tick, tolerance), tick) {
    every i, finding in calibrate(instruments, tick, tolerance) {
      if finding.outcome is :aligned(a) { a.delay_ticks <= ticks[i] }
    }
  }
}

// An instrument that's unstable or unmeasured has no effect on the others. Whatever such
// instruments saw, and however many there are, one that's in both rigs gets the same outcome in
// each.
pub proof fn only_aligned_ones_matter(
  one: [Probed],
  other: [Probed],
  tick: Tick,
  tolerance: Tolerance,
) {
  require has_every_steady_one(one, other, tolerance)
  require has_every_steady_one(other, one, tolerance)

  claim every a in calibrate(one, tick, tolerance) {
    every b in calibrate(other, tick, tolerance) {
      if a.probed == b.probed { a.outcome == b.outcome }
    }
  }
}

spec fn has_every_steady_one(instruments: [Probed], from: [Probed], tolerance: Int) -> Bool {
  every probed in from {
    instruments.has(probed)
      or probed.fault is not none
      or probed.readings.size == 0
      or disagree(probed.readings, tolerance)
  }
}
