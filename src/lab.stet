// Sends probe pulses and delays to the instruments' endpoints. README.md describes the protocol.
part lab_tries

import client
import decimal
import json { Json }
import net
import settings
import tasks
import web
import ./application { Delay, Outcome, are_outcomes_of }
import ./calibration { are_probes_of }
import ./rig { Instrument, Rig }
import ./skew { Fault, Probed }
import ./units { Arrival, Tick }

// The origins that the operator lets instruments be at. No other is ever called.
pub data Lab { origins: List<Url> }

pub fn Lab.from_settings() -> Lab {
  origins = settings.origins("INSTRUMENT_ORIGINS") else fail settings.invalid(
    "INSTRUMENT_ORIGINS",
    "list where the instruments are, as in http://10.0.0.5:5025,http://10.0.0.6:5025",
  )
  Lab { origins }
}

// Whether a pulse can be sent there. The client refuses some paths even at a listed origin.
pub fn Lab.allows(self, endpoint: Str) -> Bool {
  _ = net.check_allowed_url(@origins, endpoint) catch _ { return false }
  client.validate_url(endpoint.cut('#').0) catch _ { return false }
  true
}

// An Int would refuse a whole number that has an exponent, such as 4.2E+03.
data Reading is Json { arrival_ps: json.Number }

fn Reading.arrival(self) -> Arrival? { Arrival.of(try decimal.read(@arrival_ps.source, places: 0)) }

fn Lab.fire(self, endpoint: Str, go_on_after: fn(Duration) -> Bool) -> Arrival {
  // `send` claims this of whatever endpoint it's given. This adds that it's given the pulse's own.
  claim before web.send_listed(allowed, to, request, _, _) {
    allowed == @origins and to == web.full_url(endpoint) and request.max_redirects == 0
  }

  response = @send("POST", endpoint, :empty, go_on_after)
  reading = response.parse_json<Reading>() catch _ { fail Fault.bad_reply }
  reading.arrival() else fail Fault.bad_reply
}

// Whether `probed` is what this instrument could have after that many rounds of probes.
spec fn has_had(rounds: Int, instrument: Instrument, probed: Probed) -> Bool {
  probed.name == instrument.name
    and probed.readings.size <= rounds
    and (probed.fault is none) == (probed.readings.size == rounds)
}

// Probes every instrument of the rig, or returns none if it's stopped first.
//
// `go_on_after` is asked before every try. It waits for the time that it's given and returns true,
// or returns false as soon as the session should stop, and from then on. A pulse that's under way
// is then still waited for, which it isn't if the task is canceled.
//
// The instruments share a trigger source, so one pulse is fired at a time. They take turns, so that
// a drift during the session affects them all alike, and isn't taken for skew.
pub fn Lab.probe(self, rig: Rig, go_on_after: fn(Duration) -> Bool) -> List<Probed>? {
  claim if result is some(probed) { are_probes_of(rig, probed) }

  var results = rig.instruments.map(instrument => Probed { name: instrument.name })
  for round in 0..rig.probes {
    for i, instrument in rig.instruments {
      invariant every k, probed in results {
        has_had(if k < i { round + 1 } else { round }, rig.instruments[k], probed)
      }

      edit probed = results[i]
      if probed.fault is not none { continue }
      probed.readings.push(@fire(instrument.endpoint, go_on_after)) catch fault {
        probed.fault = fault
      }

      // A pulse that was canceled says nothing about the instrument.
      if tasks.is_canceled() or not go_on_after(0s) { return none }
    }
  }

  results
}

data Setting is Json { delay_ticks: Int, tick_ps: Int }

// The count that an instrument's hardware holds.
data Held is Json { delay_ticks: json.Number }

fn Held.outcome(self, sent: Int) -> Outcome {
  claim (result is :set) == (decimal.read(@delay_ticks.source, places: 0) == sent)

  if decimal.read(@delay_ticks.source, places: 0) is some(count) {
    return if count == sent { :set } else { :failed(:mismatch(json.Number.from_int(count))) }
  }

  if is_whole_past_int(@delay_ticks) {
    :failed(:mismatch(@delay_ticks))
  } else {
    :failed(:bad_reply)
  }
}

fn is_whole_past_int(number: json.Number) -> Bool {
  exact = decimal.Unbounded.read(number.source) else return false
  (_, places) = exact.size()
  places == 0 and exact.int() is none
}

fn Lab.set_delay(
  self,
  endpoint: Str,
  setting: Setting,
  go_on_after: fn(Duration) -> Bool,
) -> Outcome {
  claim before Lab.send(_, method, to, body, _) {
    method == "PUT" and to == endpoint and body is :json(text) and text == json.encode(setting)
  }

  claim result is not :skipped
  claim if result is :set { Held.outcome(sent: setting.delay_ticks) returned :set }

  response = @send("PUT", endpoint, :json(json.encode(setting)), go_on_after) catch fault {
    return match fault {
      :unreachable => :failed(:unreachable)
      :bad_reply => :failed(:bad_reply)
    }
  }

  held = response.parse_json<Held>() catch _ { return :failed(:bad_reply) }
  held.outcome(setting.delay_ticks)
}

// Sends the delays one at a time, or returns none if it's stopped first. It uses `go_on_after` as
// `probe` does.
pub fn Lab.program(
  self,
  delays: [Delay],
  tick_ps: Tick,
  go_on_after: fn(Duration) -> Bool,
) -> List<Outcome>? {
  // An endpoint is only sent a delay that's listed for it.
  claim before Lab.set_delay(_, endpoint, setting, _) {
    setting.tick_ps == tick_ps and any delay in delays {
      delay.endpoint == endpoint and delay.ticks == setting.delay_ticks
    }
  }

  claim if result is some(outcomes) { are_outcomes_of(delays, outcomes) }

  // Each that's reported as set has confirmed its own.
  claim if result is some(outcomes) {
    every i, outcome in outcomes {
      if outcome is :set {
        any Lab.set_delay(_, endpoint, setting, _) returned answer {
          answer is :set
            and endpoint == delays[i].endpoint
            and delays[i].ticks == setting.delay_ticks
        }
      }
    }
  }

  var outcomes = List<Outcome>()
  for delay in delays {
    outcomes.push(match delay.ticks {
      some(delay_ticks) => @set_delay(delay.endpoint, Setting { delay_ticks, tick_ps }, go_on_after)
      none => :skipped
    })

    if tasks.is_canceled() or not go_on_after(0s) { return none }
  }

  outcomes
}
