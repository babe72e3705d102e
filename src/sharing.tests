// What happens when rigs list the same endpoint.
import server/scenarios { Peers }
import ./bench { answer_time, define, fetch, request, usual_bench, wait_until_ended, with_server }

with scenarios, Peers = usual_bench()

fn delays(rig: Str) -> List<Int> {
  done = wait_until_ended(rig, 1)
  List.filled_by(2, i => done.int_at("instruments.{i}.delay_ticks"))
}

test "a rig waits for an earlier one that shares an instrument, however that's spelled" {
  with_server(() => {
    Peers.readings = Map.of_pairs([("scope", [4200]), ("pulser", [4000]), ("digitizer", [5150])])
    define("a", ["scope", "digitizer"], probes: 5)
    define("b", ["pulser", "digitizer"], probes: 5, scheme: "HTTP")
    expect request("a").status() == 202 and request("b").status() == 202
    expect delays("a") == [9, 0] and delays("b") == [11, 0]
    expect Peers.pulses.size == 20 and Peers.pulses.find("pulser") == 10
    expect Peers.fired_at[10] - Peers.fired_at[9] >= answer_time
  })
}

test "rigs that share an instrument go in the order asked, and take no place while they wait" {
  with_server(() => {
    Peers.answer_times["digitizer"] = 200ms
    rigs: List<Text> = ["d", "e", "b", "c", "a"]
    for rig in rigs {
      Peers.readings[rig] = [1000]
      define(rig, [rig, "digitizer"], probes: 10)
    }

    define("quick", ["scope", "pulser"])
    for rig in rigs { _ = request(rig) }
    _ = request("quick")
    expect delays("quick") == [9, 0]
    expect fetch("d", 1).text_at("status") == "pending"

    for rig in rigs { expect delays(rig) == [5, 0] }
    expect Peers.pulses.filter(name => rigs.has(name)) == rigs.flat_map(rig => List.filled(10, rig))
  })
}
