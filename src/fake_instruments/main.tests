import server/scenarios { anonymous }

with scenarios

fn reading(query: Str) -> Int { anonymous().post("/probe?{query}", "").int_at("arrival_ps") }

test "readings vary by the jitter, to either side" {
  scenarios.run(main, () => {
    expect reading("arrival_ps=4200") == 4200
    readings = List.filled_by(40, _ => reading("arrival_ps=4200&jitter_ps=1"))
    expect Set.of(readings).keys().sorted() == [4199, 4200, 4201]
  })
}
