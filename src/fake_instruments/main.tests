import server/scenarios { anonymous }

with scenarios

fn reading(query: Str) -> Int { anonymous().post("/probe?{query}", "").int_at("arrival_ps") }

test "readings vary by the jitter, to either side" {
  scenarios.run(main, () => {
    expect reading("arrival_ps=4200") == 4200
    readings = List.filled_by(40, _ => reading("arrival_ps=4200&jitter_ps=1"))
    expect Set.of(readings).keys().sorted() == [4199, 4200, 4201]
  })
}

test "a delay is confirmed, and doesn't move the readings" {
  scenarios.run(main, () => {
    held = anonymous().put("/probe?arrival_ps=4200", `{"delay_ticks":9,"tick_ps":100}`)
    expect held.status() == 200 and held.body == `{"delay_ticks":9}`
    expect reading("arrival_ps=4200") == 4200
  })
}
