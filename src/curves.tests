import server/scenarios
import ./scenes {
  add_paddock_and_platform, ago, daily, TestCrossing, with_north, with_settings, worker,
}

with scenarios

test "a curve has each day's good weights, and says why the others were left out" {
  with_north(platform => {
    platform.send(daily("A", -10, -1, 300.0, 1.0, hour: 8))
    platform.send([(4h, 612.0), (3h, 308.0), (2h, 310.0), (1h, -5.0)].map(((time, kg)) => {
      TestCrossing { tag: "A", at: ago(time), kg }
    }))

    curve = worker().get("/animals/A/curve?from=2027-03-01")
    expect curve.int_at("days.size") == 1 and curve.text_at("days.0.date") == "2027-03-01"
    expect curve.json_at("days.0.kg") == "309.0" and curve.json_at("days.0.trend_kg") == "310.0"
    expect [0, 1, 2, 3].map(index => curve.text_at("days.0.readings.{index}.verdict"))
      == ["too_heavy", "accepted", "accepted", "impossible"]

    expect worker().get("/animals/A/curve").int_at("days.size") == 11
    expect worker().get("/animals/A/curve?from=2027-03-02").status() == 400
    expect worker().get("/animals/B/curve").status() == 404
  })
}

test "reports that are late, repeated or out of order give the same curve" {
  with_north(platform => {
    var crossings = daily("A", -8, -1, 300.0, 1.0, hour: 8)
    crossings[7].kg = 590.0
    platform.send(crossings)
    for crossing in reverse crossings {
      for _ in 0..2 { platform.send([TestCrossing { ..crossing, tag: "B" }]) }
    }

    expect worker().get("/animals/B/curve").json_at("days")
      == worker().get("/animals/A/curve").json_at("days")
  })
}

test "dates are the station's" {
  with_settings(["UTC_OFFSET_MINUTES=600"], () => {
    add_paddock_and_platform("north")
      .send([19h + 1s, 19h].map(time => TestCrossing { tag: "A", at: ago(time), kg: 300.0 }))
    curve = worker().get("/animals/A/curve")
    expect curve.text_at("days.0.date") == "2027-02-28"
      and curve.text_at("days.1.date") == "2027-03-01"
  })
}
