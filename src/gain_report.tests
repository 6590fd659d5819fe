import server/scenarios
import ./scenes {
  ago, daily, gain_until_yesterday, manager, move, on_day, sell, TestCrossing, verdicts,
  with_two_paddocks, with_watched_paddocks,
}

with scenarios

test "selling the heaviest and buying a calf don't look like weight loss" {
  with_two_paddocks((north, _) => {
    north.send(daily("STEER", -13, 0, 300.0, 1.0, hour: 8))
    north.send(daily("HEAVY", -13, -7, 600.0, 1.0, hour: 8))
    sell(["HEAVY"], ago(24h * 7))
    north.send(daily("CALF", -6, 0, 120.0, 1.0, hour: 8))

    report = manager().get("/gain")
    expect report.json_at("earlier") == `{"from":"2027-02-16","to":"2027-02-22"}`
    expect report.json_at("later") == `{"from":"2027-02-23","to":"2027-03-01"}`
    expect report.json_at("herd")
      == `{"head":1,"kg_per_day":1.00,"earlier_mean_kg":303.5,"later_mean_kg":310.0}`
    expect report.json_at("paddocks.0.kg_per_day") == "1.00"
    expect report.text_at("paddocks.1.paddock") == "south"
      and report.json_at("paddocks.1.kg_per_day") == "null"

    // The animal that was sold still counts for the time before it left.
    expect manager().get("/gain?days=3&to=2027-02-22").int_at("paddocks.0.head") == 2
  })
}

test "a spoiled weight doesn't reach the gain" {
  with_two_paddocks((north, _) => {
    var crossings = daily("A", -13, 0, 300.0, 0.5, hour: 8)
    crossings[2].kg = 150.0
    crossings[13].kg = 610.0
    north.send(crossings)
    expect manager().get("/gain").json_at("herd.kg_per_day") == "0.50"
  })
}

test "a half step by an animal that seldom crosses doesn't look like weight loss" {
  with_two_paddocks((north, _) => {
    north.send(daily("A", -14, -12, 300.0, hour: 8) + daily("A", 0, 0, 250.0, hour: 8))
    expect manager().get("/gain?days=10").json_at("herd.kg_per_day") == "null"
  })
}

test "a paddock isn't credited with weight that was gained in another" {
  with_two_paddocks((north, south) => {
    north.send(daily("A", -13, -10, 300.0, 2.0, hour: 8))
    move(["A"], "south", ago(24h * 10))
    south.send(daily("A", -9, 0, 306.0, hour: 8))

    report = manager().get("/gain")
    expect report.int_at("paddocks.0.head") == 0
    expect report.json_at("paddocks.1.kg_per_day") == "0.00"
    expect report.json_at("herd.kg_per_day") == "0.18"  // 1.2 kg in 6.6 days
  })
}

test "a gain is rounded only once, so 12.4 kg in 7.6 days is 1.63 kg a day" {
  with_watched_paddocks((north, _) => {
    move(["A"], "north", on_day(-30))
    north.send(daily("A", -14, -8, 306.0, 1.0) + daily("A", -7, -7, 325.0))
    north.send(daily("A", -4, -4, 328.0) + daily("A", -3, -1, 317.0, 1.0))
    expect verdicts("A") == List.filled(12, "accepted")

    for path in ["herd", "paddocks.0"] {
      expect gain_until_yesterday().json_at("{path}.kg_per_day") == "1.63"
    }
  })
}

test "a mean weight is rounded once, and an exact half goes to the even digit" {
  // The later mean is 300.05 kg, or a seventh of a gram over that.
  (extra, expected) = each((0, "300.0"), (1, "300.1"))
  with_watched_paddocks((north, _) => {
    north.send(daily("A", -20, -2, 300.0))

    // The last day's weight is 300.350 kg, or 300.351.
    north.send(List.filled_by(100, minute => TestCrossing {
      tag: "A",
      at: on_day(-1) + 1m * minute,
      kg: if minute < 50 + extra { 300.4 } else { 300.3 },
    }))

    expect gain_until_yesterday().json_at("herd.later_mean_kg") == expected
  })
}

test "periods at the ends of the calendar are answered or refused" {
  with_two_paddocks((north, _) => {
    north.send(daily("A", -13, 0, 300.0, 1.0, hour: 8))
    expect manager().get("/gain?to=9999-12-31").int_at("herd.head") == 0
    expect manager().get("/gain?to=0000-01-01").status() == 400
    expect manager().get("/gain?days=0").status() == 400
  })
}
