import server/scenarios
import ./scenes {
  add_paddock, add_platform, ago, growing, manager, move, sell, TestPlatform, with_server,
}

with scenarios

fn with_platforms(scene: fn(TestPlatform, TestPlatform)) {
  with_server(() => {
    for name in ["north", "south"] { add_paddock(name) }
    scene(add_platform("north"), add_platform("south"))
  })
}

test "selling the heaviest and buying a calf don't look like weight loss" {
  with_platforms((north, _) => {
    north.send(growing("STEER", 300.0, 1.0, 13, 0))
    north.send(growing("HEAVY", 600.0, 1.0, 13, 7))
    sell(["HEAVY"], ago(24h * 7))
    north.send(growing("CALF", 120.0, 1.0, 6, 0))

    report = manager().get("/gain")
    expect report.json_at("earlier") == `{"from":"2027-02-16","to":"2027-02-22"}`
    expect report.json_at("later") == `{"from":"2027-02-23","to":"2027-03-01"}`
    expect report.json_at("herd")
      == `{"head":1,"kg_per_day":1.00,"earlier_mean_kg":303.5,"later_mean_kg":310.0}`
    expect report.json_at("paddocks.0.kg_per_day") == "1.00"
    expect report.text_at("paddocks.1.paddock") == "south"
      and report.json_at("paddocks.1.kg_per_day") == "null"

    // The animal that was sold still counts for the time before it left.
    expect manager().get("/gain?days=3&to=2027-02-22").int_at("paddocks.0.head") == 2
  })
}

test "a spoiled weight doesn't reach the gain" {
  with_platforms((north, _) => {
    var crossings = growing("A", 300.0, 0.5, 13, 0)
    crossings[2].kg = 150.0
    crossings[13].kg = 610.0
    north.send(crossings)
    expect manager().get("/gain").json_at("herd.kg_per_day") == "0.50"
  })
}

test "a half step by an animal that seldom crosses doesn't look like weight loss" {
  with_platforms((north, _) => {
    north.send(growing("A", 300.0, 0.0, 14, 12) + growing("A", 250.0, 0.0, 0, 0))
    expect manager().get("/gain?days=10").json_at("herd.kg_per_day") == "null"
  })
}

test "a paddock isn't credited with weight that was gained in another" {
  with_platforms((north, south) => {
    north.send(growing("A", 300.0, 2.0, 13, 10))
    move(["A"], "south", ago(24h * 10))
    south.send(growing("A", 306.0, 0.0, 9, 0))

    report = manager().get("/gain")
    expect report.int_at("paddocks.0.head") == 0
    expect report.json_at("paddocks.1.kg_per_day") == "0.00"
    expect report.json_at("herd.kg_per_day") == "0.18"  // 1.2 kg in 6.6 days
  })
}

test "periods at the ends of the calendar are answered or refused" {
  with_platforms((north, _) => {
    north.send(growing("A", 300.0, 1.0, 13, 0))
    expect manager().get("/gain?to=9999-12-31").int_at("herd.head") == 0
    expect manager().get("/gain?to=0000-01-01").status() == 400
    expect manager().get("/gain?days=0").status() == 400
  })
}
