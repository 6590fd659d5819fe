// A few days of spoiled weights in a row.
import server/scenarios
import ./scenes {
  daily, gain_until_yesterday, manager, on_day, TestCrossing, verdicts, with_watched_paddocks,
}

with scenarios

test "five days of heavy weights reach no gain or sale date" {
  with_watched_paddocks((north, _) => {
    north.send(daily("A", -30, -6, 300.0) + daily("A", -5, -1, 336.0))
    expect verdicts("A") == List<Text>.filled(25, "accepted") + List<Text>.filled(5, "too_heavy")
    expect gain_until_yesterday().json_at("herd.kg_per_day") == "0.00"
    expect manager().get("/grazings").json_at("paddocks.0.kg_per_day") == "0.00"
    expect manager().get("/sale-dates?sale_kg=400").text_at("animals.0.status") == "not_gaining"
  })
}

test "a run is rejected though the weights are too noisy to be on a steady line" {
  with_watched_paddocks((north, _) => {
    north.send(List.filled_by(30, days => {
      kg = (if days < 24 { 297 } else { 333 }) + 3 * (days % 3)
      TestCrossing { tag: "A", at: on_day(days - 30), kg: F64(kg) }
    }))

    expect verdicts("A") == List<Text>.filled(24, "accepted") + List<Text>.filled(6, "too_heavy")
    expect gain_until_yesterday(9).json_at("herd.kg_per_day") == "0.00"
  })
}

fn every_third_day(crossings: [TestCrossing]) -> List<TestCrossing> {
  crossings.chunks(3).map(three => three[0])
}

fn amid_good_weeks(kg: F64) -> List<TestCrossing> {
  daily("A", -60, -36, 300.0) + daily("A", -35, -28, kg) + daily("A", -27, -1, 300.0)
}

test "wherever a run falls, just the good weights are accepted" {
  crossings = each(
    daily("A", -30, -6, 300.0) + daily("A", -5, -1, 264.0),
    daily("A", -30, -26, 336.0) + daily("A", -25, -1, 300.0),
    every_third_day(daily("A", -31, -5, 300.0) + daily("A", -4, -1, 336.0)),
    amid_good_weeks(360.0),
    amid_good_weeks(345.0),
  )

  with_watched_paddocks((north, _) => {
    north.send(crossings)
    expect verdicts("A").map(verdict => verdict == "accepted")
      == crossings.map(crossing => crossing.kg == 300.0)
  })
}

test "fast or sudden growth isn't taken for a run" {
  crossings = each(
    daily("A", -30, -1, 100.0, 1.5),
    daily("A", -40, -21, 300.0) + daily("A", -20, -1, 302.0, 2.0),
  )

  with_watched_paddocks((north, _) => {
    north.send(crossings)
    expect verdicts("A") == List.filled(crossings.size, "accepted")
  })
}
