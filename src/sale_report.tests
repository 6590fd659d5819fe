import server/scenarios
import ./scenes {
  ago, column, daily, date_of, manager, move, on_day, sell, with_server, with_two_paddocks,
  with_watched_paddocks,
}

with scenarios

test "each animal on the station has a likely date, or a reason that it has none" {
  with_two_paddocks((north, _) => {
    var crossings = daily("A", -30, 0, 400.0, 1.0, hour: 8)
    crossings[30].kg = 800.0  // A second animal on the platform doesn't make it ready.
    north.send(crossings)
    north.send(daily("B", -30, 0, 440.0, 1.0, hour: 8))
    north.send(daily("C", -30, 0, 400.0, -0.5, hour: 8))
    north.send(daily("D", -30, 0, 200.0, 0.1, hour: 8))
    north.send(daily("E", -5, 0, 400.0, 1.0, hour: 8))
    north.send(daily("SOLD", -30, -1, 500.0, 1.0, hour: 8))
    sell(["SOLD"], ago(2h))
    move(["F"], "south", ago(2h))

    report = manager().get("/sale-dates?sale_kg=450")
    expect List.filled_by(
      report.int_at("animals.size"),
      index => report.text_at("animals.{index}.status"),
    ) == ["on_track", "ready", "not_gaining", "too_slow", "too_few_weights", "too_few_weights"]

    expect report.text_at("animals.0.likely_date") == "2027-03-21"
    expect report.json_at("animals.0.kg") == "429.0"
      and report.text_at("animals.0.weighed_on") == "2027-02-28"
    expect report.json_at("animals.2.kg_per_day") == "-0.50"
    expect manager().get("/sale-dates?sale_kg=450&paddock=south").int_at("animals.size") == 1
  })
}

// The tags on the first two pages of two, after which there has to be no other.
fn two_pages(more: Str) -> List<List<Text>> {
  path = "/sale-dates?sale_kg=450&limit=2{more}"
  first = manager().get(path)
  second = manager().get("{path}&cursor={first.text_at("next")}")
  expect second.json_at("next") == "null"
  [first, second].map(page => {
    for index in 0..page.int_at("animals.size") {
      expect page.text_at("animals.{index}.status") == "on_track"
      expect page.json_at("animals.{index}.kg") == "429.0"
      expect page.json_at("animals.{index}.kg_per_day") == "1.00"
      expect page.text_at("animals.{index}.likely_date") == date_of(20)
    }

    column(page, "animals", "tag")
  })
}

test "a page skips animals that have left, or that are in another paddock" {
  with_watched_paddocks((north, _) => {
    for tag in ["A", "B", "C", "D", "E"] { north.send(daily(tag, -30, -1, 400.0, 1.0)) }
    sell(["B"], on_day(-1, 14))
    move(["D"], "south", on_day(-1, 14))
    expect two_pages("") == [["A", "C"], ["D", "E"]]
    expect two_pages("&paddock=north") == [["A", "C"], ["E"]]
  })
}

test "a sale weight has to be one that an animal could reach, in a paddock that exists" {
  with_server(() => {
    for query in ["", "sale_kg=0", "sale_kg=5000"] {
      expect manager().get("/sale-dates?{query}").status() == 400
    }

    expect manager().get("/sale-dates?sale_kg=450&paddock=east").status() == 422
  })
}
