// Cattle are empty after a muster or a purchase.
import server/scenarios
import ./scenes {
  column, daily, date_of, gain_until_yesterday, manager, move, move_mob, on_day, sell, undo,
  with_watched_paddocks, worker,
}

with scenarios

test "filling up after a muster isn't gain" {
  with_watched_paddocks((north, south) => {
    north.send(daily("A", -30, -9, 300.0, 0.6))
    moved = move_mob("north", "south", on_day(-8, 8))
    south.send(daily("A", -8, -8, 300.7) + daily("A", -7, -1, 313.8, 0.6))

    gain = gain_until_yesterday()
    expect gain.json_at("herd.kg_per_day") == "0.60" and gain.int_at("herd.head") == 1
    expect gain.json_at("paddocks.1.kg_per_day") == "null" and gain.int_at("paddocks.1.head") == 0

    grazings = manager().get("/grazings")
    expect grazings.json_at("paddocks.{each(0, 1)}.kg_per_day") == "0.60"

    curve = worker().get("/animals/A/curve?from={date_of(-8)}")
    expect curve.json_at("days.0.kg") == "300.7"
    expect curve.text_at("days.0.readings.0.verdict") == "accepted"

    undo(moved)
    expect gain_until_yesterday().json_at("herd.kg_per_day") == "0.86"
  })
}

test "filling up after a purchase isn't gain, even if that was never posted" {
  with_watched_paddocks((north, _) => {
    if each(true, false) { move(["A"], "north", on_day(-16, 8)) }
    north.send(daily("A", -16, -16, 288.0) + daily("A", -15, -1, 300.0))

    sale = manager().get("/sale-dates?sale_kg=350")
    expect sale.text_at("animals.0.status") == "not_gaining"
    expect sale.json_at("animals.0.kg") == "300.0"
    expect gain_until_yesterday(14).json_at("herd.kg_per_day") == "0.00"
  })
}

test "a weight at exactly 24 hours counts, and one a second sooner doesn't" {
  with_watched_paddocks((north, _) => {
    move(["A"], "north", on_day(-9))
    move(["B"], "north", on_day(-9) + 1s)
    for tag in ["A", "B"] { north.send(daily(tag, -8, -1, 300.0)) }
    expect gain_until_yesterday().int_at("herd.head") == 1
  })
}

test "a mob that's moved daily has no gain or sale date" {
  with_watched_paddocks((north, _) => {
    for day in -30..0 {
      move(["A"], if day % 2 == 0 { "north" } else { "south" }, on_day(day, 8))
    }

    north.send(daily("A", -30, -1, 300.0, 1.0))
    expect gain_until_yesterday().json_at("herd.kg_per_day") == "null"
    expect column(manager().get("/sale-dates?sale_kg=350"), "animals", "status")
      == ["too_few_weights"]
  })
}

test "a posted sale neither cuts the 24 hours short nor begins another" {
  with_watched_paddocks((north, _) => {
    for tag in ["A", "B"] { north.send(daily(tag, -8, -1, 300.0)) }
    move(["A"], "north", on_day(-8, 8))
    move(["B"], "north", on_day(-20))
    sell(["A", "B"], on_day(-8, 10))
    expect gain_until_yesterday().int_at("herd.head") == 1
  })
}
