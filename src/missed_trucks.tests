// Animals that are seen after the books have them as sold or dead.
import server/scenarios
import ./scenes {
  daily, listed, manager, move, on_day, post_as, sell, sell_mob, tags_in, undo,
  with_watched_paddocks, worker,
}

with scenarios

test "a beast that missed the truck is unknown once it stops drinking" {
  with_watched_paddocks((north, _) => {
    for (tag, last) in [("A", -6), ("B", -10), ("C", -1)] { north.send(daily(tag, -30, last)) }

    expect sell_mob("north", on_day(-10, 8)).int_at("head") == 3
    expect listed("overdue").is_empty() and listed("unknown") == ["A"]

    reply = worker().get("/overdue")
    expect reply.text_at("unknown.0.paddock") == "north"
    expect reply.text_at("unknown.0.last_seen.at") == "{on_day(-6)}"
    expect reply.int_at("unknown.0.hours_unseen") == 141
      and reply.json_at("unknown.0.watched") == "null"
    expect worker().get("/animals").int_at("animals.size") == 0

    sale = sell(["A"], on_day(-6, 14))
    expect listed("overdue").is_empty() and listed("unknown").is_empty()

    undo(sale)
    move(["A"], "north", on_day(-10, 9))
    expect listed("overdue") == ["A"] and listed("unknown").is_empty()
  })
}

test "a crossing that's dated a year early doesn't hide a live animal" {
  with_watched_paddocks((north, south) => {
    north.send(daily("A", -20, -5))
    move(["B"], "south", on_day(-60))
    sell_mob("south", on_day(-30))
    expect listed("overdue") == ["A"]

    south.send(daily("A", -370, -370))
    expect listed("overdue").is_empty() and listed("unknown") == ["A"]
    expect worker().get("/overdue").text_at("unknown.0.paddock") == "north"
  })
}

test "a sighting at exactly 24 hours counts, even if it's thrown out, and one just sooner doesn't" {
  with_watched_paddocks((north, _) => {
    for tag in ["A", "B"] { north.send(daily(tag, -20, -5)) }
    left = each("sold", "died")
    post_as(left, ["A"], on_day(-6))
    post_as(left, ["B"], on_day(-6) + 1us)
    expect north.discard(on_day(-20), on_day(-1)).status() == 201
    expect listed("overdue").is_empty() and listed("unknown") == ["A"]
  })
}

test "a misread tag that's posted as dead at the time of its crossing is on no list" {
  with_watched_paddocks((north, _) => {
    north.send(daily("MISREAD", -10, -10))
    expect listed("overdue") == ["MISREAD"]

    post_as("died", ["MISREAD"], on_day(-10))
    expect listed("overdue").is_empty() and listed("unknown").is_empty()
    expect tags_in("north").is_empty()
    expect manager().get("/grazings").json_at("paddocks.0.head_days") == "0.0"
  })
}
