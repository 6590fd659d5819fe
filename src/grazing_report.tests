import json
import tasks
import server/scenarios { Reply, wait }
import ./batches { animals_per_read }
import ./scenes {
  add_platform, add_three_paddocks, ago, column, daily, date_of, manager, move, move_mob, on_day,
  Platforms, sell, sell_mob, TestCrossing, undo, undo_discard, with_settings, worker,
}

with scenarios

fn with_station(settings: [Str], scene: fn(Platforms)) {
  with_settings(settings, () => scene(add_three_paddocks(on_day(-90, 0))))
}

// A and B graze north, south and then north again, and are sold. The fields are what tests vary.
data Rotation {
  moved_south: Moment = on_day(-80, 0),
  fourth_kg_of_a: F64 = 303.0,
  kg_lost_at_muster: F64 = 0.0,
}

// Returns the reply to the sale.
fn Rotation.post(self, platforms: Platforms) -> ignorable Reply {
  move(["A", "B"], "north", on_day(-90, 0))
  move_mob("north", "south", @moved_south)
  move_mob("south", "north", on_day(-70, 0))
  for (tag, kg) in [("A", 300.0), ("B", 400.0)] {
    var in_north =
      daily(tag, -90, -81, kg, 1.0, hour: 6) + daily(tag, -70, -66, kg + 16.0, 2.0, hour: 6)
    var in_south = daily(tag, -80, -71, kg + 9.5, 0.5, hour: 6)
    if tag == "A" { in_north[3].kg = @fourth_kg_of_a }
    in_south[0].kg -= @kg_lost_at_muster
    platforms.north.send(in_north)
    platforms.south.send(in_south)
  }

  sell_mob("north", on_day(-65, 0))
}

fn ask(first: Int = -90, last: Int = -60, more: Str = "") -> Reply {
  manager().get("/grazings?from={date_of(first)}&to={date_of(last)}{more}")
}

// These are in order of name.
const east = "paddocks.0"
const north = "paddocks.1"
const south = "paddocks.2"

// A time at midnight is shortened to its day's number.
fn day_at(reply: Reply, path: Str) -> Text {
  shown = reply.json_at(path).replace(`"`, "")
  for day in -90..=0 {
    if shown == "{on_day(day, 0)}" { return "{day}" }
  }

  shown
}

// Each grazing's `start`, `end` and `rest_days`.
fn times(reply: Reply, paddock: Str) -> List<Text> {
  List.filled_by(reply.int_at("{paddock}.grazings.size"), index => {
    path = "{paddock}.grazings.{index}"
    (start, end) = (day_at(reply, "{path}.start"), day_at(reply, "{path}.end"))
    "{start} to {end}, rest {reply.json_at("{path}.rest_days")}"
  })
}

// The first four figures. This checks the fifth.
fn figures(reply: Reply, path: Str, margin: Str = "null") -> Text {
  expect reply.json_at("{path}.margin") == margin
  ["head", "head_days", "head_weighed", "kg_per_day"]
    .map(name => reply.json_at("{path}.{name}"))
    .join(", ")
}

test "a mob that's rotated and then sold has a grazing for each stay, with its own figures" {
  with_station([], platforms => {
    Rotation {}.post(platforms)
    reply = ask()
    expect reply.text_at("from") == date_of(-90) and reply.text_at("to") == date_of(-60)
    expect column(reply, "paddocks", "paddock") == ["east", "north", "south"]
    expect times(reply, east).is_empty()
    expect times(reply, north) == ["-90 to -80, rest null", "-70 to -65, rest 10.0"]
    expect times(reply, south) == ["-80 to -70, rest null"]
    expect figures(reply, east) == "0, 0.0, 0, null"
    expect figures(reply, north) == "2, 30.0, 2, 1.29"
    expect figures(reply, "{north}.grazings.0") == "2, 20.0, 2, 1.00"
    expect figures(reply, "{north}.grazings.1") == "2, 10.0, 2, 2.00"
    expect figures(reply, south) == "2, 20.0, 2, 0.50"
    expect figures(reply, "{south}.grazings.0") == "2, 20.0, 2, 0.50"
  })
}

test "a spoiled weight, a sale and an animal that never crosses change no gain" {
  with_station([], platforms => {
    Rotation { fourth_kg_of_a: 700.0 }.post(platforms)
    move(["C"], "north", on_day(-90, 0))
    platforms.north.send(daily("C", -90, -86, 500.0, 1.0))
    sell(["C"], on_day(-85, 0))
    move(["D"], "north", on_day(-83, 0))
    expect figures(ask(), "{north}.grazings.0") == "4, 28.0, 3, 1.00"
    expect figures(ask(), south) == "3, 30.0, 2, 0.50"
  })
}

test "a grazing doesn't use weights from the first 24 hours" {
  with_station([], platforms => {
    Rotation { kg_lost_at_muster: 10.0 }.post(platforms)
    curve = worker().get("/animals/A/curve?from={date_of(-80)}&to={date_of(-80)}")
    expect curve.json_at("days.0.kg") == "299.5"
    expect figures(ask(), south) == "2, 20.0, 2, 0.50"
  })
}

test "a grazing uses a weight from exactly 24 hours after the move" {
  with_station([], platforms => {
    Rotation { kg_lost_at_muster: 10.0, moved_south: on_day(-81, 6) }.post(platforms)
    expect figures(ask(), south) == "2, 21.5, 2, 0.90"
  })
}

// A is in north from day -90 to day -80, and is 6 kg heavier after day -85.
fn jump_in_weight(platforms: Platforms) {
  move(["A"], "north", on_day(-90, 0))
  sell(["A"], on_day(-80, 0))
  platforms.north.send(daily("A", -90, -86) + daily("A", -84, -81, 306.0))
}

test "a crossing in another paddock cuts a spell, even with no weight" {
  with_station([], platforms => {
    jump_in_weight(platforms)
    expect figures(ask(), north) == "1, 10.0, 1, 1.20"

    at = json.encode(on_day(-85))
    report = `{"from":AT,"to":AT,"crossings":[{"tag":"A","at":AT,"kg":"ERR"}]}`.replace("AT", at)
    expect platforms.south.client.post("/reports", report).status() == 200
    expect figures(ask(), north) == "1, 10.0, 1, 0.00" and times(ask(), south).is_empty()
  })
}

test "no weight is used from the very time of a crossing in another paddock" {
  with_station([], platforms => {
    jump_in_weight(platforms)
    for platform in [platforms.north, platforms.south] {
      platform.send(daily("A", -85, -85, 303.0))
    }

    expect figures(ask(), north) == "1, 10.0, 1, 0.00"
  })
}

test "a crossing on the paddock's other platform cuts nothing" {
  with_station([], platforms => {
    jump_in_weight(platforms)
    add_platform("north", on_day(-90, 0)).send(daily("A", -85, -85, 303.0))
    expect figures(ask(), north) == "1, 10.0, 1, 1.20"
  })
}

test "a gain never spans a move out, however short" {
  with_station([], platforms => {
    jump_in_weight(platforms)
    move(["B"], "north", on_day(-90, 0))  // so that the grazing goes on
    move(["A"], "south", on_day(-85, 0))
    move(["A"], "north", on_day(-85, 0) + 1s)
    expect figures(ask(-90, -81), "{north}.grazings.0") == "2, 20.0, 1, 0.00"
  })
}

test "halves of three days aren't rounded, and an exact half goes to the even digit" {
  with_station([], platforms => {
    move(["A"], "north", on_day(-90, 0))

    // The halves are 16 / 3 days and 2 / 3 kg apart, which is 0.125 kg a day.
    crossings = daily("A", -89, -87) + daily("A", -84, -83)
    platforms.north.send(crossings + daily("A", -81, -81, 302.0))
    expect ask().json_at("{north}.kg_per_day") == "0.12"
  })
}

test "nor are halves of 17 days rounded" {
  with_station([], platforms => {
    move(["A"], "north", on_day(-90, 0))

    // The halves are 292 / 17 days and 36.5 / 17 kg apart, which is 0.125 kg a day.
    crossings = daily("A", -89, -73) + daily("A", -72, -57, 302.0)
    platforms.north.send(crossings + daily("A", -53, -53, 304.5))
    expect manager().get("/grazings?from={date_of(-90)}").json_at("{north}.kg_per_day") == "0.12"
  })
}

test "a spell may have a weight on every one of the most days that can be asked for" {
  with_station([], platforms => {
    platforms.north.send(daily("A", -(max_days + 5), 0, 200.0, 0.5, hour: 8))
    expect manager().get("/grazings?from={date_of(-365)}").json_at("{north}.kg_per_day") == "0.50"
  })
}

test "a grazing keeps its true times, whatever the dates" {
  with_station([], platforms => {
    Rotation {}.post(platforms)
    across_the_move = ask(-83, -79)
    expect times(across_the_move, north) == ["-90 to -80, rest null"]
    expect figures(across_the_move, "{north}.grazings.0") == "2, 6.0, 2, 1.00"
    expect figures(across_the_move, south) == "2, 4.0, 0, null"

    expect times(ask(-80, -71), north).is_empty()

    picked = ask(-69, -60, "&paddock=north")
    expect column(picked, "paddocks", "paddock") == ["north"]
    expect times(picked, "paddocks.0") == ["-70 to -65, rest 10.0"]
    expect figures(picked, "paddocks.0.grazings.0") == "2, 8.0, 2, 2.00"
  })
}

test "head days are cut at the station's midnights" {
  with_station(["UTC_OFFSET_MINUTES=600"], platforms => {
    Rotation {}.post(platforms)
    reply = ask(-83, -79)
    expect reply.json_at("{north}.head_days") == "6.8"
    expect reply.json_at("{south}.head_days") == "3.2"
  })
}

test "late and undone moves correct the grazings" {
  with_station([], platforms => {
    sale = Rotation {}.post(platforms)
    before = ask().body
    moved = move(["E"], "north", on_day(-80, 0))
    expect times(ask(), north) == ["-90 to -65, rest null"]
    expect figures(ask(), "{north}.grazings.0") == "3, 45.0, 2, 1.29"

    undo(moved)
    expect ask().body == before

    undo(sale)
    expect times(ask(), north) == ["-90 to -80, rest null", "-70 to null, rest 10.0"]
    expect figures(ask(), "{north}.grazings.1") == "2, 22.0, 2, 2.00"
  })
}

// Some head are in north for four days. Half gain 1.5 kg a day, and the rest 0.5.
fn graze_unevenly(platforms: Platforms, head: Int) {
  tags = List.filled_by(head, number => "T{number}")
  move(tags, "north", on_day(-90, 0))
  sell(tags, on_day(-86, 0))
  for number, tag in tags {
    platforms.north.send(daily(tag, -89, -87, 300.0, if number % 2 == 0 { 1.5 } else { 0.5 }))
  }
}

test "ten spells have a margin, and nine don't" {
  (head, expected, margin) =
    each((10, "10, 40.0, 10, 1.00", "0.32"), (9, "9, 36.0, 9, 1.06", "null"))
  with_station([], platforms => {
    graze_unevenly(platforms, head)
    for path in [north, "{north}.grazings.0"] { expect figures(ask(), path, margin) == expected }
  })
}

test "a margin counts spells and not animals, and a paddock's comes from all its grazings" {
  with_station([], platforms => {
    graze_unevenly(platforms, 5)
    tags = List.filled_by(5, number => "T{number}")
    move(tags, "north", on_day(-85, 0))
    for tag in tags { platforms.north.send(daily(tag, -84, -83, 303.0)) }
    reply = ask(-90, -81)
    expect figures(reply, "{north}.grazings.0") == "5, 20.0, 5, 1.10"
    expect figures(reply, "{north}.grazings.1") == "5, 25.0, 5, 0.00"
    expect figures(reply, north, margin: "0.43") == "5, 45.0, 5, 0.73"
  })
}

test "only a manager may ask, for up to 366 days, and for a paddock that exists" {
  with_station([], platforms => {
    expect worker().get("/grazings").status() == 403
    expect platforms.north.client.get("/grazings").status() == 401
    expect ask(-89, -90).status() == 400
    expect manager().get("/grazings?from=2025-12-30&to=2026-12-31").status() == 400
    expect manager().get("/grazings?from=2025-12-31&to=2026-12-31").status() == 200
    unknown = ask(more: "&paddock=west")
    expect unknown.status() == 422 and unknown.text_at("error") == "no_such_paddock"
    expect manager().get("/grazings?to=2026-12-31").text_at("from") == "2026-10-03"
  })
}

test "the dates end on the station's today, and may be at the ends of the calendar" {
  with_station(["UTC_OFFSET_MINUTES=-600"], _ => {
    move(["A"], "north", on_day(-90, 0))
    expect manager().get("/grazings").text_at("to") == "2027-02-28"
    expect manager().get("/grazings?from=2027-02-01").text_at("to") == "2027-02-28"
    expect manager().get("/grazings?from=2027-03-01").status() == 400
    expect times(manager().get("/grazings?to=9999-12-31"), north).is_empty()
    expect times(manager().get("/grazings?from=0000-01-01&to=0000-01-01"), north).is_empty()
    expect manager().get("/grazings?to=0000-01-01").status() == 400
  })
}

test "one mob leaving as another arrives is no break, but a second later is" {
  with_station([], _ => {
    move(["A"], "north", on_day(-90, 0))
    move(["B"], "north", on_day(-88, 0))
    move(["A"], "south", on_day(-88, 0))
    sell(["B"], on_day(-86, 0))
    move(["A"], "north", on_day(-86, 0) + 1s)
    reply = ask(-90, -85)
    expect times(reply, north)
      == ["-90 to -86, rest null", "{on_day(-86, 0) + 1s} to null, rest 0.0"]
    expect figures(reply, "{north}.grazings.0") == "2, 4.0, 0, null"
      and figures(reply, north) == "2, 6.0, 0, null"
  })
}

test "only time that has passed is in the head days" {
  with_station([], _ => {
    move(["A", "B"], "north", ago(12h))
    expect figures(manager().get("/grazings?to=2027-03-31"), north) == "2, 1.0, 0, null"
  })
}

test "a weight that's a few minutes ahead counts from its time" {
  with_station([], platforms => {
    times_ago: List<Duration> = [72h, 24h, -4m]
    platforms.north.send(times_ago.map(time => TestCrossing { tag: "A", at: ago(time), kg: 300.0 }))
    expect figures(manager().get("/grazings"), north) == "1, 3.0, 0, null"

    wait(5m)
    expect figures(manager().get("/grazings"), north) == "1, 3.0, 1, 0.00"
  })
}

test "a move that's a few minutes ahead counts from its time" {
  with_station([], _ => {
    move(["A"], "north", on_day(-90, 0))
    move(["A"], "south", ago(-4m))
    early = manager().get("/grazings")
    expect times(early, north) == ["-90 to null, rest null"] and times(early, south).is_empty()

    wait(5m)
    later = manager().get("/grazings")
    expect times(later, north) == ["-90 to {ago(-4m)}, rest null"]
    expect times(later, south) == ["{ago(-4m)} to null, rest null"]
  })
}

test "a reply goes by the books at one moment, while moves and reports come in" {
  with_station([], platforms => {
    tags = List.filled_by(2 * animals_per_read + 1, number => "T{number}")
    move(tags, "north", on_day(-90, 0))
    platforms.north.send(tags.flat_map(tag => daily(tag, -89, -87, 300.0, 1.0)))
    simulate(only: [], () => {
      (reply, moved, _) = tasks.all(
        () => ask(-90, -81),
        () => move_mob("north", "south", on_day(-85, 0)),
        () => platforms.north.send(tags.flat_map(tag => daily(tag, -86, -86, 303.0, 1.0))),
      )

      expect moved.int_at("head") == 101
      expect (figures(reply, north, margin: "0.00"), figures(reply, south)) is (
        "101, 1010.0, 101, 1.00",
        "0, 0.0, 0, null",
      ) | ("101, 505.0, 101, 1.00", "101, 505.0, 0, null")
    })
  })
}

test "a discard that's posted or undone during a reply applies to all of the herd or none" {
  is_undone = each(false, true)
  with_station([], platforms => {
    tags = List.filled_by(2 * animals_per_read + 1, number => "T{number}")
    move(tags, "north", on_day(-90, 0))
    platforms.north.send(tags.flat_map(tag => daily(tag, -89, -87, 300.0, 1.0)))
    (from, to) = (on_day(-90, 0), on_day(-86, 0))
    earlier = if is_undone { some(platforms.north.discard(from, to)) } else { none }
    simulate(only: [], () => {
      (reply, changed) = tasks.all(
        () => ask(-90, -81),
        () => if earlier is some(posted) {
          undo_discard(posted)
        } else {
          platforms.north.discard(from, to)
        },
      )

      expect changed.status() == if is_undone { 204 } else { 201 }
      expect reply.int_at("{north}.head_weighed") is 0 | 101
    })
  })
}
