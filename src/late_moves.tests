// Musters whose moves and reports arrive out of order.
import json
import tasks
import server/scenarios { Reply }
import ./scenes {
  add_three_paddocks, ago, column, daily, date_of, listed, manager, move, move_mob, moves_of,
  on_day, Platforms, sell, sell_mob, tags_in, TestCrossing, undo, with_server, worker,
}

with scenarios

const drafted = on_day(-71, 8)
const mustered = on_day(-71, 10)

// A, B and C were weighed in north from day -90 to day -71.
fn with_station(scene: fn(Platforms)) {
  with_server(() => {
    platforms = add_three_paddocks(on_day(-90, 0))
    for platform in [platforms.north, platforms.south, platforms.east] {
      platform.watch(on_day(-90, 0), ago(0s))
    }

    crossings = ["A", "B", "C"].flat_map(tag => daily(tag, -90, -71, 301.0, 1.0, hour: 6))
    platforms.north.send(crossings)
    scene(platforms)
  })
}

fn since_the_muster(tag: Str) -> List<TestCrossing> { daily(tag, -70, 0, 321.0, 1.0, hour: 6) }

fn move_the_mob() -> ignorable Reply { move_mob("north", "south", mustered) }

fn tags_at(path: Str) -> List<Text> { column(manager().get(path), "animals", "tag") }

fn has_left(tag: Str) -> Bool { worker().get("/animals/{tag}").json_at("paddock") == "null" }

test "a sale that's posted after the mob's move takes the animal off every list" {
  with_station(platforms => {
    expect move_the_mob().int_at("head") == 3
    sale = sell(["A"], drafted)
    expect sale.int_at("head") == 1
    for tag in ["B", "C"] { platforms.south.send(since_the_muster(tag)) }
    expect tags_at("/animals") == ["B", "C"] and tags_in("south") == ["B", "C"]
    expect has_left("A") and moves_of("A") == [sale.text_at("id")]
    expect listed("overdue").is_empty() and listed("unknown").is_empty()
    expect tags_at("/sale-dates?sale_kg=450") == ["B", "C"]
  })
}

test "undoing a sale gives the animal to the mob's move" {
  is_sale_first = each(false, true)
  with_station(platforms => {
    early_sale = if is_sale_first { some(sell(["A"], drafted)) } else { none }
    moved = move_the_mob()
    sale = early_sale else sell(["A"], drafted)
    for tag in ["B", "C"] { platforms.south.send(since_the_muster(tag)) }
    undo(sale)
    expect tags_in("south") == ["A", "B", "C"] and moves_of("A") == [moved.text_at("id")]
    expect listed("overdue") == ["A"]
  })
}

test "a draft that's posted after the mob's move stays in its own paddock, which gets its gain" {
  with_station(platforms => {
    move_the_mob()
    move(["A"], "east", drafted)
    platforms.east.send(since_the_muster("A"))
    for tag in ["B", "C"] { platforms.south.send(since_the_muster(tag)) }
    expect tags_in("east") == ["A"] and moves_of("A").size == 1
    gain = manager().get("/gain?days=2&to={date_of(-67)}")
    expect column(gain, "paddocks", "paddock") == ["east", "north", "south"]
    expect [0, 1, 2].map(index => gain.int_at("paddocks.{index}.head")) == [1, 0, 2]
    expect gain.int_at("herd.head") == 3
  })
}

test "an animal that's put into the paddock late goes with each of the mob's moves" {
  with_station(_ => {
    move_the_mob()
    move_mob("south", "east", on_day(-69, 10))
    move(["D"], "north", drafted)
    expect tags_in("east") == ["A", "B", "C", "D"]
    expect ["A", "B", "C", "D"].map(tag => moves_of(tag).size) == [2, 2, 2, 3]
  })
}

test "an animal whose first crossing arrives late goes with the mob, until an earlier one does" {
  with_station(platforms => {
    moved = move_the_mob()
    platforms.north.send(daily("E", -72, -72))
    expect tags_in("south").has("E") and moves_of("E") == [moved.text_at("id")]
    expect worker().get("/animals/E").text_at("moves.0.by") == "will"
    platforms.east.send(daily("E", -73, -73))
    expect tags_in("east") == ["E"] and moves_of("E").is_empty()
  })
}

test "a sale at the very time of the mob's move stands, whichever is posted first" {
  is_sale_first = each(false, true)
  with_station(_ => {
    if is_sale_first { sell(["A"], mustered) }
    expect move_the_mob().int_at("head") == if is_sale_first { 2 } else { 3 }
    if not is_sale_first { sell(["A"], mustered) }
    expect has_left("A") and tags_in("south") == ["B", "C"]
  })
}

test "a move that turns out to take nobody can be undone, but not posted again" {
  with_station(_ => {
    moved = move_the_mob()
    sell(["A", "B", "C"], drafted)
    expect tags_at("/animals").is_empty()
    undo(moved)
    expect tags_at("/animals").is_empty()
    again = worker().post(
      "/moves",
      json.object().put("from", "north").put("to", "south").put("at", mustered).finish(),
    )
    expect again.status() == 409 and again.text_at("error") == "empty_paddock"
  })
}

test "a move that lists a tag takes it, even after a sale" {
  is_sale_first = each(false, true)
  with_station(_ => {
    if is_sale_first { sell(["A"], drafted) }
    move(["A"], "south", mustered)
    if not is_sale_first { sell(["A"], drafted) }
    expect tags_in("south") == ["A"] and moves_of("A").size == 2
  })
}

test "a sale of a whole paddock spares a draft that's posted late, and sells a late arrival" {
  with_station(_ => {
    expect sell_mob("north", mustered).int_at("head") == 3
    move(["A"], "east", drafted)
    move(["D"], "north", drafted)
    expect tags_at("/animals") == ["A"] and has_left("D")
  })
}

test "a mistyped tag leaves no animal behind, though the mob was moved since" {
  with_station(_ => {
    mistyped = move(["TYPO"], "north", drafted)
    expect move_the_mob().int_at("head") == 4
    undo(mistyped)
    expect worker().get("/animals/TYPO").status() == 404
  })
}

test "the mob's move, a sale and a backlog that arrive at once give the same books" {
  with_station(platforms => {
    simulate(only: [], () => {
      _ = tasks.map_index(3, task => match task {
        0 => { _ = move_the_mob() }
        1 => { _ = sell(["A"], drafted) }
        else => platforms.north.send(daily("E", -72, -72))
      })
    })

    expect has_left("A") and tags_in("south") == ["B", "C", "E"]
  })
}
