// Animals that a muster may have left behind.
import server/scenarios { day, wait }
import ./scenes {
  add_paddock, add_paddock_and_platform, add_three_paddocks, column, daily, move, move_mob, on_day,
  Platforms, TestPlatform, with_server, worker,
}

with scenarios

// The scene begins at the first muster.
const mustered = on_day(0, 9)
const now = on_day(18, 9)

// Those animals cross at 06:00 on each day of the span.
fn watch(platform: TestPlatform, from: Moment, to: Moment, tags: [Text] = []) {
  crossings = tags.flat_map(tag => daily(tag, -19, 18, hour: 6)).filter(one => from <= one.at <= to)
  platform.watch(from, to, crossings)
}

// The list that A is on, and its paddock there.
fn listing() -> Text {
  reply = worker().get("/overdue")
  for list in ["overdue", "unknown"] {
    index = column(reply, list, "tag").find("A") else continue
    return "{list} in {reply.text_at("{list}.{index}.paddock")}"
  }

  "neither"
}

// A and B drank in north until the muster, and no platform has reported on the time since.
fn before_muster() -> Platforms {
  platforms = add_three_paddocks(on_day(-19, 0))
  watch(platforms.north, on_day(-19, 0), mustered, ["A", "B"])
  platforms
}

// The mob was moved south, where only B has been seen.
fn with_mob_in_south(scene: fn(Platforms)) {
  with_server(() => {
    platforms = before_muster()
    wait(18 * day)
    move_mob("north", "south", mustered)
    watch(platforms.south, mustered, now, ["B"])
    scene(platforms)
  })
}

test "an animal that may have been left behind is unknown until that platform's backlog comes" {
  is_left_behind = each(false, true)
  with_mob_in_south(platforms => {
    expect listing() == "unknown in south"
    watch(platforms.north, mustered, now, if is_left_behind { ["A"] } else { [] })
    expect listing() == if is_left_behind { "neither" } else { "overdue in south" }
  })
}

test "a sighting anywhere rules out the paddock that the mob left" {
  with_mob_in_south(platforms => {
    watch(platforms.east, mustered, now)
    watch(each(platforms.south, platforms.east), on_day(1, 6), on_day(1, 6), ["A"])
    expect listing() == "overdue in south"
  })
}

test "so does a move that lists its tag, in place of the mob's or after it" {
  with_server(() => {
    platforms = before_muster()
    wait(18 * day)
    watch(platforms.south, mustered, now, ["B"])
    is_mustered = each(false, true)
    if is_mustered { move_mob("north", "south", mustered) }
    move(["A", "B"], "south", if is_mustered { on_day(10, 9) } else { mustered })
    expect listing() == "overdue in south"
    expect worker().get("/overdue").text_at("overdue.0.watched.from")
      == "{if is_mustered { on_day(10, 9) } else { on_day(0, 6) }}"
  })
}

test "a paddock that never had a platform holds nothing back" {
  with_server(() => {
    add_paddock("north")
    south = add_paddock_and_platform("south", on_day(-19, 0))
    move(["A", "B"], "north", on_day(-19, 0))
    wait(18 * day)
    move_mob("north", "south", mustered)
    watch(south, mustered, now, ["B"])
    expect listing() == "overdue in south"
  })
}

test "nor does one whose platform was retired as its reports ended" {
  with_server(() => {
    platforms = before_muster()
    platforms.north.retire()
    wait(18 * day)
    move_mob("north", "south", mustered)
    watch(platforms.south, mustered, now, ["B"])
    expect listing() == "overdue in south"
  })
}

test "each muster since it was last seen may have missed it" {
  with_server(() => {
    Platforms { north, south, east } = before_muster()
    wait(18 * day)
    move_mob("north", "south", mustered)
    move_mob("south", "east", on_day(1, 9))
    watch(south, mustered, on_day(1, 9), ["B"])
    watch(east, on_day(1, 9), now, ["B"])
    (first, second) = each((north, south), (south, north))
    watch(first, mustered, now)
    expect listing() == "unknown in east"
    watch(second, mustered, now)
    expect listing() == "overdue in east"
  })
}

test "a mob that passes through the yards is still watched" {
  with_server(() => {
    Platforms { north, south, east: _ } = before_muster()
    add_paddock("yards")
    wait(18 * day)
    move_mob("north", "yards", mustered)
    move_mob("yards", "south", on_day(0, 16))
    watch(south, mustered, now, ["B"])
    expect listing() == "unknown in south"
    watch(north, mustered, now)
    expect listing() == "overdue in south"
  })
}

test "another mob may take it along, which matters only if it goes to a platform" {
  with_mob_in_south(platforms => {
    add_paddock("yards")
    watch(platforms.north, mustered, now)
    move(["C"], "north", on_day(0))
    move_mob("north", "yards", on_day(1, 9))
    expect listing() == "overdue in south"
    move_mob("yards", "east", on_day(1))
    expect listing() == "unknown in south"
    watch(platforms.east, on_day(1), now, ["C"])
    expect listing() == "overdue in south"
  })
}
