import server/scenarios { day, kill, start, wait }
import ./scenes {
  add_paddock_and_platform, add_platform, ago, daily, listed, move, move_mob, on_day, sell,
  sell_mob, TestCrossing, TestPlatform, undo, with_server, with_settings, with_two_paddocks,
  with_watched_paddocks, worker,
}

with scenarios

// A and B were both seen in the north 100 hours ago.
fn with_herd(scene: fn(TestPlatform, TestPlatform)) {
  with_two_paddocks((north, south) => {
    north.send([seen("A", 100), seen("B", 100)])
    scene(north, south)
  })
}

fn seen(tag: Str, hours_ago: Int) -> TestCrossing {
  TestCrossing { tag, at: ago(1h * hours_ago), kg: 300.0 }
}

fn watch(platform: TestPlatform, from: Int, to: Int, crossings: List<TestCrossing> = []) {
  platform.watch(ago(1h * from), ago(1h * to), crossings)
}

test "an animal that stays away is overdue, and one whose weight was rejected isn't" {
  with_herd((north, _) => {
    watch(north, 100, 0, [TestCrossing { ..seen("B", 5), kg: 3.0 }])
    kill()
    start([])
    expect listed("overdue") == ["A"] and listed("unknown").is_empty()
    expect worker().get("/overdue").int_at("overdue.0.hours_unseen") == 100
  })
}

test "a platform that's back online makes nobody overdue until its backlog shows it" {
  with_herd((north, _) => {
    expect listed("overdue").is_empty() and listed("unknown") == ["A", "B"]
    watch(north, 1, 0)
    expect listed("overdue").is_empty() and listed("unknown") == ["A", "B"]
    watch(north, 100, 1, [seen("B", 20)])
    expect listed("overdue") == ["A"] and listed("unknown").is_empty()
  })
}

test "an animal stays overdue when its platform then fails, and the others become unknown" {
  with_herd((north, _) => {
    watch(north, 100, 0, [seen("B", 0)])
    wait(3 * day)
    expect listed("overdue") == ["A"] and listed("unknown") == ["B"]
  })
}

test "a second trough's platform has to be watching too, until it's retired" {
  with_herd((north, _) => {
    second = add_platform("north")
    watch(north, 100, 0)
    expect listed("overdue").is_empty()
    second.retire()
    expect listed("overdue").is_empty()
    wait(3 * day)
    watch(north, 0, -72)
    expect listed("overdue") == ["A", "B"]
  })
}

test "a platform is in service from its earliest report, though it was added later" {
  with_server(() => {
    watch(add_paddock_and_platform("a"), 20 * 24, 0)
    second = add_platform("a", since: none)
    if each(true, false) {
      watch(second, 20 * 24, 5 * 24, List.filled_by(16, days => seen("X", 24 * (5 + days))))
    } else {
      second.send([seen("X", 5 * 24)])  // This report's span has no length.
    }

    expect listed("overdue").is_empty() and listed("unknown") == ["X"]
    watch(second, 5 * 24, 0)
    expect listed("overdue") == ["X"]
  })
}

test "a carted platform's backlog can be sent by a stand-in for it in the old paddock" {
  with_herd((north, _) => {
    move(["C"], "south", ago(100h))
    north.retire()
    stand_in = add_platform("north", since: none)
    watch(stand_in, 100, 0, [seen("A", 5), seen("NEW", 5)])
    stand_in.retire()
    expect worker().get("/animals/NEW").text_at("paddock") == "north"
    expect listed("overdue").is_empty() and listed("unknown") == ["B", "C"]
  })
}

test "a new platform doesn't take an animal off the overdue list" {
  with_herd((north, _) => {
    watch(north, 100, 0)
    watch(add_platform("north", since: none), 1, 0)
    expect listed("overdue") == ["A", "B"]
  })
}

test "an animal that was moved is judged by its new paddock's platform" {
  with_herd((north, south) => {
    move(["A"], "south", ago(90h))
    watch(north, 100, 0)
    expect listed("overdue") == ["B"] and listed("unknown") == ["A"]
    watch(south, 90, 0)
    expect listed("overdue") == ["A", "B"]
  })
}

test "a stray isn't overdue while the platform on either side of the fence is offline" {
  with_herd((north, south) => {
    south.send([seen("A", 90)])
    watch(each(north, south), 100, 0)
    expect not listed("overdue").has("A") and listed("unknown").has("A")
    for platform in [north, south] { watch(platform, 100, 0) }
    expect listed("overdue") == ["B", "A"]
  })
}

// X is on the books in a, and the platforms in a, b and c haven't reported yet.
fn with_three_paddocks(scene: fn(TestPlatform, TestPlatform, TestPlatform)) {
  with_server(() => {
    platforms = ["a", "b", "c"].map(name => add_paddock_and_platform(name))
    move(["X"], "a", ago(24h * 20))
    scene(platforms[0], platforms[1], platforms[2])
  })
}

// X crossed b's platform daily, until that went offline five days ago.
fn with_stray(scene: fn(TestPlatform, TestPlatform, TestPlatform)) {
  with_three_paddocks((a, b, c) => {
    watch(b, 20 * 24, 5 * 24, List.filled_by(10, days => seen("X", 24 * (5 + days))))
    watch(a, 20 * 24, 0)
    scene(a, b, c)
  })
}

fn is_unknown(tag: Str) -> Bool {
  listed("unknown").has(tag) and not listed("overdue").has(tag)
}

test "moving a stray's mob doesn't stop its own platform from counting" {
  with_stray((_, b, c) => {
    watch(c, 20 * 24, 0)
    expect is_unknown("X")
    expect move_mob("a", "c", ago(24h * 4)).int_at("head") == 1
    expect is_unknown("X")
    watch(b, 5 * 24, 0)
    expect listed("overdue") == ["X"]
  })
}

test "a move that names a stray settles where it is" {
  with_stray((_, _, c) => {
    watch(c, 20 * 24, 0)
    move(["X"], each("a", "c"), ago(24h * 4))
    expect listed("overdue") == ["X"]
  })
}

test "a stray may have gone with the mob that it was among, unless that move is undone" {
  with_stray((_, b, _) => {
    watch(b, 5 * 24, 0)
    move(["Y"], "b", ago(24h * 20))
    moved = move_mob("b", "c", ago(24h * 4))
    expect is_unknown("X")
    undo(moved)
    expect listed("overdue").has("X")
  })
}

test "one drink at home doesn't rule out a trough that it used in the two weeks before" {
  with_stray((a, _, _) => {
    a.send([seen("X", 5 * 24 - 1)])
    expect is_unknown("X")
    wait(12 * day)
    watch(a, 0, -12 * 24, [seen("X", -9 * 24 - 1)])
    expect listed("overdue") == ["X"]
  })
}

test "an animal is watched for where its mob went, though news of it came after the move" {
  with_three_paddocks((a, _, c) => {
    expect move_mob("a", "c", ago(24h * 4)).int_at("head") == 1
    watch(a, 20 * 24, 0, [seen("LATE", 5 * 24)])
    expect is_unknown("LATE")
    watch(c, 20 * 24, 0)
    expect listed("overdue").has("LATE")
  })
}

test "an animal that had left its mob isn't taken to be with it, though that was posted late" {
  with_three_paddocks((a, _, c) => {
    for platform in [a, c] { watch(platform, 20 * 24, 0) }
    a.send([seen("X", 6 * 24)])
    expect move_mob("a", "c", ago(24h * 4)).int_at("head") == 1
    move(["X"], "b", ago(24h * 5))
    expect is_unknown("X")
  })
}

test "the paddock that a mob has left needn't be watched for an animal that's seen in the new one" {
  with_three_paddocks((a, _, c) => {
    a.send([seen("X", 5 * 24)])
    expect move_mob("a", "c", ago(24h * 4)).int_at("head") == 1
    watch(c, 4 * 24, 0)
    expect is_unknown("X")
    c.send([seen("X", 3 * 24)])
    expect listed("overdue") == ["X"]
  })
}

test "moving the mob doesn't hide an overdue animal, but selling it ends the watch" {
  with_herd((north, _) => {
    watch(north, 100, 0)
    expect worker().post("/moves", `{"from":"north","to":"south"}`).status() == 201
    expect listed("overdue") == ["A", "B"]
    sell(["A"], ago(-1m))
    expect listed("overdue") == ["B"] and listed("unknown").is_empty()
  })
}

test "a new or returned animal is counted from when it arrived" {
  with_herd((north, _) => {
    watch(north, 100, 0, [seen("B", 0)])
    sell(["A"], ago(99h))
    move(["A", "NEW"], "north", ago(47h))
    move(["NEVER-SEEN"], "north", ago(48h))
    expect listed("overdue") == ["NEVER-SEEN"] and listed("unknown").is_empty()
  })
}

test "the limit is a setting" {
  with_settings(["OVERDUE_HOURS=24"], () => {
    watch(add_paddock_and_platform("north"), 30, 0, [seen("A", 25), seen("B", 23)])
    expect listed("overdue") == ["A"]
  })
}

test "a list that takes several reads has the longest unseen first, and is then in order of tag" {
  with_watched_paddocks((north, _) => {
    tags = List.filled_by(120, number => "T{number.zero_pad(3)}")
    for number, tag in tags { north.send(daily(tag, -20, -4 - number % 3)) }
    in_order = [2, 1, 0].flat_map(first => List.filled_by(40, index => tags[first + 3 * index]))
    expect listed("overdue") == in_order and listed("unknown").is_empty()

    sell_mob("north", on_day(-10))
    expect listed("overdue").is_empty() and listed("unknown") == in_order
  })
}

type Hours = Int where 1 <= it <= 47
type Step = Int where 0 <= it < 10

// The proofs take the platforms' spans as given. This goes from the reports to the list. The cow is
// moved south at some point, and each platform loses the ten-hour reports that it was offline for.
test "whatever the outages, an animal that keeps drinking is never overdue" (
  first_drink: Hours,
  between_drinks: Hours,
  moved: Step,
  outages: List<(Bool, Step)>,
) {
  set_time_limit(120s)
  with_herd((north, south) => {
    moved_ago = 95 - 10 * moved
    move(["A"], "south", ago(1h * moved_ago))
    drinks = List.filled_by(100, index => 100 - first_drink - between_drinks * index)
    for (is_south, platform) in [(false, north), (true, south)] {
      for step in 0..10 {
        if outages.has((is_south, step)) { continue }
        (from, to) = (100 - 10 * step, 90 - 10 * step)
        here = drinks.filter(drink => from >= drink >= to and (drink <= moved_ago) == is_south)
        watch(platform, from, to, here.map(drink => seen("A", drink)))
      }
    }

    overdue = listed("overdue")
    expect not overdue.has("A")
    expect overdue.has("B") != listed("unknown").has("B")  // B never drank, so it's on one list.
  })
}
