// Replies that take several reads, while the data changes.
import tasks
import server/scenarios { Reply }
import ./batches { animals_per_read }
import ./scenes {
  column, daily, gain_until_yesterday, manager, move, move_mob, on_day, TestPlatform, undo_discard,
  with_north, with_watched_paddocks, worker,
}

with scenarios

// Enough to take three reads.
const head = 2 * animals_per_read + 1

fn tags() -> List<Text> { List.filled_by(head, number => "T{number}") }

// The herd has been weighed in north since day -16, and gains 1 kg a day.
fn with_herd(scene: fn(TestPlatform)) {
  with_watched_paddocks((north, _) => {
    north.send(tags().flat_map(tag => daily(tag, -16, -1, 300.0, 1.0)))
    scene(north)
  })
}

fn sale_dates() -> Reply { manager().get("/sale-dates?sale_kg=400&limit=1000") }

// Each reply has to be the one from before the change, or the one from after it.
fn expect_before_or_after(change: fn()) {
  before = (gain_until_yesterday().body, sale_dates().body)
  (gain, sales, _) = simulate(
    only: [],
    () => tasks.all(() => gain_until_yesterday(), () => sale_dates(), () => change()),
  )
  after = (gain_until_yesterday().body, sale_dates().body)
  expect before.0 != after.0 and before.1 != after.1
  expect gain.body == before.0 or gain.body == after.0
  expect sales.body == before.1 or sales.body == after.1
}

test "a move that's posted during a gain or sale dates applies to all of the herd or none" {
  with_herd(_ => expect_before_or_after(() => {
    expect move_mob("north", "south", on_day(-5, 8)).int_at("head") == head
  }))
}

test "so does a discard that's posted or undone" {
  with_herd(north => {
    earlier = if each(false, true) { some(north.discard(on_day(-7), on_day(-1))) } else { none }
    expect_before_or_after(() => match earlier {
      some(posted) => expect undo_discard(posted).status() == 204
      none => expect north.discard(on_day(-7), on_day(-1)).status() == 201
    })
  })
}

test "a first sighting that arrives during a gain doesn't bring in a weight from an empty animal" {
  with_herd(north => {
    empty = tags().flat_map(tag => daily(tag, -18, -18, 288.0))
    (gain, _) =
      simulate(only: [], () => tasks.all(() => gain_until_yesterday(14), () => north.send(empty)))
    expect gain.json_at("herd.kg_per_day") == "1.00" and gain.int_at("herd.head") == head
  })
}

test "a backlog that arrives during GET /overdue makes no drinker overdue, and hides no other" {
  with_north(north => {
    move(tags() + ["THIRSTY"], "north", on_day(-9))
    backlog = tags().flat_map(tag => daily(tag, -8, -1))
    (reply, _) = simulate(
      only: [],
      () => tasks.all(
        () => worker().get("/overdue"),
        () => north.watch(on_day(-9), on_day(0, 0), backlog),
      ),
    )

    overdue = column(reply, "overdue", "tag")
    expect overdue.all(tag => tag == "THIRSTY")
    expect (overdue + column(reply, "unknown", "tag")).count(tag => tag == "THIRSTY") == 1
  })
}
