// These tests break the rules in `State.rules` on purpose, since the routes never do.
import ./sightings { Sighting }

const noon = Moment.from_seconds(43_200)

fn platform_in(paddock: PaddockName) -> Platform {
  Platform { name: "trough", paddock, since: noon, key_hash: "hash" }
}

fn cross(edit state: State, at: Moment, seen_at: Moment) {
  state.crossings.put(("A", at, "p"), Crossing { kg: none })
  state.animals.put("A", Animal {
    seen: sightings.including(none, Sighting { at: seen_at, paddock: "north" }),
  })
}

// Returns whether the rules allow this edit of a station where one animal crossed at noon.
fn is_allowed(make_edit: fn(edit State)) -> Bool {
  var before = State {}
  for name in ["north", "south"] { before.paddocks.insert(name, Paddock { added_at: noon }) }
  before.platforms.insert("p", platform_in("north"))
  cross(edit before, noon, noon)
  var after = copy before, tx = saved_state.fake_tx("", noon)
  make_edit(edit after)
  saved_state.run_rules(before, after, edit tx)
  tx.broken_rule is none
}

test "paddocks and platforms stay where they are" {
  expect not is_allowed(state => state.paddocks.remove("south"))
  expect not is_allowed(state => state.platforms.remove("p"))
  expect not is_allowed(state => state.platforms.put("p", platform_in("south")))
}

test "a crossing is never changed" {
  expect not is_allowed(state => state.crossings.remove(("A", noon, "p")))
  expect not is_allowed(state => state.crossings.put(("A", noon, "p"), Crossing { kg: 300.0 }))
}

test "every crossing counts as a sighting, for good" {
  expect is_allowed(state => cross(edit state, noon + 1h, noon + 1h))
  expect not is_allowed(state => cross(edit state, noon + 1h, noon))
  expect not is_allowed(state => cross(edit state, noon - 1h, noon - 1h))
  expect not is_allowed(state => state.animals.remove("A"))
}

test "a move takes a known animal to a known place" {
  to_south = PostedMove { to: :paddock("south"), by: "will" }
  expect is_allowed(state => state.moves.put(("A", noon, "m"), to_south))
  expect not is_allowed(state => state.moves.put(("B", noon, "m"), to_south))
  expect not is_allowed(state => state.moves.put(("A", noon, "m"), PostedMove {
    ..to_south,
    to: :paddock("east"),
  }))
}

test "a mob is moved from a known paddock to a known place" {
  moved = MobMove { from: "north", to: :paddock("south"), by: "will" }
  expect is_allowed(state => state.mob_moves.put((noon, "m"), moved))
  for bad in [MobMove { ..moved, from: "east" }, MobMove { ..moved, to: :paddock("east") }] {
    expect not is_allowed(state => state.mob_moves.put((noon, "m"), bad))
  }
}

test "a discard is of a known platform, and doesn't end before it begins" {
  expect is_allowed(state => state.discards.put(("p", noon, "d"), Discard { to: noon }))
  expect not is_allowed(state => state.discards.put(("q", noon, "d"), Discard { to: noon }))
  expect not is_allowed(state => state.discards.put(("p", noon, "d"), Discard { to: noon - 1us }))
}
