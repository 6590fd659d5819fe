// Starts the server on moves as earlier builds saved them.
import settings
import server/rules
import server/saved_state
import server/saved_state_disk
import server/scenarios { kill, run_command, start }
import ./main
import ./scenes { ago, moves_of, sell, tags_in, tokens, worker }
import ./state { Animal, database, MobMove, Paddock, PostedMove, State }

with scenarios

fn save_move(edit state: State, id: Str, hours_ago: Int, tags: [Text], moved: PostedMove) {
  for tag in tags {
    state.animals.put(tag, Animal {})
    state.moves.put((tag, ago(1h * hours_ago), id), moved)
  }
}

fn save_mob_move(edit state: State, id: Str, hours_ago: Int, tags: [Text], from: Str, to: Str) {
  save_move(edit state, id, hours_ago, tags, PostedMove { to: :paddock(to), by: "ann" })
  state.mob_moves.put((ago(1h * hours_ago), id), MobMove { from, to: :paddock(to) })
}

// A and B went to north by a move of unknown kind, and on with the mob to south and then east. So
// did TYPO, whose own move was then undone. The last two moves were posted late.
fn save_old_moves(edit state: State) {
  for name in ["north", "south", "east"] {
    state.paddocks.put(name, Paddock { added_at: ago(99h) })
  }

  to_north = PostedMove { to: :paddock("north"), by: "bo" }
  save_move(edit state, "01", 50, ["A", "B"], to_north)
  save_mob_move(edit state, "02", 30, ["A", "B", "TYPO"], "north", "south")
  save_mob_move(edit state, "03", 20, ["A", "B", "TYPO"], "south", "east")
  save_move(edit state, "04", 40, ["B"], PostedMove { to: :left(:sold), by: "bo", names_it: true })
  save_move(edit state, "05", 40, ["C"], PostedMove { ..to_north, names_it: true })
}

fn old_build() {
  with saved_state.Store = saved_state_disk.open(database) {
    database.change(rules.no_caller(), (state, _) => save_old_moves(edit state))
  }
}

fn either_build() -> u8 {
  if not settings.has("OLD") { return main.main() }
  old_build() catch _ { return 1 }
  0
}

fn with_old_moves(scene: fn()) {
  scenarios.run(either_build, autostart: false, settings: tokens, () => {
    expect run_command("OLD=1").exit_code == 0
    scene()
  })
}

fn expect_corrected_books() {
  expect tags_in("east") == ["A", "C"]
  expect moves_of("A") == ["01", "02", "03"] and moves_of("A", "by") == ["bo", "ann", "ann"]
  expect moves_of("B") == ["01", "04"] and moves_of("C") == ["05", "02", "03"]
  expect worker().get("/animals/TYPO").status() == 404
}

test "mob moves that were saved with their animals go by the books, and can be undone" {
  with_old_moves(() => {
    start([])
    expect_corrected_books()
    kill()
    start([])
    expect_corrected_books()
    expect worker().delete("/moves/02").status() == 204
    expect moves_of("A") == ["01"] and moves_of("C") == ["05"]
  })
}

test "a move whose kind wasn't recorded keeps its animals, until it's undone" {
  with_old_moves(() => {
    start([])
    sell(["A"], ago(60h))
    expect moves_of("A")[1..] == ["01", "02", "03"]
    expect worker().delete("/moves/01").status() == 204
    expect moves_of("A").size == 1
  })
}

test "a first start that's cut short is finished by the next" {
  set_time_limit(120s)
  with_old_moves(() => {
    simulate(() => start([]))
    kill()
    start([])
    expect_corrected_books()
  })
}
