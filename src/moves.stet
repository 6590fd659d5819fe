// The routes by which stock workers post moves, sales and deaths.
import error
import json { Json }
import server/http { Created, Reply, Request, Response }
import server/rules
import server/verbs { Verbs }
import ./access { Worker }
import ./books
import ./calendar
import ./mobs { Turn }
import ./paddocks
import ./state { Animal, database, MobMove, PaddockName, PostedMove, State }
import ./stays { Departure, Destination }
import ./tags { read_tag, Tag }

const max_tags = 10_000

pub fn add_routes(edit router: http.Router<Text>) {
  router.with(http.Options { max_body: 1 << 20, cpu: 2s }, group => {
    group.write("POST /moves", add)
    group.write("DELETE /moves/:id", undo)
  })
}

type SentTags = List<Text> where 1 <= it.size <= max_tags, "must have 1 to 10,000 tags"

// It moves either `tags` or all that were in the paddock `from`. They either go `to` a paddock, or
// have `left` the station.
data NewMove is Json {
  tags: SentTags?,
  from: PaddockName?,
  to: PaddockName?,
  left: Departure?,
  at: Moment?,
}

// `new_tags` lets the worker spot a number that was mistyped.
data Moved is Json { id: Text, head: Int, new_tags: List<Text> }

fn add(worker: Worker, request: Request, new: NewMove) -> Response {
  database.write(request, worker.caller, (state, tx) => {
    at = new.at else tx.now
    calendar.check_past("at", at, tx.now)
    to = destination(state, new)
    turn = Turn { at, id: tx.new_id() }
    moved = match (new.tags, new.from) {
      (some(written), none) => {
        move_tags(edit state, turn, written, PostedMove { to, by: tx.user_id, names_it: true })
      }
      (none, some(from)) => move_mob(edit state, turn, MobMove { from, to, by: tx.user_id })
      else => fail error.bad_request("give either `tags` or `from`")
    }

    Created(moved).respond()
  })
}

fn destination(state: State, new: NewMove) -> Destination {
  match (new.to, new.left) {
    (some(paddock), none) => {
      paddocks.check_exists(state, "to", paddock)
      :paddock(paddock)
    }
    (none, some(departure)) => :left(departure)
    else => fail error.bad_request("give either `to` or `left`")
  }
}

fn move_tags(edit state: State, turn: Turn, written: [Text], move: PostedMove) -> Moved {
  var mob = Set<Text>()
  for index, text in written {
    mob.add(error.check_field("tags[{index}]", read_tag(text), "isn't a tag"))
  }

  Turn { at, id } = turn
  new_tags = mob.keys().filter(tag => not state.animals.has(tag))
  for tag in new_tags { state.animals.insert(tag, Animal {}) }
  for tag in mob { state.moves.insert((tag, at, id), move) }
  Moved { id, head: mob.size, new_tags }
}

fn move_mob(edit state: State, turn: Turn, move: MobMove) -> Moved {
  paddocks.check_exists(state, "from", move.from)
  Turn { at, id } = turn
  head = books.head_in(state, move.from, at)
  if head == 0 {
    fail error.conflict("that paddock was empty", code: "empty_paddock")
  }

  state.mob_moves.insert((at, id), move)
  Moved { id, head, new_tags: [] }
}

fn undo(worker: Worker, request: Request, id: Str) -> Response {
  database.write(request, worker.caller, (state, _) => {
    keys = state.mob_moves.all_with_key(it => it.id, id).keys()
    if keys.is_empty() and not has_saved_animals(state, id) { fail error.not_found() }
    for key in keys { state.mob_moves.remove(key) }
    remove_saved_animals(edit state, id)
    http.empty(204)
  })
}

fn has_saved_animals(state: State, id: Str) -> Bool { state.moves.count_by(it => it.id, id) > 0 }

fn remove_saved_animals(edit state: State, id: Str) {
  for key in state.moves.all_with_key(it => it.id, id).keys() {
    state.moves.remove(key)

    // A mistyped tag leaves no animal behind.
    (tag, _, _) = key
    if state.animals.get(tag)?.seen is none and state.moves.count_under(tag) == 0 {
      state.animals.remove(tag)
    }
  }
}

// Earlier builds saved a mob's animals along with its move, and only their rows say who posted it.
// Each move is a change of its own, so a start that's cut short is finished by the next.
pub fn upgrade_mob_moves() {
  for (at, id) in database.state().mob_moves.all().keys() {
    if not has_saved_animals(database.state(), id) { continue }
    database.change(rules.no_caller(), (state, _) => {
      for saved in state.moves.all_with_key(it => it.id, id).limit(1).values() {
        _ = state.mob_moves.update((at, id), move => { move.by = saved.by })
      }

      remove_saved_animals(edit state, id)
    })
  }
}
