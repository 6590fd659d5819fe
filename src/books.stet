// Where the animals are on paper. This is worked out for each request and never saved, so news that
// comes late or is undone corrects it.
import ./mobs { Entry, is_in, MobMoves, never_goes_back }
import ./state { Animal, State }
import ./stays { Move, Stay, stays_of }

pub type Books { state: read State, mob_moves: MobMoves }
  claim every move: Entry { @mob_moves.has(move) == is_saved_for_paddock(@state, move) }

spec fn is_saved_for_paddock(state: State, move: Entry) -> Bool {
  state.mob_moves.row(move.turn) is some(saved)
    and move.from == saved.from
    and move.to == saved.to
    and move.by == saved.by
}

spec fn is_saved_for_animal(state: State, tag: Str, move: Entry) -> Bool {
  state.moves.row((tag, move.turn.0, move.turn.1)) is some(saved)
    and move.to == saved.to
    and move.by == saved.by
}

// This reads every move of a whole paddock, so call it once, and not for each animal.
pub fn Books.new(state: State) -> Books {
  in_turn = state.mob_moves.all()
    .to_list()
    .map(((turn, move)) => Entry { turn, from: move.from, to: move.to, by: move.by })

  Books { state, mob_moves: MobMoves(in_turn) }
}

// The moves that take the animal, in turn.
pub fn Books.moves(self, tag: Str) -> List<Entry> {
  claim never_goes_back(result)

  // A move that lists it always takes it, and a move of a paddock does exactly when it's there.
  claim every move: Entry {
    result.has(move) == match move.from {
      none => is_saved_for_animal(@state, tag, move)
      some(paddock) => is_saved_for_paddock(@state, move)
        and is_in(paddock, move.turn, @state.animals.row(tag)?.seen?.first, result)
    }
  }

  own = @state.moves.all().under(tag).to_list().map((((_, at, id), move)) => {
    Entry { turn: (at, id), from: none, to: move.to, by: move.by }
  })

  @mob_moves.follow(@state.animals.get(tag)?.seen?.first, own)
}

// What the books have on one animal.
pub data Booked { moves: List<Entry>, stays: List<Stay> }

pub fn Books.booked(self, tag: Str) -> Booked {
  moves = @moves(tag)
  first_seen = @state.animals.get(tag)?.seen?.first
  stays = stays_of(first_seen, moves.map(move => Move { at: move.turn.0, to: move.to }))
  Booked { moves, stays }
}

pub fn Books.stays(self, tag: Str) -> List<Stay> { @booked(tag).stays }

// How many animals the books have in the paddock, after any moves at that very time. A change has
// to be quick, so this takes a step for each animal and each mob's move, and never follows one
// animal through them all.
pub fn head_in(state: State, paddock: Str, at: Moment) -> Int {
  var entries = state.mob_moves.all()
    .through(at)
    .to_list()
    .map(((turn, move)) => Entry { turn, from: move.from, to: move.to, by: move.by })

  for row in state.animals.all() {
    if last_placed(state, row.key(), row.value(), at) is some(entry) { entries.push(entry) }
  }

  entries.sort_by(entry => entry.turn)
  var head = Map<Text, Int>()
  for entry in entries {
    taken = if entry.from is some(from) { head.swap_remove(from) else 0 } else { 1 }
    if entry.to is :paddock(name) { head.get_or_insert(name, 0) += taken }
  }

  head.get(paddock) else 0
}

// The last move by then that lists the animal, since nothing before that matters to where it is.
// Otherwise it's its first sighting, whose empty id puts it before the moves at its very time.
fn last_placed(state: State, tag: Str, animal: Animal, at: Moment) -> Entry? {
  listed = state.moves.all().under(tag).through((tag, at)).reversed().limit(1).to_list()
  if listed.first() is some(((_, moved_at, id), move)) {
    return Entry { turn: (moved_at, id), from: none, to: move.to, by: move.by }
  }

  seen = try animal.seen?.first
  if seen.at > at { return none }
  Entry { turn: (seen.at, ""), from: none, to: :paddock(seen.paddock), by: "" }
}
