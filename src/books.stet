// Where the animals are on paper. This is worked out for each request and never saved, so news that
// comes late or is undone corrects it.
import ./mobs { Entry, is_in, MobMoves, never_goes_back, Turn }
import ./sightings { Sighting }
import ./spans { Span }
import ./state { MobMove, MobMoveKey, MoveKey, PostedMove, State }
import ./stays { Move, Stay, stays_of }

pub type Books { state: read State, mob_moves: MobMoves }
  claim every move: Entry { @mob_moves.has(move) == is_saved_for_paddock(@state, move) }

spec fn is_saved_for_paddock(state: State, move: Entry) -> Bool {
  state.mob_moves.row((move.turn.at, move.turn.id)) is some(saved)
    and move.from == saved.from
    and move.to == saved.to
    and move.by == saved.by
}

spec fn is_saved_for_animal(state: State, tag: Str, move: Entry) -> Bool {
  state.moves.row((tag, move.turn.at, move.turn.id)) is some(saved)
    and move.to == saved.to
    and move.by == saved.by
}

fn mob_entry(key: MobMoveKey, move: MobMove) -> Entry {
  (at, id) = key
  Entry { turn: Turn { at, id }, from: move.from, to: move.to, by: move.by }
}

fn own_entry(key: MoveKey, move: PostedMove) -> Entry {
  (_, at, id) = key
  Entry { turn: Turn { at, id }, from: none, to: move.to, by: move.by }
}

// This reads every move of a whole paddock, so call it once, and not for each animal.
pub fn Books.new(state: State) -> Books {
  in_turn = state.mob_moves.all().to_list().map(((key, move)) => mob_entry(key, move))
  Books { state, mob_moves: MobMoves(in_turn) }
}

// The moves that take the animal, in turn.
pub fn Books.moves(self, tag: Str) -> List<Entry> {
  claim never_goes_back(result)

  // A move that lists it always takes it, and a move of a paddock does exactly when it's there.
  claim every move: Entry {
    result.has(move) == match move.from {
      none => is_saved_for_animal(@state, tag, move)
      some(paddock) => is_saved_for_paddock(@state, move)
        and is_in(paddock, move.turn, @state.animals.row(tag)?.seen?.first, result)
    }
  }

  own = @state.moves.all().under(tag).to_list().map(((key, move)) => own_entry(key, move))
  @mob_moves.follow(@state.animals.get(tag)?.seen?.first, own)
}

// What the books have on one animal.
pub data Booked { moves: List<Entry>, stays: List<Stay> }

pub fn Books.booked(self, tag: Str) -> Booked {
  moves = @moves(tag)
  first_seen = @state.animals.get(tag)?.seen?.first
  stays = stays_of(first_seen, moves.map(move => Move { at: move.turn.at, to: move.to }))
  Booked { moves, stays }
}

pub fn Books.stays(self, tag: Str) -> List<Stay> { @booked(tag).stays }

// The stays that matter to the animal's weights in that period.
pub fn Books.stays_bearing_on(self, tag: Str, period: Span) -> List<Stay> {
  var stays = @stays(tag)
  stays.retain(stay => stay.bears_on(period))
  stays
}

// How many animals the books have in the paddock, after any moves at that very time. A change has
// to be quick, so this takes a step for each animal and each mob's move, and never follows one
// animal through them all.
pub fn head_in(state: State, paddock: Str, at: Moment) -> Int {
  var moves = state.mob_moves.all().through(at).to_list().map(((key, move)) => mob_entry(key, move))

  // Each animal is counted in by the last move that lists it, since nothing before that matters to
  // where it is, or else by its first sighting.
  var first_sightings = List<Sighting>()
  for row in state.animals.all() {
    if last_move_listing(state, row.key(), at) is some(move) {
      moves.push(move)
    } else if row.value().seen is some(seen) and seen.first.at <= at {
      first_sightings.push(seen.first)
    }
  }

  moves.sort_by(move => move.turn)
  first_sightings.sort_by(seen => seen.at)
  var head = Map<Text, Int>(), counted = 0
  for move in moves {
    // A first sighting counts before the moves at its very time.
    while first_sightings.get(counted) is some(seen) and seen.at <= move.turn.at {
      head.get_or_insert(seen.paddock, 0) += 1
      counted += 1
    }

    taken = if move.from is some(from) { head.swap_remove(from) else 0 } else { 1 }
    if move.to is :paddock(name) { head.get_or_insert(name, 0) += taken }
  }

  (head.get(paddock) else 0) + first_sightings[counted..].count(seen => seen.paddock == paddock)
}

fn last_move_listing(state: State, tag: Str, by: Moment) -> Entry? {
  latest = state.moves.all().under(tag).through((tag, by)).reversed().limit(1).to_list()
  (key, move) = try latest.first()
  own_entry(key, move)
}
