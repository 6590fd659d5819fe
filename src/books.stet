// Where the animals are on paper. This is worked out for each request and never saved, so news that
// comes late or is undone corrects it.
import ./mobs { Entry, is_in, MobMoves, never_goes_back }
import ./state { State }
import ./stays { Move, Stay, stays_of }

pub type Books { state: read State, mob_moves: MobMoves }
  claim every move: Entry { @mob_moves.has(move) == is_saved_for_paddock(@state, move) }

spec fn is_saved_for_paddock(state: State, move: Entry) -> Bool {
  state.mob_moves.row(move.turn) is some(saved)
    and move.from == saved.from
    and move.to == saved.to
    and move.by == saved.by
}

spec fn is_saved_for_animal(state: State, tag: Str, move: Entry) -> Bool {
  state.moves.row((tag, move.turn.0, move.turn.1)) is some(saved)
    and move.to == saved.to
    and move.by == saved.by
}

// This reads every move of a whole paddock, so call it once, and not for each animal.
pub fn Books.new(state: State) -> Books {
  in_turn = state.mob_moves.all()
    .to_list()
    .map(((turn, move)) => Entry { turn, from: move.from, to: move.to, by: move.by })

  Books { state, mob_moves: MobMoves(in_turn) }
}

// The moves that take the animal, in turn.
pub fn Books.moves(self, tag: Str) -> List<Entry> {
  claim never_goes_back(result)

  // A move that lists it always takes it, and a move of a paddock does exactly when it's there.
  claim every move: Entry {
    result.has(move) == match move.from {
      none => is_saved_for_animal(@state, tag, move)
      some(paddock) => is_saved_for_paddock(@state, move)
        and is_in(paddock, move.turn, @state.animals.row(tag)?.seen?.first, result)
    }
  }

  own = @state.moves.all().under(tag).to_list().map((((_, at, id), move)) => {
    Entry { turn: (at, id), from: none, to: move.to, by: move.by }
  })

  @mob_moves.follow(@state.animals.get(tag)?.seen?.first, own)
}

pub fn Books.stays(self, tag: Str) -> List<Stay> {
  moves = @moves(tag).map(move => Move { at: move.turn.0, to: move.to })
  stays_of(@state.animals.get(tag)?.seen?.first, moves)
}
