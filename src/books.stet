// Where the animals are on paper. This is worked out for each request and never saved, so news that
// comes late or is undone corrects it.
import ./mobs { Entry, MobMoves }
import ./state { State }
import ./stays { Move, Stay, stays_of }

pub type Books { state: read State, mob_moves: MobMoves }

// This reads every move of a whole paddock, so call it once, and not for each animal.
pub fn Books.new(state: State) -> Books {
  in_turn = state.mob_moves.all()
    .to_list()
    .map(((turn, move)) => { Entry { turn, from: move.from, to: move.to, by: move.by } })

  Books { state, mob_moves: MobMoves(in_turn) }
}

// The moves that take the animal, in turn.
pub fn Books.moves(self, tag: Str) -> List<Entry> {
  own = @state.moves.all().under(tag).to_list().map((((_, at, id), move)) => {
    Entry { turn: (at, id), from: none, to: move.to, by: move.by }
  })

  @mob_moves.follow(@state.animals.get(tag)?.seen?.first, own)
}

pub fn Books.stays(self, tag: Str) -> List<Stay> {
  moves = @moves(tag).map(move => Move { at: move.turn.0, to: move.to })
  stays_of(@state.animals.get(tag)?.seen?.first, moves)
}
