// Gathers the clues to where an unseen animal may be, for src/whereabouts.stet to follow.
import ./books { Booked }
import ./crossings { sightings_of }
import ./mobs { Entry, Turn }
import ./spans { end_of_time, Span }
import ./state { State }
import ./stays { stay_at }
import ./whereabouts { Clue, is_in_order, News, Trail }

// An animal may go back to any trough that it used in this time before it was last seen.
const straying_remembered = 14 * 24h

pub fn trail_of(state: State, tag: Str, booked: Booked, unseen_since: Moment) -> Trail {
  claim is_in_order(result.clues) and result.start <= unseen_since

  start = unseen_since - straying_remembered
  Trail {
    start,
    first: stay_at(booked.stays, start)?.paddock,
    clues: clues(state, booked.moves, tag, start),
  }
}

data MoveNews { turn: Turn, news: News }

// What has been heard of the animal since `start`. Moves at the same time are in the order posted,
// and come before a sighting at that time, so that they never rule out the paddock where it drank.
fn clues(state: State, booked: [Entry], tag: Str, start: Moment) -> List<Clue> {
  claim is_in_order(result)

  var moves = List<MoveNews>()
  for ((_, at, id), move) in state.moves.all().under(tag).from((tag, start)).to_list() {
    news: News = if move.names_it { :named(move.to) } else { :with_mob(none, move.to) }
    moves.push(MoveNews { turn: Turn { at, id }, news })
  }

  taken = Set.of(booked.filter(move => move.turn.at >= start).map(move => move.turn))
  for ((at, id), mob) in state.mob_moves.all().from(start).to_list() {
    turn = Turn { at, id }
    news: News = if taken.has(turn) {
      :with_mob(mob.from, mob.to)
    } else {
      :without_it(mob.from, mob.to)
    }

    moves.push(MoveNews { turn, news })
  }

  moves.sort_by(move => move.turn)
  var found = moves.map(move => Clue { at: move.turn.at, news: move.news })
  for seen in take sightings_of(state, tag, Span { from: start, to: end_of_time }) {
    found.push(Clue { at: seen.at, news: :seen_in(seen.paddock) })
  }

  found.sort_by(clue => clue.at)
  found
}
