// Which moves take an animal. A move of a whole paddock takes whoever is there when its turn comes.
import ./sightings { Sighting }
import ./stays { Destination }

// A move's time and id. Ids go up, so this puts moves at the same time in the order posted.
pub data Turn { at: Moment, id: Text }
Turn is Ordered

// A move in the books. It has no `from` if it takes its animals wherever they are.
pub data Entry { turn: Turn, from: Text?, to: Destination, by: Text }

pub spec fn is_in_turn(moves: [Entry]) -> Bool {
  every later in 0..moves.size {
    every earlier in 0..later { moves[earlier].turn < moves[later].turn }
  }
}

// Whether the books have the animal in that paddock when the turn comes, if these are its moves.
pub spec fn is_in(paddock: Str, turn: Turn, first_seen: Sighting?, moves: [Entry]) -> Bool {
  match moves.last_where(move => move.turn < turn) {
    some(last) => last.to is :paddock(name) and name == paddock
    none => first_seen is some(seen) and seen.paddock == paddock and seen.at <= turn.at
  }
}

// The moves of whole paddocks. They're kept by paddock, so that following an animal takes a step
// for each of its own moves, however many other mobs the station has.
pub type MobMoves { by_paddock: Map<Text?, List<Entry>> }
  claim every from, moves in @by_paddock {
    is_in_turn(moves) and every move in moves { move.from == from }
  }

pub spec fn MobMoves.has(self, move: Entry) -> Bool {
  @by_paddock.get(move.from) is some(moves) and moves.has(move)
}

pub fn MobMoves.new(in_turn: [Entry]) -> MobMoves {
  proved require is_in_turn(in_turn)
  claim every move: Entry { result.has(move) == in_turn.has(move) }

  MobMoves { by_paddock: in_turn.group_by(move => move.from) }
}

// All the moves that take an animal, in turn. `own` has those that take it wherever it is.
pub fn MobMoves.follow(self, first_seen: Sighting?, own: [Entry]) -> List<Entry> {
  proved require is_in_turn(own) and every move in own { move.from is none }
  claim never_goes_back(result)
  claim every move: Entry {
    if move.from is none { result.has(move) == own.has(move) }
  }

  claim every move: Entry {
    if move.from is some(paddock) {
      result.has(move) == (@has(move) and is_in(paddock, move.turn, first_seen, result))
    }
  }

  var taken = List<Entry>(), done = 0
  loop {
    invariant 0 <= done <= own.size and never_goes_back(taken)
    invariant if taken.last() is some(last) and done < own.size { last.turn <= own[done].turn }
    invariant every move: Entry {
      if move.from is none { taken.has(move) == own[..done].has(move) }
    }

    invariant every move: Entry {
      if move.from is some(paddock) and not is_to_come(move, taken) {
        taken.has(move) == (@has(move) and is_in(paddock, move.turn, first_seen, taken))
      }
    }

    if @next_after(first_seen, taken) is some(mob)
        and (done == own.size or mob.turn <= own[done].turn) {
      taken.push(mob)
    } else {
      taken.push(own.get(done) else return taken)
      done += 1
    }
  }
}

pub spec fn never_goes_back(moves: [Entry]) -> Bool {
  every later in 0..moves.size {
    every earlier in 0..later { moves[earlier].turn <= moves[later].turn }
  }
}

spec fn is_to_come(move: Entry, taken: [Entry]) -> Bool {
  if taken.last() is some(last) { last.turn < move.turn } else { true }
}

spec fn MobMoves.could_be_next(self, move: Entry, first_seen: Sighting?, taken: [Entry]) -> Bool {
  @has(move)
    and is_to_come(move, taken)
    and move.from is some(paddock)
    and is_in(paddock, move.turn, first_seen, taken)
}

// The next move of the paddock that the animal is in. Until its first move that's where it was
// first seen, and a move at that very time takes it.
fn MobMoves.next_after(self, first_seen: Sighting?, taken: [Entry]) -> read Entry? {
  claim if result is some(next) { @could_be_next(next, first_seen, taken) }
  claim every move: Entry {
    if @could_be_next(move, first_seen, taken) {
      result is some(next) and (next == move or next.turn < move.turn)
    }
  }

  last = taken.last() else {
    seen = try first_seen
    moves = try @by_paddock.get(seen.paddock)
    return moves.get(moves.partition_point(move => move.turn.at < seen.at))
  }

  :paddock(name) = last.to else return none
  moves = try @by_paddock.get(name)
  moves.get(moves.partition_point(move => move.turn <= last.turn))
}
