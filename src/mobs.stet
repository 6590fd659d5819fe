// Which moves take an animal. A move of a whole paddock takes whoever is there when its turn comes.
import ./sightings { Sighting }
import ./stays { Destination }

// A move's time and id. Ids go up, so this puts moves at the same time in the order posted.
pub type Turn = (Moment, Text)

// A move in the books. It has no `from` if it takes its animals wherever they are.
pub data Entry { turn: Turn, from: Text?, to: Destination, by: Text }

// The moves of whole paddocks. They're kept by paddock, so that following an animal takes a step
// for each of its own moves, however many other mobs the station has.
pub type MobMoves { by_paddock: Map<Text?, List<Entry>> }

pub fn MobMoves.new(in_turn: [Entry]) -> MobMoves {
  MobMoves { by_paddock: in_turn.group_by(move => move.from) }
}

// All the moves that take an animal, in turn. `own` has those that take it wherever it is.
pub fn MobMoves.follow(self, first_seen: Sighting?, own: [Entry]) -> List<Entry> {
  var taken = List<Entry>(), done = 0
  loop {
    if @next_after(first_seen, taken) is some(mob)
        and (done == own.size or mob.turn <= own[done].turn) {
      taken.push(mob)
    } else {
      taken.push(own.get(done) else return taken)
      done += 1
    }
  }
}

// The next move of the paddock that the animal is in. Until its first move that's where it was
// first seen, and a move at that very time takes it.
fn MobMoves.next_after(self, first_seen: Sighting?, taken: [Entry]) -> read Entry? {
  last = taken.last() else {
    seen = try first_seen
    moves = try @by_paddock.get(seen.paddock)
    return moves.get(moves.partition_point(move => move.turn.0 < seen.at))
  }

  :paddock(name) = last.to else return none
  moves = try @by_paddock.get(name)
  moves.get(moves.partition_point(move => move.turn <= last.turn))
}
