// Where an animal was at each time, going by the moves that take it.
import ./sightings { Sighting }
import ./spans { end_of_time, Span }

pub type Departure = sold | died
pub type Destination = paddock(Text) | left(Departure)

// One animal's part in a move.
pub data Move { at: Moment, to: Destination }

// An unbroken time in one paddock.
pub data Stay { paddock: Text, during: Span }

// Cattle are empty after a muster or a purchase, so filling up again would look like gain.
pub fn Stay.settling(self) -> Span { Span { from: @during.from, to: @during.from + 24h } }

// Whether the stay matters to the weights in that period. One that was cut short may, by its first
// 24 hours, though it ended before the period began.
pub fn Stay.bears_on(self, period: Span) -> Bool {
  @during.from < period.to and max(@during.to, @settling().to) > period.from
}

// `moves` are in order of time, and of several at the same time the last one counts. Until its
// first move, an animal is where it was first seen.
pub fn stays_of(first_seen: Sighting?, moves: [Move]) -> List<Stay> {
  // No move to anywhere else falls within a stay, unless it was corrected at once.
  claim if is_in_order(moves) {
    every stay in result { is_unbroken(stay, moves, moves.size) }
  }

  // An animal is on the station exactly when its last move or first sighting leaves it there.
  claim if is_in_order(moves) {
    every paddock: Text {
      (any stay in result { stay.paddock == paddock and stay.during.to == end_of_time })
        == is_left_in(paddock, first_seen, moves)
    }
  }

  // It's never in two stays at once.
  claim if is_in_order(moves) {
    every later in 0..result.size {
      every earlier in 0..later { result[earlier].during.to <= result[later].during.from }
    }
  }

  var stays = List<Stay>(), current: Stay? = none
  if first_seen is some(seen) and moves.all(move => seen.at < move.at) {
    current = Stay { paddock: seen.paddock, during: Span { from: seen.at, to: end_of_time } }
  }

  for index, move in moves {
    invariant if is_in_order(moves) and current is some(stay) {
      stay.during.to == end_of_time and is_unbroken(stay, moves, index)
    }

    invariant if is_in_order(moves) {
      (every later in 0..stays.size {
        every earlier in 0..later { stays[earlier].during.to <= stays[later].during.from }
      })
        and (every stay in stays {
          (every coming in moves[index..] { stay.during.to <= coming.at })
            and if current is some(now) { stay.during.to <= now.during.from }
        })
    }

    if moves.get(index + 1)?.at == move.at { continue }
    if current is some(stay) {
      if move.to == :paddock(stay.paddock) { continue }
      stays.push(Stay { ..stay, during: Span { from: stay.during.from, to: move.at } })
    }

    current = match move.to {
      :paddock(paddock) => Stay { paddock, during: Span { from: move.at, to: end_of_time } }
      :left(_) => none
    }
  }

  if current is some(stay) { stays.push(stay) }
  stays
}

spec fn is_in_order(moves: [Move]) -> Bool {
  every later in 0..moves.size {
    moves[later].at < end_of_time
      and every earlier in 0..later { moves[earlier].at <= moves[later].at }
  }
}

spec fn is_left_in(paddock: Str, first_seen: Sighting?, moves: [Move]) -> Bool {
  match moves.last() {
    some(last) => last.to is :paddock(name) and name == paddock
    none => first_seen?.paddock == paddock
  }
}

spec fn is_unbroken(stay: Stay, moves: [Move], count: Int) -> Bool {
  every index, move in moves {
    if index < count and stay.during.has(move.at) and moves.get(index + 1)?.at != move.at {
      move.to == :paddock(stay.paddock)
    }
  }
}

pub fn stay_at(stays: [Stay], moment: Moment) -> Stay? {
  stays.first_where(stay => stay.during.has(moment))
}

// Returns none if the animal has left the station.
pub fn current_stay(stays: [Stay]) -> Stay? {
  stays.last_where(stay => stay.during.to == end_of_time)
}
