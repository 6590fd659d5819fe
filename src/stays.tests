type Hour = Int where 0 <= it <= 6
type Place = north | south | sold

fn at(hour: Int) -> Moment { Moment.epoch() + 1h * hour }

fn move_to(hour: Int, place: Place) -> Move {
  Move { at: at(hour), to: if place is :sold { :left(:sold) } else { :paddock(place.name) } }
}

test "a move to the same paddock, or one that's corrected at once, doesn't break a stay" {
  moves = [move_to(1, :north), move_to(2, :north), move_to(3, :south), move_to(3, :north)]
  expect stays_of(none, moves)
    == [Stay { paddock: "north", during: Span { from: at(1), to: end_of_time } }]
}

test "a short stay bears on a period until its first 24 hours are over" {
  stay = Stay { paddock: "north", during: Span { from: at(1), to: at(2) } }
  expect stay.bears_on(Span { from: at(24), to: at(48) })
  expect not stay.bears_on(Span { from: at(25), to: at(48) })
  expect not stay.bears_on(Span { from: at(0), to: at(1) })
}

test "an animal is where its latest move put it, or else where it was first seen" (
  first_seen: Hour?,
  posted: List<(Hour, Place)>,
) {
  moves = posted.sorted_by(((hour, _)) => hour).map(((hour, place)) => move_to(hour, place))
  stays = stays_of(first_seen.map(hour => Sighting { at: at(hour), paddock: "creek" }), moves)
  for hour in 0..=7 {
    expected: Text? = match moves.last_where(move => move.at <= at(hour))?.to {
      some(:paddock(name)) => name
      some(:left(_)) => none
      none => if first_seen is some(seen) and seen <= hour { "creek" } else { none }
    }

    expect stay_at(stays, at(hour))?.paddock == expected
    expect stays.count(stay => stay.during.has(at(hour))) <= 1
  }

  expect current_stay(stays) == stay_at(stays, at(7))
}
