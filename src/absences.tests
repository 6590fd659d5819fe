import ./stays { stays_of }

test "an animal is absent once it has been unseen for the whole limit" {
  seen = Sighting { at: Moment.epoch(), paddock: "north" }
  booked = Booked { moves: [], stays: stays_of(seen, []) }
  expect absence_of(booked, seen, 48h, seen.at + each(47h, 48h - 1us)) is none

  unseen = Span { from: seen.at, to: seen.at + 48h }
  expect absence_of(booked, seen, 48h, unseen.to)
    == Absence { paddock: "north", unseen, missed_the_truck: false }
}
