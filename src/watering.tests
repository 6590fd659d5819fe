fn hours(from: Int, to: Int) -> Span {
  Span { from: Moment.epoch() + 1h * from, to: Moment.epoch() + 1h * to }
}

const always = hours(0, 1_000)

// The standing of an animal that has been unseen for 100 hours in one paddock.
fn among(platforms: List<Watch>) -> Standing {
  standing(hours(0, 100), [Presence { during: always, platforms }], 48h)
}

fn watching(watched: List<Span>) -> Watch { Watch { service: always, watched } }

test "it takes the whole limit, unseen and watched" {
  expect among([watching([hours(10, 57)])]) == :unknown
  expect among([watching([hours(30, 58), hours(10, 30)])]) == :overdue(hours(10, 58))
}

test "a platform that's down each night never makes an animal overdue" {
  expect among([watching([0, 24, 48, 72].map(day => hours(day, day + 20)))]) == :unknown
}

test "every platform in service has to be watching, and there has to be one" {
  expect among([]) == :unknown
  expect among([watching([always]), watching([])]) == :unknown
  expect among([watching([always]), Watch { service: hours(0, 30), watched: [] }])
    == :overdue(hours(30, 100))
}

test "the watch carries on from one paddock to the next" {
  north = Presence { during: hours(0, 30), platforms: [watching([hours(0, 30)])] }
  south = Presence { during: hours(30, 1_000), platforms: [watching([hours(25, 60)])] }
  expect standing(hours(0, 100), [north, south], 48h) == :overdue(hours(0, 60))
}
