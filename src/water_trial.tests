// Plays out two weeks on a small station, where platforms fail, cattle stray, and musters and sale
// trucks miss some, and posts what happened in any order. The overdue list is then checked against
// what the cattle really did.
import random
import server/scenarios
import ./scenes {
  add_paddock, add_platform, ago, column, move, move_mob, sell, TestCrossing, TestPlatform,
  with_server, worker,
}

with scenarios

const paddocks: List<Text> = ["a", "b", "c", "d"]
const trough_paddocks: List<Text> = ["a", "a", "b", "c", "d"]
const head = 40

// In each round stock may be moved, an hour later the cattle drink, and then nothing happens.
const rounds = 28
const round_length = 12h

fn start_of(round: Int) -> Moment { ago(round_length * (rounds - round)) }

data Cow {
  tag: Text,
  paddock: Text,
  drinks_until: Int,             // a round
  haunts: List<Text> = [],       // for a stray, the paddocks that it goes between
  is_missed: Bool = false,       // It was left behind by a muster, and hasn't been heard of since.
  unseen_since: Moment? = none,  // It's none until the service has heard of the cow.
  seen_in: Text = "",
  sold_at: Moment? = none,  // It was posted as sold, and hasn't been moved back.
}

type Post =
  | report(trough: Int, round: Int, crossings: List<TestCrossing>)
  | unread(trough: Int, round: Int)  // Its tag reader was dead, and something crossed every hour.
  | named(tag: Text, to: Text, at: Moment)
  | sale(tag: Text, at: Moment)
  | mob(from: Text, to: Text, at: Moment)

data Station { cows: List<Cow>, is_online: List<Bool>, posts: List<Post> = [] }

fn any_paddock(edit rng: random.Rng) -> Text { paddocks[rng.below(paddocks.size)] }

fn Station.move_stock(edit self, at: Moment, edit rng: random.Rng) {
  if rng.below(6) == 0 {
    (from, to) = (any_paddock(edit rng), any_paddock(edit rng))
    @posts.push(:mob(from, to, at))
    for edit cow in @cows {
      if cow.paddock != from { continue }
      is_stray = not cow.haunts.is_empty()
      if rng.below(if is_stray { 2 } else { 4 }) > 0 {
        cow.paddock = to
      } else if not is_stray {
        cow.is_missed = true
      }
    }
  } else {
    edit cow = @cows[rng.below(head)]
    cow.paddock = any_paddock(edit rng)
    cow.haunts = []
    cow.is_missed = false
    if cow.unseen_since is none or cow.sold_at is not none { cow.unseen_since = at }
    cow.sold_at = none
    @posts.push(:named(cow.tag, cow.paddock, at))
  }
}

// A cow is posted as sold, perhaps for a second time, but it stays where it is.
fn Station.miss_the_truck(edit self, at: Moment, edit rng: random.Rng) {
  edit cow = @cows[8 * rng.below(head / 8) + rng.below(2)]
  cow.sold_at = at
  @posts.push(:sale(cow.tag, at))
}

// A cow keeps to one trough in each paddock. It gets through a fence unseen only to a paddock where
// it has been seen before, since nothing could tell the service of any other (README.md). So one
// that was missed doesn't begin to stray until it's seen.
fn Station.drink(edit self, round: Int, edit rng: random.Rng) {
  at = start_of(round) + 1h
  var crossings = trough_paddocks.map(_ => List<TestCrossing>())
  for number, edit cow in @cows {
    if round >= cow.drinks_until { continue }
    if cow.unseen_since is not none and not cow.is_missed and rng.below(15) == 0 {
      next = any_paddock(edit rng)
      if next != cow.paddock and (cow.haunts.has(next) or @is_online[trough_in(next, number)]) {
        cow.haunts.append([cow.paddock, next])
        cow.paddock = next
      }
    }

    trough = trough_in(cow.paddock, number)
    if @is_online[trough] {
      crossings[trough].push(TestCrossing { tag: cow.tag, at, kg: F64(rng.below(2_000)) })
      cow.unseen_since = at
      cow.seen_in = cow.paddock
      cow.is_missed = false
    }
  }

  for trough, sent in crossings {
    if @is_online[trough] {
      // A bull that lives at the trough shows that its reader works.
      bull = TestCrossing { tag: "BULL-{trough}", at, kg: 900.0 }
      @posts.push(:report(trough, round, sent + [bull]))
    } else if trough % 2 == 0 {
      @posts.push(:unread(trough, round))
    }
  }
}

fn trough_in(paddock: Str, cow: Int) -> Int {
  first = trough_paddocks.find_where(name => name == paddock) else panic("it has a trough")
  if paddock == "a" { first + cow % 2 } else { first }
}

fn play(edit rng: random.Rng) -> Station {
  cows = List.filled_by(head, number => Cow {
    tag: "COW-{number}",
    paddock: any_paddock(edit rng),
    drinks_until: if number % 4 == 0 { rng.below(rounds) } else { rounds },
  })

  var station = Station { cows, is_online: trough_paddocks.map(_ => true) }
  for round in 0..rounds {
    if round > 0 and rng.below(4) == 0 {
      trough = rng.below(trough_paddocks.size)
      station.is_online[trough] = not station.is_online[trough]
    }

    station.move_stock(start_of(round), edit rng)
    if rng.below(4) == 0 { station.miss_the_truck(start_of(round) + 1h, edit rng) }
    station.drink(round, edit rng)
  }

  station
}

fn send(post: Post, platforms: [TestPlatform]) {
  match post {
    :report(trough, round, crossings) => {
      platforms[trough].watch(start_of(round), start_of(round + 1), crossings)
    }
    :unread(trough, round) => platforms[trough].send(List.filled_by(13, hour => {
      TestCrossing { tag: "", at: start_of(round) + 1h * hour, kg: 300.0 }
    }))
    :named(tag, to, at) => move([tag], to, at)
    :sale(tag, at) => sell([tag], at)
    :mob(from, to, at) => {
      // A paddock that's empty on the books can't be mustered, so each mob has a lead steer.
      move(["LEAD-{at.seconds()}"], from, at - 1m)
      move_mob(from, to, at)
    }
  }
}

// Whether every platform watched for the whole of some 48 hours since then.
fn was_all_watched(posts: [Post], since: Moment) -> Bool {
  var in_a_row = 0
  for round in 0..rounds {
    reports = posts.count(post => post is :report(_, its_round, _) and its_round == round)
    is_watched = start_of(round) >= since and reports == trough_paddocks.size
    in_a_row = if is_watched { in_a_row + 1 } else { 0 }
    if round_length * in_a_row >= 48h { return true }
  }

  false
}

test "a cow that drinks is never overdue, and one that's long unseen is always listed" (seed: u32) {
  set_time_limit(5m)
  var rng = random.new(seed)
  var station = play(edit rng)
  if rng.below(2) == 0 { rng.shuffle(edit station.posts) }
  with_server(() => {
    for name in paddocks { add_paddock(name) }
    platforms = trough_paddocks.map(name => {
      if rng.below(2) == 0 { add_platform(name) } else { add_platform(name, since: none) }
    })

    for post in station.posts { send(post, platforms) }
    reply = worker().get("/overdue")
    (overdue, unknown) = (column(reply, "overdue", "tag"), column(reply, "unknown", "tag"))
    for cow in station.cows {
      since = cow.unseen_since else continue
      times_listed = (overdue + unknown).count(tag => tag == cow.tag)
      if cow.sold_at is some(sold_at) {
        is_thirsty = since - sold_at >= 24h and ago(0s) - since >= 48h
        expect times_listed == Int(is_thirsty) and not overdue.has(cow.tag)
        place = unknown.find(cow.tag) else continue
        expect reply.text_at("unknown.{place}.paddock") == cow.seen_in
        expect reply.int_at("unknown.{place}.hours_unseen") == (ago(0s) - since) / 1h
        continue
      }

      expect times_listed == if ago(0s) - since >= 48h { 1 } else { 0 }
      if cow.drinks_until == rounds { expect not overdue.has(cow.tag) }
      if was_all_watched(station.posts, since) { expect overdue.has(cow.tag) }
    }

    expect List
      .filled_by(unknown.size, place => -reply.int_at("unknown.{place}.hours_unseen"))
      .is_sorted()
  })
}
