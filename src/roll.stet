// Reads many animals' weights for one reply. The books are read first, to call the roll, and then
// the crossings in batches.
import server/http { Request }
import ./batches { read_in_batches }
import ./calendar { Calendar }
import ./crossings { sightings_of }
import ./curves
import ./sightings { Sighting }
import ./spans { end_of_time, Span, tick }
import ./state { State }
import ./stays { Stay }
import ./thrown_out { ThrownOut }
import ./trend { JudgedDay }

// What the books and the discards said at one moment, so that a move or a discard that's posted or
// undone meanwhile can't apply to just some of the herd. A mob's animals have the same stays, so
// each is kept once, and an animal has the numbers of its own.
pub type Roll {
  calendar: Calendar,
  period: Span,
  thrown_out: ThrownOut,
  numbers: Map<Stay, Int> = Map(),
  animals: List<Listed> = [],
}

data Listed { tag: Text, first_seen: Moment, stays: List<u32> }

pub fn Roll.new(state: State, calendar: Calendar, period: Span) -> Roll {
  Roll { calendar, period, thrown_out: ThrownOut(state) }
}

// Lists an animal, with the stays that the reply needs.
pub fn Roll.add(edit self, state: State, tag: Str, stays: [Stay]) {
  own = stays.map(stay => u32(@numbers.get_or_insert(stay, @numbers.size)))
  first_seen = state.animals.get(tag)?.seen?.first.at else end_of_time
  @animals.push(Listed { tag, first_seen, stays: own })
}

// One animal on the roll, and its days in the period.
pub data Weighed { tag: Text, stays: List<Stay>, days: List<JudgedDay> }

// Gives each animal to `visit`, in order.
pub fn Roll.for_each(self, request: Request, visit: fn(Weighed)) {
  @weigh_each(request, (_, animal) => animal, animal => visit(animal))
}

// Returns what `work` makes of each animal, in order.
pub fn Roll.map<T: Copy + Owned>(self, request: Request, work: fn(Weighed) -> T) -> List<T> {
  var results = List<T>()
  @weigh_each(request, (_, animal) => work(animal), result => results.push(result))
  results
}

// Gives `work` each animal and its sightings in the period, from the same read. Its results may be
// too large to hold together, so each is given to `keep` as it comes.
pub fn Roll.map_with_sightings<T: Copy + Owned>(
  self,
  request: Request,
  work: fn(Weighed, [Sighting]) -> T,
  keep: fn(take T),
) {
  @weigh_each(
    request,
    (state, animal) => work(animal, sightings_of(state, animal.tag, @period)),
    keep,
  )
}

fn Roll.weigh_each<T: Copy + Owned>(
  self,
  request: Request,
  work: fn(State, take Weighed) -> T,
  keep: fn(take T),
) {
  stays = @numbers.keys()
  read_in_batches(
    request,
    @animals,
    (state, batch) => batch.map(animal => work(state, Weighed {
      tag: animal.tag,
      stays: animal.stays.map(number => stays[number]),
      days: @days_of(state, animal),
    })),
    keep,
  )
}

fn Roll.days_of(self, state: State, animal: Listed) -> List<JudgedDay> {
  (first, last) = (@calendar.day_of(@period.from), @calendar.day_of(@period.to - tick))
  var days = curves.judged_days(state, @thrown_out, @calendar, animal.tag, first, last)

  // A crossing from before then has arrived meanwhile. It may begin a stay that the roll doesn't
  // have, and so be from that stay's first 24 hours.
  for edit day in days {
    day.readings.retain(reading => reading.at >= animal.first_seen)
  }

  days
}
