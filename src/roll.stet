// Reads many animals' weights for one reply.
//
// When the store compacts its files, it ends any read of them after ten seconds. A large herd takes
// longer than that, so the books are read first, and then the crossings a few animals at a time.
import server/http { Request }
import ./calendar { Calendar }
import ./curves
import ./spans { end_of_time, Span, tick }
import ./state { database, State }
import ./stays { Stay }
import ./thrown_out { ThrownOut }
import ./trend { JudgedDay }

pub const animals_per_read = 50

// What the books and the discards said at one moment, so that a move or a discard that's posted or
// undone meanwhile can't apply to just some of the herd. A mob's animals have the same stays, so
// each is kept once, and an animal has the numbers of its own.
pub type Roll {
  period: Span,
  thrown_out: ThrownOut,
  numbers: Map<Stay, Int> = Map(),
  animals: List<Listed> = [],
}

data Listed { tag: Text, first_seen: Moment, stays: List<u32> }

pub fn Roll.new(state: State, period: Span) -> Roll {
  Roll { period, thrown_out: ThrownOut(state) }
}

// Lists an animal, with those of its stays that bear on the period.
pub fn Roll.add(edit self, state: State, tag: Str, stays: [Stay]) {
  var own = List<u32>()
  for stay in stays {
    if stay.during.from < @period.to and max(stay.during.to, stay.settling().to) > @period.from {
      own.push(u32(@numbers.get_or_insert(stay, @numbers.size)))
    }
  }

  first_seen = state.animals.get(tag)?.seen?.first.at else end_of_time
  @animals.push(Listed { tag, first_seen, stays: own })
}

// One animal on the roll, and its days in the period.
pub data Weighed { tag: Text, stays: List<Stay>, days: List<JudgedDay> }

// Goes through the animals in order. `work` runs inside a read, and `add` is then given its result.
pub fn Roll.go_through<T: Copy + Owned>(
  self,
  request: Request,
  calendar: Calendar,
  work: fn(State, Weighed) -> T,
  add: fn(T),
) {
  stays = @numbers.keys()
  for batch in @animals.chunks(animals_per_read) {
    results = database.read(request, state => batch.map(animal => work(state, Weighed {
      tag: animal.tag,
      stays: animal.stays.map(number => stays[number]),
      days: @days_of(state, calendar, animal),
    })))

    for result in results { add(result) }
  }
}

fn Roll.days_of(self, state: State, calendar: Calendar, animal: Listed) -> List<JudgedDay> {
  (first, last) = (calendar.day_of(@period.from), calendar.day_of(@period.to - tick))
  var days = curves.judged_days(state, @thrown_out, calendar, animal.tag, first, last)

  // A crossing from before then has arrived meanwhile. It may begin a stay that the roll doesn't
  // have, and so be from that stay's first 24 hours.
  for edit day in days {
    day.readings.retain(reading => reading.at >= animal.first_seen)
  }

  days
}
