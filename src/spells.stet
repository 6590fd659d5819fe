// What an animal gained while it stayed in one paddock. Each is compared only with itself.
import ./readers { tick }
import ./sightings { Sighting }
import ./spans { covers, gaps, Span }
import ./stays { Stay }
import ./trend { JudgedDay }
import ./units { KgPerDay }
import ./weights { daily_weights, DayWeight }

// The times of a stay's spells, as far as they're within the period.
fn spell_times(stay: Stay, sightings: [Sighting], period: Span) -> List<Span> {
  claim every moment: Moment {
    covers(result, moment)
      == (period.has(moment)
        and stay.during.from + 24h <= moment < stay.during.to
        and not is_seen_elsewhere(stay, sightings, moment))
  }

  // No two moments of a spell have a move out or a sighting elsewhere at or between them.
  claim every spell in result {
    stay.during.contains(spell)
      and every seen in sightings { seen.paddock == stay.paddock or not spell.has(seen.at) }
  }

  settled = Span { from: stay.settling().to, to: stay.during.to }.overlap(period)
  if settled.is_empty() { return [] }
  elsewhere = sightings.filter(seen => settled.has(seen.at) and seen.paddock != stay.paddock)
  gaps(elsewhere.map(seen => Span { from: seen.at, to: seen.at + tick }), settled)
}

spec fn is_seen_elsewhere(stay: Stay, sightings: [Sighting], moment: Moment) -> Bool {
  any seen in sightings { seen.at == moment and seen.paddock != stay.paddock }
}

// Every number up to 16 divides this, so a mean over that many days is exact. A longer one is out
// by less than a millionth of a gram, or of a day.
const parts = 720_720

// The differences between the means of a spell's halves, in `parts` of a gram and of a day.
pub type Spell { change: Int, days: Int }

// `weights` are in order of day. Returns none if the spell doesn't count.
fn measure(weights: [DayWeight]) -> Spell? {
  claim (result is none) == (weights.size < 2)

  half = weights.size / 2
  if half == 0 { return none }
  (earlier, later) = (weights.first_items(half), weights.last_items(half))
  grams = later.sum(weight => weight.grams) - earlier.sum(weight => weight.grams)
  days = later.sum(weight => weight.day) - earlier.sum(weight => weight.day)
  Spell { change: grams * parts / half, days: days * parts / half }
}

// The spells of one stay that count, given that animal's days and sightings.
pub fn spells_in(
  stay: Stay,
  days: [JudgedDay],
  sightings: [Sighting],
  period: Span,
) -> List<Spell> {
  spell_times(stay, sightings, period)
    .filter_map(during => measure(daily_weights(days_near(days, during), [stay], during)))
}

// This saves going through a year's days for each spell.
fn days_near(days: [JudgedDay], during: Span) -> [JudgedDay] {
  rest = days[days.partition_point(day => day.readings.all(reading => reading.at < during.from))..]
  rest[..rest.partition_point(day => day.readings.any(reading => reading.at < during.to))]
}

fn totals(spells: [Spell]) -> (i128, i128) {
  (spells.sum(spell => i128(spell.change)), spells.sum(spell => i128(spell.days)))
}

// The total change over the total days, or none if there are no spells.
pub fn kg_per_day(spells: [Spell]) -> KgPerDay? {
  (change, days) = totals(spells)
  tens_of_grams = try change.div_round(10 * days, :half_even)
  KgPerDay.units(Int(tens_of_grams))
}

const min_spells_for_margin = 10

// How far out `kg_per_day` may be by chance.
pub fn margin(spells: [Spell]) -> KgPerDay? {
  if spells.size < min_spells_for_margin { return none }
  (change, days) = totals(spells)
  rate = F64(change) / F64(days)
  squares = spells.sum(spell => (F64(spell.change) - F64(spell.days) * rate).powi(2))
  grams_per_day = 2.0 * squares.sqrt() / F64(days)
  KgPerDay.from_float(grams_per_day / 1_000.0, :half_even) else panic("a spell has some days")
}
