// What an animal gained while it stayed in one paddock. Each is compared only with itself.
import big { Integer }
import ./means
import ./sightings { Sighting }
import ./spans { covers, gaps, Span, tick }
import ./stays { Stay }
import ./trend { JudgedDay }
import ./units { KgPerDay }
import ./weights { daily_weights, DayWeight }

// The times of a stay's spells, as far as they're within the period.
fn spell_times(stay: Stay, sightings: [Sighting], period: Span) -> List<Span> {
  claim every moment: Moment {
    covers(result, moment)
      == (period.has(moment)
        and stay.during.from + 24h <= moment < stay.during.to
        and not is_seen_elsewhere(stay, sightings, moment))
  }

  // No two moments of a spell have a move out or a sighting elsewhere at or between them.
  claim every spell in result {
    stay.during.contains(spell)
      and every seen in sightings { seen.paddock == stay.paddock or not spell.has(seen.at) }
  }

  settled = Span { from: stay.settling().to, to: stay.during.to }.overlap(period)
  if settled.is_empty() { return [] }
  elsewhere = sightings.filter(seen => settled.has(seen.at) and seen.paddock != stay.paddock)
  gaps(elsewhere.map(seen => Span { from: seen.at, to: seen.at + tick }), settled)
}

spec fn is_seen_elsewhere(stay: Stay, sightings: [Sighting], moment: Moment) -> Bool {
  any seen in sightings { seen.at == moment and seen.paddock != stay.paddock }
}

// The differences between the totals of a spell's halves, which each have weights on `half` days.
pub type Spell { grams: Int, days: Int, half: Int }

// `weights` are in order of day. Returns none if the spell doesn't count.
fn measure(weights: [DayWeight]) -> Spell? {
  claim (result is none) == (weights.size < 2)

  half = weights.size / 2
  if half == 0 { return none }
  (earlier, later) = (weights.first_items(half), weights.last_items(half))
  grams = later.sum(weight => weight.grams) - earlier.sum(weight => weight.grams)
  days = later.sum(weight => weight.day) - earlier.sum(weight => weight.day)
  Spell { grams, days, half }
}

// The spells of one stay that count, given that animal's days and sightings.
pub fn spells_in(
  stay: Stay,
  days: [JudgedDay],
  sightings: [Sighting],
  period: Span,
) -> List<Spell> {
  spell_times(stay, sightings, period)
    .filter_map(during => measure(daily_weights(days_near(days, during), [stay], during)))
}

// This saves going through a year's days for each spell.
fn days_near(days: [JudgedDay], during: Span) -> [JudgedDay] {
  rest = days[days.partition_point(day => day.readings.all(reading => reading.at < during.from))..]
  rest[..rest.partition_point(day => day.readings.any(reading => reading.at < during.to))]
}

// The sum of the differences between the halves' means, in `means.parts`.
fn total(spells: [Spell], difference: fn(Spell) -> Int) -> Integer {
  var by_half = Map<Int, Int>(), sum = Integer.from_int(0)
  for spell in spells { by_half.get_or_insert(spell.half, 0) += difference(spell) }
  for half, amount in by_half { sum = sum.add(means.mean(amount, half)) }
  sum
}

// The total change over the total days, or none if there are no spells.
pub fn kg_per_day(spells: [Spell]) -> KgPerDay? {
  (change, days) = (total(spells, spell => spell.grams), total(spells, spell => spell.days))
  KgPerDay.units(try means.rounded(change, days.mul_int(10)))
}

const min_spells_for_margin = 10

// How far out `kg_per_day` may be by chance.
pub fn margin(spells: [Spell]) -> KgPerDay? {
  if spells.size < min_spells_for_margin { return none }
  days = spells.sum(spell => F64(spell.days) / F64(spell.half))
  rate = spells.sum(spell => F64(spell.grams) / F64(spell.half)) / days
  squares =
    spells.sum(spell => ((F64(spell.grams) - F64(spell.days) * rate) / F64(spell.half)).powi(2))
  grams_per_day = 2.0 * squares.sqrt() / days
  KgPerDay.from_float(grams_per_day / 1_000.0, :half_even) else panic("a spell has some days")
}
