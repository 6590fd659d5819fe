// The units of weight and time. Callers send and see kilograms, and the arithmetic is in grams.

pub type Kg = Decimal(1)
pub type KgPerDay = Decimal(2)
pub type Days = Decimal(1)

// What cattle can weigh, from a newborn calf to the largest bull.
pub type Grams = Int where 15_000 <= it <= 1_800_000

// Returns none for a weight that no animal has.
pub fn grams_of(kg: Kg) -> Grams? { Grams.of(try kg.units.checked_mul(100)) }

pub fn kg_of(grams: Int) -> Kg {
  Kg.from_ratio(grams, 1_000, :half_even) else panic("a kg is more than a gram")
}

pub fn kg_per_day(grams_per_day: Int) -> KgPerDay {
  KgPerDay.from_ratio(grams_per_day, 1_000, :half_even) else panic("cattle don't grow that fast")
}

// It takes microseconds, since a herd's total time can be more than a Duration holds.
pub fn days_of(micros: i128) -> Days {
  tenths = micros.div_round(24h.micros() / 10, :half_even) else panic("a day isn't empty")
  Days.units(Int(tenths))
}

expect grams_of(312.5) == 312_500
expect grams_of(14.9) is none and grams_of(1_800.1) is none and grams_of(-300) is none
expect kg_of(312_460) == 312.5
expect days_of(6h.micros()) == 0.2 and days_of(18h.micros()) == 0.8
