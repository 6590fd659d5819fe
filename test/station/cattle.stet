// The simulated cattle.
import random

// The most head that the service is meant for.
pub const largest_herd = 10_000

// In days, the longest history that a scene gives them.
pub const five_years = 1_825

pub fn tag(animal: Int) -> Text { "982 {animal.zero_pad(12)}" }

// Every animal gains 0.8 kg a day, give or take a drink, and a quarter of its weights are spoiled.
pub fn weigh(animal: Int, days: F64, edit rng: random.Rng) -> F64 {
  factor = match rng.below(8) {
    0 => 1.3 + 0.9 * rng.float()
    1 => 0.3 + 0.55 * rng.float()
    else => 0.97 + 0.06 * rng.float()
  }

  (200.0 + F64(animal % 200) + 0.8 * days) * factor
}
