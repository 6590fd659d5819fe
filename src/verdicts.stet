// How near a weight has to be to the animal's trend.
import ./units { Grams }

// A drink or a feed moves a weight by a few percent. A second animal or a hoof on the ground moves
// it by more.
const tolerance_percent = 6

pub type Verdict = accepted | too_heavy | too_light | impossible | unconfirmed

pub fn verdict(grams: Grams?, trend: Grams?) -> Verdict {
  claim (result == :accepted)
    == (grams is some(weight)
      and trend is some(expected)
      and 94 * expected <= 100 * weight <= 106 * expected)

  weight = grams else return :impossible
  expected = trend else return :unconfirmed
  if is_near(weight, expected) {
    :accepted
  } else if weight > expected {
    :too_heavy
  } else {
    :too_light
  }
}

pub fn is_near(grams: Int, expected: Int) -> Bool {
  (grams - expected).abs() * 100 <= expected * tolerance_percent
}

// Whether both could be near one trend.
pub fn could_agree(lighter: Int, heavier: Int) -> Bool {
  heavier * (100 - tolerance_percent) <= lighter * (100 + tolerance_percent)
}

// How far a drink or a feed may move a weight of this size.
pub fn tolerance(grams: Grams) -> Int { grams * tolerance_percent / 100 }
