// Exact means, so that a figure is rounded only once. They're counted in `parts` of a gram or of a
// day, which takes more digits than an i128 has.
import big { Integer }

// The most days that a mean is taken over, which is half of the most that GET /grazings covers.
pub const max_count = 183

// Every count up to that divides this.
pub const parts = common_multiple()

fn common_multiple() -> Integer {
  var multiple = Integer.from_int(1)
  for count in 2..=max_count {
    left_over = multiple.div_rem_floor(Integer.from_int(count))?.remainder.to_int()
    multiple = multiple.mul_int(count / count.gcd(left_over else panic("it's under the count")))
  }

  multiple
}

pub spec fn in_parts(whole: Int) -> Int { whole * parts.value() }

// The mean of `count` numbers that add up to `total`, in parts.
pub fn mean(total: Int, count: Int) -> Integer {
  require 1 <= count <= max_count

  // It's on the same side of any whole number as the true mean is.
  claim every whole: Int {
    (if whole * count <= total { in_parts(whole) <= result.value() })
      and if whole * count >= total { in_parts(whole) >= result.value() }
  } by {
    scaling_keeps_order(whole, total, count, parts.value(), result.value())
  }

  (parts.mul_int(total).div_rem_floor(Integer.from_int(count)) else panic("it isn't 0")).quotient
}

proof fn scaling_keeps_order(whole: Int, total: Int, count: Int, scale: Int, scaled: Int) {
  require count > 0 and scale > 0 and 0 <= scale * total - scaled * count < count
  claim if whole * count <= total { whole * scale <= scaled }
  claim if whole * count >= total { whole * scale >= scaled }
}

// The nearest whole number, with an exact half going to the even one. It's none if `over` is 0.
pub fn rounded(amount: Integer, over: Integer) -> Int? {
  (try amount.div_rounded(over, :half_even)).to_int() else panic("no figure is that large")
}

test "no mean loses anything" (total: Int) {
  for count in 1..=max_count {
    expect mean(total, count).mul_int(count) == parts.mul_int(total)
  }
}
