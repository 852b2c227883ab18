// Exact sums of money.

import ../refusal { Refusal }
import ../rules/rounding

pub type Dollars = Decimal(2)

// The upper limit only keeps the arithmetic within 64 bits.
pub type Amount = Dollars where 0 <= it <= 1_000_000_000_000

// The largest Amount.
pub const most_cents = 100_000_000_000_000

// The limits leave room to multiply two of these together.
pub data Fraction {
  numerator: Int where 0 <= it <= 1_000_000_000,
  denominator: Int where 1 <= it <= 1_000_000_000,
}

pub fn add(a: Amount, b: Amount) -> Amount {
  claim if succeeds { result == a + b }

  Amount.of(a + b) else fail Refusal.too_large
}

// Returns `cents * numerator / denominator` to the nearest cent. Half a cent rounds up.
pub fn scale(cents: Int, numerator: Int, denominator: Int) -> Amount {
  require denominator >= 1
  claim if succeeds and cents * numerator >= 0 {
    result.units == rounding.nearest(cents * numerator, denominator)
  }

  claim if fails and cents * numerator >= 0 {
    rounding.nearest(cents * numerator, denominator) > most_cents
  }

  scaled = cents.mul_div(numerator, denominator, :half_up) else fail Refusal.too_large
  Amount.of(Dollars.units(scaled)) else fail Refusal.too_large
}
