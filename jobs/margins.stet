// Says when two amounts are the same pay, give or take the 1% that an advertiser may round by.
// There are two measures, which differ only at the lower edge. $99,000 is near a ceiling of
// $100,000, but isn't near another figure of $100,000.

import ../pricing/money { Amount }

// The margin is 1% of `other`, which is the smaller.
pub fn exceeds(amount: Amount, other: Amount) -> Bool { amount.units * 100 > other.units * 101 }

// This is for two figures, where either may be the one that was rounded. It's built on `exceeds`,
// so that no figure is both near the pay and in excess of it.
pub fn is_near(amount: Amount, other: Amount) -> Bool {
  not exceeds(amount, other) and not exceeds(other, amount)
}

// This is for parts that are tried against a stated ceiling, so the margin is 1% of that ceiling on
// both sides.
pub fn is_near_ceiling(cents: Int, ceiling: Amount) -> Bool {
  (cents - ceiling.units).abs() * 100 <= ceiling.units
}
