// Exact fractions, and how they're rounded.

pub spec data Ratio { top: Int, bottom: Int }

// The whole number that's nearest to `top / bottom`. A half rounds up.
pub spec fn nearest(top: Int, bottom: Int) -> Int {
  opaque
  if bottom <= 0 { 0 } else { (2 * top + bottom).floor_div(2 * bottom) }
}

// It's the one number that's within a half of the fraction.
pub proof fn nearest_is(n: Int, top: Int, bottom: Int) {
  require bottom >= 1
  claim (nearest(top, bottom) == n) == (-bottom <= 2 * (top - n * bottom) < bottom)
}

pub proof fn nearest_of_whole(n: Int, bottom: Int) {
  require bottom >= 1
  claim nearest(n * bottom, bottom) == n
}

pub proof fn common_factor_cancels(top: Int, bottom: Int, factor: Int) {
  require factor >= 1
  claim nearest(top * factor, bottom * factor) == nearest(top, bottom)

  if bottom >= 1 { nearest_is(nearest(top, bottom), top, bottom) }
}

pub proof fn equal_fractions(top: Int, bottom: Int, a: Ratio, b: Ratio) {
  require a.bottom >= 1, b.bottom >= 1, a.top * b.bottom == b.top * a.bottom
  claim nearest(top * a.top, bottom * a.bottom) == nearest(top * b.top, bottom * b.bottom)

  common_factor_cancels(top * a.top, bottom * a.bottom, b.bottom)
  common_factor_cancels(top * b.top, bottom * b.bottom, a.bottom)
}
