test is_near {
  101_000, 100_000    => true
  101_000.01, 100_000 => false
  99_009.91, 100_000  => true
  99_009.90, 100_000  => false
  99_000, 100_000     => false
}

test is_near_ceiling {
  10_100_000, 100_000 => true
  10_100_001, 100_000 => false
  9_900_000, 100_000  => true
  9_899_999, 100_000  => false
}
