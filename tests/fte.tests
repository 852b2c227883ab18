// Checks that "FTE" after a range leaves it one range.

import ./calls { amounts, described, package }

test "a range that's followed by 'FTE' has both its ends" {
  text = each("$80-90k FTE + super", "$80-90k EFT + super", "Salary $80k to $90k FTE")
  expect amounts(described(text))
    == "base $80,000.00 to $90,000.00 + super $9,600.00 to $10,800.00"
      + " = package $89,600.00 to $100,800.00"
}

test "what's said of that range is said of both ends" {
  expect package(described("$80,000 - $90,000 FTE incl. super")) == "$80,000.00 to $90,000.00"
  expect described("$80-90k FTE + super, 3 days per week")
    .contains("= package $53,760.00 to $60,480.00 per year. Assumed")
  expect package(described("Up to $80-90k FTE + super")) == "up to $100,800.00"
}

test "a share after a dash isn't the top of a range" {
  description = described("$90k - 0.6 FTE")
  expect package(description) == "$100,800.00"
  expect description.contains("At 0.6 FTE: base $54,000.00 + super $6,480.00 = package $60,480.00")
}
