// Checks that a ceiling stays one when an advertisement splits it into its parts.

import ./calls { advertised, amounts, package }

test "a bracket that only splits up a package's ceiling gives no lower bound" {
  text = each("Up to $112,000 package ($100,000 + super)", "Package up to $112,000 (base $100,000)")
  expect amounts(advertised(text))
    == "base up to $100,000.00 + super up to $12,000.00 = package up to $112,000.00"
}

test "a range, a bracket that falls short and a base that's given first keep their lower bounds" {
  expect package(advertised("Up to $112,000 package ($90,000 - $100,000 + super)"))
    == "$100,800.00 to $112,000.00"
  expect advertised("Up to $150,000 OTE ($100,000 base + super)")
    .contains("= package $112,000.00 per year. Unexplained: $38,000.00 of ")
  expect package(advertised("$100,000 + super (up to $112,000 package)")) == "$112,000.00"
}
