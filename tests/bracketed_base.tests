// Checks that base pay in brackets isn't cut by what's added to it.

import ./calls { amounts, described, package }

const split = "base $100,000.00 + super $12,000.00 = package $112,000.00"

test "super is on top of a base that's in brackets" {
  text = each("Senior Analyst ($100k base + super)", "Salary ($100,000 base + $12,000 super)")
  expect amounts(described(text)) == split
}

test "so are its other parts" {
  expect package(described("Senior Analyst ($90-100k base + super + 10% bonus)"))
    == "$109,800.00 to $122,000.00"
  expect amounts(described("Forklift Driver ($36ph base + loading + super)"))
    == "base $71,136.00 + loading $17,784.00 + super $10,670.40 = package $99,590.40"
}

test "a bracket that only lists the figure's contents has them inside" {
  expect amounts(described("$112k (base + super)")) == split
}
