// Checks that a package's name reaches its sum.

import ./calls { advertised, amounts, described, package, roles }

const split = "base $100,000.00 + super $12,000.00 = package $112,000.00"

test "a package has super inside, though words come between its name and its sum" {
  description = described(
    each(
      "Total fixed remuneration $112,000",
      "Total package value $112,000",
      "Total remuneration package valued at $112,000",
      "The package for this role is $112,000",
    )
  )
  expect amounts(description) == split and description.contains("super is included")
}

test "so has a range" {
  text = each(
    "Package ranging from $89,600 to $112,000",
    "Salary package in the range of $89,600 - $112,000",
  )
  expect amounts(described(text)).starts_with("base $80,000.00 to $100,000.00 +")
}

test "total fixed remuneration restates a base salary" {
  text = "$100,000 base + super\nTotal fixed remuneration $112,000"
  expect amounts(advertised(text)) == split and roles(text) == "used, restated"
}

test "a stated side, another name for pay or a job's title leaves super on top" {
  text = each(
    "The package for this role is $100,000 + super",
    "Great package with a salary of $100,000",
    "Home Care Package Coordinator $100,000 per year",
  )
  expect amounts(described(text)) == split

  handler = described("Package Handler $32ph")
  expect amounts(handler).starts_with("base $63,232.00 +") and package(handler) == "$70,819.84"
}
