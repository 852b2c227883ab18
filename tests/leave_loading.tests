// Checks that a loading for leave is paid only on the weeks of leave.

import ./calls { advertised, amounts, described, package }

fn is_on_leave(description: Str) -> Bool {
  amounts(description).starts_with("base $90,000.00 +")
    and description.contains("+ leave loading $1,211.54")
    and description.contains("+ super $10,945.38")
    and package(description) == "$102,156.92"
    and description.contains("4 weeks of leave")
}

test "a loading that's on leave, that follows it, or that's 17.5% is leave loading" {
  text = each(
    "$90k + super + 17.5% loading on annual leave",
    "$90k + super + 5 weeks annual leave plus loading",
    "$90k + 17.5% loading",
  )
  expect is_on_leave(described(text))
  expect is_on_leave(advertised("Salary $90k + super\n4 weeks annual leave plus 17.5% loading"))
}

test "it keeps its own rate" {
  description = described("$90k + super + 20% loading on annual leave")
  expect description.contains("+ leave loading $1,384.62") and package(description) == "$102,350.77"
}

test "a loading that's in lieu of leave is paid on every hour" {
  description = described(
    each(
      "$36ph + 25% loading in lieu of annual leave",
      "$36ph + super, no annual leave + 25% loading",
    )
  )
  expect description.contains("+ loading $17,784.00") and package(description) == "$99,590.40"
}

test "so is one of 17.5% that's for something else" {
  description =
    described("$36ph + super + 17.5% {each("casual loading", "loading on afternoon shift")}")
  expect description.contains("+ loading $12,448.80") and package(description) == "$93,614.98"
}
