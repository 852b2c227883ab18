// Tries every combination of some ways to say one thing, and checks the pay against what was meant.

import ../payphrase { standardise }
import ./helpers/calls { read_either_way }
import ./helpers/usual_terms { usual }

test "an included allowance isn't counted again when it's mentioned again" {
  text = each(
    "$100k including $5k tool allowance. The $5k tool allowance is paid quarterly.",
    "$100k including $5k tool allowance\nThe $5,000 pa Tool Allowance is included",
    "$100k including $5k tool allowance\nA $5k allowance applies",
    "$100k including $5k allowance\nA $5k tool allowance applies",
    "$100k including a tool allowance of $5k\nYou get $5k a year in allowances",
    "$100k including tool allowance\nThe tool allowance is $5k",
    "$100k including tool allowance\nThis allowance is $5k",
    "$100k including tool allowance\nOur benefits include a $5k tool allowance",
    "$100k including $5k car allowance\nThe $5k allowance is paid quarterly",
    "A $5k allowance applies. Salary $100k including $5k tool allowance",
  )

  :exactly(end) = read_either_way(text).pay.full_time else panic("it's one figure")
  expect end.base == 95_000 and end.package == 111_400
}

test "what isn't regular pay changes no amount, and is listed" {
  once = each("one-off", "once off", "one time", "welcome", "joining", "sign-up", "completion")
  days = each("weekend", "Saturday", "Sunday", "public holiday")
  part = each(
    each("$5k {once} bonus", "{once} bonus of 10%"),
    "50% " + each("{days} shift loading", "loading on {days}s", "shift loading for {days}s"),
    "20% " + each("discount on a vehicle", "off car", "staff discount on car"),
  )
  figure = each("$90k + super", "$45ph incl. loading")
  result = read_either_way("{figure} + {part}")
  expect result.pay.full_time == standardise(figure, usual).pay.full_time
  expect result.description.contains(part.words().first() else "")
}
