// Checks that a part that's mentioned twice is counted once.

import ../payphrase { standardise }
import ./helpers/calls { read_either_way }
import ./helpers/results { only_end, phrase_amounts }
import ./helpers/usual_terms { usual }

test "an included allowance isn't added again when only one mention has its period" {
  expect phrase_amounts("$90k incl. $100 meal allowance per shift. The meal allowance is $100")
    == "base $90,000.00 + super $10,800.00 = package $100,800.00"
  expect phrase_amounts("$90k incl. a travel allowance. The monthly allowance is $1,000")
    == "base $78,000.00 + allowance $12,000.00 + super $9,360.00 = package $99,360.00"
}

test "an included allowance isn't added again when it's quoted for another period" {
  expect phrase_amounts("$90k incl. $5,200 tool allowance. The tool allowance is $100 per week")
    == "base $84,800.00 + allowance $5,200.00 + super $10,176.00 = package $100,176.00"
}

test "an included allowance isn't counted again when it's mentioned again" {
  text = each(
    "$100k including $5k tool allowance. The $5k tool allowance is paid quarterly.",
    "$100k including $5k tool allowance\nThe $5,000 pa Tool Allowance is included",
    "$100k including $5k tool allowance\nA $5k allowance applies",
    "$100k including $5k allowance\nA $5k tool allowance applies",
    "$100k including a tool allowance of $5k\nYou get $5k a year in allowances",
    "$100k including tool allowance\nThe tool allowance is $5k",
    "$100k including tool allowance\nThis allowance is $5k",
    "$100k including tool allowance\nOur benefits include a $5k tool allowance",
    "$100k including $5k car allowance\nThe $5k allowance is paid quarterly",
    "A $5k allowance applies. Salary $100k including $5k tool allowance",
  )

  :exactly(end) = read_either_way(text).pay.full_time else panic("it's one figure")
  expect end.base == 95_000 and end.package == 111_400
}

test "one part that's quoted for two periods is counted once" {
  quotes = ["$15,600", "$15,600 pa", "$1,300 a month", "$600 a fortnight", "$300 pw", "$60 a day"]
  name = each("tool allowance", "car allowance", "bonus")
  first = "$90k {each("incl.", "+")} {quotes[each(0..6)]} {name}"
  expect read_either_way("Salary {first}. The {name} is {quotes[each(0..6)]}").pay.full_time
    == standardise(first, usual).pay.full_time
}

test "a sum that comes to something else in a year is another allowance" {
  second = each("$50 per week", "$1,000 a month", "$5,000", "$5,000 pa")
  pay = read_either_way("Salary $90k incl. $5,200 tool allowance. A tool allowance of {second}").pay
  expect only_end(pay).components.count(part => part.kind is :allowance) == 2
}
