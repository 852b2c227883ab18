// Checks the one pay that an advertisement's used figures come to.

import ../payphrase { standardise, standardise_advertisement }
import ./helpers/calls { advertised, listed, one_pay, roles }
import ./helpers/results { job_amounts, job_package, phrase_amounts }
import ./helpers/usual_terms { usual }

test "a lone figure is described as its phrase is" {
  text = each(
    "$80-90k + super, pro rata 0.6",
    "We pay up to $45ph incl. loading + car",
    "The package for this role is $90k + tool allowance",
  )
  expect advertised(text) == standardise(text, usual).description
  expect listed("Join our team | {text} | Apply today") == [(text, "used")]
}

test "an advertisement with no figure has no pay" {
  result = standardise_advertisement(each("Competitive salary", ""), usual)
  expect result.pay is none and result.figures == [] and result.description == "No pay found."
}

test "a figure that can't be priced is set aside with its reason" {
  text = "Salary $90,000 + super | On-call pay is $300 per shift"
  expect job_package(text) == "$100,800.00" and roles(text) == "used, unreadable"
  expect standardise_advertisement(text.replace(" | ", "\n"), usual).figures[1].role
    == :unreadable(:other_period)
}

test "if that leaves none, the advertisement is refused for the first reason" {
  expect one_pay("Pay is $300 per shift" + each("", " | Salary $90-80k")) fails :other_period
  expect one_pay("Salary $90-80k | Pay is $300 per shift") fails :reversed_range
}

test "each end of the range keeps its own figure's components" {
  text = "Casual rate $55ph incl. loading | Permanent salary $90,000 + super"
  expect advertised(text)
    == "Full-time: base $90,000.00 + super $10,800.00 = package $100,800.00"
      + " to base $86,944.00 + loading $21,736.00 + super $13,041.60 = package $121,721.60 per year."
      + " Assumed: loading at 25%; super at 12%; super is on top; 38 hours in a full-time week;"
      + " 52 weeks in a year; the figure is per year. Not read: \"Casual\"; \"Permanent\"."
}

test "the range runs over the ends of every figure" {
  expect job_amounts("Salary $85k | Salary $80-90k | Salary $88-100k") == phrase_amounts("$80-100k")
}

test "equal ends give an exact pay, and a tie goes to the earlier figure" {
  equal = "$98,800 per year + super | $50 per hour + super"
  expect one_pay(equal).full_time is :exactly(_) and job_package(equal) == "$110,656.00"

  (first, second) =
    each(("$98,800 pa", "$50ph incl. loading"), ("$50ph incl. loading", "$98,800 pa"))
  expect job_amounts("{first} | {second}") == phrase_amounts(first)
  expect job_amounts("{first} | {second} | Salary up to $50k") == phrase_amounts("up to {first}")
  expect job_amounts("{first} | {second} | Salary from $150k") == phrase_amounts("from {first}")
}

test "any ceiling leaves no lower bound, and any floor no upper one" {
  (ceiling, floor) = ("Junior salary up to $80,000 + super", "Senior salary from $100,000 + super")
  expect job_package("{ceiling} | Senior salary $100,000 + super") == "up to $112,000.00"
  expect job_package("Junior salary $80,000 + super | {floor}") == "from $89,600.00"
  expect one_pay("{ceiling} | {floor}") fails :ceiling_and_floor
}

test "a figure between the ends has its assumptions, unpriced parts and unread words listed" {
  result =
    one_pay("Salary $70k + car | Salary $80k + leave loading + shares, zebra | Salary $99k + car")
  expect result.assumptions.has(:rate(:leave_loading, 17.5))
  expect result.unpriced.map(part => part.words) == ["car", "shares"] and result.unread == ["zebra"]
}

test "there's a part-time range only when one figure is used" {
  expect one_pay("Salary $80k, pro rata 0.6 | Pay is $300 per shift").part_time is not none
  expect one_pay("Salary $80k, pro rata 0.6 | Salary $90k, pro rata 0.6").part_time is none
}

test "the description lists an excess, and what every used figure left unpriced or unread" {
  expect advertised(
    "Salary $80k pa + 12% super + car | Salary $90k pa + 12% super, zebra | OTE $120k"
  )
    == "Full-time: base $80,000.00 to $90,000.00 + super $9,600.00 to $10,800.00"
      + " = package $89,600.00 to $100,800.00 per year. Unexplained: $19,200.00 of \"OTE $120k\"."
      + " On top, not priced: car. Not read: \"zebra\"."
}
