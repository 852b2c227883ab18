// Checks a figure that an earlier one rises to.

import ../jobs/job_pay
import ../payphrase { standardise }
import ../pricing/pay { PayRange }
import ./helpers/calls { one_pay, roles }
import ./helpers/choices { pick }
import ./helpers/offers { Offer, range_of, range_of_phrase }
import ./helpers/results { job_amounts, job_package, phrase_amounts }
import ./helpers/usual_terms { usual }

test "a pay rise keeps the starting pay" {
  text = "$89,600 including super, rising to $112,000 after a year"
  expect job_amounts(text)
    == "base $80,000.00 to $100,000.00 + super $9,600.00 to $12,000.00"
      + " = package $89,600.00 to $112,000.00"
  expect roles(text) == "used, used"
  expect job_package("$32 per hour increasing to $34 after probation") == "$70,819.84 to $75,246.08"
}

test "a rise from a ceiling, or from no figure, has no lower bound" {
  expect job_package("Up to $80,000 + super, rising to $90,000") == "up to $100,800.00"
  expect job_package("Salary rising to $95,000") == "up to $106,400.00"
}

test "the later figure keeps what it states, and has the rest from the earlier" {
  (start, later, meant) = each(
    ("$80k + 17% super", "$117k including super", "$117k including 17% super"),
    ("$80k + 17% super + 10% bonus", "$90k + super + 5% bonus", "$90k + 17% super + 5% bonus"),
    ("$80k + super", "$112k package", "$112k package"),
    ("Package $89,600 incl. super", "$100k base", "$100k"),
    ("$80k + $2k tool allowance", "$90k + $3k tool allowance", "$90k + $3k allowance"),
    ("$80k + $2k tool allowance", "$90k + $3k meal allowance", "$90k + $5k allowance"),
    ("$45ph incl. loading", "$95,000", "$95,000 incl. loading"),
    ("$1,500 pw + $180 super", "$90,000 pa", "$90,000 + $9,360 super"),
    ("$240 + super", "$260", "$260ph"),
    ("$54k for 3 days a week", "$57k", "$95k"),
    ("$89,600 package", "$112k", "$112k package"),
  )
  text = "Salary {start} increasing to {later}".replace("Salary Package", "Package")
  expect roles(text) == "used, used"
  (found, alone) =
    (job_pay.highest(one_pay(text).used), job_pay.highest([standardise(meant, usual).pay]))
  expect (found.base, found.package) == (alone.base, alone.package)
}

test "a sum of super doesn't grow with a rise" {
  text = "$80k + $9,600 super, rising to $90k"
  expect job_amounts(text)
    == "base $80,000.00 to $90,000.00 + super $9,600.00 = package $89,600.00 to $99,600.00"
  expect roles(text) == "used, used"
}

test "the earlier figure's parts may come from its repeat, a bracket or another rise" {
  text = each(
    "Developer - $89,600 including super | Salary $89,600 to start, rising to $112,000",
    "Salary $89,600 ($80,000 + super), rising to $112,000",
    "$89,600 including super, rising to $100,000, then increasing to $112,000",
    "$89,600 to start, rising to $112,000 | Super is included",
  )
  expect job_amounts(text) == phrase_amounts("$89,600 - $112,000 including super")
}

test "a rise that says 'up to' is still a ceiling, and has the earlier figure's parts" {
  rise = each(
    each("rising up to", "increasing to up to", "rising to a maximum of") + " $112,000",
    "rising to $112,000" + each(" max", " | Salary up to $112,000"),
  )
  expect job_package("$89,600 including super, {rise}") == "up to $112,000.00"
}

test "it's no rise without a lower figure in its sentence" {
  text = each("Salary $90k + super, rising to $80k", "Salary $80k + super. Salary rising to $90k")
  expect job_package(text) == "up to $100,800.00"
  expect job_package("$35ph + $5k bonus, rising to $10k") == "$77,459.20"
}

test "a rise is set aside with the figure that it starts from" {
  expect roles("Sunday $60ph + super, rising to $65 | Weekdays $35ph") == "penalty, penalty, used"
  expect job_amounts("$35ph, $49 Sat, rising to $37 after probation") == phrase_amounts("$35-37ph")
  expect one_pay("Pay is $300 per shift + super, rising to $350") fails :other_period
  expect one_pay("Salary $70,000 net, increasing to $80,000") fails :unsupported("net")
}

fn lowest_and_highest(low: PayRange, high: PayRange) -> PayRange {
  (:exactly(start), :exactly(end)) = (low, high) else panic("neither has a bound")
  :between(start, end)
}

test "a rise runs from the starting pay to the same offer with the later sum" (
  offer: Offer,
  style: [u8; 3],
) {
  (period, factor) = each(("", 2_000), (" per hour", 1), (" per day", 8), (" per week", 38))
  terms = period + offer.parts() + pick("| + $2k pa tool allowance| incl. a $500 pa car", style[0])
  name = pick("Salary|Package|Base salary", style[1])
  (start, end) = (offer.dollars_an_hour * factor, (offer.dollars_an_hour + 5) * factor)
  rise = pick(
    ", rising to X| increasing to X after probation| (rising to X)| and increasing to X| - rising to X",
    style[2],
  ).replace("X", "${end}")

  // Without "in the first year", the later sum could be read as the last part's.
  text = "{name} ${start}{terms} in the first year{rise}"
  expect range_of(text) == lowest_and_highest(
    range_of_phrase("{name} ${start}{terms}"),
    range_of_phrase("{name} ${end}{terms}"),
  )
}
