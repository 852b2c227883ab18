// Checks that a figure and its repeats are priced as one.

import ../payphrase { standardise }
import ./helpers/calls { one_pay, roles }
import ./helpers/results { job_amounts, job_package }
import ./helpers/usual_terms { usual }

test "figures with the same sums and period are one" {
  text = each(
    "Developer - $112,000 | Salary $112,000 including super",
    "Salary $112,000 | Package $112,000",
    "Salary $112,000 | The package on offer is $112k per year",
  )
  expect job_amounts(text) == "base $100,000.00 + super $12,000.00 = package $112,000.00"
  expect roles(text) == "used, repeated"
  expect one_pay(text).assumptions.has(:treatment(:superannuation, :included))
    == text.lower_ascii().contains("package")
  expect roles("Salary $800 per day | Salary $800 per week | Salary $800-900 per day")
    == "used, used, used"
}

test "that figure has what any of them states, each once" {
  (first, second, meant) = each(
    (
      "Developer - $150k + super",
      "Salary of $150k + super + 10% bonus",
      "$150k + super + 10% bonus",
    ),
    ("Developer - $120k", "Salary up to $120k + super", "up to $120k + super"),
    ("Salary $120k", "Salary from $120k pa", "from $120k pa"),
    ("Salary $80-90k incl. super", "Up to $80-90k", "up to $90k incl. super"),
    ("Salary $90k + super", "Salary $90k, 17% super", "$90k + 17% super"),
    ("Salary $90k, 10% bonus", "Package $90k", "$90k package, 10% bonus"),
    ("Base salary $90k + super", "Package $90k", "$90k + super"),
    ("Salary $90k, part-time", "Salary $90k pro rata 0.6", "$90k pro rata 0.6"),
    ("Salary $90k, 0.6 FTE", "Salary $90k, 0.6 FTE", "$90k, 0.6 FTE"),
    ("Salary $90k + $2k allowance", "Salary $90k + $2k allowance", "$90k + $2k allowance"),
    ("$90k + $2k tool allowance", "$90k + tool allowance of $2k", "$90k + $2k allowance"),
    (
      "$90k + meal allowance of $2k",
      "$90k + tool allowance of $2k",
      "$90k + $2k allowance + $2k allowance",
    ),
    ("Salary $90k + shares", "Salary $90k + shares", "$90k + shares"),
  )
  text = each("{first} | {second}", "{second} | {first}", "{first} | {second} | {first}")
  (merged, single) = (one_pay(text), standardise(meant, usual).pay)
  expect (merged.full_time, merged.part_time) == (single.full_time, single.part_time)
  expect merged.unpriced == single.unpriced
  expect Set.of(merged.assumptions) == Set.of(single.assumptions)
}

test "a repeat's bonus or ceiling reaches the amounts" {
  expect job_amounts("Developer - $150k + super | Salary of $150k + super + 10% bonus")
    == "base $150,000.00 + super $18,000.00 + bonus $15,000.00 = package $183,000.00"
  expect job_package("Developer - $120k | We offer up to $120k + super") == "up to $134,400.00"
}

test "a figure and its repeat that contradict each other have the advertisement refused" {
  expect one_pay("Salary $90,000 + super | Salary $90,000 including super") fails :contradictory(
    :superannuation
  )
  expect one_pay("Base salary $90k | Package $90k") fails :contradictory(:superannuation)
  expect one_pay("Salary $90k + 10% bonus | Salary $90k + 5% bonus") fails :contradictory(:bonus)
  expect one_pay("$90k + $2k tool allowance | $90k + $3k tool allowance") fails :contradictory(
    :allowance
  )
  expect one_pay("Salary up to $90k | Salary from $90k") fails :ceiling_and_floor
  expect one_pay(
    "Salary $90k, 0.6 FTE | Salary $90k, " + each("0.8 FTE", "4 days a week")
  ) fails :contradictory_hours
  expect one_pay(
    "Salary $90k, 0.6 FTE | Salary $90k, " + each("3 days a week", "23 hours a week")
  ) succeeds
  expect one_pay("Salary $54k pro rata | Salary $54k for 3 days a week") fails :contradictory_hours
}
