// Checks a package or a bracket that says the pay in another way.

import ../payphrase { standardise, standardise_advertisement }
import ../pricing/terms { Terms }
import ./helpers/calls { advertised, one_pay, roles, unexplained }
import ./helpers/results { job_amounts, job_package, phrase_amounts }
import ./helpers/usual_terms { usual }

test "a package is set aside if another figure remains" {
  (text, meant) = each(
    ("$112k package ($100k base + $12k super)", "restated, used"),
    ("Salary $100,000 | Total package $112,000 | This includes super", "used, restated"),
    ("Salary $100,000 | The total package for this role is $112,000", "used, restated"),
    ("Salary $100,000 (package $112,000) | This includes super", "used, restated"),
    ("Package $112k | Salary $100k | TRP $112k", "restated, used, repeated"),
  )
  expect job_amounts(text) == "base $100,000.00 + super $12,000.00 = package $112,000.00"
  expect roles(text) == meant and unexplained(text) == []
}

test "otherwise it's used, and so is a figure that's only near the word" {
  expect roles("Package $112k | OTE $140k | Sunday $63ph") == "used, used, penalty"
  expect roles("Salary $80k | " + each("Great package on offer - $90k", "$55ph all inclusive"))
    == "used, used"
}

test "a figure in brackets or after an equals sign restates one before it" {
  text = "$36ph + 25% loading = $45ph"
  expect job_amounts(text)
    == "base $71,136.00 + loading $17,784.00 + super $10,670.40 = package $99,590.40"
  expect roles(text) == "used, restated" and unexplained(text) == []
  expect unexplained("$100k + super " + each("= $112k", "($112k)", "($50ph)")) == []
}

test roles {
  "Salary $100k ($50ph, or $400 a day)"      => "used, restated, restated"
  "Developer - $100k | Salary $100k ($50ph)" => "used, repeated, restated"
  "Pay is $300 per shift ($37.50ph)"         => "unreadable, used"
  "Sunday $63ph (weekdays $35ph)"            => "penalty, used"
  "Nurse (Level 1: $80k, Level 2: $90k)"     => "used, used"
  "Salary $100k. Seniors ($120k)"            => "used, used"
}

test "a restated figure's ceiling or floor is its own" {
  text =
    "Salary $100k + super" + each(" | Package up to $140k", " ($140k OTE max)", " | OTE $140k+")
  expect job_package(text) == "$112,000.00"
  expect job_package("Salary $100k (max, $112k package)") == "up to $112,000.00"
}

test "what a restated package includes is read as a larger package's contents are" {
  figure = each("Base salary $80k", "Salary $80k + super", "$40ph base")
  contents =
    each("super", "17% super and a 10% bonus", "a $15k car", "a car", "a $2k tool allowance")
  text = each(
    "{figure} | Package $120k including {contents}",
    "{figure} | Package $120k | This includes {contents}".replace(
      "includes a car",
      "includes super and a car",
    ),
    "{figure} | Package $120k | The package includes {contents}",
    "Package $120k including {contents} | {figure}",
    "{figure} ($120k package including {contents})",
  )
  (result, meant) =
    (one_pay(text), standardise("{figure}. The package includes {contents}", usual).pay)
  expect result.full_time == meant.full_time and result.unpriced == meant.unpriced
  expect Set.of(result.assumptions) == Set.of(meant.assumptions)
}

test "they go with the figure before the package, or with one in its sentence" {
  (text, meant) = each(
    (
      "Salary $80k | Package $99k incl. 10% bonus | Salary $90k",
      "Salary $80k + 10% bonus | Salary $90k",
    ),
    (
      "Salary $80k | Package $110k incl. 10% bonus ($90k base)",
      "Salary $80k | Salary $90k + 10% bonus",
    ),
    ("Salary $80k incl. $5k car | Package $89k incl. $5k car", "Salary $80k incl. $5k car"),
    ("$50ph | Package $112k incl. $12k super", "$50ph"),
  )
  expect job_amounts(text) == job_amounts(meant)
}

test "a part that a bracket shows to be inside the figure isn't added to it again" {
  (text, meant) = each(
    (
      "$112k " + each("($100k base + $12k super)", "($100k + super)", "= $100k + super"),
      "$112k incl. super",
    ),
    ("Salary $112k " + each("($100k base)", "($56.68ph incl. super)"), "$112k incl. super"),
    ("$45ph ($36 + 25% loading + super)", "$45ph incl. loading"),
    ("Salary $100k " + each("($50ph + super)", "(juniors $70k + super)"), "$100k"),
  )
  expect job_amounts(text) == phrase_amounts(meant) and roles(text) == "used, restated"
}

test "a bracket adds up to its figure if neither is over 1% more than the other" {
  (figure, meant) = each(
    ("$113,120", "base $101,000.00 + super $12,120.00 = package $113,120.00"),
    ("$110,892", "base $99,010.71 + super $11,881.29 = package $110,892.00"),
    ("$113,121", "base $113,121.00 + super $13,574.52 = package $126,695.52"),
    ("$110,891", "base $110,891.00 + super $13,306.92 = package $124,197.92"),
  )
  text = "Salary {figure} ($100,000 + super)"
  expect job_amounts(text) == meant and roles(text) == "used, restated"
}

test "a restated figure's excess of over 1% is listed, and never added" {
  text = "Base salary $80k + super | OTE $140k"
  expect job_package(text) == "$89,600.00" and one_pay(text).unpriced == []
  expect advertised(text).contains(" per year. Unexplained: $50,400.00 of \"OTE $140k\". Assumed: ")

  range = "Package up to $140,000, including salary $100,000 - $120,000 and super"
  expect job_amounts(range)
    == "base $100,000.00 to $120,000.00 + super $12,000.00 to $14,400.00"
      + " = package $112,000.00 to $134,400.00"
  expect unexplained(range) == ["5600.00"]

  expect unexplained("Salary $100k | Package " + each("$113,120", "$90k")) == []
  expect unexplained("Salary $100k | Package $113,120.01 | OTE $120-130k")
    == ["1120.01", "18000.00"]
  expect unexplained("Salary $80k | Salary from $100k | Package $112k") == []
}

test "an excess is given on the result's basis" {
  monthly = Terms { ..usual, basis: :month }
  expect standardise_advertisement("Base salary $80k + super\nOTE $140k", monthly).description
    .starts_with(
      "Full-time: base $6,666.67 + super $800.00 = package $7,466.67 per month."
        + " Unexplained: $4,200.00 of "
    )
}

test "a restated figure leaves the pay its part-time range" {
  text = each(
    "Salary $100,000 + super, pro rata 0.6 | Total package $112,000",
    each("$112k package ($100k + super)", "$100k + super ($112k package)") + " | Pro rata 0.6",
    "Pro rata 0.6 | $112k package ($100k + super)",
  )
  expect job_package(text) == "$112,000.00"
  expect advertised(text)
    .contains("At 0.6 FTE: base $60,000.00 + super $7,200.00 = package $67,200.00")
}
