// Checks what the package includes, where that's something larger than the figure.

import ../payphrase { standardise }
import ./helpers/calls { only_phrase, read_either_way }
import ./helpers/choices { any_way_to_include }
import ./helpers/results { phrase_amounts }
import ./helpers/usual_terms { usual }

test "what a package includes doesn't cut a base salary" {
  phrase = only_phrase(
    "$80,000 base + super\nAttractive salary package including $20,000 car allowance and 10% bonus"
  )
  expect phrase_amounts(phrase)
    == "base $80,000.00 + super $9,600.00 + car $20,000.00 + bonus $8,000.00 = package $117,600.00"
  expect standardise(phrase, usual).pay.assumptions.filter(each => each is :treatment(_, _))
    == [:treatment(:car, :added), :treatment(:bonus, :added)]
}

test "the package is larger than a figure that's called base, or has super on top" {
  phrase = each(
    only_phrase("Base salary $80,000\nThe package includes super and a 10% bonus."),
    "$80k base + super, package includes 10% bonus",
    only_phrase("$80,000 + super\nThe package includes a 10% bonus."),
  )
  expect phrase_amounts(phrase)
    == "base $80,000.00 + super $9,600.00 + bonus $8,000.00 = package $97,600.00"
}

test "the package is the figure otherwise, and 'this' always is" {
  expect phrase_amounts(only_phrase("Salary $112,000\nThe package includes super."))
    == "base $100,000.00 + super $12,000.00 = package $112,000.00"

  phrase = each(
    only_phrase("$110,000 package + super\nThe package includes a 10% bonus."),
    only_phrase("$110,000 + super\nThis includes a 10% bonus."),
  )
  expect phrase_amounts(phrase)
    == "base $100,000.00 + bonus $10,000.00 + super $12,000.00 = package $122,000.00"
}

test "what a larger package includes is read as what the benefits include is" {
  line = each(
    "Base salary $80,000",
    "The base salary for this role is $80,000",
    "Up to $80k (base)",
    "$80-90k + super",
    "$80k base incl. super",
    "$80k\nSuper is paid on top",
  )
  subject = each("The package", "An attractive salary package", "Your total annual remuneration")
  parts = each("super and a 10% bonus", "$20k car allowance plus 17% super", "a company car")
  later = any_way_to_include("SUBJECT", parts)

  is_advertisement = each(false, true)
  [pay, expected] = [subject, "Our benefits"].map(name => {
    text = "{line}\n{later.replace("SUBJECT", name)}"
    if is_advertisement {
      standardise(only_phrase(text), usual).pay
    } else {
      standardise(text, usual).pay
    }
  }) else panic("there are two")

  expect pay.full_time == expected.full_time
  expect pay.assumptions == expected.assumptions and pay.unpriced == expected.unpriced
}

test "a larger package takes nothing out of base pay in the figure's own sentence" {
  text = each(
    "FIGURE, PACKAGE includes PARTS",
    "FIGURE - the PACKAGE also includes PARTS",
    "FIGURE (PACKAGE incl. PARTS)",
    "FIGURE with an attractive PACKAGE including PARTS",
    "FIGURE + benefits PACKAGE, including PARTS",
    "FIGURE, PACKAGE\nincludes PARTS",
    "FIGURE, PACKAGE with PARTS included",
    "FIGURE, PARTS included in the PACKAGE",
    "The PACKAGE includes PARTS and FIGURE",
    "Great PACKAGE including PARTS, and FIGURE",
  )
    .replace("FIGURE", each("$80k base", "$80k + super", "a base salary of $80k plus super"))
    .replace("PACKAGE", each("package", "salary package", "total remuneration"))
    .replace("PARTS", each("10% bonus", "super and 10% bonus", "gym plus 10% bonus"))

  pay = read_either_way(text).pay
  :exactly(end) = pay.full_time else panic("it's one figure")
  expect end.base == 80_000 and end.package == 97_600
  expect pay.assumptions.has(:treatment(:bonus, :added))
}

test "what the figure includes isn't added again because a package is near" {
  text = each(
    "$110k package + super\nThe package includes PART",
    "$110k OTE + super\nThe package includes PART",
    "Total remuneration of $110k + super\nThe package includes PART",
    "The package for this role is $110k + super\nThe package includes PART",
    "The package, including PART, is $110k + super",
    "Total package including base salary and PART is $110k + super",
    "Package (base + PART): $110k + super",
    "Package including PART:\nAUD 110k + super",
    "$110k base salary package including PART",
    "$110k\nThe package includes PART plus super",
    "$110k, 12% super\nThe package includes PART",
    "$110k, no super\nThe package includes PART",
    "$110k base incl. PART\nThe package includes PART",
    "Salary package: $110k base incl. PART",
    "$110k base (package includes gym) incl. PART",
    "$110k base, the salary in this package includes PART",
    "$110k base\nThe package includes a salary inclusive of PART",
    "$110k base\nThe base package includes PART",
    "$110k base\nGreat package. This includes PART",
    "$110k + super\nThe salary includes PART",
    "$110k + super\nThe total rate includes PART",
  ).replace("PART", each("10% bonus", "$10k car allowance"))

  :exactly(end) = read_either_way(text).pay.full_time else panic("it's one figure")
  expect end.base == 100_000
}

test "the OTE and the remuneration are larger than a base salary, as the package is" {
  expect phrase_amounts(
    only_phrase("Base salary $90,000 + super\nThe OTE includes $30,000 commission")
  ) == "base $90,000.00 + super $10,800.00 + commission $30,000.00 = package $130,800.00"

  phrase = only_phrase("Base salary $80,000\nThe remuneration includes super and a 10% bonus")
  expect phrase_amounts(phrase)
    == "base $80,000.00 + super $9,600.00 + bonus $8,000.00 = package $97,600.00"
  expect standardise(phrase, usual).pay.assumptions.filter(each => each is :treatment(_, _))
    == [:treatment(:superannuation, :added), :treatment(:bonus, :added)]
}

test "the total is the figure if the package would be" {
  expect phrase_amounts(only_phrase("Salary $112,000\nThe total includes super"))
    == "base $100,000.00 + super $12,000.00 = package $112,000.00"
}

test "the OTE, the total and the remuneration include what the package would" {
  line = each(
    "Base salary $80,000",
    "Up to $80k + super",
    "Salary $112,000",
    "$110k package + super",
    "$110k OTE + super",
  )

  // A package that has super on top would be refused if it included super too.
  bonus = if line.starts_with("$110k") { "a 10% bonus" } else { "super and a 10% bonus" }
  parts = each(bonus, "$30,000 commission", "a company car")
  text = each(
    "{line}\n{any_way_to_include("The NAME", parts)}",
    "{line}\nThe NAME includes a car ($9,000)",
    "{line}, NAME includes {parts}",
    "{line}, great NAME (incl. {parts})",
  )

  is_advertisement = each(false, true)
  [pay, expected] = [each("OTE", "total", "remuneration"), "package"].map(name => {
    named = text.replace("NAME", name)
    if is_advertisement {
      standardise(only_phrase(named), usual).pay
    } else {
      standardise(named, usual).pay
    }
  }) else panic("there are two")

  expect pay.full_time == expected.full_time
  expect pay.assumptions.filter(each => each is :treatment(_, _))
    == expected.assumptions.filter(each => each is :treatment(_, _))
  expect pay.unpriced == expected.unpriced
}

test "a figure that's itself called by one of those names holds what that includes" {
  text = each(
    "NAME: $110k + super\nThe NAME includes PART",
    "The NAME for this role is $110k + super\nThe NAME includes PART",
    "The NAME, including PART, is $110k + super",
    "NAME (base + PART): $110k + super",
    "$110k NAME + super\nPART is included in the NAME",
  )
    .replace("NAME", each("OTE", "total", "remuneration"))
    .replace("PART", each("10% bonus", "$10k car allowance"))

  :exactly(end) = read_either_way(text).pay.full_time else panic("it's one figure")
  expect end.base == 100_000
}
