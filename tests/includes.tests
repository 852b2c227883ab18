// Checks a sentence with no figure that says that something includes a part, or leaves it out.

import ../payphrase { standardise }
import ../pricing/terms { Terms }
import ./helpers/calls { described, only_phrase, read_either_way }
import ./helpers/choices { any_way_to_include }
import ./helpers/results { phrase_amounts, summary }
import ./helpers/usual_terms { usual }

test "benefits that include super give its rate, and not its side" {
  benefits = "Our benefits include 17% superannuation."
  phrase = only_phrase("Salary $70,000\n{benefits}")
  expect phrase_amounts(phrase) == "base $70,000.00 + super $11,900.00 = package $81,900.00"
  expect standardise(phrase, usual).pay.assumptions.has(:treatment(:superannuation, :added))
  expect phrase_amounts(only_phrase("$70,000 incl. super\n{benefits}"))
    == "base $59,829.06 + super $10,170.94 = package $70,000.00"
}

test "duties that include super have no effect on the pay" {
  duties = "Duties include processing superannuation, payroll tax and leave loading."
  expect described(only_phrase("$85,000\n{duties}"))
    == "Full-time: base $85,000.00 + super $10,200.00 = package $95,200.00 per year."
      + " Assumed: the figure is per year; super at 12%; super is on top."
}

test "leave that includes super doesn't contradict the pay" {
  first_line = "$120,000 - $130,000 + super"
  phrase = only_phrase("{first_line}\nPaid parental leave including super")
  expect described(phrase) == described(first_line)
  expect phrase_amounts(phrase)
    == "base $120,000.00 to $130,000.00 + super $14,400.00 to $15,600.00"
      + " = package $134,400.00 to $145,600.00"
}

test "a later sentence can still put super inside the figure" {
  sentence = each(
    "Please note that the amount shown is inclusive of super.",
    "Super is included.",
    "This includes super.",
  )
  expect phrase_amounts(only_phrase("Salary $112,000\n{sentence}"))
    == "base $100,000.00 + super $12,000.00 = package $112,000.00"
}

// Each of these first lines settles super's side in a different way, or ends in a different way.
fn first_line() -> Text {
  each(
    "Salary $85,000",
    "$80-90k + super",
    "$85,000 incl. super",
    "$85,000 package",
    "$85,000 (base + super)",
    "$85,000 package + car, super",
    "$85k max",
  )
}

test "what the pay includes is inside the figure, whatever the pay is called" {
  subject = each(
    "This",
    "The salary",
    "Our hourly rate",
    "Your total remuneration package",
    "The advertised figure",
    "The amount shown above",
    "The salary for these duties",
    "As well as generous leave, the salary",
  )
  expect read_either_way("$112,000\n{any_way_to_include(subject, "super")}").pay.full_time
    == standardise("$112,000 incl. super", usual).pay.full_time
}

test "what the benefits include is priced at its rate, on the side that the rest gives it" {
  line = first_line()
  subject = each("Our benefits", "Perks", "The benefits package", "Great staff benefits")
  parts = each("17% super", "free parking plus 17% super", "extra leave as well as 17% super")
  pay = read_either_way("{line}\n{any_way_to_include(subject, parts)}").pay

  alone = standardise(line, Terms { ..usual, super_rate: 17 }).pay
  expect pay.full_time == alone.full_time
  expect pay.assumptions.filter(each => each is :treatment(:superannuation, _))
    == alone.assumptions.filter(each => each is :treatment(:superannuation, _))
}

test "what anything else includes has no effect on the pay" {
  line = first_line()
  subject = each(
    "Duties",
    "This role",
    "Paid parental leave",
    "Parental leave at full pay",
    "The weekly pay run",
    "Processing wages",
    "Our software",
  )
  parts = each("super", "17% super", "payroll tax, super and leave loading")
  pay = read_either_way("{line}\n{any_way_to_include(subject, parts)}").pay

  alone = standardise(line, usual).pay
  expect pay.full_time == alone.full_time
  expect pay.assumptions == alone.assumptions and pay.unpriced == alone.unpriced
}

test "a role that doesn't include a loading isn't given one" {
  expect phrase_amounts(only_phrase("Salary $90,000 + super\nThis role doesn't include loading"))
    == "base $90,000.00 + super $10,800.00 = package $100,800.00"
}

test "a rate that doesn't include a loading has it on top" {
  expect phrase_amounts("$45ph. This rate doesn't include loading")
    == "base $88,920.00 + loading $22,230.00 + super $13,338.00 = package $124,488.00"
}

fn excludes() -> Text {
  each("doesn't include", "does not include", "won't include", "excludes")
}

test "what anything but the pay leaves out has no effect on the pay" {
  line = first_line()
  subject = each(
    "This role",
    "The position, which is permanent,",
    "Paid parental leave",
    "Our benefits package",
    "The weekly pay run",
    "This role includes travel but",
  )
  parts = each("loading", "17% super", "a 10% bonus, a $15k car allowance or leave loading")
  pay = read_either_way("{line}\n{subject} {excludes()} {parts}").pay

  alone = standardise(line, usual).pay
  expect pay.full_time == alone.full_time
  expect pay.assumptions == alone.assumptions and pay.unpriced == alone.unpriced
}

test "what the pay leaves out is on top of it" {
  line = each("$45ph", "$45ph base", "$45ph package")
  subject = each(
    "This",
    "Note:",
    "Great team\n",
    "The hourly rate",
    "The package",
    "The OTE",
    "The rate, under the award,",
    "This is negotiable but",
    "This role is casual, and the rate",
    "The rate includes tea and parental leave but",
  )
  verb = excludes()
  starts_line = subject.ends_with("\n")
  said = if starts_line { verb[..1].upper_ascii() + verb[1..] } else { " {verb}" }
  expect summary(read_either_way("{line}\n{subject}{said} loading").pay)
    == summary(standardise("{line} + loading", usual).pay)
}

test "the rest of a sentence about what's left out still counts" {
  (rest, meant) = each(
    (", but 17% super is paid on top", "+ 17% super"),
    (" and super is included", "incl. super"),
    (", plus 17% super", "+ 17% super"),
    (", and the salary excludes 17% super", "+ 17% super"),
    (", but the salary includes super", "incl. super"),
  )
  found = read_either_way("Salary $112,000\nThis role {excludes()} loading{rest}")
  expect summary(found.pay) == summary(standardise("$112,000 {meant}", usual).pay)
}

test "a sum of super in a later sentence isn't a second figure" {
  expect phrase_amounts(only_phrase("Salary $112,000.\nThis includes super ($12,000)."))
    == "base $100,000.00 + super $12,000.00 = package $112,000.00"
  expect phrase_amounts(only_phrase("Salary $90,000\n$900 super per month"))
    == "base $90,000.00 + super $10,800.00 = package $100,800.00"
}

test "a part's sum in a later sentence means the same in an advertisement as in a phrase" {
  sentence = each(
    "PART",
    "- PART",
    "This includes PART.",
    "Includes PART",
    "The salary is inclusive of PART",
    "This excludes PART",
  )
  part = each("NAME (SUM)", "NAME: SUM", "NAME SUM", "NAME of SUM", "SUM NAME")
    .replace("NAME", each("super", "leave loading", "car allowance"))
    .replace("SUM", each("$12,000", "$900 per month"))
  text = "Salary $112,000.\n{sentence.replace("PART", part)}"
  expect summary(standardise(only_phrase(text), usual).pay) == summary(standardise(text, usual).pay)
}
