// Checks which of an advertisement's figures a sentence or a line about super's side reaches.

import ../payphrase { find_phrases, standardise }
import ./helpers/calls { one_pay, roles }
import ./helpers/choices { pick }
import ./helpers/offers { Offer, range_and_roles }
import ./helpers/results { job_amounts, job_package, phrase_amounts }
import ./helpers/usual_terms { usual }

test "a sentence that gives super's side reaches every used figure that states none" {
  expect job_amounts("Weekdays $56ph | Sunday $84ph | Super is included")
    == "base $98,800.00 + super $11,856.00 = package $110,656.00"

  var lines: List<Text> = ["Level 1: $89,600", "Level 2: $112,000", "Pay is $300 per shift"]
  lines.insert(each(0..=3), each("Super is included", "The salary is inclusive of 12% super."))
  expect job_amounts(lines.join(" | ")).starts_with("base $80,000.00 to $100,000.00 + super")
}

test "it does from a line that carries on the last figure's, and gives the others no sum" {
  sentence = each("Includes super", "Inclusive of super", "This includes $12,000 super")
  expect job_amounts("Level 1: $89,600 | $50ph | Level 2: $112,000 | {sentence}")
    == phrase_amounts("$89,600 - $112,000 incl. super")
}

test "levels take super's side from a sentence on the last line" {
  expect job_amounts("Level 1: $89,600 | Level 2: $112,000 | Super is included")
    .starts_with("base $80,000.00 to $100,000.00 + super")
}

test "'Super is included' reaches every level of an advertisement, but only one of its phrases" {
  text = "Level 1 salary: $89,600\nLevel 2 salary: $112,000\nSuper is included"
  expect job_package(text) == "$89,600.00 to $112,000.00"

  phrases = find_phrases(text, usual)
  expect phrases == ["Level 1 salary: $89,600", "Level 2 salary: $112,000; Super is included"]
  expect phrase_amounts(phrases[0]).ends_with("= package $100,352.00")
  expect phrase_amounts(phrases[1]).ends_with("= package $112,000.00")
}

test "a figure that states a side keeps it" {
  lines: List<Text> = ["Level 1: $80,000 + super", "Level 2: $112,000"]
  text = each(lines, lines.reversed()).join(" | ") + " | Super is included"
  expect job_amounts(text) == phrase_amounts("$80-100k + super") and roles(text) == "used, used"
  expect job_amounts("Level 1: $80,000 | Super is on top | Level 2: $112,000 | Super is included")
    == phrase_amounts("$80-100k + super")
}

test "unless it's the only one that's used, or two such sentences disagree" {
  text = each(
    "Salary $90k + super | Super is included",
    "Sunday $63ph | Salary $90k + super | Super is included",
    "Level 1: $70k | Level 2: $80k | Super is on top | Level 3: $112k | Super is included",
  )
  expect one_pay(text) fails :contradictory(:superannuation)
}

test "it reaches none if it follows a restated figure" {
  text = "Package $112k | Salary $80k | Salary $100k | " + each("OTE $140k", "Package $112k")
  expect job_amounts("{text} | Super is included") == phrase_amounts("$80-100k + super")
}

test "a sentence that gives no side for super reaches one figure" {
  sentence = each("Our benefits include 17% super", "Loading is included", "No super")
  expect one_pay("Salary $80k | Salary $100k | {sentence}").used[0]
    == standardise("Salary $80k", usual).pay
}

test "a line about super reaches every level" {
  levels = "Level 1: $89,600 | Level 2: $112,000"
  expect job_amounts("{levels} | " + each("Including super", "(super included)"))
    .starts_with("base $80,000.00 to $100,000.00 + super")
  expect job_amounts(
    "Level B: $118,000 - $139,000 | Level C: $144,000 - $166,000 | Plus 17% superannuation"
  ).ends_with("+ super $20,060.00 to $28,220.00 = package $138,060.00 to $194,220.00")
}

test "words on a figure's own line stay that figure's" {
  expect job_package(
    "Level 1: $89,600 | Level 2: $112,000" + each(" including super", ". Including super")
  ) == "$100,352.00 to $112,000.00"
}

test "such a line may stand among others, and have a few words that describe super" {
  (lines, meant) = each(
    (
      each("Including super | Plus car", "Plus car | including super", "super included"),
      "incl. super",
    ),
    (
      each("Plus generous 17% super", "Plus 17% employer superannuation contribution"),
      "+ 17% super",
    ),
    (each("Plus super (17%)", "(plus at least 17% super)"), "+ 17% super"),
  )
  expect job_amounts("Level 1: $89,600 | Level 2: $112,000 | {lines}")
    == phrase_amounts("$89,600 - $112,000 {meant}")
}

test "a figure that states the other side keeps it" {
  expect job_amounts("Level 1: $89,600 | Level 2: $100,000 + super | Including super")
    == phrase_amounts("$80-100k + super")
  expect one_pay("Salary $100,000 + super | Including super") fails :contradictory(:superannuation)
}

test "a line that says more, or carries on the line above, reaches no other figure" {
  ending = each(
    " | " + each("Including super and a car", "Including $12,000 super"),
    each(" + benefits", " | plus paid parental leave", " base, and a great package")
      + " | Including 17% super",
    " including | super",
  )
  expect one_pay("Salary $89,600 | Salary $112,000{ending}").used[0]
    == standardise("Salary $89,600", usual).pay
}

test "a figure that's only found by such a line is still found" {
  expect job_amounts("Developer $90k | Plus 17% super") == phrase_amounts("$90k + 17% super")
}

test "a line that only contradicts a side with no part is refused, as its phrase is" {
  figure = each("$90k + up to on top", "$90k super built in up to on top")
  expect one_pay("{figure} | Super is included") fails :contradictory(:superannuation)
}

data Level { offer: Offer, name: u8, joint: u8 }

test "a line with only super's side does what the same sentence does, wherever it stands" (
  levels: List<Level>,
  place: u8,
  style: [u8; 2],
) {
  rate = pick("|17% ", style[0])
  (line, sentence) = each(
    (
      "Including RATEsuper|including RATEsuper|(RATEsuper included)|(incl. RATEsuper)",
      "is included",
    ),
    ("Plus RATEsuper|+ RATEsuperannuation|Excluding RATEsuper|(RATEsuper on top)", "is on top"),
  )

  var before = "", after = ""
  count = min(levels.size, 4)
  for at, level in levels.first_items(count) {
    name = pick("Level 1:|Salary|Salary|Sunday rate|Total package", level.name)
    words = "{name} {level.offer.sum()}{level.offer.parts()}"
    if at <= place % 4 {
      before += if at == 0 { words } else { pick("\n|\n|, ", level.joint) + words }
    } else {
      after += "\n{words}"
    }
  }

  expect range_and_roles("{before}\n{pick(line, style[1]).replace("RATE", rate)}{after}")
    == range_and_roles("{before}\nOur {rate}super {sentence}{after}")
}
