// Puts a sentence about all the salaries among several figures, and checks each against what was
// meant for it.

import ../payphrase { find_phrases, standardise }
import ./helpers/results { phrase_amounts, summary }
import ./helpers/usual_terms { usual }

fn summary_of(phrase: Str) -> Text { summary(standardise(phrase, usual).pay) }

fn summaries(lines: [Text]) -> List<Text> { find_phrases(lines.join("\n"), usual).map(summary_of) }

const figures: List<Text> = ["Level 1 salary: $89,600", "Package up to $112k", "Casuals $55ph"]

fn anywhere_among(lines: [Text], sentence: Str) -> List<Text> {
  var all = lines.list()
  all.insert(each(0..=lines.size), sentence)
  all
}

test "a side for all the salaries reaches every figure, wherever it stands" {
  names = each(
    "all salaries",
    "both rates",
    "these figures",
    "all of the advertised pay rates",
    "all salary ranges",
  )
  (wording, lead) = each(
    (
      each("NAMES include PART", "NAMES are inclusive of PART.", "PART is included in NAMES"),
      "incl.",
    ),
    (each("NAMES are plus PART", "NAMES exclude PART", "NAMES do not include PART"), "+"),
    ("PART is paid on top of NAMES.", "+"),
  )
  part = each("super", "17% super", "loading", "$5 per hour shift loading")
  words = wording.replace("NAMES", names).replace("PART", part)
  sentence = words[..1].upper_ascii() + words[1..]
  expect summaries(anywhere_among(figures, sentence))
    == figures.map(figure => summary_of("{figure} {lead} {part}"))
}

test "it does so from a heading, a bracket or a clause beside one of them" {
  lines: List<Text> = each(
    ["All salaries include super:", "Level 1 salary: $89,600", "Level 2 salary: $112,000"],
    ["Level 1 salary: $89,600", "Level 2 salary: $112,000", "(All salaries include super)"],
    ["Level 1 salary: $89,600 (both salaries include super)", "Level 2 salary: $112,000"],
    ["Level 1 salary: $89,600", "Level 2 salary: $112,000, all salaries include super"],
  )
  expect summaries(lines) == ["$89,600 incl. super", "$112,000 incl. super"].map(summary_of)
}

test "a figure keeps its own side, and takes the rest of the sentence" {
  (own, sentence, meant) = each(
    (" + super", "include super", "+ super"),
    ("\nSuper is on top.", "include super", "+ super"),
    (" incl. super", "are plus super", "incl. super"),
    (", no super", "include super", "+ 0% super"),
    (" + super", "include 17% super", "+ 17% super"),
    (" incl. super", "include 17% super", "incl. 17% super"),
    (" incl. 15% super", "include 17% super", "incl. 15% super"),
    (" + super", "include loading and super", "incl. loading + super"),
    (" + loading", "include loading plus 17% super", "+ loading + 17% super"),
  )
  lines: List<Text> = ["Weekdays $35ph{own}", "Saturday $45ph"]
  expect summaries(anywhere_among(lines, "All rates {sentence}."))
    == [summary_of("$35ph {meant}"), summary_of("$45ph. All rates {sentence}")]
}

test "what all the packages include doesn't cut a base salary" {
  lines: List<Text> = ["Base salary $80k + 15% super", "Senior package $127k"]
  expect summaries(anywhere_among(lines, "All packages include 17% super and a 10% bonus."))
    == ["$80k + 15% super; 10% bonus", "$127k incl. 17% super and 10% bonus"].map(summary_of)
}

test "an extra that all the salaries include isn't added to any of them again" {
  lines: List<Text> = [
    "Salary $90k",
    "The car is worth $15k.",
    "Salary $70k",
    "The car is worth $9k.",
  ]
  expect summaries(anywhere_among(lines, "All salaries include a car."))
    == ["$90k incl. $15k car", "$70k incl. $9k car"].map(summary_of)
}

test "a figure that two such sentences disagree about is refused" {
  text = "Salary $90k\nThese salaries include super.\nSalary $70k\nThese salaries exclude super."
  expect standardise(find_phrases(text, usual)[each(0, 1)], usual) fails :contradictory(_)
}

test "any other sentence leaves an earlier figure alone" {
  sentence = each(
    "The rate includes loading",
    "Loading is included for all staff",
    "All casual rates include loading",
    "These include loading",
    "This includes both salary and loading",
    "Both salary and loading are included",
    "This includes loading, and all rates are negotiable",
    "All duties include loading",
    "All rates attract a 25% loading",
  )
  expect summaries(["Permanent salary $90,000", "Casual rate $55ph", sentence])[0]
    == summary_of("$90,000")
}

fn amounts_of_each(lines: [Str]) -> List<Text> {
  find_phrases(lines.join("\n"), usual).map(phrase_amounts)
}

test "what all the salaries include is inside each of them" {
  (first, second) = ("Level 1 salary: $89,600", "Level 2 salary: $112,000")
  sentence = "All salaries include super"
  expect amounts_of_each(each([first, second, sentence], [sentence, first, second])) == [
    "base $80,000.00 + super $9,600.00 = package $89,600.00",
    "base $100,000.00 + super $12,000.00 = package $112,000.00",
  ]
  expect amounts_of_each(["{first} + super", second, sentence]) == [
    "base $89,600.00 + super $10,752.00 = package $100,352.00",
    "base $100,000.00 + super $12,000.00 = package $112,000.00",
  ]
  expect amounts_of_each(["Weekdays $35ph", "Saturday $45ph", "All rates include loading"])[0]
    == "base $55,328.00 + loading $13,832.00 + super $8,299.20 = package $77,459.20"
}

test "what 'this' includes is inside one figure" {
  lines = ["Permanent salary $90,000", "Casual rate $55ph", "This includes loading"]
  expect amounts_of_each(lines)[0] == "base $90,000.00 + super $10,800.00 = package $100,800.00"
}
