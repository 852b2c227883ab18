// Checks the cap on super that's assumed.

import ../payphrase { Advertised, standardise, standardise_advertisement }
import ../phrase { Period }
import ../pricing/terms { Terms }
import ./helpers/calls { advertised, described }
import ./helpers/choices { pick }
import ./helpers/usual_terms { capped, usual }

const cap_words = "super capped at $30,000.00 a year"

// Returns a description's ranges, and ", capped" for each time that it lists the cap.
fn in_short(description: Str) -> Text {
  ranges = description.cut_text(". Assumed: ").0.trim_prefix("Full-time: ").replace(" per year", "")
  ranges + ", capped".repeat(description.count(cap_words))
}

fn capped_phrase(text: Str, basis: Period = :year) -> Text {
  in_short(described(text, Terms { ..capped, basis }))
}

fn capped_package(text: Str) -> Text { capped_phrase(text).cut_text("= package ").1 else "" }

fn is_unchanged(text: Str) -> Bool { standardise(text, capped) == standardise(text, usual) }

test "super with no number is capped, and the cap is listed with the rate" {
  text = each("$350,000 + super", "Salary $350,000")
  expect capped_phrase(text) == "base $350,000.00 + super $30,000.00 = package $380,000.00, capped"
  expect standardise(text, capped).pay.assumptions.has(:rate(:superannuation, 12))
  expect standardise(text, capped).pay.assumptions.has(:super_cap(30_000))
  expect in_short(standardise(text, usual).description)
    == "base $350,000.00 + super $42,000.00 = package $392,000.00"
}

test "super that just equals the cap hasn't been lowered" {
  expect capped_phrase("$250,000 + super")
    == "base $250,000.00 + super $30,000.00 = package $280,000.00"
  expect capped_phrase("$250,001 + super")
    == "base $250,001.00 + super $30,000.00 = package $280,001.00, capped"
  expect is_unchanged(each("$250,000 + super", "$280,000 incl. super", "$90k + super"))
}

test "each end of a range is capped separately, and the cap is listed once" {
  expect capped_phrase("$200-300k + super")
    == "base $200,000.00 to $300,000.00 + super $24,000.00 to $30,000.00"
      + " = package $224,000.00 to $330,000.00, capped"
  expect capped_package("$300-400k + super") == "$330,000.00 to $430,000.00, capped"
  expect capped_package("Up to $400k + super") == "up to $430,000.00, capped"
  expect capped_package("From $400k + super") == "from $430,000.00, capped"
}

test "super with any number of its own isn't capped" {
  expect capped_package("$350,000 + {each("12%", "$42,000", "up to 17%")} super") == "$392,000.00"
  expect capped_package("$350,000 + at least 15% super") == "$402,500.00"

  number = each("12%", "$42,000", "up to 17%", "at least 10%", "14-17%", "up to $42,000", "$35-45k")
  expect is_unchanged("$350,000 {each("+", "incl.")} {number} super")
}

test "a rate's super is capped, with that on its loading" {
  expect capped_phrase("$1,500 per day + super")
    == "base $390,000.00 + super $30,000.00 = package $420,000.00, capped"
  expect capped_phrase("$120ph + loading + super")
    == "base $237,120.00 + loading $59,280.00 + super $30,000.00 = package $326,400.00, capped"
}

test "what included super gives up goes to base pay and its percentages" {
  expect capped_phrase(each("$392,000 incl. super", "$392,000 package"))
    == "base $362,000.00 + super $30,000.00 = package $392,000.00, capped"
  expect capped_phrase("$405,000 incl. loading and super")
    == "base $300,000.00 + loading $75,000.00 + super $30,000.00 = package $405,000.00, capped"
  expect capped_phrase("$430,000 incl. super + 10% bonus")
    == "base $400,000.00 + super $30,000.00 + bonus $40,000.00 = package $470,000.00, capped"
}

test "a part-time job has the whole cap" {
  full_time = "base $400,000.00 + super $30,000.00 = package $430,000.00."
  expect capped_phrase("$400k + super, pro rata 0.5")
    == "{full_time} At 0.5 FTE: base $200,000.00 + super $24,000.00 = package $224,000.00, capped"
  expect capped_phrase("$400k + super, pro rata 0.8")
    == "{full_time} At 0.8 FTE: base $320,000.00 + super $30,000.00 = package $350,000.00, capped"
}

test "on a daily basis, that's spread over the job's own days" {
  expect capped_phrase("$1,500 per day + super, 4 days a week", :day)
    == "base $1,500.00 + super $115.38 = package $1,615.38 per day."
      + " At 0.8 FTE: base $1,500.00 + super $144.23 = package $1,644.23 per day, capped"
}

test "on another basis the cap is converted, and is listed by its yearly amount" {
  expect described("$360,000 + super", Terms { ..capped, basis: :month })
    == "Full-time: base $30,000.00 + super $2,500.00 = package $32,500.00 per month."
      + " Assumed: the figure is per year; super at 12%; {cap_words}."
}

test "the hours and weeks that converted the cap are listed only if it lowers something" {
  expect described("$200ph + super", Terms { ..capped, basis: :hour })
    == "Full-time: base $200.00 + super $15.18 = package $215.18 per hour."
      + " Assumed: super at 12%; 38 hours in a full-time week; 52 weeks in a year; {cap_words}."
  expect described("$100ph + super", Terms { ..capped, basis: :hour })
    .ends_with("Assumed: super at 12%.")
}

test "a cap that's larger than any amount refuses nothing" {
  terms = Terms { ..usual, weeks_per_year: 0.01, basis: each(Period.all) }
  expect standardise("$45ph", Terms { ..terms, super_cap: 90_000_000_000_000_000 })
    == standardise("$45ph", terms)
}

fn capped_job(lines: Str) -> Text { in_short(advertised(lines, capped)) }

test "an advertisement's levels are capped separately, and the cap is listed once" {
  expect capped_job("Level 1: $240,000 | Level 2: $320,000 | Plus super")
    .ends_with("package $268,800.00 to $350,000.00, capped")
  expect capped_job("Level 1: $300,000 | Level 2: $320,000 | Plus super")
    .ends_with("package $330,000.00 to $350,000.00, capped")
}

test "its pay is chosen from the capped packages" {
  expect capped_job("Manager: $300,000 + 12% super | Director: $304,000 + super")
    == "base $304,000.00 to $300,000.00 + super $30,000.00 to $36,000.00"
      + " = package $334,000.00 to $336,000.00, capped"
  expect capped_job("Sunday rate $150ph + 12% super | Saturday rate $151ph + super")
    == "base $298,376.00 + super $30,000.00 = package $328,376.00, capped"
}

test "the cap is listed for a figure between the ends" {
  expect capped_job("Level 1: $200,000 | Level 2: $300,000 | Level 3: $400,000 + 12% super")
    .ends_with("package $224,000.00 to $448,000.00, capped")
}

test "a number for super lifts the cap from any sentence that reaches the figure" {
  text = each(
    "Salary $350,000 | Plus 12% super",
    "Salary $350,000 + super | Our benefits include 12% super",
    "Director - $350,000 | Salary $350,000 + 12% super",
    "Salary $350,000 + super | All salaries exclude 12% super",
    "Salary $300,000 + 12% super, rising to $350,000",
  )
  expect advertised(text, capped) == advertised(text, usual)
}

test "a bracket shows that super is inside, whether it adds up with the cap or without" {
  bracket = "({each("", "base ")}$350k + super)"
  expect capped_job("$380k {bracket}")
    == "base $350,000.00 + super $30,000.00 = package $380,000.00, capped"
  expect capped_job("$392k {bracket}")
    == "base $350,000.00 + super $42,000.00 = package $392,000.00"
}

test "a bracket that adds up only without the cap has its figure priced as it is with none" {
  figure = each("$392k", "$392,000", "$395k", "Up to $392k", "$392k incl. super", "$392k package")
  bracket =
    each(" ($350k + super)", " ($350,000 base + super)", " (base $350k)", " = $350k + super")
  rest = each("", ", 0.8 FTE", " | Plus a 10% bonus", " | Senior: $420k + 12% super")
  terms = Terms { ..capped, basis: each(Period.all) }
  text = "Salary {figure}{bracket}{rest}"
  expect advertised(text, terms) == advertised(text, Terms { ..terms, super_cap: none })
  expect advertised(text, capped).contains("super at 12%")
}

test "a rise from that figure has its super, and another figure is still capped" {
  expect capped_job("$392k ($350k + super), rising to $448k")
    .starts_with("base $350,000.00 to $400,000.00")
  expect capped_job("Level 1: $392k ($350k + super) | Level 2: $400k + super")
    .ends_with("super $42,000.00 to $30,000.00 = package $392,000.00 to $430,000.00, capped")
}

test "the cap holds if the bracket adds up both ways or neither, or super is on top of the figure" {
  text = each(
    "$285,600 ($255k + super)",
    "$400k ($350k base + super)",
    "$392k ($350k)",
    "$392k + super ($350k + super)",
    "$392k ($350k + super) | Salary $392k + super",
  )
  expect capped_job(text).contains("+ super $30,000.00 =")
    and capped_job(text).ends_with(", capped")
}

test "a number that's stated for super outranks the bracket's" {
  text = each(
    "$392k incl. 10% super ($350k + super)",
    "$392k ($350k + super) | OTE $500k incl. 10% super",
  )
  expect capped_job(text).starts_with("base $356,363.64 + super $35,636.36 = package $392,000.00")
}

test "its other parts are inside once, however it adds up" {
  bracket = "($350k + super + $10k car + $500 allowance)"
  extras = "car $10,000.00 + allowance $500.00"
  expect capped_job("$390,500 {bracket}")
    == "base $350,000.00 + super $30,000.00 + {extras} = package $390,500.00, capped"
  expect capped_job("$402,500 {bracket}")
    == "base $350,000.00 + super $42,000.00 + {extras} = package $402,500.00"
}

test "super isn't added again to a total that the advertiser added up" {
  expect capped_job("$350k + super = $380k").ends_with("package $380,000.00, capped")
  expect advertised("$350k + super {each("= $392k", "($392k)", "| Package $392k")}", capped)
    .contains("package $380,000.00 per year. Unexplained: $12,000.00 of ")
}

test "the cap is listed if it changes what a restated figure gives" {
  expect capped_job("Base $200k + super | OTE $400k + super")
    .ends_with(`$224,000.00. Unexplained: $206,000.00 of "OTE $400k + super", capped`)
  expect capped_job("Salary $350k + 12% super | OTE $360k + super").ends_with("$392,000.00, capped")
  expect capped_job("Salary $380k, super is 12% ($350k + super)").ends_with("$380,000.00, capped")
}

// With less super inside it, the first has more base pay for its loading to be paid on.
test "the cap is listed if it changes which penalty rate is the lowest" {
  text = "Sunday rate $150ph incl. super + loading | Saturday rate $164ph + 12% super"
  expect in_short(advertised(text, usual)).ends_with("package $362,560.72")
  expect capped_job(text).ends_with("package $362,951.68, capped")
}

test "it isn't listed for a figure that's set aside and leaves no trace" {
  text = "Base $200k + super | {each("OTE $400k", "Package $400k incl. super", "Sundays $200ph")}"
  expect advertised(text, capped) == advertised(text, usual)
}

// The sums are one another's packages, with the cap or without it.
table Level | words: Str {
  under     | "$200,000"
  equal     | "$250,000"
  base      | "$350,000"
  capped    | "$380,000"
  at_rate   | "$392,000"
  daily     | "$1,500 per day"
}

data Written { level: Level, style: [u8; 3] }
type Figures = List<Written> where 1 <= it.size <= 4

fn Written.write(self) -> Text {
  name = pick("Salary|Salary|Base|Package|OTE", @style[0])
  parts = pick("| + super| + super| incl. super| + 12% super| incl. super + 10% bonus", @style[1])
  pick("\nX|\nX| (X)| = X|, rising to X", @style[2]).replace("X", "{name} {@level.words}{parts}")
}

// Only with a cap is the rate that a bracket implies put among its figure's parts. This puts back
// the super that such a figure has in `before`.
fn without_implied_rates(take after: Advertised, before: Advertised) -> Advertised {
  var result = after
  if edit result.pay is some(job) and before.pay is some(earlier) {
    for at in 0..job.used.size {
      edit parts = job.used[at].phrase.parts
      implied = parts.find_where(part => part.worth == :percent_between(12, 12)) else continue
      _ = parts.remove(implied)
      if earlier.used[at].phrase.parts.first_where(part => part.kind is :superannuation)
          is some(part) {
        parts.insert(implied, part)
      }
    }
  }

  result
}

test "an advertisement lists the cap once, or else has the result that it has with none" (
  figures: Figures,
  basis: Period,
) {
  text = figures.map(each => each.write()).join("")
  before = standardise_advertisement(text, Terms { ..usual, basis }) catch _ { return }
  after = standardise_advertisement(text, Terms { ..capped, basis })
  expect after.figures == before.figures
  expect without_implied_rates(after, before) == before or after.description.count(cap_words) == 1
}
