// Checks which parts a figure's own words put inside it, and which on top.

import ../payphrase { standardise }
import ./helpers/calls { only_phrase, read_either_way }
import ./helpers/results { phrase_amounts, summary }
import ./helpers/usual_terms { usual }

test "salary in a list of the figure's contents is base pay" {
  text = each("$100k package (salary + super)", "$100k package inclusive of salary plus super")
  expect phrase_amounts(text) == "base $89,285.71 + super $10,714.29 = package $100,000.00"
}

test "salary as the figure's name leaves super on top" {
  text = each("$100k salary + super", "$100k salary package + super")
  expect phrase_amounts(text) == "base $100,000.00 + super $12,000.00 = package $112,000.00"
}

test "a part after 'of which' is inside the figure" {
  expect phrase_amounts("$100k of which $10,714 is super")
    == "base $89,286.00 + super $10,714.00 = package $100,000.00"
}

test "a part that's built in is inside the figure" {
  expect phrase_amounts("$45ph, 25% loading already built in")
    == "base $71,136.00 + loading $17,784.00 + super $10,670.40 = package $99,590.40"
}

test "a part that the figure is said to hold is inside it, and never on top" {
  figure = each("$100k", "$100k package", "Salary package of $100,000 p.a.")
  wording = each(
    " (BASE + PART)",
    " (PART and BASE included)",
    " (annual BASE plus PART)",
    " inclusive of BASE plus PART",
    ", made up of BASE + PART",
    "\nThis includes BASE plus PART.",
    " of which WORTH is KIND",
    ", of which about WORTH is paid as KIND",
    " (WORTH of which is KIND)",
    " of which KIND is WORTH",
    ", PART already built in",
    " with PART built into the rate",
    " (PART factored in)",
    " with built-in PART",
    "\nThe PART is rolled into your BASE.",
  )
  (worth, kind) = each(("12%", "super"), ("25%", "loading"), ("17.5%", "leave loading"))
  text = figure
    + wording
      .replace("BASE", each("base", "salary", "wage", "wages", "pay"))
      .replace("PART", "WORTH KIND")
      .replace("WORTH", worth)
      .replace("KIND", kind)

  :exactly(end) = read_either_way(text).pay.full_time else panic("it's one figure")
  expect end.components.any(part => part.kind.label == kind and part.treatment is :included)
  expect end.components.all(part => part.kind.label != kind or part.treatment is :included)
  expect end.advertised == 100_000 and end.base < 100_000
}

test "the same words leave super on top when they aren't about the figure's contents" {
  text = each(
    "$100k NAME + super",
    "NAME: $100k + super",
    "$100k NAME package + super",
    "$100k (NAME package + super)",
    "Package: $100k NAME + super",
    "$100k total NAME plus super",
    "$100k (NAME) + super",
    "$100k (NAME negotiable + super)",
    "$100k (great NAME + super)",
    "$100k package (not including holiday NAME and super)",
    "$100k incl. holiday pay + super",
    "$100k (weekly pay + super)",
    "$100k, 5 shifts of which 2 are late, 12% super",
    "$100k, built-in gym, 12% super",
    "$100k + super in a team that was built in Sydney",
    "$100k, learning built into your day, 12% super",
    "$100k, super isn't built in",
  ).replace("NAME", each("salary", "wage", "pay"))

  :exactly(end) = read_either_way(text).pay.full_time else panic("it's one figure")
  expect end.base == 100_000 and end.package == 112_000
}

test "'extra' and 'additional' don't undo an 'including'" {
  expect phrase_amounts("$112k including extra leave and super")
    == "base $100,000.00 + super $12,000.00 = package $112,000.00"
  expect phrase_amounts("$105k including an additional $5k car allowance")
    == "base $100,000.00 + car $5,000.00 + super $12,000.00 = package $117,000.00"
}

test "an inclusive team doesn't put super inside the figure" {
  expect phrase_amounts("Salary $100k in an inclusive team with 17% super")
    == "base $100,000.00 + super $17,000.00 = package $117,000.00"
}

test "a word that describes something else gives no part its side" {
  wording = each(
    "$112k including ADJECTIVE leave and 17% super",
    "$112k + ADJECTIVE leave and 17% super",
    "$112k package with ADJECTIVE study leave and super",
    "$112k, ADJECTIVE culture, 17% super",
    "Salary $112k in an ADJECTIVE team with 17% super",
    "Salary $112k\nThis includes ADJECTIVE leave, a gym and super",
    "Join our ADJECTIVE team with 17% super and a salary of $112k",
  )
  adjective = each("extra", "Additional", "inclusive", "exclusive")
  found = read_either_way(wording.replace("ADJECTIVE", adjective)).pay
  meant = standardise(wording.replace("ADJECTIVE", "great"), usual).pay
  expect found.full_time == meant.full_time and found.assumptions == meant.assumptions
}

test "an extra part is on the side that the word before 'extra' gives it" {
  wording =
    "$112k{each(" including", " incl.", " +", "\nThis includes")} {each("", "an ")}ADJECTIVE"
      + each("5% super", "$5k car allowance", "leave loading")
  found = read_either_way(wording.replace("ADJECTIVE", each("extra ", "additional "))).pay
  expect found.full_time == standardise(wording.replace("ADJECTIVE", ""), usual).pay.full_time
}

test "those words still give a side to a part that they're about" {
  (text, side) = each(
    ("$112k package, additional employer super", "added"),
    ("$112k package, super extra", "added"),
    ("$112k incl. loading and an additional 12% super", "added"),
    ("$112k, loading included\nAdditional 12% super", "added"),
    ("$112k inclusive employer contribution to super", "included"),
    ("$112k inclusive statutory entitlements and super", "included"),
    ("$112k package exclusive statutory entitlements and super", "added"),
    ("$112k super inclusive depending on skills", "included"),
  )
  parts = read_either_way(text).pay.phrase.parts.filter(part => part.kind is :superannuation)
  expect parts.map(part => ("{part.treatment}", part.is_treatment_inferred)) == [(side, false)]
}

test "'not' turns a side around" {
  expect phrase_amounts(each("$112,000, super is not on top", "$100,000, super won't be included"))
    == "base $100,000.00 + super $12,000.00 = package $112,000.00"
}

test "a side that's denied is the other side" {
  figure = each("$112k", "$112k package")
  (text, meant) = each(
    (
      each("super is not", "super isn't", "super isnt", "super won\u{2019}t be", "super is never")
        + each(" included", " incl.", " inclusive"),
      "+ super",
    ),
    (
      each("this does not", "rates don't", "doesnt", "it will not", "does not yet")
        + " include super",
      "+ super",
    ),
    ("super and loading aren't included", "+ super + loading"),
    ("super has not been included", "+ super"),
    (
      each("super is not", "super isn't", "super won't be")
        + each(" on top", " paid on top", " extra", " additional", " excluded"),
      "incl. super",
    ),
  )
  found = read_either_way("{figure}{each(", ", "\nNote: ")}{text}").pay
  plain = standardise("{figure} {meant}", usual).pay
  expect found.full_time == plain.full_time and found.assumptions == plain.assumptions
}

test "a denial that's about something else changes nothing" {
  text = each(
    "$80-90k incl. super, not over the phone",
    "$80-90k incl. super, not under the award",
    "$80-90k, not negotiable, incl. super",
    "$80-90k, why not\nIncludes super",
    "$80-90k incl. loading at 0%, not extra hours, and super",
  )
  :between(_, high) = read_either_way(text).pay.full_time else panic("it's a range")
  expect high.package == 90_000
}

test "a bulleted list can say what the figure includes" {
  phrase = each(
    only_phrase("Salary $117,000 including:\n• $5k car allowance\n• 12% super"),
    only_phrase("Salary $117,000\nThis includes:\n- 12% super\n- $5k car allowance"),
  )
  expect phrase_amounts(phrase).starts_with("base $100,000.00")
  expect phrase_amounts(phrase).ends_with("= package $117,000.00")
}

test "a list comes to the same pay with bullets as it does on one line" {
  heading = each(
    "Salary $120,000 including",
    "Up to $120k p.a., inclusive of",
    "Salary $120,000\nThis includes",
    "Salary $120,000\nThe package includes",
    "Base salary $120,000\nThe package includes",
    "Salary $120,000\nOur benefits include",
  )
  entries: List<Text> = each(
    ["17% super"],
    ["$5k car allowance", "17% super", "A bonus of 10%"],
    ["Base salary", "17% superannuation", "$100 tool allowance per week"],
  )
  bullet = each("\n• ", "\n- ", "\r\n  * ", "\n\n·", "\n\u{2013} ")
  found = read_either_way("{heading}:{bullet}{entries.join(each("", ".") + bullet)}\nApply now")
  expect summary(found.pay).replace("?", "")
    == summary(standardise("{heading} {entries.join(" and ")}", usual).pay).replace("?", "")
}

test "other bullets aren't inside the figure" {
  text = each(
    "• Salary $100k including loading at 0%\n• 17% super",
    "• Salary $100k, car included\n• 17% super",
    "Salary $100k including:\n• A car\nWe also offer:\n• 17% super",
    "Salary $100k including:\n• A car\n• Flexible hours\n• 17% super",
    "Salary $100k\nOur offer includes:\n• 17% super",
    "Salary $100k\nThis role includes:\n• 17% super",
  )
  :exactly(end) = read_either_way(text).pay.full_time else panic("it's one figure")
  expect end.base == 100_000 and end.package == 117_000
}

test "what adds up to the figure is inside it" {
  expect phrase_amounts("Base + super = $112k")
    == "base $100,000.00 + super $12,000.00 = package $112,000.00"
}

test "parts that add up to the figure are priced as if it were said to include them" {
  parts = each("super", "17% super + $15k car", "$10k super plus 10% commission")
  figure = each("$130k", "$130k package", "up to $130k", "a total of $120-130k")
  found = read_either_way("{each("Base", "Salary")} + {parts} = {figure}").pay
  meant =
    standardise("{figure} including {parts.replace("+", "and").replace("plus", "and")}", usual)
  expect found.full_time == meant.pay.full_time
}

test "a plus sign that isn't in that sum still adds" {
  text = each(
    "Base + 0% bonus = $100k + super",
    "Salary = $100k + super",
    "$100k + super = $112k total",
    "Plus super. Salary = $100k",
    "Plus super, salary = $100k",
  )
  :exactly(end) = read_either_way(text).pay.full_time else panic("it's one figure")
  expect end.base == 100_000 and end.package == 112_000
}
