// Tries every combination of some ways to say one thing, and checks the pay against what was meant.

import ../payphrase { find_phrases, standardise }
import ./helpers/calls { only_phrase, read_either_way }
import ./helpers/results { summary }
import ./helpers/usual_terms { usual }

test "a part that the figure is said to hold is inside it, and never on top" {
  figure = each("$100k", "$100k package", "Salary package of $100,000 p.a.")
  wording = each(
    " (BASE + PART)",
    " (PART and BASE included)",
    " (annual BASE plus PART)",
    " inclusive of BASE plus PART",
    ", made up of BASE + PART",
    "\nThis includes BASE plus PART.",
    " of which WORTH is KIND",
    ", of which about WORTH is paid as KIND",
    " (WORTH of which is KIND)",
    " of which KIND is WORTH",
    ", PART already built in",
    " with PART built into the rate",
    " (PART factored in)",
    " with built-in PART",
    "\nThe PART is rolled into your BASE.",
  )
  (worth, kind) = each(("12%", "super"), ("25%", "loading"), ("17.5%", "leave loading"))
  text = figure
    + wording
      .replace("BASE", each("base", "salary", "wage", "wages", "pay"))
      .replace("PART", "WORTH KIND")
      .replace("WORTH", worth)
      .replace("KIND", kind)

  :exactly(end) = read_either_way(text).pay.full_time else panic("it's one figure")
  expect end.components.any(part => part.kind.label == kind and part.treatment is :included)
  expect end.components.all(part => part.kind.label != kind or part.treatment is :included)
  expect end.advertised == 100_000 and end.base < 100_000
}

test "the same words leave super on top when they aren't about the figure's contents" {
  text = each(
    "$100k NAME + super",
    "NAME: $100k + super",
    "$100k NAME package + super",
    "$100k (NAME package + super)",
    "Package: $100k NAME + super",
    "$100k total NAME plus super",
    "$100k (NAME) + super",
    "$100k (NAME negotiable + super)",
    "$100k (great NAME + super)",
    "$100k package (not including holiday NAME and super)",
    "$100k incl. holiday pay + super",
    "$100k (weekly pay + super)",
    "$100k, 5 shifts of which 2 are late, 12% super",
    "$100k, built-in gym, 12% super",
    "$100k + super in a team that was built in Sydney",
    "$100k, learning built into your day, 12% super",
    "$100k, super isn't built in",
  ).replace("NAME", each("salary", "wage", "pay"))

  :exactly(end) = read_either_way(text).pay.full_time else panic("it's one figure")
  expect end.base == 100_000 and end.package == 112_000
}

test "the kind of contract makes no difference to the pay" {
  pay = each("$80,000 - $90,000", "$85k", "From $80k", "Up to $90k", "$90k max", "$40-45ph")
  layout = each(
    "PAY + super, 12 month KIND contract",
    "PAY KIND contract",
    "PAY (KIND)",
    "KIND: PAY",
    "KIND contract\nPAY\nApply now",
    "PAY\nKIND contract",
  )
  kind = each("maximum term", "Maximum Term", "max term", "max-term", "MAXIMUM\u{2011}TERM")
  text = layout.replace("PAY", pay).replace("KIND", kind)
  expect read_either_way(text).pay.full_time == standardise(pay, usual).pay.full_time
}

test "a 'max' that's apart from the word 'term' is still a ceiling" {
  text = each("$90k", "$80-90k", "$90k + super")
    + each(" max", " maximum")
    + each(
      "\nTerm: 12 months",
      "\r\n\r\nTerm contract",
      "\nterm: 1 year",
      ". Term 1 start",
      " - term contract",
      "—term time",
      ", term time",
      " terms apply",
    )
  expect read_either_way(text).pay.full_time is :up_to(_)
}

test "an included allowance isn't counted again when it's mentioned again" {
  text = each(
    "$100k including $5k tool allowance. The $5k tool allowance is paid quarterly.",
    "$100k including $5k tool allowance\nThe $5,000 pa Tool Allowance is included",
    "$100k including $5k tool allowance\nA $5k allowance applies",
    "$100k including $5k allowance\nA $5k tool allowance applies",
    "$100k including a tool allowance of $5k\nYou get $5k a year in allowances",
    "$100k including tool allowance\nThe tool allowance is $5k",
    "$100k including tool allowance\nThis allowance is $5k",
    "$100k including tool allowance\nOur benefits include a $5k tool allowance",
    "$100k including $5k car allowance\nThe $5k allowance is paid quarterly",
    "A $5k allowance applies. Salary $100k including $5k tool allowance",
  )

  :exactly(end) = read_either_way(text).pay.full_time else panic("it's one figure")
  expect end.base == 95_000 and end.package == 111_400
}

test "super comes to the same pay by any of its names" {
  wording = each(
    "$112k inc NAME",
    "$112k (incl. 17% NAME)",
    "$112k NAME included",
    "$112k NAME Incl.",
    "$112k, NAME 17% Included",
    "$100k+NAME",
    "$100k + NAME 17%",
    "$100k + NAME of $900 a month + 10% bonus",
    "$100k + $900 NAME per month",
    "$45ph inc NAME & loading",
    "Salary $112k\nThis includes NAME\nApply now",
    "Salary $100k\nDuties include processing NAME",
  )
  name = each("superannuation", "SG", "sup", "sup.", "Sup.", "SUP", "sup. contribution")
  found = read_either_way(wording.replace("NAME", name)).pay
  meant = standardise(wording.replace("NAME", "super"), usual).pay
  expect found.full_time == meant.full_time and found.assumptions == meant.assumptions
}

test "the full stop after 'sup' can still end a sentence" {
  text = "$100k + NAME. " + each(
    "Duties include leave loading",
    "Inclusive workplace",
    "Inclusive, friendly team",
    "20% of your time is travel",
    "Casuals get $45ph",
    "$45ph for casuals",
  )
  expect find_phrases(text.replace("NAME", "sup"), usual)
    == find_phrases(text.replace("NAME", "super"), usual).map(each => each.replace("super", "sup"))
}

test "a word that describes something else gives no part its side" {
  wording = each(
    "$112k including ADJECTIVE leave and 17% super",
    "$112k + ADJECTIVE leave and 17% super",
    "$112k package with ADJECTIVE study leave and super",
    "$112k, ADJECTIVE culture, 17% super",
    "Salary $112k in an ADJECTIVE team with 17% super",
    "Salary $112k\nThis includes ADJECTIVE leave, a gym and super",
    "Join our ADJECTIVE team with 17% super and a salary of $112k",
  )
  adjective = each("extra", "Additional", "inclusive", "exclusive")
  found = read_either_way(wording.replace("ADJECTIVE", adjective)).pay
  meant = standardise(wording.replace("ADJECTIVE", "great"), usual).pay
  expect found.full_time == meant.full_time and found.assumptions == meant.assumptions
}

test "an extra part is on the side that the word before 'extra' gives it" {
  wording =
    "$112k{each(" including", " incl.", " +", "\nThis includes")} {each("", "an ")}ADJECTIVE"
      + each("5% super", "$5k car allowance", "leave loading")
  found = read_either_way(wording.replace("ADJECTIVE", each("extra ", "additional "))).pay
  expect found.full_time == standardise(wording.replace("ADJECTIVE", ""), usual).pay.full_time
}

test "those words still give a side to a part that they're about" {
  (text, side) = each(
    ("$112k package, additional employer super", "added"),
    ("$112k package, super extra", "added"),
    ("$112k incl. loading and an additional 12% super", "added"),
    ("$112k, loading included\nAdditional 12% super", "added"),
    ("$112k inclusive employer contribution to super", "included"),
    ("$112k inclusive statutory entitlements and super", "included"),
    ("$112k package exclusive statutory entitlements and super", "added"),
    ("$112k super inclusive depending on skills", "included"),
  )
  parts = read_either_way(text).pay.phrase.parts.filter(part => part.kind is :superannuation)
  expect parts.map(part => ("{part.treatment}", part.is_treatment_inferred)) == [(side, false)]
}

test "a side that's denied is the other side" {
  figure = each("$112k", "$112k package")
  (text, meant) = each(
    (
      each("super is not", "super isn't", "super isnt", "super won\u{2019}t be", "super is never")
        + each(" included", " incl.", " inclusive"),
      "+ super",
    ),
    (
      each("this does not", "rates don't", "doesnt", "it will not", "does not yet")
        + " include super",
      "+ super",
    ),
    ("super and loading aren't included", "+ super + loading"),
    ("super has not been included", "+ super"),
    (
      each("super is not", "super isn't", "super won't be")
        + each(" on top", " paid on top", " extra", " additional", " excluded"),
      "incl. super",
    ),
  )
  found = read_either_way("{figure}{each(", ", "\nNote: ")}{text}").pay
  plain = standardise("{figure} {meant}", usual).pay
  expect found.full_time == plain.full_time and found.assumptions == plain.assumptions
}

test "a bound that's denied is the other bound" {
  denial = each("not", "never", "won't be", "isn't", "can't be", "cannot be")
  (bound, meant) = each(
    (each("over", "above", "more than", "higher than", "greater than", "in excess of"), "Up to"),
    (each("under", "below", "lower than"), "From"),
  )
  expect read_either_way("Salary {denial} {bound} $90k").pay.full_time
    == standardise("{meant} $90k", usual).pay.full_time
}

test "a denial that's about something else changes nothing" {
  text = each(
    "$80-90k incl. super, not over the phone",
    "$80-90k incl. super, not under the award",
    "$80-90k, not negotiable, incl. super",
    "$80-90k, why not\nIncludes super",
    "$80-90k incl. loading at 0%, not extra hours, and super",
  )
  :between(_, high) = read_either_way(text).pay.full_time else panic("it's a range")
  expect high.package == 90_000
}

test "a list comes to the same pay with bullets as it does on one line" {
  heading = each(
    "Salary $120,000 including",
    "Up to $120k p.a., inclusive of",
    "Salary $120,000\nThis includes",
    "Salary $120,000\nThe package includes",
    "Base salary $120,000\nThe package includes",
    "Salary $120,000\nOur benefits include",
  )
  entries: List<Text> = each(
    ["17% super"],
    ["$5k car allowance", "17% super", "A bonus of 10%"],
    ["Base salary", "17% superannuation", "$100 tool allowance per week"],
  )
  bullet = each("\n• ", "\n- ", "\r\n  * ", "\n\n·", "\n\u{2013} ")
  found = read_either_way("{heading}:{bullet}{entries.join(each("", ".") + bullet)}\nApply now")
  expect summary(found.pay).replace("?", "")
    == summary(standardise("{heading} {entries.join(" and ")}", usual).pay).replace("?", "")
}

test "other bullets aren't inside the figure" {
  text = each(
    "• Salary $100k including loading at 0%\n• 17% super",
    "• Salary $100k, car included\n• 17% super",
    "Salary $100k including:\n• A car\nWe also offer:\n• 17% super",
    "Salary $100k including:\n• A car\n• Flexible hours\n• 17% super",
    "Salary $100k\nOur offer includes:\n• 17% super",
    "Salary $100k\nThis role includes:\n• 17% super",
  )
  :exactly(end) = read_either_way(text).pay.full_time else panic("it's one figure")
  expect end.base == 100_000 and end.package == 117_000
}

test "a figure that's called a maximum has no lower bound, in whichever sentence" {
  sentence = each("This", "That", "The salary shown", "The package", "Please note, this figure")
    + each(" is the maximum", " is a maximum", " is the max for the role", " is the maximum salary")
  text = each("Salary $90k", "$80-90k + super") + each(". ", "\n") + sentence
  expect read_either_way(text + each("", ".", ".\nApply now")).pay.full_time is :up_to(_)
}

test "an advertisement's other maximums aren't the pay's" {
  sentence = each(
    "A year is the maximum",
    "Our class size is the maximum for the state",
    "This is the maximum security wing",
    "This is a maximum term contract",
    "Call Max",
  )
  expect standardise(only_phrase("Salary $80-90k.\nApply now.\n{sentence}"), usual).pay.full_time
    is :between(_, _)
}

test "a heading means the same with a colon as without one" {
  heading = each("Salary package", "TOTAL REMUNERATION", "OTE", "Weekly wage", "Pay (per month)")
  figure = each("$850", "Up to $850 + super", "From $800", "$800-850")
  line_break = each("\n", "\r\n\r\n")
  found = read_either_way("{each("", "Join us!\n")}{heading}{line_break}{figure}").pay
  meant = standardise("{heading}: {figure}", usual).pay
  expect found.full_time == meant.full_time and found.assumptions == meant.assumptions
}

test "a line above the figure that says something else isn't its heading" {
  line = each(
    "Weekly pay",
    "Monthly",
    "Great relocation package",
    "Salary reviewed monthly",
    "Total package.",
  )
  expect read_either_way("{line}\n$35 + super").pay.full_time
    == standardise("$35ph + super", usual).pay.full_time
}

test "time that's for something else isn't the job's week" {
  figure = each("$1,500 pw", "$400 a day", "$90k, 0.6 FTE")
  time = each("5 hours per week", "1 day a fortnight", "7 days a week")
  other = each(
    "TIME overtime",
    "TIME of paid overtime",
    "overtime of TIME",
    "TIME study leave",
    "TIME of annual leave",
    "TIME off",
    "TIME RDO",
    "TIME for training",
    "open TIME",
    "we operate TIME",
  ).replace("TIME", time)
  found = standardise(each("{figure}, {other}", "{other}, {figure}"), usual).pay
  alone = standardise(figure, usual).pay
  expect found.full_time == alone.full_time and found.part_time == alone.part_time
}

test "the job's week is still read beside those words" {
  text = each(
    "3 days a week + overtime",
    "3 days a week plus study leave",
    "3 days a week with overtime",
    "overtime, 3 days a week",
    "3 days a week\nOvertime available",
    "3 days a week ongoing",
    "3 days a week parental leave cover",
    "3 days a week Fridays off",
    "training and support 3 days a week",
  )
  expect standardise("$90k, {text}", usual).pay.part_time?.share == 0.6
}

test "what isn't regular pay changes no amount, and is listed" {
  once = each("one-off", "once off", "one time", "welcome", "joining", "sign-up", "completion")
  days = each("weekend", "Saturday", "Sunday", "public holiday")
  part = each(
    each("$5k {once} bonus", "{once} bonus of 10%"),
    "50% " + each("{days} shift loading", "loading on {days}s", "shift loading for {days}s"),
    "20% " + each("discount on a vehicle", "off car", "staff discount on car"),
  )
  figure = each("$90k + super", "$45ph incl. loading")
  result = read_either_way("{figure} + {part}")
  expect result.pay.full_time == standardise(figure, usual).pay.full_time
  expect result.description.contains(part.words().first() else "")
}

test "words that only say what the pay comes to leave its bounds alone" {
  words =
    each("equivalent to", "is equal to", "equates to", "equating to", "amounts to", "comes to")
  figure = each("$90k", "$80-90k + super", "up to $90k", "$45ph")
  expect read_either_way("The salary {words} {figure}").pay.full_time
    == standardise(figure, usual).pay.full_time
}

test "parts that add up to the figure are priced as if it were said to include them" {
  parts = each("super", "17% super + $15k car", "$10k super plus 10% commission")
  figure = each("$130k", "$130k package", "up to $130k", "a total of $120-130k")
  found = read_either_way("{each("Base", "Salary")} + {parts} = {figure}").pay
  meant =
    standardise("{figure} including {parts.replace("+", "and").replace("plus", "and")}", usual)
  expect found.full_time == meant.pay.full_time
}

test "a plus sign that isn't in that sum still adds" {
  text = each(
    "Base + 0% bonus = $100k + super",
    "Salary = $100k + super",
    "$100k + super = $112k total",
    "Plus super. Salary = $100k",
    "Plus super, salary = $100k",
  )
  :exactly(end) = read_either_way(text).pay.full_time else panic("it's one figure")
  expect end.base == 100_000 and end.package == 112_000
}
