// Tries every combination of some ways to say one thing, and checks the pay against what was meant.

import ../payphrase { Standardised, find_phrases, standardise }
import ../pricing/terms { Terms }

const usual = Terms { super_rate: 12, loading_rate: 25, hours_per_week: 38 }

fn from_advertisement(text: Str) -> Standardised {
  [phrase] = find_phrases(text, usual) else panic("there's one figure")
  standardise(phrase, usual)
}

// The text has to come to the same pay whether it's given as a phrase or as an advertisement.
fn read_either_way(text: Str) -> Standardised {
  if each(false, true) { from_advertisement(text) } else { standardise(text, usual) }
}

test "a part that the figure is said to hold is inside it, and never on top" {
  figure = each("$100k", "$100k package", "Salary package of $100,000 p.a.")
  wording = each(
    " (BASE + PART)",
    " (PART and BASE included)",
    " (annual BASE plus PART)",
    " inclusive of BASE plus PART",
    ", made up of BASE + PART",
    "\nThis includes BASE plus PART.",
    " of which WORTH is KIND",
    ", of which about WORTH is paid as KIND",
    " (WORTH of which is KIND)",
    " of which KIND is WORTH",
    ", PART already built in",
    " with PART built into the rate",
    " (PART factored in)",
    " with built-in PART",
    "\nThe PART is rolled into your BASE.",
  )
  (worth, kind) = each(("12%", "super"), ("25%", "loading"), ("17.5%", "leave loading"))
  text = figure
    + wording
      .replace("BASE", each("base", "salary", "wage", "wages", "pay"))
      .replace("PART", "WORTH KIND")
      .replace("WORTH", worth)
      .replace("KIND", kind)

  :exactly(end) = read_either_way(text).pay.full_time else panic("it's one figure")
  expect end.components.any(part => part.kind.label == kind and part.treatment is :included)
  expect end.components.all(part => part.kind.label != kind or part.treatment is :included)
  expect end.advertised == 100_000 and end.base < 100_000
}

test "the same words leave super on top when they aren't about the figure's contents" {
  text = each(
    "$100k NAME + super",
    "NAME: $100k + super",
    "$100k NAME package + super",
    "$100k (NAME package + super)",
    "Package: $100k NAME + super",
    "$100k total NAME plus super",
    "$100k (NAME) + super",
    "$100k (NAME negotiable + super)",
    "$100k (great NAME + super)",
    "$100k package (not including holiday NAME and super)",
    "$100k incl. holiday pay + super",
    "$100k (weekly pay + super)",
    "$100k, 5 shifts of which 2 are late, 12% super",
    "$100k, built-in gym, 12% super",
    "$100k + super in a team that was built in Sydney",
    "$100k, learning built into your day, 12% super",
    "$100k, super isn't built in",
  ).replace("NAME", each("salary", "wage", "pay"))

  :exactly(end) = read_either_way(text).pay.full_time else panic("it's one figure")
  expect end.base == 100_000 and end.package == 112_000
}
