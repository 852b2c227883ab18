// Checks that a package's name reaches its sum.

import ../payphrase { standardise }
import ./helpers/calls { advertised, agreed, only_phrase, read_either_way, roles }
import ./helpers/choices { pick }
import ./helpers/results { amounts, base_of_100k, package, phrase_amounts, without_unread }
import ./helpers/usual_terms { capped, usual }

test "a package has super inside, though words come between its name and its sum" {
  description = agreed(
    each(
      "Total fixed remuneration $112,000",
      "Total package value $112,000",
      "Total remuneration package valued at $112,000",
      "The package for this role is $112,000",
    )
  )
  expect amounts(description) == base_of_100k and description.contains("super is included")
}

test "so has a range" {
  text = each(
    "Package ranging from $89,600 to $112,000",
    "Salary package in the range of $89,600 - $112,000",
  )
  expect amounts(agreed(text)).starts_with("base $80,000.00 to $100,000.00 +")
}

test "total fixed remuneration restates a base salary" {
  text = "$100,000 base + super\nTotal fixed remuneration $112,000"
  expect amounts(advertised(text, capped)) == base_of_100k
    and roles(text, capped) == "used, restated"
}

test "a stated side, another name for pay or a job's title leaves super on top" {
  text = each(
    "The package for this role is $100,000 + super",
    "Great package with a salary of $100,000",
    "Home Care Package Coordinator $100,000 per year",
  )
  expect amounts(agreed(text)) == base_of_100k

  handler = agreed("Package Handler $32ph")
  expect amounts(handler).starts_with("base $63,232.00 +") and package(handler) == "$70,819.84"
}

// What follows a name for pay. `style` chooses among its bounds, periods and parts.
data Offer { thousands: Int where 40 <= it <= 500, style: [u8; 3] }

fn Offer.write(self) -> Text {
  sums = pick("LOW|LOW|up to LOW|from LOW|LOW - HIGH|between LOW and HIGH", @style[0])
    .replace("LOW", "${@thousands},000")
    .replace("HIGH", "${@thousands + 20}k")
  parts = pick("|| + super| incl. 17% super| + 10% bonus| including a $9k car|, 0.6 FTE", @style[2])
  sums + pick("| p.a.| per year", @style[1]) + parts
}

const links = "value|value of|value:|value -|valued at|is valued at|ranging|ranges|will be"
  + "|in the range of|is in the region of|for this role is|for the position:|of this job is"
  + "|value for this role is|on offer is|offered for this role is|is set at|=|value ="

test "any name for a package gives the pay that it does straight beside its sum" (
  offer: Offer,
  style: [u8; 2],
) {
  (name, short) = each(
    (
      "The package|Salary package|Total package|Total remuneration|Total annual salary|TRP"
        + "|Total fixed remuneration|TOTAL FIXED REMUNERATION|Total fixed annual remuneration"
        + "|Total fixed remuneration (TFR)|Total remuneration package",
      "Package",
    ),
    ("OTE|On-target earnings", "OTE"),
  )
  words = "{pick(name, style[0])} {each("", pick(links, style[1]))}"
  period = if words.contains("annual") { "Annual " } else { "" }
  expect without_unread(agreed("{words} {offer.write()}"))
    == agreed("{period}{short} {offer.write()}")
}

test "so does a heading above the sum" (offer: Offer) {
  heading = each("Total fixed remuneration", "Total package value", "Package for this role")
  expect agreed("{heading}\n{offer.write()}") == agreed("Package {offer.write()}")
}

test "so does a name that follows the sum and its 'FTE'" {
  sums = each("$112,000", "Up to $112k", "$56ph")
  expect agreed("{sums} {each("FTE", "(FTE)")} package") == agreed("{sums} package")
}

test "no linking words make a package of a salary, or of a job's pay" (
  offer: Offer,
  style: [u8; 2],
) {
  name = pick(
    "Great package with a salary LINK|Great package: salary LINK|The package LINK a salary of"
      + "|The package LINK base pay of|The salary LINK|Fixed remuneration LINK"
      + "|Total base salary LINK|Home Care Package Coordinator LINK|Home Care Package role LINK"
      + "|Aged Care Packages position LINK",
    style[0],
  ).replace("LINK", pick(links, style[1]))
  expect without_unread(agreed("{name} {offer.write()}")) == agreed("Salary {offer.write()}")
}

test "a period beside the name is the figure's, and the linking words aren't listed as unread" {
  expect agreed("Monthly package valued at $9,000")
    == "Full-time: base $96,428.57 + super $11,571.43 = package $108,000.00 per year."
      + " Assumed: super at 12%; super is included."
}

test "a heading on the line above names the figure" {
  expect phrase_amounts(only_phrase("Salary package\n$112,000"))
    == "base $100,000.00 + super $12,000.00 = package $112,000.00"
  expect phrase_amounts(only_phrase("Weekly salary\n$850"))
    == "base $44,200.00 + super $5,304.00 = package $49,504.00"
}

test "a heading means the same with a colon as without one" {
  heading = each("Salary package", "TOTAL REMUNERATION", "OTE", "Weekly wage", "Pay (per month)")
  figure = each("$850", "Up to $850 + super", "From $800", "$800-850")
  line_break = each("\n", "\r\n\r\n")
  found = read_either_way("{each("", "Join us!\n")}{heading}{line_break}{figure}").pay
  meant = standardise("{heading}: {figure}", usual).pay
  expect found.full_time == meant.full_time and found.assumptions == meant.assumptions
}

test "a line above the figure that says something else isn't its heading" {
  line = each(
    "Weekly pay",
    "Monthly",
    "Great relocation package",
    "Salary reviewed monthly",
    "Total package.",
  )
  expect read_either_way("{line}\n$35 + super").pay.full_time
    == standardise("$35ph + super", usual).pay.full_time
}
