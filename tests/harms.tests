// Puts things that aren't pay beside generated offers, and checks that the pay stays the offer's.

import ../jobs/roles { Role }
import ../payphrase { find_phrases, standardise_advertisement }
import ../pricing/pay { PayRange }
import ./helpers/choices { pick }
import ./helpers/offers { Offer, layouts, range_of, range_of_phrase, roles_of }
import ./helpers/usual_terms { usual }

const perks = "Increase your take-home pay with salary packaging of SUM"
  + "|Salary packaging of SUM to boost your after-tax income"
  + "|Salary sacrifice options for a higher net salary"
  + "|Salary packaging can lift your take-home pay by SUM"
  + "|Get an extra SUM in your take-home pay through salary packaging"
  + "|Salary sacrifice SUM into super|Salary-sacrifice SUM to your superannuation fund"
  + "|Salary sacrifice into super of SUM|Option to salary sacrifice (SUM into super)"
  + "|You can sacrifice SUM of your salary into super|Put SUM into super via salary sacrifice"
  + "|Salary sacrifice 5% into super|Salary sacrifice into super"

type Thousands = Int where 1 <= it <= 45

test "no tax perk changes the pay, in any call" (
  offer: Offer,
  thousands: Thousands,
  style: [u8; 2],
) {
  sum = pick("$N,000|up to $N,000|$Nk per year|up to $Nk pa|$N0 per week", style[0])
  perk = pick(perks, style[1]).replace("SUM", sum.replace("N", "{thousands}"))
  meant = range_of_phrase(offer.write())
  for text in layouts(offer, perk) + ["{offer.write()} + {perk}"] {
    expect range_of(text) == meant and roles_of(text) == [:used]
    expect range_of_phrase(text) == meant
    expect find_phrases(text, usual).map(range_of_phrase) == [meant]
  }
}

test "no tax perk has pay after tax taken for pay before it" (offer: Offer, style: [u8; 3]) {
  figure = pick(
    "TAX pay of SUM|TAX annual salary: up to SUM|Salary TAX is SUM|Pay SUM TAX|Pay SUM (TAX)"
      + "|SUM TAX pay|SUM salary, TAX|Your TAX pay in this role is SUM",
    style[0],
  )
    .replace("SUM", offer.sum())
    .replace("TAX", pick("take-home|after tax|net|in hand", style[1]))
  text = pick(
    "X with salary packaging|With salary sacrifice, X|X + salary packaging of $9k",
    style[2],
  ).replace("X", figure)
  expect range_of(text) fails :unsupported(_)
  expect range_of_phrase(text) fails :unsupported(_)
}

fn lowest_and_highest(low: PayRange, high: PayRange) -> PayRange {
  (:exactly(start), :exactly(end)) = (low, high) else panic("neither has a bound")
  :between(start, end)
}

test "a rise runs from the starting pay to the same offer with the later sum" (
  offer: Offer,
  style: [u8; 3],
) {
  (period, factor) = each(("", 2_000), (" per hour", 1), (" per day", 8), (" per week", 38))
  terms = period + offer.parts() + pick("| + $2k pa tool allowance| incl. a $500 pa car", style[0])
  name = pick("Salary|Package|Base salary", style[1])
  (start, end) = (offer.dollars_an_hour * factor, (offer.dollars_an_hour + 5) * factor)
  rise = pick(
    ", rising to X| increasing to X after probation| (rising to X)| and increasing to X| - rising to X",
    style[2],
  ).replace("X", "${end}")

  // Without "in the first year", the later sum could be read as the last part's.
  text = "{name} ${start}{terms} in the first year{rise}"
  expect range_of(text) == lowest_and_highest(
    range_of_phrase("{name} ${start}{terms}"),
    range_of_phrase("{name} ${end}{terms}"),
  )
}

fn outcome(text: Str) -> (PayRange?, List<Role>)? {
  result = standardise_advertisement(text, usual) catch _ { return none }
  (result.pay?.full_time, result.figures.map(figure => figure.role))
}

data Level { offer: Offer, name: u8, joint: u8 }

test "a line with only super's side does what the same sentence does, wherever it stands" (
  levels: List<Level>,
  place: u8,
  style: [u8; 2],
) {
  rate = pick("|17% ", style[0])
  (line, sentence) = each(
    (
      "Including RATEsuper|including RATEsuper|(RATEsuper included)|(incl. RATEsuper)",
      "is included",
    ),
    ("Plus RATEsuper|+ RATEsuperannuation|Excluding RATEsuper|(RATEsuper on top)", "is on top"),
  )

  var before = "", after = ""
  count = min(levels.size, 4)
  for at, level in levels.first_items(count) {
    name = pick("Level 1:|Salary|Salary|Sunday rate|Total package", level.name)
    words = "{name} {level.offer.sum()}{level.offer.parts()}"
    if at <= place % 4 {
      before += if at == 0 { words } else { pick("\n|\n|, ", level.joint) + words }
    } else {
      after += "\n{words}"
    }
  }

  expect outcome("{before}\n{pick(line, style[1]).replace("RATE", rate)}{after}")
    == outcome("{before}\nOur {rate}super {sentence}{after}")
}
