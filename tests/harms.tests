// Puts things that aren't pay beside generated offers, and checks that the pay stays the offer's.

import ../jobs/roles { Role }
import ../payphrase { find_phrases, standardise, standardise_advertisement }
import ../pricing/pay { PayRange }
import ./helpers/choices { pick }
import ./helpers/usual_terms { usual }

// A job's pay. `style` chooses among its bounds and parts.
data Offer { dollars_an_hour: Int where 25 <= it <= 120, is_hourly: Bool, style: [u8; 2] }

fn Offer.sum(self) -> Text {
  if @is_hourly { "${@dollars_an_hour}ph" } else { "${@dollars_an_hour * 2},000" }
}

fn Offer.parts(self) -> Text {
  pick(
    "| + super| including super| + 17% super| incl. loading + super| + super + 10% bonus",
    @style[1],
  )
}

fn Offer.write(self) -> Text {
  "Salary {pick("|||up to |from ", @style[0])}{@sum()}{@parts()}"
}

fn range_of_phrase(text: Str) -> PayRange { standardise(text, usual).pay.full_time }

fn range_of(text: Str) -> PayRange? { standardise_advertisement(text, usual).pay?.full_time }

fn roles_of(text: Str) -> List<Role> {
  standardise_advertisement(text, usual).figures.map(figure => figure.role)
}

// Returns each way to lay the other words out beside the offer.
fn layouts(offer: Offer, other: Str) -> List<Text> {
  pay = offer.write()
  ["{pay}\n{other}", "{other}\n{pay}", "{pay}. {other}.", "{pay}, {other}", "{pay} ({other})"]
}

type Millions = Int where 1 <= it <= 900

test "no sum of a business moves an end of the pay or takes one away" (
  offer: Offer,
  millions: Millions,
  style: [u8; 3],
) {
  sum = pick("$Nm|$N million|$N,000,000|$Nbn|$N.5 trillion|$Nm - $950m|$Nm+|US$N billion", style[0])
  bounded = pick("X|X|up to X|over X|X max|X per year|X per month", style[1])
  wording = pick(
    "Projects - X|Sales target of X|Total contract value: X|Maximum deal size X|Net sales of X"
      + "|Our zebras are worth X|Our super fund has X under management|We pay out X"
      + "|Process wages of X including tax and super",
    style[2],
  )
  other = wording.replace("X", bounded.replace("X", sum.replace("N", "{millions}")))
  for text in layouts(offer, other) {
    expect range_of(text) == range_of_phrase(offer.write())
    expect roles_of(text).filter(role => role is not :not_pay) == [:used]
  }

  expect range_of("Competitive salary\n{other}") is none
}

test "no penalty rate beside an ordinary one moves an end of the pay or takes one away" (
  offer: Offer,
  style: [u8; 3],
) {
  label = pick(
    "Sunday|Night shift|Overtime|overtime|Time and a half|time-and-a-half|Double time",
    style[0],
  )
  rate = pick("X|up to X|from X|X max|X + super", style[1])
    .replace("X", "${offer.dollars_an_hour * 2}ph")
  other = pick(
    "LABEL rate RATE|LABEL rates of RATE|LABEL - RATE|LABEL rate: RATE|Casual RATE (LABEL)"
      + "|LABEL is paid at the rate of RATE|LABEL rate (after 38 hours): RATE",
    style[2],
  )
    .replace("LABEL", label)
    .replace("RATE", rate)

  for text in layouts(offer, other) {
    expect range_of(text) == range_of_phrase(offer.write())
    expect roles_of(text).filter(role => role is not :penalty) == [:used]
  }
}

test "nor does one that could be read as the top of its range" (offer: Offer, style: [u8; 2]) {
  ordinary = "${offer.dollars_an_hour}ph"
  joint = pick(", up to| and up to| up to|, rising to", style[0])
  label = pick("on Sundays|double time|(overtime)|OT", style[1])
  text = "{ordinary}{joint} ${offer.dollars_an_hour * 2}ph {label}"
  expect range_of(text) == range_of_phrase(ordinary) and roles_of(text) == [:used, :penalty]
}

const perks = "Increase your take-home pay with salary packaging of SUM"
  + "|Salary packaging of SUM to boost your after-tax income"
  + "|Salary sacrifice options for a higher net salary"
  + "|Salary packaging can lift your take-home pay by SUM"
  + "|Get an extra SUM in your take-home pay through salary packaging"
  + "|Salary sacrifice SUM into super|Salary-sacrifice SUM to your superannuation fund"
  + "|Salary sacrifice into super of SUM|Option to salary sacrifice (SUM into super)"
  + "|You can sacrifice SUM of your salary into super|Put SUM into super via salary sacrifice"
  + "|Salary sacrifice 5% into super|Salary sacrifice into super"

type Thousands = Int where 1 <= it <= 45

test "no tax perk changes the pay, in any call" (
  offer: Offer,
  thousands: Thousands,
  style: [u8; 2],
) {
  sum = pick("$N,000|up to $N,000|$Nk per year|up to $Nk pa|$N0 per week", style[0])
  perk = pick(perks, style[1]).replace("SUM", sum.replace("N", "{thousands}"))
  meant = range_of_phrase(offer.write())
  for text in layouts(offer, perk) + ["{offer.write()} + {perk}"] {
    expect range_of(text) == meant and roles_of(text) == [:used]
    expect range_of_phrase(text) == meant
    expect find_phrases(text, usual).map(range_of_phrase) == [meant]
  }
}

test "no tax perk has pay after tax taken for pay before it" (offer: Offer, style: [u8; 3]) {
  figure = pick(
    "TAX pay of SUM|TAX annual salary: up to SUM|Salary TAX is SUM|Pay SUM TAX|Pay SUM (TAX)"
      + "|SUM TAX pay|SUM salary, TAX|Your TAX pay in this role is SUM",
    style[0],
  )
    .replace("SUM", offer.sum())
    .replace("TAX", pick("take-home|after tax|net|in hand", style[1]))
  text = pick(
    "X with salary packaging|With salary sacrifice, X|X + salary packaging of $9k",
    style[2],
  ).replace("X", figure)
  expect range_of(text) fails :unsupported(_)
  expect range_of_phrase(text) fails :unsupported(_)
}

fn lowest_and_highest(low: PayRange, high: PayRange) -> PayRange {
  (:exactly(start), :exactly(end)) = (low, high) else panic("neither has a bound")
  :between(start, end)
}

test "a rise runs from the starting pay to the same offer with the later sum" (
  offer: Offer,
  style: [u8; 3],
) {
  (period, factor) = each(("", 2_000), (" per hour", 1), (" per day", 8), (" per week", 38))
  terms = period + offer.parts() + pick("| + $2k pa tool allowance| incl. a $500 pa car", style[0])
  name = pick("Salary|Package|Base salary", style[1])
  (start, end) = (offer.dollars_an_hour * factor, (offer.dollars_an_hour + 5) * factor)
  rise = pick(
    ", rising to X| increasing to X after probation| (rising to X)| and increasing to X| - rising to X",
    style[2],
  ).replace("X", "${end}")

  // Without "in the first year", the later sum could be read as the last part's.
  text = "{name} ${start}{terms} in the first year{rise}"
  expect range_of(text) == lowest_and_highest(
    range_of_phrase("{name} ${start}{terms}"),
    range_of_phrase("{name} ${end}{terms}"),
  )
}

fn outcome(text: Str) -> (PayRange?, List<Role>)? {
  result = standardise_advertisement(text, usual) catch _ { return none }
  (result.pay?.full_time, result.figures.map(figure => figure.role))
}

data Level { offer: Offer, name: u8, joint: u8 }

test "a line with only super's side does what the same sentence does, wherever it stands" (
  levels: List<Level>,
  place: u8,
  style: [u8; 2],
) {
  rate = pick("|17% ", style[0])
  (line, sentence) = each(
    (
      "Including RATEsuper|including RATEsuper|(RATEsuper included)|(incl. RATEsuper)",
      "is included",
    ),
    ("Plus RATEsuper|+ RATEsuperannuation|Excluding RATEsuper|(RATEsuper on top)", "is on top"),
  )

  var before = "", after = ""
  count = min(levels.size, 4)
  for at, level in levels.first_items(count) {
    name = pick("Level 1:|Salary|Salary|Sunday rate|Total package", level.name)
    words = "{name} {level.offer.sum()}{level.offer.parts()}"
    if at <= place % 4 {
      before += if at == 0 { words } else { pick("\n|\n|, ", level.joint) + words }
    } else {
      after += "\n{words}"
    }
  }

  expect outcome("{before}\n{pick(line, style[1]).replace("RATE", rate)}{after}")
    == outcome("{before}\nOur {rate}super {sentence}{after}")
}
