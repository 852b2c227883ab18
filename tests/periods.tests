// Writes a part's period in each place that it can stand, and checks the pay against what was
// meant.

import ../payphrase { find_phrases, standardise }
import ../phrase { Period, QuotedDollars }
import ../pricing/terms { Terms }
import ./helpers/calls { read_either_way }
import ./helpers/results { assumed_periods, only_end }
import ./helpers/usual_terms { usual }

// PER is a period such as "per month", and OFTEN is one such as "monthly".
fn any_wording(name: Str, per: Str, often: Str) -> Text {
  each(
    "$10 NAME PER",
    "$10 NAME OFTEN",
    "$10 OFTEN NAME",
    "$10 guaranteed OFTEN NAME",
    "OFTEN $10 NAME",
    "OFTEN NAME of $10",
    "OFTEN NAME ($10)",
    "NAME PER of $10",
    "NAME OFTEN: $10",
    "NAME of $10 PER",
    "OFTEN NAME of $10 PER",
  )
    .replace("NAME", name)
    .replace("PER", per)
    .replace("OFTEN", often)
}

test "a part is priced for its stated period, which isn't listed as assumed or unread" {
  (per, often, times) = each(
    ("p/h", "hourly", 1_976),
    ("a day", "daily", 260),
    ("pw", "weekly", 52),
    ("every week", "weekly", 52),
    ("each fortnight", "fortnightly", 26),
    ("/ month", "monthly", 12),
    ("p.a.", "annual", 1),
  )
  (name, kind) = each(
    ("super", "super"),
    ("shift loading", "shift loading"),
    ("commission", "commission"),
    ("car allowance", "car"),
    ("travel allowance", "allowance"),
  )
  (figure, yearly) = each(("$90k pa", 90_000), ("$45ph", 88_920))
  (lead, side) = each(("+", "added"), ("incl. a", "included"))
  pay = read_either_way("Salary {figure} {lead} {any_wording(name, per, often)}").pay

  end = only_end(pay)
  expect end.advertised.units == yearly * 100
  expect end.components
      .filter(part => part.kind.label == kind)
      .map(part => "{part.treatment} {part.amount}")
    == ["{side} {10 * times}.00"]
  expect assumed_periods(pay) == [] and pay.unpriced == []
  expect pay.phrase.unread.all(words => words is "travel" | "guaranteed")
}

test "a part that's for any other period is listed as unpriced, and changes no amount" {
  (per, often) = each(
    ("per quarter", "quarterly"),
    ("a night", "nightly"),
    ("each shift", "half-yearly"),
    ("every sale", "bi-monthly"),
    ("/km", "6 monthly"),
    ("per deal", "six-monthly"),
    ("per night shift", "biannual"),
    ("per 2 weeks", "twice weekly"),
    ("per widget", "semi-annual"),
  )
  name = each("loading", "bonus", "car allowance", "meal allowance")
  figure = each("Salary $90k", "Salary $45ph")
  (lead, side) = each(("+", "added"), ("incl. a", "included"))
  wording = any_wording(name, per, often)
  pay = read_either_way("{figure} {lead} {wording}").pay

  plain = standardise(figure, usual).pay
  expect pay.full_time == plain.full_time and pay.assumptions == plain.assumptions
  expect pay.unpriced.map(part => "{part.treatment}") == [side]

  // In "bonus of $10 per deal", the sum takes only the "per".
  is_left = wording.ends_with("$10 {per}") and (per.starts_with("per") or per.starts_with("/"))
  expect pay.phrase.unread.all(
    words => words is "meal" | "guaranteed" or (is_left and per.ends_with(words))
  )
}

test "a word such as 'quarterly' says nothing about the figure" {
  text = each("$90k quarterly", "$90k, reviewed quarterly", "Quarterly $90k")
  pay = standardise(text, usual).pay
  expect only_end(pay).advertised == 90_000 and pay.phrase.unread.size == 1
}

test "a part's period is kept in a sentence of its own" {
  (sentence, name) = each(
    ("This includes a PART.", "super"),
    ("This includes a PART.", "car allowance"),
    ("The PART is included.", "super"),
    ("PART included", "car allowance"),
  )
  part = any_wording(name, "per week", "weekly")
  pay = read_either_way("Salary $90k pa; {sentence.replace("PART", part)}").pay
  expect only_end(pay).components[0].amount == 520
  expect only_end(pay).components[0].treatment is :included and assumed_periods(pay) == []
}

test "a part that's mentioned again is still one part, for its stated period" {
  (per, often) = each(("per month", "monthly"), ("per shift", "quarterly"))
  (name, again) = each(
    ("bonus", "bonus"),
    ("car allowance", each("car", "allowance")),
    ("meal allowance", each("meal allowance", "allowance")),
  )
  first = "$90k {each("incl.", "+")} {any_wording(name, per, often)}"

  // "The allowance" only stands for a car that's inside the figure.
  if name == "car allowance" and again == "allowance" and first.contains("+") { return }

  second = each("The {again} is $10", "The {often} {again} is $10", "The {again} is $10 {per}")
  expect standardise("{first}. {second}", usual).pay.full_time
    == standardise(first, usual).pay.full_time
}

type WholeDollars = Int where 900 <= it <= 40_000

test "a figure shares the period after its super or loading, unless it's large enough to be yearly" (
  dollars: WholeDollars,
  yearly_from: WholeDollars,
  period: Period,
) {
  terms = Terms { ..usual, yearly_from: QuotedDollars(yearly_from) }
  name = each("super", "loading")
  figure = each("${dollars}", "Up to ${dollars}", "${dollars} - ${dollars + 500}")
  pay = read_either_way("{figure} + $1 {name} per {period}", terms).pay

  is_yearly = dollars >= yearly_from
  meant = if is_yearly { Period.year } else { period }
  expect pay.full_time
    == standardise("{figure} per {meant} + $1 per {period} {name}", terms).pay.full_time
  expect assumed_periods(pay) == if meant == period { [] } else { [:period(:year)] }
  expect pay.phrase.unread == []
}

test "a period that's beside the figure stays the figure's" {
  text = each(
    "$78,000 annual bonus $500",
    "$1,500 gross per week + $10 super per day",
    "Weekly wage $1,500 + $10 super per day",
    "$500 bonus weekly wage $1,500",
    "$500 bonus weekly $1,500",
  )
  expect only_end(standardise(text, usual).pay).advertised == 78_000
}

test "a later sum isn't a part's just because a period comes between them" {
  expect only_end(standardise("Salary with car per annum $45,000", usual).pay).base == 45_000
  expect only_end(standardise("$100k + bonus per annum ($125k)", usual).pay).package == 112_000
  expect standardise("$90k + super per annum or $45 per hour", usual) fails :several_figures
}

test "a period that's about something else isn't the part's" {
  part = each(
    "$12,000 car allowance " + each(
      "paid monthly",
      "paid daily",
      "paid quarterly",
      "quarterly commission",
      "/ fuel card",
      "per the award",
      "per company policy",
      "payable weekly",
      "(paid monthly)",
      "weekly pay",
      "fortnightly payments",
      "monthly commission",
      "and weekly lunches",
    ),
    "$12,000 car allowance" + each(", per month", " + monthly RDO", "; Weekly lunches"),
    "$12,000 car allowance"
      + each("\nA day off each year", ". A week of leave", "\nweekly lunches"),
    each("pay weekly,", "monthly RDO and", "weekly pay", "payable daily")
      + " car allowance of $12,000",
    "car allowance paid daily $12,000",
    "fortnightly paid car allowance of $12,000",
    "$12,000 car allowance weekly paid",
    "$12,000 car allowance/fuel card",
  )
  pay = standardise("$90k + {part}", usual).pay
  expect only_end(pay).package == 112_800
  expect assumed_periods(pay) == [:period(:year), :part_period(:car, :year)]
}

test "words after the pay that only look like a period change no amount or assumption" {
  figure = each("Salary $90k", "Salary $80-90k + super", "Pay $35 incl. loading", "Pay $1,500 pw")
  separator = each(", ", " + ", " and ", " - ", " (", "\n", ". ", "\n• ", " + up to ")
  other = each(
    "A day off on your birthday",
    "a week of study leave",
    "A week's leave at Christmas",
    "an hour from Sydney",
    "Each day is different",
    "a day for volunteering",
    "Ph: 03 5550 1234",
    "Ph. 5550 1234",
    "Ph.D required",
    "PD available on request",
    "PA to the CEO",
    "PH rates apply",
  )
  pay = read_either_way("{figure}{separator}{other}").pay

  // An "up to" that belongs to no number makes a ceiling.
  alone = standardise(if separator.contains("up to") { "{figure} max" } else { figure }, usual).pay
  expect pay.full_time == alone.full_time and pay.assumptions == alone.assumptions
}

test "a period that stands apart is still the figure's if it describes nothing else" {
  text = "Pay $1,500"
    + each("\n", ", ", " + super, ", " - ")
    + each("a week", "pw", "each week", "per week")
    + each("", " + super", ", Sydney", " plus super", ". Apply now", "\nApply now")
  expect only_end(read_either_way(text).pay).advertised == 78_000
}

// PER is a period such as "per week". With none, this figure would be taken for a daily rate.
fn any_figure(per: Str) -> Text {
  each(
    "Pay $850 PER",
    "Pay $850 gross PER",
    "Pay $850 (PER)",
    "Pay $850 + super PER",
    "Pay PER: $850",
    "Base salary (PER): $850",
    "The rate PER is $850",
  ).replace("PER", per)
}

test "a period in lower-case initials is the figure's, whatever follows it" {
  text = each("Pay $1,500 + super, pw depending on shifts", "Pay $300 ph. 2027 start")
  expect assumed_periods(read_either_way(text).pay) == []
}

test "a figure is priced for its stated period, wherever that stands" {
  (per, often, times) = each(
    ("per hour", "hourly", 1_976),
    ("per week", "weekly", 52),
    ("p/f", "fortnightly", 26),
    ("per month", "monthly", 12),
  )
  text = each(any_figure(per), each("Pay $850 gross {often}", "$850 base {often}"))
  pay = read_either_way(text + each("", " + bonus", ", Sydney")).pay
  expect only_end(pay).advertised.units == 850 * times * 100 and assumed_periods(pay) == []
}

test "a figure that's for any other period is refused, wherever that stands" {
  unit = each("shift", "night", "visit", "quarter")
  text = each(
    any_figure("per {unit}"),
    "Pay $850 {each("a", "each", "every")} {unit}",
    "Pay $850 (a {unit})",
  )
  expect read_either_way(text) fails :other_period
}

test "a period that belongs to something else isn't the figure's" {
  text = each(
    "2 RDOs per month - $90k",
    "One break per shift, salary $90k",
    "Salary $90k + super per legislation",
    "Salary $90k + a meal",
    "Salary $90k + $10 loading per shift",
    "Salary $90k\nA job that you'll love",
    "Salary $90k base monthly RDO",
    "Salary $90k + 25% loading per shift",
    "Salary $90k a term contract",
  )
  expect only_end(read_either_way(text).pay).advertised == 90_000
}

test "one part that's quoted for two periods is counted once" {
  quotes = ["$15,600", "$15,600 pa", "$1,300 a month", "$600 a fortnight", "$300 pw", "$60 a day"]
  name = each("tool allowance", "car allowance", "bonus")
  first = "$90k {each("incl.", "+")} {quotes[each(0..6)]} {name}"
  expect read_either_way("Salary {first}. The {name} is {quotes[each(0..6)]}").pay.full_time
    == standardise(first, usual).pay.full_time
}

test "a sum that comes to something else in a year is another allowance" {
  second = each("$50 per week", "$1,000 a month", "$5,000", "$5,000 pa")
  pay = read_either_way("Salary $90k incl. $5,200 tool allowance. A tool allowance of {second}").pay
  expect only_end(pay).components.count(part => part.kind is :allowance) == 2
}

// Returns a wording that has a period near the figure, but not as the figure's own, with that
// period and the words that give it.
fn with_loose_period(figure: Str) -> (Text, Period, Text) {
  (period, per, often) = each(
    (Period.day, "a day", "daily"),
    (Period.week, "pw", "weekly"),
    (Period.fortnight, "per fortnight", "fortnightly"),
    (Period.month, "per month", "monthly"),
  )
  gap = each(" + super ", " incl. 25% loading ", " base + super, ", " - ")
  if each(true, false) {
    words = each(per, often)
    return ("Salary {figure}{gap}{words}", period, words)
  }

  if period is not (:week | :fortnight) { return ("Reviewed {often} - {figure}", period, often) }
  text = each("Salary FIGURE PAY", "PAY: FIGURE", "PAY - salary FIGURE", "FIGURE PAY + super")
  (text.replace("FIGURE", figure).replace("PAY", "{often} pay"), period, often)
}

test "only a figure that's too small to be yearly takes a period from further off" (
  dollars: WholeDollars,
  yearly_from: WholeDollars,
) {
  terms = Terms { ..usual, yearly_from: QuotedDollars(yearly_from) }
  (text, period, words) = with_loose_period("${dollars}")
  pay = standardise(text, terms).pay

  is_yearly = dollars >= yearly_from
  meant = if is_yearly { Period.year } else { period }
  expect only_end(pay).advertised
    == only_end(standardise("${dollars} per {meant}", terms).pay).advertised
  expect assumed_periods(pay) == if is_yearly { [:period(:year)] } else { [] }
  expect pay.phrase.unread.any(run => run.contains(words)) == is_yearly
}

test "a salary keeps its bounds when it turns a period down" {
  figure = each("$90k", "$80-90k", "up to $90k", "from $80k")
  pay = read_either_way(with_loose_period(figure).0).pay
  expect pay.phrase.figure == standardise(figure, usual).pay.phrase.figure
  expect assumed_periods(pay) == [:period(:year)]
}

test "a large figure takes a period from beside itself or its name, whatever else is near" {
  text = each(
    "$25,000 " + each("monthly", "gross per month", "base monthly", "(per month)", "salary pcm"),
    each("Monthly: ", "Monthly - ", "Monthly salary: ", "Monthly gross pay - ") + "$25,000",
    each("Salary per month: ", "Package (per month) ", "Monthly pay\nof ") + "$25,000",
  )
  other = each("", " + super per month", " + super fortnightly", ", weekly pay")
  expect only_end(standardise(text + other, usual).pay).advertised == 300_000
}

test "a period that a salary turns down goes to the sum of super or loading before it" {
  figure = each("$90k", "Annual salary $90k", "Up to $90k")
  part = each("+ ", "incl. ") + each("$900 super", "super of $900", "$900 shift loading")
  period = each("per month", "fortnightly")
  pay = read_either_way("{figure} {part}{each(", ", " - ")}{period}").pay
  expect pay.full_time == standardise("{figure} pa {part} {period}", usual).pay.full_time
  expect assumed_periods(pay) == [:period(:year)] and pay.phrase.unread == []
}

test "but not to a sum that has a period already" {
  pay = read_either_way("$90k + $200 pw super, per month").pay
  expect only_end(pay).package == 100_400 and pay.phrase.unread == ["per month"]
}

test "an hourly rate is never taken for a week's pay because the pay is weekly" {
  text = each("PAY - FIGURE", "PAY: FIGURE + super", "FIGURE PAY", "PAY rate of FIGURE")
    .replace("PAY", each("Weekly pay", "fortnightly pay"))
  expect read_either_way(
    text.replace("FIGURE", each("$35", "$30-40", "up to $249"))
  ) fails :unclear_period

  stated = each(
    text.replace("FIGURE", "$35ph"),
    "Hourly rate $35 weekly pay",
    "$35 weekly pay + super per hour",
    "Weekly pay: $35 + super per hour",
  )
  expect only_end(read_either_way(stated).pay).advertised == 69_160
}

test "brackets around a part's period make no difference" {
  text = each(
    "Salary $90k + PART",
    "Pay $1,500 incl. PART",
    "Pay $45ph\n• PART",
    "$90k. This includes PART",
  )
    .replace(
      "PART",
      each("$10 NAME PER", "$10 PER NAME", "NAME of $10 PER", "NAME PER: $10", "NAME ($10) PER"),
    )
    .replace(
      "NAME",
      each("super", "shift loading", "commission", "car allowance", "meal allowance"),
    )
  per = each("per month", "pw", "p.a.", "a day", "/hr", "per deal", "a night")
  is_advertisement = each(false, true)
  [found, meant] = ["({per})", per].map(words => {
    written = text.replace("PER", words)
    phrases = if is_advertisement { find_phrases(written, usual) } else { [written] }
    phrases.map(phrase => {
      pay = standardise(phrase, usual).pay catch refusal { return "{refusal}" }
      "{pay.full_time} {pay.assumptions} {pay.unpriced.map(part => part.kind)}"
    })
  }) else panic("there are two")

  expect found == meant
}

test "a period in brackets may have a describing word" {
  part = each("$500 commission (per new client)", "commission (per new client): $500")
  expect read_either_way("$80k + {part}").pay.unpriced.map(each => each.words) == [part]
}

test "other brackets give a part no period" {
  aside = each("(monthly)", "(Quarterly)", "(paid monthly)", "(per the award)", "(a day off too)")
  pay = read_either_way("$90k + $12,000 car allowance {aside}").pay
  expect only_end(pay).package == 112_800
  expect assumed_periods(pay) == [:period(:year), :part_period(:car, :year)]
}

test "a period in brackets doesn't cost a phrase its figure" {
  text = each("Pay $45 (per hour) car provided", "$45 + 25% loading (per shift)")
  expect only_end(read_either_way(text).pay).advertised == 88_920
}

test "'every' is read as 'each' is, beside a figure or a part" {
  text = each(
    any_figure("PER"),
    "Pay $90k + super PER",
    "Pay $90k + $10 PER car allowance",
    "Pay $90k + car allowance of $10 PER",
    "Pay $90k + a lunch PER",
    "Pay $90k\nPER is different",
  )
  unit = each("hour", "day", "week", "fortnight", "month", "year")
  found = read_either_way(text.replace("PER", "Every {unit}")).pay
  meant = standardise(text.replace("PER", "Each {unit}"), usual).pay
  expect found.full_time == meant.full_time and found.assumptions == meant.assumptions
}
