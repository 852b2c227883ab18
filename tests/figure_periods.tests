// Checks which period a figure is priced for.

import ../payphrase { standardise }
import ../phrase { Period, QuotedDollars }
import ../pricing/terms { Terms }
import ./helpers/calls { described, only_phrase, read_either_way }
import ./helpers/results { assumed_periods, only_end, phrase_amounts }
import ./helpers/usual_terms { capped, usual }

test "the terms say how large a daily rate can be" {
  expect standardise("$1,000 + super", capped) fails :unclear_period

  result = standardise("$1,000 + super", Terms { ..capped, daily_below: 1_200 })
  expect result.description.contains("base $260,000.00 + super $30,000.00 = package $290,000.00")
  expect result.pay.assumptions.has(:period(:day))
  expect result.pay.assumptions.has(:super_cap(30_000))
}

test "the figure takes a period that follows its name" {
  expect phrase_amounts(each("Pay per week: $850", "$850 gross weekly + super"))
    == "base $44,200.00 + super $5,304.00 = package $49,504.00"
}

test "pay per shift is refused wherever that's said" {
  text = each("Pay per shift: $300", "$300 + super per shift", "$200 a night", "$90k a shift")
  expect described(text) fails :other_period
}

test "'every week' is the figure's period" {
  expect phrase_amounts("$850 every week")
    == "base $44,200.00 + super $5,304.00 = package $49,504.00"
}

test "a day off, a phone number or a PD allowance doesn't give the pay a period" {
  text = each(
    "$90k + super + a day off on your birthday",
    only_phrase("Salary $90k + super\nPh: 03 5550 1234"),
  )
  expect phrase_amounts(text) == "base $90,000.00 + super $10,800.00 = package $100,800.00"
  expect phrase_amounts("$90k + super + $2k PD allowance")
    == "base $90,000.00 + super $10,800.00 + allowance $2,000.00 = package $102,800.00"
}

test "a yearly figure doesn't share the period of its super" {
  expect phrase_amounts(each("$90,000 + $900 super per month", "$90,000 pa + $900 super per month"))
    == "base $90,000.00 + super $10,800.00 = package $100,800.00"
  expect assumed_periods(standardise("$90,000 + $900 super per month", usual).pay)
    == [:period(:year)]
}

test "a smaller figure does" {
  expect phrase_amounts("$1,500 + $180 super per week")
    == "base $78,000.00 + super $9,360.00 = package $87,360.00"
}

test "a salary isn't multiplied by a period that stands apart from it, or by 'weekly pay'" {
  text = each(
    "$90k + super per month",
    "$90,000 + super fortnightly",
    "Salary $90,000 weekly pay",
    "$90k + $900 super, per month",
  )
  expect phrase_amounts(text) == "base $90,000.00 + super $10,800.00 = package $100,800.00"
  expect assumed_periods(standardise(text, usual).pay) == [:period(:year)]
}

test "'weekly pay' doesn't make an hourly rate weekly" {
  expect described("Weekly pay - $35") fails :unclear_period
}

test "a period beside a large figure, or apart from a smaller one, is the figure's" {
  (text, base) = each(
    (each("$25,000 per month", "Monthly salary $25,000"), "$300,000.00"),
    ("$750 + super per day", "$195,000.00"),
    ("Weekly pay - $1,500", "$78,000.00"),
  )
  expect phrase_amounts(text).starts_with("base {base} ")
    and assumed_periods(standardise(text, usual).pay) == []
}

test "a word such as 'quarterly' says nothing about the figure" {
  text = each("$90k quarterly", "$90k, reviewed quarterly", "Quarterly $90k")
  pay = standardise(text, usual).pay
  expect only_end(pay).advertised == 90_000 and pay.phrase.unread.size == 1
}

type WholeDollars = Int where 900 <= it <= 40_000

test "a figure shares the period after its super or loading, unless it's large enough to be yearly" (
  dollars: WholeDollars,
  yearly_from: WholeDollars,
  period: Period,
) {
  terms = Terms { ..usual, yearly_from: QuotedDollars(yearly_from) }
  name = each("super", "loading")
  figure = each("${dollars}", "Up to ${dollars}", "${dollars} - ${dollars + 500}")
  pay = read_either_way("{figure} + $1 {name} per {period}", terms).pay

  is_yearly = dollars >= yearly_from
  meant = if is_yearly { Period.year } else { period }
  expect pay.full_time
    == standardise("{figure} per {meant} + $1 per {period} {name}", terms).pay.full_time
  expect assumed_periods(pay) == if meant == period { [] } else { [:period(:year)] }
  expect pay.phrase.unread == []
}

test "a period that's beside the figure stays the figure's" {
  text = each(
    "$78,000 annual bonus $500",
    "$1,500 gross per week + $10 super per day",
    "Weekly wage $1,500 + $10 super per day",
    "$500 bonus weekly wage $1,500",
    "$500 bonus weekly $1,500",
  )
  expect only_end(standardise(text, usual).pay).advertised == 78_000
}

test "words after the pay that only look like a period change no amount or assumption" {
  figure = each("Salary $90k", "Salary $80-90k + super", "Pay $35 incl. loading", "Pay $1,500 pw")
  separator = each(", ", " + ", " and ", " - ", " (", "\n", ". ", "\n• ", " + up to ")
  other = each(
    "A day off on your birthday",
    "a week of study leave",
    "A week's leave at Christmas",
    "an hour from Sydney",
    "Each day is different",
    "a day for volunteering",
    "Ph: 03 5550 1234",
    "Ph. 5550 1234",
    "Ph.D required",
    "PD available on request",
    "PA to the CEO",
    "PH rates apply",
  )
  pay = read_either_way("{figure}{separator}{other}").pay

  // An "up to" that belongs to no number makes a ceiling.
  alone = standardise(if separator.contains("up to") { "{figure} max" } else { figure }, usual).pay
  expect pay.full_time == alone.full_time and pay.assumptions == alone.assumptions
}

test "a period that stands apart is still the figure's if it describes nothing else" {
  text = "Pay $1,500"
    + each("\n", ", ", " + super, ", " - ")
    + each("a week", "pw", "each week", "per week")
    + each("", " + super", ", Sydney", " plus super", ". Apply now", "\nApply now")
  expect only_end(read_either_way(text).pay).advertised == 78_000
}

// PER is a period such as "per week". With none, this figure would be taken for a daily rate.
fn any_figure(per: Str) -> Text {
  each(
    "Pay $850 PER",
    "Pay $850 gross PER",
    "Pay $850 (PER)",
    "Pay $850 + super PER",
    "Pay PER: $850",
    "Base salary (PER): $850",
    "The rate PER is $850",
  ).replace("PER", per)
}

test "a period in lower-case initials is the figure's, whatever follows it" {
  text = each("Pay $1,500 + super, pw depending on shifts", "Pay $300 ph. 2027 start")
  expect assumed_periods(read_either_way(text).pay) == []
}

test "a figure is priced for its stated period, wherever that stands" {
  (per, often, times) = each(
    ("per hour", "hourly", 1_976),
    ("per week", "weekly", 52),
    ("p/f", "fortnightly", 26),
    ("per month", "monthly", 12),
  )
  text = each(any_figure(per), each("Pay $850 gross {often}", "$850 base {often}"))
  pay = read_either_way(text + each("", " + bonus", ", Sydney")).pay
  expect only_end(pay).advertised.units == 850 * times * 100 and assumed_periods(pay) == []
}

test "a figure that's for any other period is refused, wherever that stands" {
  unit = each("shift", "night", "visit", "quarter")
  text = each(
    any_figure("per {unit}"),
    "Pay $850 {each("a", "each", "every")} {unit}",
    "Pay $850 (a {unit})",
  )
  expect read_either_way(text) fails :other_period
}

test "a period that belongs to something else isn't the figure's" {
  text = each(
    "2 RDOs per month - $90k",
    "One break per shift, salary $90k",
    "Salary $90k + super per legislation",
    "Salary $90k + a meal",
    "Salary $90k + $10 loading per shift",
    "Salary $90k\nA job that you'll love",
    "Salary $90k base monthly RDO",
    "Salary $90k + 25% loading per shift",
    "Salary $90k a term contract",
  )
  expect only_end(read_either_way(text).pay).advertised == 90_000
}

// Returns a wording that has a period near the figure, but not as the figure's own, with that
// period and the words that give it.
fn with_loose_period(figure: Str) -> (Text, Period, Text) {
  (period, per, often) = each(
    (Period.day, "a day", "daily"),
    (Period.week, "pw", "weekly"),
    (Period.fortnight, "per fortnight", "fortnightly"),
    (Period.month, "per month", "monthly"),
  )
  gap = each(" + super ", " incl. 25% loading ", " base + super, ", " - ")
  if each(true, false) {
    words = each(per, often)
    return ("Salary {figure}{gap}{words}", period, words)
  }

  if period is not (:week | :fortnight) { return ("Reviewed {often} - {figure}", period, often) }
  text = each("Salary FIGURE PAY", "PAY: FIGURE", "PAY - salary FIGURE", "FIGURE PAY + super")
  (text.replace("FIGURE", figure).replace("PAY", "{often} pay"), period, often)
}

test "only a figure that's too small to be yearly takes a period from further off" (
  dollars: WholeDollars,
  yearly_from: WholeDollars,
) {
  terms = Terms { ..usual, yearly_from: QuotedDollars(yearly_from) }
  (text, period, words) = with_loose_period("${dollars}")
  pay = standardise(text, terms).pay

  is_yearly = dollars >= yearly_from
  meant = if is_yearly { Period.year } else { period }
  expect only_end(pay).advertised
    == only_end(standardise("${dollars} per {meant}", terms).pay).advertised
  expect assumed_periods(pay) == if is_yearly { [:period(:year)] } else { [] }
  expect pay.phrase.unread.any(run => run.contains(words)) == is_yearly
}

test "a salary keeps its bounds when it turns a period down" {
  figure = each("$90k", "$80-90k", "up to $90k", "from $80k")
  pay = read_either_way(with_loose_period(figure).0).pay
  expect pay.phrase.figure == standardise(figure, usual).pay.phrase.figure
  expect assumed_periods(pay) == [:period(:year)]
}

test "a large figure takes a period from beside itself or its name, whatever else is near" {
  text = each(
    "$25,000 " + each("monthly", "gross per month", "base monthly", "(per month)", "salary pcm"),
    each("Monthly: ", "Monthly - ", "Monthly salary: ", "Monthly gross pay - ") + "$25,000",
    each("Salary per month: ", "Package (per month) ", "Monthly pay\nof ") + "$25,000",
  )
  other = each("", " + super per month", " + super fortnightly", ", weekly pay")
  expect only_end(standardise(text + other, usual).pay).advertised == 300_000
}

test "a period that a salary turns down goes to the sum of super or loading before it" {
  figure = each("$90k", "Annual salary $90k", "Up to $90k")
  part = each("+ ", "incl. ") + each("$900 super", "super of $900", "$900 shift loading")
  period = each("per month", "fortnightly")
  pay = read_either_way("{figure} {part}{each(", ", " - ")}{period}").pay
  expect pay.full_time == standardise("{figure} pa {part} {period}", usual).pay.full_time
  expect assumed_periods(pay) == [:period(:year)] and pay.phrase.unread == []
}

test "but not to a sum that has a period already" {
  pay = read_either_way("$90k + $200 pw super, per month").pay
  expect only_end(pay).package == 100_400 and pay.phrase.unread == ["per month"]
}

test "an hourly rate is never taken for a week's pay because the pay is weekly" {
  text = each("PAY - FIGURE", "PAY: FIGURE + super", "FIGURE PAY", "PAY rate of FIGURE")
    .replace("PAY", each("Weekly pay", "fortnightly pay"))
  expect read_either_way(
    text.replace("FIGURE", each("$35", "$30-40", "up to $249"))
  ) fails :unclear_period

  stated = each(
    text.replace("FIGURE", "$35ph"),
    "Hourly rate $35 weekly pay",
    "$35 weekly pay + super per hour",
    "Weekly pay: $35 + super per hour",
  )
  expect only_end(read_either_way(stated).pay).advertised == 69_160
}

test "'every' is read as 'each' is, beside a figure or a part" {
  text = each(
    any_figure("PER"),
    "Pay $90k + super PER",
    "Pay $90k + $10 PER car allowance",
    "Pay $90k + car allowance of $10 PER",
    "Pay $90k + a lunch PER",
    "Pay $90k\nPER is different",
  )
  unit = each("hour", "day", "week", "fortnight", "month", "year")
  found = read_either_way(text.replace("PER", "Every {unit}")).pay
  meant = standardise(text.replace("PER", "Each {unit}"), usual).pay
  expect found.full_time == meant.full_time and found.assumptions == meant.assumptions
}
