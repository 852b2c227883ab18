// Checks that a part is priced for its own period, wherever that stands.

import ../payphrase { find_phrases, read, standardise }
import ./helpers/calls { described, only_phrase, read_either_way }
import ./helpers/results { assumed_periods, only_end, phrase_amounts }
import ./helpers/usual_terms { usual }

test "a part's sum takes the period that's beside its name" {
  phrase = each(
    "$90k + $1,000 car allowance per month",
    "$90k + monthly car allowance of $1,000",
    only_phrase("Salary $90,000 + super\n$1,000 car allowance per month"),
  )
  :exactly(end) = standardise(phrase, usual).pay.full_time else panic("it's one figure")
  expect end.base == 90_000 and end.package == 112_800
  expect end.components.map(part => "{part.kind.label} {part.amount}").sorted()
    == ["car 12000.00", "super 10800.00"]
  expect assumed_periods(standardise(phrase, usual).pay) == [:period(:year)]
    and read(phrase).unread == []
}

test "it does so inside the figure, and beside a ceiling" {
  expect phrase_amounts("$90k incl. $1,000 car allowance per month")
    == "base $78,000.00 + car $12,000.00 + super $9,360.00 = package $99,360.00"
  expect phrase_amounts("Up to $90k + $250 car allowance pw")
    == "base up to $90,000.00 + car up to $13,000.00 + super up to $10,800.00"
      + " = package up to $113,800.00"
}

test "it does so beside an hourly rate" {
  text = each("$45ph + $50 travel allowance per day", "$45ph + daily travel allowance of $50")
  expect phrase_amounts(text)
    == "base $88,920.00 + allowance $13,000.00 + super $10,670.40 = package $112,590.40"
  expect standardise(text, usual).pay.assumptions.has(:days_per_week(5))
  expect phrase_amounts("$45ph + annual bonus of $5,000")
    == "base $88,920.00 + bonus $5,000.00 + super $10,670.40 = package $104,590.40"
}

test "when the money arrives isn't a part's period" {
  text = each(
    "$90k + $12,000 car allowance paid fortnightly",
    "$90k + $12,000 car allowance, weekly pay",
  )
  expect phrase_amounts(text)
    == "base $90,000.00 + car $12,000.00 + super $10,800.00 = package $112,800.00"
}

test "a period beside the sum wins over one beside the name" {
  expect phrase_amounts("$90k + annual bonus of $500 per month")
    == "base $90,000.00 + bonus $6,000.00 + super $10,800.00 = package $106,800.00"
}

test "a part that's per quarter, shift or sale isn't priced" {
  part = each("$500 commission per deal", "$100 meal allowance per shift", "$5k quarterly bonus")
  expect described("$80k + {part}")
    == "Full-time: base $80,000.00 + super $9,600.00 = package $89,600.00 per year."
      + " On top, not priced: {part}."
      + " Assumed: the figure is per year; super at 12%; super is on top."
}

test "a part's period may be in brackets" {
  text = each("$90k + $1,000 car allowance (per month)", "$90k + $1,000 (per month) car allowance")
  expect phrase_amounts(text)
    == "base $90,000.00 + car $12,000.00 + super $10,800.00 = package $112,800.00"
  expect assumed_periods(standardise(text, usual).pay) == [:period(:year)]
  expect described("$80k + $500 commission (per deal)")
    .contains("package $89,600.00 per year. On top, not priced: $500 commission (per deal).")
}

// PER is a period such as "per month", and OFTEN is one such as "monthly".
fn any_wording(name: Str, per: Str, often: Str) -> Text {
  each(
    "$10 NAME PER",
    "$10 NAME OFTEN",
    "$10 OFTEN NAME",
    "$10 guaranteed OFTEN NAME",
    "OFTEN $10 NAME",
    "OFTEN NAME of $10",
    "OFTEN NAME ($10)",
    "NAME PER of $10",
    "NAME OFTEN: $10",
    "NAME of $10 PER",
    "OFTEN NAME of $10 PER",
  )
    .replace("NAME", name)
    .replace("PER", per)
    .replace("OFTEN", often)
}

test "a part is priced for its stated period, which isn't listed as assumed or unread" {
  (per, often, times) = each(
    ("p/h", "hourly", 1_976),
    ("a day", "daily", 260),
    ("pw", "weekly", 52),
    ("every week", "weekly", 52),
    ("each fortnight", "fortnightly", 26),
    ("/ month", "monthly", 12),
    ("p.a.", "annual", 1),
  )
  (name, kind) = each(
    ("super", "super"),
    ("shift loading", "shift loading"),
    ("commission", "commission"),
    ("car allowance", "car"),
    ("travel allowance", "allowance"),
  )
  (figure, yearly) = each(("$90k pa", 90_000), ("$45ph", 88_920))
  (lead, side) = each(("+", "added"), ("incl. a", "included"))
  pay = read_either_way("Salary {figure} {lead} {any_wording(name, per, often)}").pay

  end = only_end(pay)
  expect end.advertised.units == yearly * 100
  expect end.components
      .filter(part => part.kind.label == kind)
      .map(part => "{part.treatment} {part.amount}")
    == ["{side} {10 * times}.00"]
  expect assumed_periods(pay) == [] and pay.unpriced == []
  expect pay.phrase.unread.all(words => words is "travel" | "guaranteed")
}

test "a part that's for any other period is listed as unpriced, and changes no amount" {
  (per, often) = each(
    ("per quarter", "quarterly"),
    ("a night", "nightly"),
    ("each shift", "half-yearly"),
    ("every sale", "bi-monthly"),
    ("/km", "6 monthly"),
    ("per deal", "six-monthly"),
    ("per night shift", "biannual"),
    ("per 2 weeks", "twice weekly"),
    ("per widget", "semi-annual"),
  )
  name = each("loading", "bonus", "car allowance", "meal allowance")
  figure = each("Salary $90k", "Salary $45ph")
  (lead, side) = each(("+", "added"), ("incl. a", "included"))
  wording = any_wording(name, per, often)
  pay = read_either_way("{figure} {lead} {wording}").pay

  plain = standardise(figure, usual).pay
  expect pay.full_time == plain.full_time and pay.assumptions == plain.assumptions
  expect pay.unpriced.map(part => "{part.treatment}") == [side]

  // In "bonus of $10 per deal", the sum takes only the "per".
  is_left = wording.ends_with("$10 {per}") and (per.starts_with("per") or per.starts_with("/"))
  expect pay.phrase.unread.all(
    words => words is "meal" | "guaranteed" or (is_left and per.ends_with(words))
  )
}

test "a part's period is kept in a sentence of its own" {
  (sentence, name) = each(
    ("This includes a PART.", "super"),
    ("This includes a PART.", "car allowance"),
    ("The PART is included.", "super"),
    ("PART included", "car allowance"),
  )
  part = any_wording(name, "per week", "weekly")
  pay = read_either_way("Salary $90k pa; {sentence.replace("PART", part)}").pay
  expect only_end(pay).components[0].amount == 520
  expect only_end(pay).components[0].treatment is :included and assumed_periods(pay) == []
}

test "a part that's mentioned again is still one part, for its stated period" {
  (per, often) = each(("per month", "monthly"), ("per shift", "quarterly"))
  (name, again) = each(
    ("bonus", "bonus"),
    ("car allowance", each("car", "allowance")),
    ("meal allowance", each("meal allowance", "allowance")),
  )
  first = "$90k {each("incl.", "+")} {any_wording(name, per, often)}"

  // "The allowance" only stands for a car that's inside the figure.
  if name == "car allowance" and again == "allowance" and first.contains("+") { return }

  second = each("The {again} is $10", "The {often} {again} is $10", "The {again} is $10 {per}")
  expect standardise("{first}. {second}", usual).pay.full_time
    == standardise(first, usual).pay.full_time
}

test "a later sum isn't a part's just because a period comes between them" {
  expect only_end(standardise("Salary with car per annum $45,000", usual).pay).base == 45_000
  expect only_end(standardise("$100k + bonus per annum ($125k)", usual).pay).package == 112_000
  expect standardise("$90k + super per annum or $45 per hour", usual) fails :several_figures
}

test "a period that's about something else isn't the part's" {
  part = each(
    "$12,000 car allowance " + each(
      "paid monthly",
      "paid daily",
      "paid quarterly",
      "quarterly commission",
      "/ fuel card",
      "per the award",
      "per company policy",
      "payable weekly",
      "(paid monthly)",
      "weekly pay",
      "fortnightly payments",
      "monthly commission",
      "and weekly lunches",
    ),
    "$12,000 car allowance" + each(", per month", " + monthly RDO", "; Weekly lunches"),
    "$12,000 car allowance"
      + each("\nA day off each year", ". A week of leave", "\nweekly lunches"),
    each("pay weekly,", "monthly RDO and", "weekly pay", "payable daily")
      + " car allowance of $12,000",
    "car allowance paid daily $12,000",
    "fortnightly paid car allowance of $12,000",
    "$12,000 car allowance weekly paid",
    "$12,000 car allowance/fuel card",
  )
  pay = standardise("$90k + {part}", usual).pay
  expect only_end(pay).package == 112_800
  expect assumed_periods(pay) == [:period(:year), :part_period(:car, :year)]
}

test "brackets around a part's period make no difference" {
  text = each(
    "Salary $90k + PART",
    "Pay $1,500 incl. PART",
    "Pay $45ph\n• PART",
    "$90k. This includes PART",
  )
    .replace(
      "PART",
      each("$10 NAME PER", "$10 PER NAME", "NAME of $10 PER", "NAME PER: $10", "NAME ($10) PER"),
    )
    .replace(
      "NAME",
      each("super", "shift loading", "commission", "car allowance", "meal allowance"),
    )
  per = each("per month", "pw", "p.a.", "a day", "/hr", "per deal", "a night")
  is_advertisement = each(false, true)
  [found, meant] = ["({per})", per].map(words => {
    written = text.replace("PER", words)
    phrases = if is_advertisement { find_phrases(written, usual) } else { [written] }
    phrases.map(phrase => {
      pay = standardise(phrase, usual).pay catch refusal { return "{refusal}" }
      "{pay.full_time} {pay.assumptions} {pay.unpriced.map(part => part.kind)}"
    })
  }) else panic("there are two")

  expect found == meant
}

test "a period in brackets may have a describing word" {
  part = each("$500 commission (per new client)", "commission (per new client): $500")
  expect read_either_way("$80k + {part}").pay.unpriced.map(each => each.words) == [part]
}

test "other brackets give a part no period" {
  aside = each("(monthly)", "(Quarterly)", "(paid monthly)", "(per the award)", "(a day off too)")
  pay = read_either_way("$90k + $12,000 car allowance {aside}").pay
  expect only_end(pay).package == 112_800
  expect assumed_periods(pay) == [:period(:year), :part_period(:car, :year)]
}

test "a period in brackets doesn't cost a phrase its figure" {
  text = each("Pay $45 (per hour) car provided", "$45 + 25% loading (per shift)")
  expect only_end(read_either_way(text).pay).advertised == 88_920
}
