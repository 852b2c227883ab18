// Checks the pay where a part's percentage isn't simply a share of base pay.

import ../payphrase { standardise }
import ../phrase { Percent }
import ../pricing/terms { Terms }
import ./helpers/calls { advertised, described, read_either_way }
import ./helpers/results { phrase_amounts }
import ./helpers/usual_terms { usual }

type Percentage = Int where 1 <= it <= 30

test "super is priced at the allowed rate that's nearest to the supplied one, which is listed" (
  low: Percentage,
  width: Percentage,
  supplied: Percentage,
) {
  high = low + width
  (rates, least) = each(
    (each("up to HIGH%", "max HIGH%", "up to LOW-HIGH%"), 0),
    (each("LOW-HIGH%", "LOW% to HIGH%", "between LOW and HIGH%"), low),
  )
  figure = each("Salary $90k +", "Up to $45ph incl.", "$80-90k\nOur benefits include")
  part = each("{rates} super", "super ({rates})").replace("LOW", "{low}").replace("HIGH", "{high}")
  terms = Terms { ..usual, super_rate: Percent(supplied) }
  pay = read_either_way("{figure} {part}", terms).pay

  allowed = List.filled_by(high - least + 1, i => least + i)
  nearest = allowed.min_by(rate => (rate - supplied).abs()) else panic("a rate is allowed")
  expect pay.full_time == standardise("{figure} {nearest}% super", terms).pay.full_time
  expect pay.assumptions.filter(each => each is :rate(_, _))
    == [:rate(:superannuation, Percent(nearest))]
  expect pay.unpriced == []
}

test "two mentions of super allow the rates that both do" {
  (first, second, rate) = each(
    ("up to 17% super", "Super is 14-20%", 14),
    ("super", "Super is up to 10%", 10),
    ("up to 10% super", "Super is up to $9,000", 10),
    ("up to $9,000 super", "Super is up to 10%", 10),
  )
  expect standardise("$90k + {first}. {second}", usual).pay.full_time
    == standardise("$90k + {rate}% super", usual).pay.full_time
}

test "a floor for super is priced at that or the supplied rate, whichever is higher" (
  floor: Percentage,
  supplied: Percentage,
) {
  part = each(
    each("at least N%", "minimum N%", "a minimum of N%", "N% or more", "N% minimum", "N%+")
      + " super",
    "super " + each("of at least N%", "from N%", "(min N%)", "(N% minimum)", "of N% or more"),
    each("minimum super of N%", "N% super minimum", "N% super (or higher)"),
  )
  figure = each("Salary $90k +", "Up to $45ph incl.")
  terms = Terms { ..usual, super_rate: Percent(supplied) }
  pay = read_either_way("{figure} {part.replace("N", "{floor}")}", terms).pay

  rate = max(floor, supplied)
  expect pay.full_time == standardise("{figure} {rate}% super", terms).pay.full_time
  expect pay.assumptions.filter(each => each is :rate(_, _))
    == [:rate(:superannuation, Percent(rate))]
  expect pay.unpriced == [] and pay.phrase.unread == []
}

test "a floor that's only near super's percentage leaves it exact" {
  (text, meant) = each(
    ("10% super " + each("from day one", "minimum age applies", "\nMinimum"), "10% super"),
    ("10% super, minimum 2 years' experience", "10% super"),
    ("10% super + bonus of 5% or more", "10% super + 5% bonus"),
    ("bonus 15%+ super", "15% bonus + super"),
  )
  expect read_either_way("$90k + {text}").pay.full_time
    == standardise("$90k + {meant}", usual).pay.full_time
}

test "any other part that's a bound or a range has no price" {
  part = each(
    each("up to 20%", "10-30%", "at least 15%") + each(" loading", " leave loading", " bonus"),
    each("up to $9,000 super", "at least $9,000 super"),
  )
  expect read_either_way("$90k + {part}").pay.unpriced.map(each => each.words) == [part]
}

test "a percentage of what the business takes in is listed as unpriced, and changes no amount" {
  takings = each("sales", "all new revenue", "net profit", "your billings", "the gross margin")
  part = each(
    "2% NAME on TAKINGS",
    "2% uncapped NAME paid on TAKINGS",
    "2% NAME, based on TAKINGS",
    "2% NAME (on TAKINGS)",
    "NAME of 2% of TAKINGS",
    "NAME (2%) on TAKINGS",
    "2% of sales NAME",
    "NAME on sales of 2%",
    "2% NAME per sale",
  )
    .replace("NAME", each("commission", "bonus"))
    .replace("TAKINGS", takings)
  (lead, side) = each(("+", "added"), ("incl.", "included"))
  figure = each("Salary $80k", "Up to $45ph")
  pay = read_either_way("{figure} {lead} {part}").pay

  expect pay.full_time == standardise(figure, usual).pay.full_time
  expect pay.unpriced.map(each => "{each.treatment}") == [side]
}

test "such a part is still one unpriced part when only one mention says what it's of" {
  text = each(
    "$80k + 2% commission on sales. The commission is 2%",
    "$80k + 2% commission. The 2% commission is paid on all sales",
  )
  pay = read_either_way(text).pay
  expect pay.full_time == standardise("$80k", usual).pay.full_time and pay.unpriced.size == 1
}

test "a percentage is still of base pay when sales are only near it" {
  part = each(
    "10% sales bonus",
    "10% bonus"
      + each(" on base salary", " on base and sales training", " on top of sales training"),
    "10% bonus" + each(" on achieving sales", " based on sales targets", " on sales performance"),
    "10% bonus" + each(", Head of Sales", " - on the sales team", "\nOn Sales Street"),
  )
  expect read_either_way("Salary $80k + {part}").pay.full_time
    == standardise("$80k + 10% bonus", usual).pay.full_time
}

test "super that's a ceiling or a range is priced at the nearest rate to the supplied one" {
  (text, expected, rate) = each(
    ("$90k + up to 17% super", "base $90,000.00 + super $10,800.00 = package $100,800.00", 12),
    (
      "$112k incl. up to 17% super",
      "base $100,000.00 + super $12,000.00 = package $112,000.00",
      12,
    ),
    ("$100k + 14-17% super", "base $100,000.00 + super $14,000.00 = package $114,000.00", 14),
    ("$90k + up to 10% super", "base $90,000.00 + super $9,000.00 = package $99,000.00", 10),
  )
  expect phrase_amounts(text) == expected
  expect described(text).ends_with("Assumed: the figure is per year; super at {rate}%.")
}

test "that rate is no lower bound on the pay" {
  expect phrase_amounts("Up to $100k + up to 17% super")
    == "base up to $100,000.00 + super up to $12,000.00 = package up to $112,000.00"
}

test "super whose percentage is a floor is priced, and its rate is listed" {
  (text, meant, rate) = each(
    ("$90k + at least 15% super", "base $90,000.00 + super $13,500.00 = package $103,500.00", 15),
    ("$90k + minimum 10% super", "base $90,000.00 + super $10,800.00 = package $100,800.00", 12),
    (
      "$115k incl. at least 15% super",
      "base $100,000.00 + super $15,000.00 = package $115,000.00",
      15,
    ),
  )
  expect phrase_amounts(text) == meant and described(text).contains("super at {rate}%")
}

test "super whose percentage is a floor is priced as it is in a phrase" {
  text =
    each("$90k + at least 15% super", "$90k + minimum 10% super", "$115k incl. at least 15% super")
  expect advertised(text) == standardise(text, usual).description
}

test "a percentage of sales or profits isn't priced" {
  part = each("2% commission on all sales", "10% bonus on profits")
  expect described("$80k + {part}").starts_with(
    "Full-time: base $80,000.00 + super $9,600.00 = package $89,600.00 per year."
      + " On top, not priced: {part}."
  )
}

test "any other percentage of commission or bonus is of base pay" {
  expect phrase_amounts(each("$80k + 10% commission", "$80k + 10% bonus on base salary"))
    .ends_with("= package $97,600.00")
}

test "a rate after its part isn't given to the next part" {
  expect phrase_amounts("$100k + super 17% bonus 10%")
    == "base $100,000.00 + super $17,000.00 + bonus $10,000.00 = package $127,000.00"
}

test "each part in a list with no commas keeps its own rate" {
  parts = [
    ("super", "17%"),
    ("bonus", "10%"),
    ("leave loading", "20%"),
    ("commission", "5%"),
  ].first_items(each(2..=4))
  is_rate_first = each(false, true)
  entries =
    parts.map(((name, rate)) => if is_rate_first { "{rate} {name}" } else { "{name} {rate}" })
  expect read_either_way("$100k + {entries.join(each(" ", "\n"))}").pay.full_time
    == standardise("$100k + {entries.join(" + ")}", usual).pay.full_time
}
