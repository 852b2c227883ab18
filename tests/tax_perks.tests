// Checks that salary packaging or a salary sacrifice leaves the pay alone.

import ../payphrase { find_phrases, standardise }
import ./helpers/calls { advertised, one_pay, roles }
import ./helpers/choices { pick }
import ./helpers/offers { Offer, layouts, range_of, range_of_phrase, roles_of }
import ./helpers/results { job_amounts, phrase_amounts }
import ./helpers/usual_terms { usual }

test "a tax perk doesn't spoil the salary" {
  (line, perk) = each(
    (
      "Increase your take-home pay with salary packaging of up to $15,900",
      "salary packaging of up to $15,900",
    ),
    (
      "Salary packaging of up to $15,900 to boost your after-tax income",
      "Salary packaging of up to $15,900",
    ),
    ("Salary sacrifice up to $30,000 into super", "Salary sacrifice up to $30,000 into super"),
  )
  text = "Salary $90,000 + super | {line}"
  expect job_amounts(text) == "base $90,000.00 + super $10,800.00 = package $100,800.00"
  expect one_pay(text).unpriced.map(part => part.words) == [perk] and roles(text) == "used"
}

test "nor does it in the salary's own sentence" {
  text = "Salary $90,000 + super + salary packaging to increase your take-home pay"
  expect phrase_amounts(text) == "base $90,000.00 + super $10,800.00 = package $100,800.00"
  expect advertised(text) == standardise(text, usual).description
  expect one_pay(text).unpriced.map(part => part.words) == ["salary packaging"]
}

test "pay after tax is still refused" {
  text = each("Take-home pay of $70,000 with salary packaging", "$1,200 per week take-home")
  expect one_pay(text) fails :unsupported(_)
  expect phrase_amounts(text) fails :unsupported(_)
}

test "a word for after tax has a figure refused from beside it or its name, or with no perk named" {
  text = each(
    each("After-tax income of $70,000", "$70,000 (net of tax)", "$70k pa, after tax,")
      + " + salary packaging",
    "Take-home pay "
      + each("with salary packaging is $70,000", "of $1,200 pw after salary sacrifice"),
    "Salary $70,000. This salary is after tax, with salary packaging",
    "Salary $70,000 + salary packaging. Boost your take-home pay",
    "Salary $70,000 + "
      + each("packaging", "no sacrifice", "perks")
      + " to boost your take-home pay",
    "Salary US$70,000 + salary packaging to boost your take-home pay",
  )
  expect phrase_amounts(text) fails :unsupported(_)
}

test "from anywhere else in the perk's sentence, it's only listed as unread" {
  text = each(
    "Salary $90,000"
      + each(", take home more", " - take-home pay is higher")
      + " with salary packaging",
    "Increase your take-home pay with salary packaging on a $90,000 salary",
    "Salary packaging on top of $90,000 to boost take-home pay",
    "Salary $90,000 + salary packaging of $15,900 pa plus $2,650 pa for meals, to boost take-home pay",
    "Salary $90,000 + salary sacrificing to boost your take-home pay",
  )
  expect phrase_amounts(text) == phrase_amounts("$90,000")
    and job_amounts(text) == phrase_amounts(text)
  expect one_pay(text).unread.any(words => words.contains("home"))
}

test "a sum is sacrificed into super in any order of words" {
  perk = each(
    each("Salary sacrifice super up to $30,000", "$30,000 salary sacrifice into super"),
    each(
      "Up to $30,000 can be salary sacrificed into super",
      "Salary packaging $60,000 into super",
    ),
    each("Put $30,000 into super", "Boost your super by $30,000") + " with salary sacrifice",
  )
  text = "Salary $112,000 including super | {perk}"
  expect job_amounts(text) == phrase_amounts("$112,000 including super") and roles(text) == "used"
  expect one_pay(text).unpriced.map(part => (part.kind, part.words.contains("0,000")))
    == [(:other, true)]
}

test "the employer's super is still its own beside such a perk" {
  (text, meant) = each(
    ("$90k + salary sacrifice " + each("+", "and") + " $15,300 into super", "$90k + $15,300 super"),
    ("$90k + $15,300 into super with salary sacrifice available", "$90k + $15,300 super"),
    ("$90k + salary packaging " + each("- 17% paid into super", "17% super"), "$90k + 17% super"),
    ("$90k + salary sacrifice 17% employer contribution to super", "$90k + 17% super"),
    ("Salary sacrifice into super - $90k + 17% super", "$90k + 17% super"),
  )
  expect phrase_amounts(text) == phrase_amounts(meant)
}

const perks = "Increase your take-home pay with salary packaging of SUM"
  + "|Salary packaging of SUM to boost your after-tax income"
  + "|Salary sacrifice options for a higher net salary"
  + "|Salary packaging can lift your take-home pay by SUM"
  + "|Get an extra SUM in your take-home pay through salary packaging"
  + "|Salary sacrifice SUM into super|Salary-sacrifice SUM to your superannuation fund"
  + "|Salary sacrifice into super of SUM|Option to salary sacrifice (SUM into super)"
  + "|You can sacrifice SUM of your salary into super|Put SUM into super via salary sacrifice"
  + "|Salary sacrifice 5% into super|Salary sacrifice into super"

type Thousands = Int where 1 <= it <= 45

test "no tax perk changes the pay, in any call" (
  offer: Offer,
  thousands: Thousands,
  style: [u8; 2],
) {
  sum = pick("$N,000|up to $N,000|$Nk per year|up to $Nk pa|$N0 per week", style[0])
  perk = pick(perks, style[1]).replace("SUM", sum.replace("N", "{thousands}"))
  meant = range_of_phrase(offer.write())
  for text in layouts(offer, perk) + ["{offer.write()} + {perk}"] {
    expect range_of(text) == meant and roles_of(text) == [:used]
    expect range_of_phrase(text) == meant
    expect find_phrases(text, usual).map(range_of_phrase) == [meant]
  }
}

test "no tax perk has pay after tax taken for pay before it" (offer: Offer, style: [u8; 3]) {
  figure = pick(
    "TAX pay of SUM|TAX annual salary: up to SUM|Salary TAX is SUM|Pay SUM TAX|Pay SUM (TAX)"
      + "|SUM TAX pay|SUM salary, TAX|Your TAX pay in this role is SUM",
    style[0],
  )
    .replace("SUM", offer.sum())
    .replace("TAX", pick("take-home|after tax|net|in hand", style[1]))
  text = pick(
    "X with salary packaging|With salary sacrifice, X|X + salary packaging of $9k",
    style[2],
  ).replace("X", figure)
  expect range_of(text) fails :unsupported(_)
  expect range_of_phrase(text) fails :unsupported(_)
}
