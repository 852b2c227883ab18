// Checks which words make a figure a ceiling or a floor, and which only look as if they do.

import ../payphrase { find_phrases, read, standardise }
import ./helpers/calls { only_phrase, read_either_way }
import ./helpers/results { phrase_amounts }
import ./helpers/usual_terms { usual }

// These are written out, so that a spelling can't leave the vocabulary unnoticed.
test "each way to say 'up to' gives a ceiling" {
  text = each(
    each(
      "up to",
      "Up-To",
      "upto",
      "up until",
      "max",
      "Max.",
      "maximum of",
      "at most",
      "to",
      "under",
    ) + " FIGURE",
    each("as much as", "as high as", "capped at", "≤", "<=", "<", "below", "less than") + " FIGURE",
    each("no more than", "not more than", "not exceeding", "not to exceed") + " FIGURE",
    each("no higher than", "no greater than", "will not exceed", "cannot exceed", "lower than")
      + " FIGURE",
    "FIGURE " + each("max", "(maximum)", "or less", "or under", "or below", "or lower", "at most"),
  ).replace("FIGURE", each("$90k", "$80-90k", "$90,000 p.a. + super"))
  expect read(text).figure == :up_to(90_000)
}

test "a maximum term contract keeps the bounds that its pay has" {
  expect phrase_amounts("$80,000 - $90,000 + super, 12 month maximum term contract")
    == "base $80,000.00 to $90,000.00 + super $9,600.00 to $10,800.00"
      + " = package $89,600.00 to $100,800.00"
  expect phrase_amounts("Up to $90k + super, 12 month max-term contract")
    == "base up to $90,000.00 + super up to $10,800.00 = package up to $100,800.00"
}

test "the kind of contract makes no difference to the pay" {
  pay = each("$80,000 - $90,000", "$85k", "From $80k", "Up to $90k", "$90k max", "$40-45ph")
  layout = each(
    "PAY + super, 12 month KIND contract",
    "PAY KIND contract",
    "PAY (KIND)",
    "KIND: PAY",
    "KIND contract\nPAY\nApply now",
    "PAY\nKIND contract",
  )
  kind = each("maximum term", "Maximum Term", "max term", "max-term", "MAXIMUM\u{2011}TERM")
  text = layout.replace("PAY", pay).replace("KIND", kind)
  expect read_either_way(text).pay.full_time == standardise(pay, usual).pay.full_time
}

test "a 'max' that's apart from the word 'term' is still a ceiling" {
  text = each("$90k", "$80-90k", "$90k + super")
    + each(" max", " maximum")
    + each(
      "\nTerm: 12 months",
      "\r\n\r\nTerm contract",
      "\nterm: 1 year",
      ". Term 1 start",
      " - term contract",
      "—term time",
      ", term time",
      " terms apply",
    )
  expect read_either_way(text).pay.full_time is :up_to(_)
}

test "'not' turns a bound around" {
  expect read("Not over $90k").figure == :up_to(90_000)
  expect read("Not below $90k").figure == :from(90_000)
}

test "a bound that's denied is the other bound" {
  denial = each("not", "never", "won't be", "isn't", "can't be", "cannot be")
  (bound, meant) = each(
    (each("over", "above", "more than", "higher than", "greater than", "in excess of"), "Up to"),
    (each("under", "below", "lower than"), "From"),
  )
  expect read_either_way("Salary {denial} {bound} $90k").pay.full_time
    == standardise("{meant} $90k", usual).pay.full_time
}

test "a later sentence can call the figure a maximum" {
  expect phrase_amounts(only_phrase("Salary $80-90k.\nThis is the maximum."))
    == "base up to $90,000.00 + super up to $10,800.00 = package up to $100,800.00"
}

test "a figure that's called a maximum has no lower bound, in whichever sentence" {
  sentence = each("This", "That", "The salary shown", "The package", "Please note, this figure")
    + each(" is the maximum", " is a maximum", " is the max for the role", " is the maximum salary")
  text = each("Salary $90k", "$80-90k + super") + each(". ", "\n") + sentence
  expect read_either_way(text + each("", ".", ".\nApply now")).pay.full_time is :up_to(_)
}

test "an advertisement's other maximums aren't the pay's" {
  sentence = each(
    "A year is the maximum",
    "Our class size is the maximum for the state",
    "This is the maximum security wing",
    "This is a maximum term contract",
    "Call Max",
  )
  expect standardise(only_phrase("Salary $80-90k.\nApply now.\n{sentence}"), usual).pay.full_time
    is :between(_, _)
}

test "'equivalent to' doesn't make a ceiling" {
  expect read("Salary equivalent to $90k").figure == :exactly(90_000)
}

test "words that only say what the pay comes to leave its bounds alone" {
  words =
    each("equivalent to", "is equal to", "equates to", "equating to", "amounts to", "comes to")
  figure = each("$90k", "$80-90k + super", "up to $90k", "$45ph")
  expect read_either_way("The salary {words} {figure}").pay.full_time
    == standardise(figure, usual).pay.full_time
}

test "'up to 6 figures' is a ceiling on the figure after it" {
  expect phrase_amounts("Up to 6 figures $100k")
    == "base up to $100,000.00 + super up to $12,000.00 = package up to $112,000.00"
}

test "a count of figures doesn't take a ceiling from the sum that it describes" {
  count = each("6 figures", "six figures", "a 6-figure salary of", "Six Figures:", "7 figures -")
  sum = each(" $100k", " $80-100k + super", "\n$100,000", " ($100k)")
  text = "{each("Salary up to", "Pay: max")} {count}{sum}"
  expect read(each(text, find_phrases(text, usual)[0])).figure == :up_to(100_000)
}

test "a count of figures makes no other sum a ceiling" {
  text = each(
    "$70k base, up to 6 figures with commission",
    "$70k + commission, up to six figures ($120k OTE)",
    "Earn up to 6 figures with commission. Base $70k",
    "6 figures $70k",
  )
  expect read(text).figure == :exactly(70_000)
}
