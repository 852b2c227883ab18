// Checks that what isn't priced or isn't read is listed.

import ../payphrase { read, standardise }
import ./helpers/calls { described, read_either_way }
import ./helpers/results { assumed_periods, phrase_amounts }
import ./helpers/usual_terms { usual }

test "a one-off bonus, a weekend loading or a discount isn't priced" {
  part = each("$5k welcome bonus", "50% loading on weekends", "20% discount on a vehicle")
  expect phrase_amounts("$90k + super + {part}")
    == "base $90,000.00 + super $10,800.00 = package $100,800.00"
}

test "what isn't regular pay changes no amount, and is listed" {
  once = each("one-off", "once off", "one time", "welcome", "joining", "sign-up", "completion")
  days = each("weekend", "Saturday", "Sunday", "public holiday")
  part = each(
    each("$5k {once} bonus", "{once} bonus of 10%"),
    "50% " + each("{days} shift loading", "loading on {days}s", "shift loading for {days}s"),
    "20% " + each("discount on a vehicle", "off car", "staff discount on car"),
  )
  figure = each("$90k + super", "$45ph incl. loading")
  result = read_either_way("{figure} + {part}")
  expect result.pay.full_time == standardise(figure, usual).pay.full_time
  expect result.description.contains(part.words().first() else "")
}

test "an unknown word inside a part is listed as unread" {
  text = "$90k + $1,000 p.m. car allowance"
  expect assumed_periods(standardise(text, usual).pay)
    == [:period(:year), :part_period(:car, :year)]
  expect described(text).ends_with("Not read: \"p.m\".")
}

test "it's listed from between a part's number and its name too" {
  (number, name) = (each("$1,000", "5%", "up to $900 pw"), each("super", "bonus", "car allowance"))
  words = each("zebra", "z.e", "big zebra", "zebra a zebra")
  part = each("{number} {words} {name}", "{name} {words} {number}", "{name} ({words} {number})")
  expect read("$90k + {part}, Sydney").unread == [words, "Sydney"]
}

test "a part's period, an allowance's name and small words aren't listed" {
  part = each(
    each("$2k phone allowance", "$5k in allowances", "17% of a super contribution"),
    each("$5k quarterly bonus", "$5k half-yearly bonus", "$50 per night shift allowance"),
    each("$500 per deal commission", "bonus per quarter of $500", "$5 (per deal) commission"),
    "2% of all sales commission",
  )
  expect read("$90k + {part}").unread == []
}

test "an allowance's name is just one whole word" {
  expect read("$90k + $50 p.m. {each("", "travel ")}allowance").unread == ["p.m"]
}
