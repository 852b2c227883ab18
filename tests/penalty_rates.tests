// Checks that a rate for weekends, late hours or overtime is set aside.

import ./helpers/calls { advertised, one_pay, roles }
import ./helpers/choices { pick }
import ./helpers/offers { Offer, layouts, range_of, range_of_phrase, roles_of }
import ./helpers/results { job_amounts, job_package, phrase_amounts }

test "a figure for weekends, public holidays or late hours is set aside" {
  time = each(
    each("Saturday", "Sundays", "Sat/Sun", "weekend", "Public Holidays", "Saturdays and Sundays"),
    each("afternoon shift", "evenings", "Night", "Friday nights", "weekday evenings"),
  )
  line = each(
    each("TIME $63ph", "TIME rate: $63ph", "TIME - $63ph", "TIME:\n$63ph", "TIME = $63ph"),
    each("$63ph TIME", "$63ph on TIME", "$63ph (TIME)", "$63ph incl. loading + super for TIME"),
    "TIME rate (incl. loading) $63ph",
  ).replace("TIME", time)
  expect roles("{line} | Weekdays $35ph") == "penalty, used"
  expect job_amounts("{line} | Weekdays $35ph") == phrase_amounts("$35ph")
}

test "a figure that's only near such a word isn't" {
  line = each(
    "$35ph " + each("Mon-Sat", "Monday to Sunday", "weekends and weekdays", "day or night shifts"),
    "$35ph" + each(" + weekend penalties", " + night shift allowance", " + loading for nights"),
    "$35ph" + each(", no weekends", " (no nights)", " with weekend work", " weekends off"),
    each("No weekends - $35ph", "Enjoy your weekends and earn $35ph", "Holiday park host $35ph"),
  )
  expect roles("{line} | Senior $40ph") == "used, used"
}

test "if only penalty rates remain, the lowest is used, and that's listed" {
  text = "Sunday $63ph | Saturday $49ph"
  expect job_amounts(text) == "base $96,824.00 + super $11,618.88 = package $108,442.88"
  expect roles(text) == "penalty, used"
  expect advertised(text).contains("a penalty rate was taken for the pay")
  expect roles("Pay is $300 per shift | Sunday $49ph | Saturday $49ph")
    == "unreadable, used, penalty"
  expect not one_pay("{text} | Weekdays $35ph").assumptions.has(:penalty_rate)
}

test "a label may be on the line above its figure, or have a full stop" {
  text = "Weekdays $35ph"
    + each(" | Sunday | ", " | Public holiday rate | ", " | Sat. ", ", Sat. ")
    + "$63ph"
  expect roles(text) == "used, penalty"
  expect roles("$49ph, Saturdays | $35ph") == "used, used"
  expect roles("$35ph | " + each("Mon-Sat", "No weekends", "Weekend work required") + " | $40ph")
    == "used, used"
}

test "penalty rates are compared with super on the same side" {
  expect roles("Saturday $49ph | Sunday $52ph | Super is included") == "used, penalty"
}

test "overtime isn't the top of the range" {
  ordinary = "base $69,160.00 + super $8,299.20 = package $77,459.20"
  text = each(
    "$35 per hour | " + each("Overtime rate $52.50/hr", "Overtime rates up to $70 per hour"),
    "$35ph, OT $57ph",
  )
  expect job_amounts(text) == ordinary and roles(text) == "used, penalty"

  three = "$35/hr normal time, $49/hr time and a half, $66/hr double time"
  expect job_amounts(three) == ordinary and roles(three) == "used, penalty, penalty"
}

test "an occupational therapist's salary, or a rate with overtime on offer, is ordinary pay" {
  expect job_package("Junior OT $80,000 + super | Senior OT $90,000 + super")
    == "$89,600.00 to $100,800.00"

  text = each("$35ph + overtime", "$35ph with plenty of overtime")
  expect job_package(text) == "$77,459.20" and not one_pay(text).assumptions.has(:penalty_rate)
}

test "a figure may have its label for overtime on either side, or on the line above" {
  name =
    each("time and a half", "Time & a half", "double-time", "Double time and a half", "OT", "O/T")
  line =
    each("NAME $63ph", "$63ph NAME", "NAME ($63ph)", "NAME - $63ph", "$63ph (NAME)", "NAME | $63ph")
  joint = if line.contains("|") { "; " } else { each("; ", ", ") }
  text = "$35ph" + joint + line.replace("NAME", name)
  expect job_amounts(text) == phrase_amounts("$35ph") and roles(text) == "used, penalty"
}

test "overtime's rate may be joined to the ordinary one, or come in steps" {
  text = "$35ph" + each(
    each(" + overtime rate $63ph", " with overtime rates of up to $63ph", " + $63ph OT"),
    each(
      " overtime rate $63ph",
      ". overtime - $63ph",
      " | overtime is paid at a rate of up to $63ph",
    ),
    each(" and time and a half $63ph", " | Overtime rate | $63ph", " | $63ph - overtime"),
    " | Overtime rate $52ph for the first 2 hours, " + each("then $70ph", "$70ph thereafter"),
  )
  expect job_amounts(text) == phrase_amounts("$35ph") and roles(text).starts_with("used, penalty")
  expect one_pay("Overtime rate $52.50/hr").assumptions.has(:penalty_rate)
}

test "overtime that's only on offer isn't a label" {
  line = each(
    "$40ph " + each("+ NAME", "with plenty of NAME", "(NAME available)", "including NAME"),
    "$40ph " + each("(NAME and penalties apply)", "(NAME after 10 hours)", "+ super NAME"),
    each("Plenty of NAME", "NAME available", "No NAME", "Paid NAME", "Driver + NAME") + " - $40ph",
    "NAME - base $40ph",
  ).replace("NAME", each("overtime", "OT", "double time"))
  expect roles("$35ph; {line}") == "used, used"
}

test "OT is a label only on an hourly figure after a lower hourly one" {
  text = each(
    each("OT $57ph | $35ph", "$60ph | OT $57ph", "Salary $90k | OT $57ph"),
    each("$35ph | OT $500 per day", "$35ph, OT $90k"),
  )
  expect roles(text) == "used, used"
  expect not one_pay("OT $57ph").assumptions.has(:penalty_rate)
}

test "a sum that's read as overtime's own stays unpriced" {
  sum = each("Overtime $52.50/hr", "Overtime paid at $52.50/hr", "$52.50/hr overtime")
  text = "$35ph" + each(" | ", " + ") + sum
  expect roles(text) == "used" and one_pay(text).unpriced.map(part => part.words) == [sum]
}

test "a range with one label isn't parted" {
  text =
    each("$60-70ph on Sundays", "$60 to $70ph on Sundays", "Sunday $60ph, up to $70ph at night")
  expect roles("{text} | $35ph") == "penalty, used"
  expect job_amounts("$35ph, up to $40ph Sunday $63ph") == phrase_amounts("$35-40ph")
}

test "no penalty rate beside an ordinary one moves an end of the pay or takes one away" (
  offer: Offer,
  style: [u8; 3],
) {
  label = pick(
    "Sunday|Night shift|Overtime|overtime|Time and a half|time-and-a-half|Double time",
    style[0],
  )
  rate = pick("X|up to X|from X|X max|X + super", style[1])
    .replace("X", "${offer.dollars_an_hour * 2}ph")
  other = pick(
    "LABEL rate RATE|LABEL rates of RATE|LABEL - RATE|LABEL rate: RATE|Casual RATE (LABEL)"
      + "|LABEL is paid at the rate of RATE|LABEL rate (after 38 hours): RATE",
    style[2],
  )
    .replace("LABEL", label)
    .replace("RATE", rate)

  for text in layouts(offer, other) {
    expect range_of(text) == range_of_phrase(offer.write())
    expect roles_of(text).filter(role => role is not :penalty) == [:used]
  }
}

test "nor does one that could be read as the top of its range" (offer: Offer, style: [u8; 2]) {
  ordinary = "${offer.dollars_an_hour}ph"
  joint = pick(", up to| and up to| up to|, rising to", style[0])
  label = pick("on Sundays|double time|(overtime)|OT", style[1])
  text = "{ordinary}{joint} ${offer.dollars_an_hour * 2}ph {label}"
  expect range_of(text) == range_of_phrase(ordinary) and roles_of(text) == [:used, :penalty]
}
