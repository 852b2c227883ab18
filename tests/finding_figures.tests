// Checks which sum is taken for the pay, and that words about the work don't get in its way.

import ../payphrase { find_phrases, read, standardise }
import ./helpers/calls { only_phrase, read_either_way, roles }
import ./helpers/results { job_amounts, phrase_amounts }
import ./helpers/usual_terms { usual }

test "an extra's sum or a reference number isn't the pay" {
  text = each(
    "Competitive base + $60k commission",
    "Competitive salary + $500 gym voucher",
    "Salary negotiable, Job ID 123456",
  )
  expect read(text) fails :no_figure
  expect find_phrases(text, usual) == []
}

test "a sum that's added to the pay is never the pay" {
  extra = each("$500", "a $60k", "up to $100k", "$2,000 a year")
    + each(" bonus", " commission", " car allowance", " gym voucher", " in staff discounts")
  text = each("Competitive salary", "Attractive base", "Great pay + super") + each(" + ", " plus ")
  expect standardise(text + extra, usual) fails :no_figure
  expect find_phrases(text + extra, usual) == []

  :exactly(end) = standardise(only_phrase("{text}{extra}. Salary $90k"), usual).pay.full_time
    else panic("it's one figure")
  expect end.base == 90_000
}

test "a number that identifies something is never the pay" {
  number = each(
    each("Job ID ", "ref ", "Ref: ", "reference #", "position no ", "call ")
      + each("58231", "1300555123"),
    "contact Sam on 0412345678",
  )
  expect standardise("Competitive salary, {number}", usual) fails :no_figure
  expect read_either_way("Salary 90000, {number}").pay.phrase.figure == :exactly(90_000)
}

test "the pay can still follow a plus sign" {
  text = each("Weekly pay + $35ph casual rate", "Great team + $35 an hour", "Pay: super + $35")
  expect read_either_way(text).pay.phrase.figure == :exactly(35)
}

test "a job that's named after a car keeps its hourly rate" {
  text = "Car detailer $30ph"
  expect find_phrases(text, usual) == [text]
  expect phrase_amounts(text) == "base $59,280.00 + super $7,113.60 = package $66,393.60"
}

test "a job's title doesn't take its hourly rate" {
  title = each("Car detailer", "Casual vehicle inspector", "CAR WASH ATTENDANT", "Car groomer:")
  pay = each("$30ph", "$30-35 per hour + super", "up to $40/hr incl. loading")
  found = read_either_way("{title} {pay}").pay
  meant = standardise(pay, usual).pay
  expect found.full_time == meant.full_time and found.assumptions == meant.assumptions
  expect found.unpriced == []
}

test "a car still has an hourly sum that's plainly its own" {
  text =
    each("$30ph + car worth roughly $2ph", "$30ph\nCar allowance paid at $2ph", "$30ph\nCar: $2ph")
  expect read_either_way(text).pay.full_time == standardise("$30ph + $2ph car", usual).pay.full_time
}

test "words about the work aren't read as words about the pay" {
  text = each("$100k + super, loading and unloading trucks", ".NET developer, $100k + super")
  expect phrase_amounts(text) == "base $100,000.00 + super $12,000.00 = package $112,000.00"
}

test "what the work is makes no difference to the pay" {
  work = each(
    each("Loading dock hand", "loading bay", "loading and unloading", "loading/unloading"),
    each("Loading & unloading", "unloading and loading", "truck loading", "loading containers"),
    each(".NET developer", "ASP.NET", "C#/.Net", "net zero projects", "safety net"),
    each("CAD Drafter", "CAD experience", "take home vehicle", "take-home car", "take home ute"),
  )
  pay = each("Salary $90k + super", "Pay $35ph", "Pay $45ph incl. loading")
  found = read_either_way(each("{work} - {pay}", "{pay}, {work}", "{pay} + {work}")).pay
  expect found.full_time == standardise(pay, usual).pay.full_time
}

test "those words are still about the pay where they're meant to be" {
  text =
    each("$900 pw net", "$900 pw. Net", "$900 p.w.net", "CAD 90k", "$90k CAD", "$900 take home")
  expect standardise(each(text, "Net sales $45k"), usual) fails :unsupported(_)
}

test "a figure is found after a level, a grade or the like" {
  label = each("Level N:", "Grade N:", "Band N.5:", "APSN:", "Step N", "Year N apprentice:")
  text = "{label.replace("N", "1")} $80,000 | {label.replace("N", "2")} $90,000"
  expect job_amounts(text)
    == "base $80,000.00 to $90,000.00 + super $9,600.00 to $10,800.00"
      + " = package $89,600.00 to $100,800.00"
  expect roles(text) == "used, used"
}

test "a level may have a letter or a Roman numeral" {
  expect roles(each("Band A: $80,000", "Grade III: up to $80,000", "Level 2a: $35")) == "used"
}

test "no other label makes a figure, and find_phrases goes by none" {
  expect roles(each("Prize 1: $500", "Level of cover: $50,000", "Level 1 staff approve $500")) == ""
  expect find_phrases("Level 1: $80,000", usual) == []
}

test "a level that reads as billions isn't the pay" {
  expect job_amounts("Level 2b: $35ph") == phrase_amounts("$35ph")
}
