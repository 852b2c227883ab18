import ./tests/helpers/calls { described, only_phrase }
import ./tests/helpers/results { assumed_periods, phrase_amounts }
import ./tests/helpers/usual_terms { capped, usual }

test "a pro rata range is given for full time and for the job's own hours" {
  expect described("$80-90k + super, pro rata 0.6")
    == "Full-time: base $80,000.00 to $90,000.00 + super $9,600.00 to $10,800.00"
      + " = package $89,600.00 to $100,800.00 per year."
      + " At 0.6 FTE: base $48,000.00 to $54,000.00 + super $5,760.00 to $6,480.00"
      + " = package $53,760.00 to $60,480.00 per year."
      + " Assumed: the figure is per year; super at 12%."
}

test "an included loading is taken out of an hourly rate" {
  expect described("$45ph incl. loading")
    == "Full-time: base $71,136.00 + loading $17,784.00 + super $10,670.40"
      + " = package $99,590.40 per year."
      + " Assumed: loading at 25%; super at 12%; super is on top;"
      + " 38 hours in a full-time week; 52 weeks in a year."
}

test "a phrase that states everything assumes nothing" {
  expect described("Up to $112,000 p.a. including 12% super")
    == "Full-time: base up to $100,000.00 + super up to $12,000.00"
      + " = package up to $112,000.00 per year."
}

test "what isn't priced or read is named, on one line" {
  expect described("From $100k pa incl. car + 17% super + up to\n20% bonus, Sydney\tCBD")
    == "Full-time: base from $100,000.00 + super from $17,000.00"
      + " = package from $117,000.00 per year."
      + " Inside base pay, not priced: car. On top, not priced: up to 20% bonus."
      + " Not read: \"Sydney CBD\"."
}

test "the other assumptions are put in words" {
  expect described("$104k pa package + 17.5% leave loading + $5k bonus, 4 days a week").ends_with(
    "Assumed: bonus is per year; super at 12%; super is included;"
      + " the advertised sums are for full-time hours; 5 days in a full-time week;"
      + " 52 weeks in a year; 4 weeks of leave."
  )
  expect described("$900 pw, 0.6 FTE").contains("the advertised sums are for the job's own hours")
}

fn reason(text: Str) -> Text {
  _ = read(text) catch refusal { return "{refusal}" }
  "not refused"
}

test reason {
  "$45,50 ph" => "can't read the number '$45,50'"
  "USD 90k"   => "'USD' isn't Australian dollars before tax"
}

test "a part's sum takes the period that's beside its name" {
  phrase = each(
    "$90k + $1,000 car allowance per month",
    "$90k + monthly car allowance of $1,000",
    only_phrase("Salary $90,000 + super\n$1,000 car allowance per month"),
  )
  :exactly(end) = standardise(phrase, usual).pay.full_time else panic("it's one figure")
  expect end.base == 90_000 and end.package == 112_800
  expect end.components.map(part => "{part.kind.label} {part.amount}").sorted()
    == ["car 12000.00", "super 10800.00"]
  expect assumed_periods(standardise(phrase, usual).pay) == [:period(:year)]
    and read(phrase).unread == []
}

test "it does so inside the figure, and beside a ceiling" {
  expect phrase_amounts("$90k incl. $1,000 car allowance per month")
    == "base $78,000.00 + car $12,000.00 + super $9,360.00 = package $99,360.00"
  expect phrase_amounts("Up to $90k + $250 car allowance pw")
    == "base up to $90,000.00 + car up to $13,000.00 + super up to $10,800.00"
      + " = package up to $113,800.00"
}

test "it does so beside an hourly rate" {
  text = each("$45ph + $50 travel allowance per day", "$45ph + daily travel allowance of $50")
  expect phrase_amounts(text)
    == "base $88,920.00 + allowance $13,000.00 + super $10,670.40 = package $112,590.40"
  expect standardise(text, usual).pay.assumptions.has(:days_per_week(5))
  expect phrase_amounts("$45ph + annual bonus of $5,000")
    == "base $88,920.00 + bonus $5,000.00 + super $10,670.40 = package $104,590.40"
}

test "a yearly figure doesn't share the period of its super" {
  expect phrase_amounts(each("$90,000 + $900 super per month", "$90,000 pa + $900 super per month"))
    == "base $90,000.00 + super $10,800.00 = package $100,800.00"
  expect assumed_periods(standardise("$90,000 + $900 super per month", usual).pay)
    == [:period(:year)]
}

test "a smaller figure does" {
  expect phrase_amounts("$1,500 + $180 super per week")
    == "base $78,000.00 + super $9,360.00 = package $87,360.00"
}

test "when the money arrives isn't a part's period" {
  text = each(
    "$90k + $12,000 car allowance paid fortnightly",
    "$90k + $12,000 car allowance, weekly pay",
  )
  expect phrase_amounts(text)
    == "base $90,000.00 + car $12,000.00 + super $10,800.00 = package $112,800.00"
}

test "a period beside the sum wins over one beside the name" {
  expect phrase_amounts("$90k + annual bonus of $500 per month")
    == "base $90,000.00 + bonus $6,000.00 + super $10,800.00 = package $106,800.00"
}

test "a part that's per quarter, shift or sale isn't priced" {
  part = each("$500 commission per deal", "$100 meal allowance per shift", "$5k quarterly bonus")
  expect described("$80k + {part}")
    == "Full-time: base $80,000.00 + super $9,600.00 = package $89,600.00 per year."
      + " On top, not priced: {part}."
      + " Assumed: the figure is per year; super at 12%; super is on top."
}

test "an included allowance isn't added again when only one mention has its period" {
  expect phrase_amounts("$90k incl. $100 meal allowance per shift. The meal allowance is $100")
    == "base $90,000.00 + super $10,800.00 = package $100,800.00"
  expect phrase_amounts("$90k incl. a travel allowance. The monthly allowance is $1,000")
    == "base $78,000.00 + allowance $12,000.00 + super $9,360.00 = package $99,360.00"
}

test "a day off, a phone number or a PD allowance doesn't give the pay a period" {
  text = each(
    "$90k + super + a day off on your birthday",
    only_phrase("Salary $90k + super\nPh: 03 5550 1234"),
  )
  expect phrase_amounts(text) == "base $90,000.00 + super $10,800.00 = package $100,800.00"
  expect phrase_amounts("$90k + super + $2k PD allowance")
    == "base $90,000.00 + super $10,800.00 + allowance $2,000.00 = package $102,800.00"
}

test "the figure takes a period that follows its name" {
  expect phrase_amounts(each("Pay per week: $850", "$850 gross weekly + super"))
    == "base $44,200.00 + super $5,304.00 = package $49,504.00"
}

test "pay per shift is refused wherever that's said" {
  text = each("Pay per shift: $300", "$300 + super per shift", "$200 a night", "$90k a shift")
  expect described(text) fails :other_period
}

test "a one-off bonus, a weekend loading or a discount isn't priced" {
  part = each("$5k welcome bonus", "50% loading on weekends", "20% discount on a vehicle")
  expect phrase_amounts("$90k + super + {part}")
    == "base $90,000.00 + super $10,800.00 = package $100,800.00"
}

test "an included allowance isn't added again when it's quoted for another period" {
  expect phrase_amounts("$90k incl. $5,200 tool allowance. The tool allowance is $100 per week")
    == "base $84,800.00 + allowance $5,200.00 + super $10,176.00 = package $100,176.00"
}

test "a salary isn't multiplied by a period that stands apart from it, or by 'weekly pay'" {
  text = each(
    "$90k + super per month",
    "$90,000 + super fortnightly",
    "Salary $90,000 weekly pay",
    "$90k + $900 super, per month",
  )
  expect phrase_amounts(text) == "base $90,000.00 + super $10,800.00 = package $100,800.00"
  expect assumed_periods(standardise(text, usual).pay) == [:period(:year)]
}

test "'weekly pay' doesn't make an hourly rate weekly" {
  expect described("Weekly pay - $35") fails :unclear_period
}

test "a period beside a large figure, or apart from a smaller one, is the figure's" {
  (text, base) = each(
    (each("$25,000 per month", "Monthly salary $25,000"), "$300,000.00"),
    ("$750 + super per day", "$195,000.00"),
    ("Weekly pay - $1,500", "$78,000.00"),
  )
  expect phrase_amounts(text).starts_with("base {base} ")
    and assumed_periods(standardise(text, usual).pay) == []
}

test "a part's period may be in brackets" {
  text = each("$90k + $1,000 car allowance (per month)", "$90k + $1,000 (per month) car allowance")
  expect phrase_amounts(text)
    == "base $90,000.00 + car $12,000.00 + super $10,800.00 = package $112,800.00"
  expect assumed_periods(standardise(text, usual).pay) == [:period(:year)]
  expect described("$80k + $500 commission (per deal)")
    .contains("package $89,600.00 per year. On top, not priced: $500 commission (per deal).")
}

test "'every week' is the figure's period" {
  expect phrase_amounts("$850 every week")
    == "base $44,200.00 + super $5,304.00 = package $49,504.00"
}

test "an unknown word inside a part is listed as unread" {
  text = "$90k + $1,000 p.m. car allowance"
  expect assumed_periods(standardise(text, usual).pay)
    == [:period(:year), :part_period(:car, :year)]
  expect described(text).ends_with("Not read: \"p.m\".")
}

test "the terms say how large a daily rate can be" {
  expect standardise("$1,000 + super", capped) fails :unclear_period

  result = standardise("$1,000 + super", Terms { ..capped, daily_below: 1_200 })
  expect result.description.contains("base $260,000.00 + super $30,000.00 = package $290,000.00")
  expect result.pay.assumptions.has(:period(:day))
  expect result.pay.assumptions.has(:super_cap(30_000))
}

test "a refusal to price a phrase or an advertisement is put in words" {
  expect (described("$50,000 incl. $60,000 car allowance") catch refusal { "{refusal}" })
    == "the included parts come to more than the figure"

  (text, meant) = each(
    (
      "Junior salary up to $80,000\nSenior salary from $100,000",
      "one figure is a ceiling and another is a floor, so there's no bound",
    ),
    (
      "Salary $90k, 0.6 FTE\nSalary $90k, 0.8 FTE",
      "the advertisement contradicts itself about hours",
    ),
  )
  expect (standardise_advertisement(text, usual).description catch refusal { "{refusal}" }) == meant
}
