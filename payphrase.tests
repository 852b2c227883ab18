import ./tests/helpers/calls { described }
import ./tests/helpers/usual_terms { usual }

test "a pro rata range is given for full time and for the job's own hours" {
  expect described("$80-90k + super, pro rata 0.6")
    == "Full-time: base $80,000.00 to $90,000.00 + super $9,600.00 to $10,800.00"
      + " = package $89,600.00 to $100,800.00 per year."
      + " At 0.6 FTE: base $48,000.00 to $54,000.00 + super $5,760.00 to $6,480.00"
      + " = package $53,760.00 to $60,480.00 per year."
      + " Assumed: the figure is per year; super at 12%."
}

test "an included loading is taken out of an hourly rate" {
  expect described("$45ph incl. loading")
    == "Full-time: base $71,136.00 + loading $17,784.00 + super $10,670.40"
      + " = package $99,590.40 per year."
      + " Assumed: loading at 25%; super at 12%; super is on top;"
      + " 38 hours in a full-time week; 52 weeks in a year."
}

test "a phrase that states everything assumes nothing" {
  expect described("Up to $112,000 p.a. including 12% super")
    == "Full-time: base up to $100,000.00 + super up to $12,000.00"
      + " = package up to $112,000.00 per year."
}

test "what isn't priced or read is named, on one line" {
  expect described("From $100k pa incl. car + 17% super + up to\n20% bonus, Sydney\tCBD")
    == "Full-time: base from $100,000.00 + super from $17,000.00"
      + " = package from $117,000.00 per year."
      + " Inside base pay, not priced: car. On top, not priced: up to 20% bonus."
      + " Not read: \"Sydney CBD\"."
}

test "the other assumptions are put in words" {
  expect described("$104k pa package + 17.5% leave loading + $5k bonus, 4 days a week").ends_with(
    "Assumed: bonus is per year; super at 12%; super is included;"
      + " the advertised sums are for full-time hours; 5 days in a full-time week;"
      + " 52 weeks in a year; 4 weeks of leave."
  )
  expect described("$900 pw, 0.6 FTE").contains("the advertised sums are for the job's own hours")
}

fn reason(text: Str) -> Text {
  _ = read(text) catch refusal { return "{refusal}" }
  "not refused"
}

test reason {
  "$45,50 ph" => "can't read the number '$45,50'"
  "USD 90k"   => "'USD' isn't Australian dollars before tax"
}

test "a refusal to price a phrase or an advertisement is put in words" {
  expect (described("$50,000 incl. $60,000 car allowance") catch refusal { "{refusal}" })
    == "the included parts come to more than the figure"

  (text, meant) = each(
    (
      "Junior salary up to $80,000\nSenior salary from $100,000",
      "one figure is a ceiling and another is a floor, so there's no bound",
    ),
    (
      "Salary $90k, 0.6 FTE\nSalary $90k, 0.8 FTE",
      "the advertisement contradicts itself about hours",
    ),
  )
  expect (standardise_advertisement(text, usual).description catch refusal { "{refusal}" }) == meant
}
