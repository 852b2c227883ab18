// Checks which hours or days are taken for the job's week.

import ../payphrase { read, standardise }
import ../pricing/terms { Terms }
import ./helpers/calls { described }
import ./helpers/usual_terms { usual }

test "pay for an unknown number of hours has no full-time equivalent, unless it's a rate" {
  expect described("$54k for 3-4 days a week") fails :unclear_hours
  expect described("$45ph for 3-4 days a week") succeeds
}

test "the terms say how many hours make a job's own week full-time" {
  text = "$90k + super, 36 hours a week"
  expect standardise(text, usual).pay.part_time is none
  expect described(text).contains("36 hours in a full-time week")
  expect standardise(text, Terms { ..usual, full_time_from: 38 }).description
    .contains("At 0.9474 FTE: base $85,263.16 + super $10,231.58 = package $95,494.74")
}

test "a share with three decimal places is read" {
  expect read("$90k pro rata 0.750").workload == :share(0.75)
}

test "overtime hours aren't the job's week" {
  expect described("$1,500 pw + super + 5 hours per week overtime")
    .starts_with("Full-time: base $78,000.00 + super $9,360.00 = package $87,360.00 per year. On")
}

test "time that's for something else isn't the job's week" {
  figure = each("$1,500 pw", "$400 a day", "$90k, 0.6 FTE")
  time = each("5 hours per week", "1 day a fortnight", "7 days a week")
  other = each(
    "TIME overtime",
    "TIME of paid overtime",
    "overtime of TIME",
    "TIME study leave",
    "TIME of annual leave",
    "TIME off",
    "TIME RDO",
    "TIME for training",
    "open TIME",
    "we operate TIME",
  ).replace("TIME", time)
  found = standardise(each("{figure}, {other}", "{other}, {figure}"), usual).pay
  alone = standardise(figure, usual).pay
  expect found.full_time == alone.full_time and found.part_time == alone.part_time
}

test "the job's week is still read beside those words" {
  text = each(
    "3 days a week + overtime",
    "3 days a week plus study leave",
    "3 days a week with overtime",
    "overtime, 3 days a week",
    "3 days a week\nOvertime available",
    "3 days a week ongoing",
    "3 days a week parental leave cover",
    "3 days a week Fridays off",
    "training and support 3 days a week",
  )
  expect standardise("$90k, {text}", usual).pay.part_time?.share == 0.6
}
