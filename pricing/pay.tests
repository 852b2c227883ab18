const usual = Terms { super_rate: 12, loading_rate: 25, hours_per_week: 38 }

const casual = Phrase {
  figure: :exactly(45),
  period: :hour,
  parts: [Part { kind: :loading, treatment: :included }],
}

test "an hourly rate is restated for a year" {
  pay = restate(casual, usual)
  expect pay.full_time
    is :exactly(Breakdown { advertised: 88_920, base: 71_136, package: 99_590.40, .. })
  expect pay.assumptions == [
    :rate(:loading, 25),
    :rate(:superannuation, 12),
    :treatment(:superannuation, :added),
    :hours_per_week(38),
    :weeks_per_year(52),
  ]
}

test "an hourly rate needs no hours to be restated for an hour" {
  pay = restate(casual, Terms { ..usual, basis: :hour })
  expect pay.full_time is :exactly(Breakdown { base: 36, package: 50.40, .. })
  expect not pay.assumptions.has(:hours_per_week(38))
}

test "each end of a range is priced, and no end is made up" {
  expect restate(Phrase { figure: :between(80_000, 90_000) }, usual).full_time
    is :between(Breakdown { package: 89_600, .. }, Breakdown { package: 100_800, .. })
  expect restate(Phrase { figure: :up_to(90_000) }, usual).full_time
    is :up_to(Breakdown { package: 100_800, .. })
  expect restate(Phrase { figure: :from(80_000) }, usual).full_time
    is :from(Breakdown { package: 89_600, .. })
}

test "a part is converted from its own period" {
  allowance = Part { kind: :allowance, treatment: :added, worth: :sum(50, :week) }
  pay = restate(Phrase { figure: :exactly(100_000), parts: [allowance] }, usual)
  expect pay.full_time is :exactly(Breakdown { package: 114_600, .. })
  expect pay.assumptions.has(:weeks_per_year(52))
}

// Changes each supplied term that the result doesn't list.
fn change_unlisted(pay: Pay) -> Terms {
  listed = pay.assumptions
  var terms = usual
  terms.basis = pay.basis
  if not listed.has(:rate(:superannuation, 12)) { terms.super_rate = 9 }
  if not listed.has(:rate(:loading, 25)) { terms.loading_rate = 30 }
  if not listed.has(:rate(:leave_loading, 17.5)) { terms.leave_loading_rate = 20 }
  if not listed.has(:hours_per_week(38)) { terms.hours_per_week = 40 }
  if not listed.has(:days_per_week(5)) { terms.days_per_week = 6 }
  if not listed.has(:weeks_per_year(52)) { terms.weeks_per_year = 48 }
  if not listed.has(:leave_weeks(4)) { terms.leave_weeks = 5 }
  if not listed.any(each => each is :period(_)) { terms.hourly_below = 1_000_000_000_000 }
  terms
}

test "no amount depends on a term that isn't listed" (phrase: Phrase, basis: Period) {
  pay = restate(phrase, Terms { ..usual, basis }) catch _ { return }
  expect restate(phrase, change_unlisted(pay)) == pay
}
