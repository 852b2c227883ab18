import ../phrase { Workload }
import ../tests/helpers/usual_terms { usual }

const casual = Phrase {
  figure: :exactly(45),
  period: :hour,
  parts: [Part { kind: :loading, treatment: :included }],
}

test "an hourly rate is restated for a year" {
  pay = restate(casual, usual)
  expect pay.full_time
    is :exactly(Breakdown { advertised: 88_920, base: 71_136, package: 99_590.40, .. })
  expect pay.assumptions == [
    :rate(:loading, 25),
    :rate(:superannuation, 12),
    :treatment(:superannuation, :added),
    :hours_per_week(38),
    :weeks_per_year(52),
  ]
}

test "an hourly rate needs no hours to be restated for an hour" {
  pay = restate(casual, Terms { ..usual, basis: :hour })
  expect pay.full_time is :exactly(Breakdown { base: 36, package: 50.40, .. })
  expect not pay.assumptions.has(:hours_per_week(38))
}

test "each end of a range is priced, and no end is made up" {
  expect restate(Phrase { figure: :between(80_000, 90_000) }, usual).full_time
    is :between(Breakdown { package: 89_600, .. }, Breakdown { package: 100_800, .. })
  expect restate(Phrase { figure: :up_to(90_000) }, usual).full_time
    is :up_to(Breakdown { package: 100_800, .. })
  expect restate(Phrase { figure: :from(80_000) }, usual).full_time
    is :from(Breakdown { package: 89_600, .. })
}

test "a part is converted from its own period" {
  allowance = Part { kind: :allowance, treatment: :added, worth: :sum(50, :week) }
  pay = restate(Phrase { figure: :exactly(100_000), parts: [allowance] }, usual)
  expect pay.full_time is :exactly(Breakdown { package: 114_600, .. })
  expect pay.assumptions.has(:weeks_per_year(52))
}

// Returns a job's full-time base pay, and then its part-time base pay if it has one.
fn bases(sum: Sum, period: Period, workload: Workload, basis: Period) -> Text {
  pay = restate(Phrase { figure: :exactly(sum), period, workload }, Terms { ..usual, basis })
  :exactly(full) = pay.full_time else panic("the figure is exact")
  some(PartTime { share, pay: :exactly(part) }) = pay.part_time else return "{full.base}"
  "{full.base}, and {part.base} at {share}"
}

test bases {
  90_000, :year, :share(0.6), :year => "90000.00, and 54000.00 at 0.6000"
  90_000, :year, :days(4), :year    => "90000.00, and 72000.00 at 0.8000"
  90_000, :year, :share(1), :year   => "90000.00"
  90_000, :year, :part_time, :year  => "90000.00"
  45, :hour, :hours(20), :week      => "1710.00, and 900.00 at 0.5263"
  45, :hour, :hours(20), :hour      => "45.00, and 45.00 at 0.5263"
  900, :week, :days(3), :week       => "1500.00, and 900.00 at 0.6000"
  900, :week, :hours(20), :hour     => "45.00, and 45.00 at 0.5263"
  90_000, :year, :hours(35), :year  => "90000.00"
  50, :hour, :hours(40), :year      => "104000.00"
  400, :day, :days(6), :week        => "2400.00"
}

test "whether a part-time figure is for full-time hours is listed, unless it says pro rata" {
  yearly = Phrase { figure: :exactly(90_000), period: :year, workload: :share(0.6) }
  weekly = Phrase { ..yearly, figure: :exactly(900), period: :week }
  expect restate(yearly, usual).assumptions.has(:sums_are_full_time)
  expect restate(Phrase { ..yearly, workload: :part_time }, usual).assumptions
    .has(:sums_are_full_time)
  expect restate(weekly, usual).assumptions.has(:sums_are_part_time)

  pay = restate(Phrase { ..weekly, quoted_for: :full_time }, usual)
  expect pay.full_time is :exactly(Breakdown { base: 46_800, .. })
  expect not pay.assumptions.any(each => each is :sums_are_full_time | :sums_are_part_time)
}

// Changes each supplied term that the result doesn't list.
fn change_unlisted(pay: Pay, supplied: Terms) -> Terms {
  listed = pay.assumptions
  var terms = supplied
  if not listed.any(each => each is :rate(:superannuation, _)) { terms.super_rate = 9 }
  if not listed.has(:rate(:loading, 25)) { terms.loading_rate = 30 }
  if not listed.has(:rate(:leave_loading, 17.5)) { terms.leave_loading_rate = 20 }
  if not listed.has(:hours_per_week(38)) { terms.hours_per_week = 40 }
  if not listed.has(:days_per_week(5)) { terms.days_per_week = 4 }
  if not listed.has(:weeks_per_year(52)) { terms.weeks_per_year = 48 }
  if not listed.has(:leave_weeks(4)) { terms.leave_weeks = 5 }
  if not listed.has(:super_cap(30_000)) { terms.super_cap = none }
  if not listed.any(each => each is :period(_)) {
    // Raising this would have "weekly pay" refused, as it is beside any figure of hourly size.
    terms.hourly_below = if pay.phrase.has_only_payday { 0 } else { 1_000_000_000_000 }
  }

  terms
}

test "no amount depends on a term that isn't listed" (phrase: Phrase, basis: Period) {
  terms = each(Terms { ..usual, basis }, Terms { ..usual, basis, super_cap: 30_000 })
  pay = restate(phrase, terms) catch _ { return }
  expect restate(phrase, change_unlisted(pay, terms)) == pay
}
