import ../tests/helpers/usual_terms { usual }

fn full_time(terms: Terms) -> Schedule { Schedule(Phrase { figure: :exactly(1) }, :year, terms) }

fn convert(sum: Sum, from: Period, to: Period) -> Amount {
  full_time(usual).convert(sum, from, to, :full_time)
}

test convert {
  45, :hour, :year         => 88_920
  45, :hour, :day          => 342
  800, :day, :year         => 208_000
  1_500, :week, :year      => 78_000
  3_000, :fortnight, :year => 78_000
  6_500, :month, :week     => 1_500
  100_000, :year, :hour    => 50.61
  32.4567, :hour, :year    => 64_134.44
  32.455, :hour, :hour     => 32.46
}

test "an amount that's too large is refused" {
  expect convert(1_000_000_000_000, :hour, :year) fails :too_large
}

test "a term is listed exactly when it changes a conversion" {
  (from, to) = (each(Period.all), each(Period.all))
  (other, assumption) = each(
    (Terms { ..usual, hours_per_week: 40 }, Assumption.hours_per_week(38)),
    (Terms { ..usual, days_per_week: 4 }, Assumption.days_per_week(5)),
    (Terms { ..usual, weeks_per_year: 48 }, Assumption.weeks_per_year(52)),
  )

  is_changed = full_time(other).convert(90_000, from, to, :full_time) != convert(90_000, from, to)
  expect full_time(usual).assumptions(from, to).has(assumption) == is_changed
}
