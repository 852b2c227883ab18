// What a quoted sum comes to for another period, and for full-time or part-time hours.
// This is written from NOTES.md, and must not call the code that it's checked against.

import ../phrase { DaysPerWeek, Hours, HoursPerWeek, Period, Phrase, Sum }
import ../pricing/terms { SuperCap, Terms }
import ./parts
import ./rounding { Ratio, nearest }

// How one job's year is made up. The hours and days are those of a full-time week.
pub spec data Calendar {
  hours: Int,
  days: Int,
  weeks: Int,
  // The share of full time that's worked, which is 1 unless the phrase gives a smaller one.
  share: Ratio,
  // The phrase's sums are for that share, and not for full time.
  quotes_own_pay: Bool,
}

pub spec fn full_time_hours(phrase: Phrase, terms: Terms) -> HoursPerWeek {
  match phrase.workload {
    some(:hours(hours)) if hours >= terms.full_time_from or hours >= terms.hours_per_week => hours
    else => terms.hours_per_week
  }
}

pub spec fn full_time_days(phrase: Phrase, terms: Terms) -> DaysPerWeek {
  match phrase.workload {
    some(:days(days)) if days >= terms.days_per_week => days
    else => terms.days_per_week
  }
}

pub spec fn share_of(phrase: Phrase, terms: Terms) -> Ratio {
  (worked, whole) = match phrase.workload {
    some(:share(share)) => (share.units, 10_000)
    some(:hours(hours)) => (hours.units, full_time_hours(phrase, terms).units)
    some(:days(days)) => (days.units, full_time_days(phrase, terms).units)
    some(:part_time) | none => (1, 1)
  }

  if worked < whole { Ratio { top: worked, bottom: whole } } else { Ratio { top: 1, bottom: 1 } }
}

pub spec fn has_smaller_share(phrase: Phrase, terms: Terms) -> Bool {
  share_of(phrase, terms).top < share_of(phrase, terms).bottom
}

pub spec fn quotes_own_pay(phrase: Phrase, terms: Terms) -> Bool {
  if phrase.quoted_for is some(hours) { return hours is :part_time }
  has_smaller_share(phrase, terms) and parts.period_of(phrase, terms) is :week | :fortnight | :month
}

// Hours, days and weeks are in hundredths.
pub spec fn calendar_of(phrase: Phrase, terms: Terms) -> Calendar {
  Calendar {
    hours: full_time_hours(phrase, terms).units,
    days: full_time_days(phrase, terms).units,
    weeks: terms.weeks_per_year.units,
    share: share_of(phrase, terms),
    quotes_own_pay: quotes_own_pay(phrase, terms),
  }
}

// How many of a period there are in a full-time year, in ten-thousandths.
pub spec fn in_a_year(period: Period, calendar: Calendar) -> Int {
  match period {
    :hour => calendar.weeks * calendar.hours
    :day => calendar.weeks * calendar.days
    :week => calendar.weeks * 100
    :fortnight => calendar.weeks * 100 / 2
    :month => 12 * 10_000
    :year => 10_000
  }
}

// The share of a full-time period's pay that's earned. An hour or a day is always paid in full.
pub spec fn earned(period: Period, is_part_time: Bool, calendar: Calendar) -> Ratio {
  is_scaled = is_part_time and period is not (:hour | :day)
  if is_scaled { calendar.share } else { Ratio { top: 1, bottom: 1 } }
}

// The sum in cents, for the period `to` and for `hours`. It's rounded once.
pub spec fn converted(sum: Sum, from: Period, to: Period, hours: Hours, calendar: Calendar) -> Int {
  quoted = earned(from, calendar.quotes_own_pay, calendar)
  wanted = earned(to, hours is :part_time, calendar)
  nearest(
    sum.units * in_a_year(from, calendar) * quoted.bottom * wanted.top,
    100 * in_a_year(to, calendar) * quoted.top * wanted.bottom,
  )
}

// The cap in cents, for the period `to` and for `hours`. The whole of it is shared among those
// periods of a year, and a part-time job has fewer hours and days.
pub spec fn converted_cap(cap: SuperCap, to: Period, hours: Hours, calendar: Calendar) -> Int {
  has_fewer = hours is :part_time and to is :hour | :day
  worked = if has_fewer { calendar.share } else { Ratio { top: 1, bottom: 1 } }
  nearest(cap.units * 10_000 * worked.bottom, in_a_year(to, calendar) * worked.top)
}
