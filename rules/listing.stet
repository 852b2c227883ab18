// What a result has to list among its assumptions, and that it lists nothing false.

import ../phrase { Part, Period, Phrase }
import ../pricing/assumption { Assumption }
import ../pricing/pay { Pay }
import ../pricing/terms { Terms }
import ./amounts
import ./conversion
import ./parts

// Each entry has the value that the amounts are worked out with.
pub spec fn is_all_true(pay: Pay, terms: Terms) -> Bool {
  every each in pay.assumptions { is_true(each, pay.phrase, terms) }
}

pub spec fn is_true(assumption: Assumption, phrase: Phrase, terms: Terms) -> Bool {
  match assumption {
    :period(_) | :part_period(_, _) | :treatment(_, _) | :rate(_, _) =>
      parts.guesses(phrase, terms).has(assumption)
    :sums_are_full_time => not conversion.quotes_own_pay(phrase, terms)
    :sums_are_part_time => conversion.quotes_own_pay(phrase, terms)
    :hours_per_week(hours) => hours == conversion.full_time_hours(phrase, terms)
    :days_per_week(days) => days == conversion.full_time_days(phrase, terms)
    :weeks_per_year(weeks) => weeks == terms.weeks_per_year
    :leave_weeks(weeks) => weeks == terms.leave_weeks
    :penalty_rate => false
    :super_cap(cap) => terms.super_cap == cap and amounts.is_capped(phrase, terms)
  }
}

// The hours, days and weeks are listed for the figure, and for each priced part.
pub spec fn has_the_calendar(pay: Pay, terms: Terms) -> Bool {
  covers_sum(pay.assumptions, parts.period_of(pay.phrase, terms), pay.phrase, terms)
    and every part in parts.priced(pay.phrase, terms) {
      covers_part(pay.assumptions, part, pay.phrase, terms)
    }
}

// A cap that lowers any super is listed, with the hours, days and weeks that converted it.
pub spec fn has_the_cap(pay: Pay, terms: Terms) -> Bool {
  if terms.super_cap is some(cap) and amounts.is_capped(pay.phrase, terms) {
    pay.assumptions.has(:super_cap(cap))
      and covers_calendar(pay.assumptions, :year, pay.phrase, terms)
  }
}

pub spec fn covers_part(listed: [Assumption], part: Part, phrase: Phrase, terms: Terms) -> Bool {
  if part.worth is :sum(_, own) {
    covers_sum(listed, own else parts.period_of(phrase, terms), phrase, terms)
  } else {
    part.kind is not :leave_loading or covers_leave(listed, terms)
  }
}

pub spec fn covers_leave(listed: [Assumption], terms: Terms) -> Bool {
  listed.has(:weeks_per_year(terms.weeks_per_year)) and listed.has(:leave_weeks(terms.leave_weeks))
}

pub spec fn covers_sum(listed: [Assumption], from: Period, phrase: Phrase, terms: Terms) -> Bool {
  is_part_time = conversion.has_smaller_share(phrase, terms) or phrase.workload is some(:part_time)
  needs_whose_hours = is_part_time and phrase.quoted_for is none and from is not (:hour | :day)
  whose: Assumption = if conversion.quotes_own_pay(phrase, terms) {
    :sums_are_part_time
  } else {
    :sums_are_full_time
  }

  covers_calendar(listed, from, phrase, terms) and (not needs_whose_hours or listed.has(whose))
}

pub spec fn covers_calendar(
  listed: [Assumption],
  from: Period,
  phrase: Phrase,
  terms: Terms,
) -> Bool {
  to = terms.basis
  needs_hours = (from is :hour) != (to is :hour) or phrase.workload is some(:hours(_))
  needs_days = (from is :day) != (to is :day) or phrase.workload is some(:days(_))
  needs_weeks = (from is :month | :year) != (to is :month | :year)

  (not needs_hours or listed.has(:hours_per_week(conversion.full_time_hours(phrase, terms))))
    and (not needs_days or listed.has(:days_per_week(conversion.full_time_days(phrase, terms))))
    and (not needs_weeks or listed.has(:weeks_per_year(terms.weeks_per_year)))
}
