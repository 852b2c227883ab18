// Which parts a job has, which of them have a price, and what has to be guessed about them.
// This is written from NOTES.md, and must not call the code that it's checked against.

import ../phrase { Figure, Kind, Part, Period, Phrase, Rate, Sum, Treatment }
import ../pricing/assumption { Assumption }
import ../pricing/terms { SuperCap, Terms }

// The phrase's own parts, and then super if it isn't one of them.
pub spec fn of_job(phrase: Phrase) -> [Part] {
  if phrase.parts.any(part => part.kind is :superannuation) { return phrase.parts }

  treatment: Treatment = if phrase.is_package { :included } else { :added }
  phrase.parts + [Part { kind: :superannuation, treatment, is_treatment_inferred: true }]
}

// The period that the figure shares, or the one that the phrase gives it, or else the one that its
// size points to.
pub spec fn period_of(phrase: Phrase, terms: Terms) -> Period {
  if phrase.shared_period is some(period) and not has_yearly_size(phrase.figure, terms) {
    return period
  }

  if phrase.period is some(period) { return period }

  size = match phrase.figure {
    :exactly(sum) | :between(_, sum) | :up_to(sum) | :from(sum) => sum
  }

  if size < terms.hourly_below { :hour } else if size < terms.daily_below { :day } else { :year }
}

// With no period in the phrase, both ends of the figure have to be of a size that points to the
// same one. "Weekly pay" leaves a figure of hourly size in doubt.
pub spec fn has_clear_period(phrase: Phrase, terms: Terms) -> Bool {
  (least, most) = extent(phrase.figure)
  if phrase.has_only_payday and most < terms.hourly_below { return false }

  phrase.period is not none
    or phrase.shared_period is not none
    or most < terms.hourly_below
    or (terms.hourly_below <= least and most < terms.daily_below)
    or has_yearly_size(phrase.figure, terms)
}

pub spec fn has_yearly_size(figure: Figure, terms: Terms) -> Bool {
  extent(figure).0 >= max(terms.yearly_from, max(terms.hourly_below, terms.daily_below))
}

spec fn extent(figure: Figure) -> (Sum, Sum) {
  match figure {
    :between(low, high) => (min(low, high), max(low, high))
    :exactly(sum) | :up_to(sum) | :from(sum) => (sum, sum)
  }
}

// The phrase gives the figure this period, so it isn't a guess.
pub spec fn is_period_given(phrase: Phrase, period: Period) -> Bool {
  if phrase.shared_period is none {
    phrase.period == period
  } else {
    phrase.shared_period == period
  }
}

pub spec fn turns_period_down(phrase: Phrase, terms: Terms) -> Bool {
  phrase.shared_period is some(period)
    and period is not :year
    and phrase.period != period
    and has_yearly_size(phrase.figure, terms)
}

pub spec fn is_loading(kind: Kind) -> Bool { kind is :loading | :leave_loading | :shift_loading }

pub spec fn supplied_rate(kind: Kind, terms: Terms) -> Rate? {
  match kind {
    :superannuation => terms.super_rate
    :loading => terms.loading_rate
    :leave_loading => terms.leave_loading_rate
    else => none
  }
}

// The supplied rate, or for super the nearest one that the phrase allows.
pub spec fn assumed_rate(part: Part, terms: Terms) -> Rate? {
  if part.worth is :unstated { return supplied_rate(part.kind, terms) }
  :percent_between(least, most) = part.worth else return none
  if part.kind is not :superannuation { return none }

  rate = terms.super_rate
  if rate < least or most < least { least } else if rate > most { most } else { rate }
}

// The supplied cap, unless the phrase gives super a number of any kind.
pub spec fn super_cap(phrase: Phrase, terms: Terms) -> SuperCap? {
  has_no_number =
    phrase.parts.all(part => part.kind is not :superannuation or part.worth is :unstated)
  if has_no_number { terms.super_cap } else { none }
}

// `period` is the figure's.
pub spec fn is_priced(part: Part, period: Period) -> Bool {
  part.kind is not :other and match part.worth {
    :percent(_) | :sum(_, some(_)) => true
    :sum(_, none) => period is :year or part.kind is :superannuation or is_loading(part.kind)
    :unstated => part.kind is :superannuation | :loading | :leave_loading
    :percent_between(_, _) => part.kind is :superannuation
    :variable => false
  }
}

pub spec fn priced(phrase: Phrase, terms: Terms) -> [Part] {
  of_job(phrase).filter(part => is_priced(part, period_of(phrase, terms)))
}

// What's guessed about a part: its rate or its period if it's priced by one, and then its side.
pub spec fn guesses_about(part: Part, period: Period, terms: Terms) -> [Assumption] {
  value: [Assumption] = match part.worth {
    _ if assumed_rate(part, terms) is some(rate) => [:rate(part.kind, rate)]
    :sum(_, none) if is_priced(part, period) => [:part_period(part.kind, period)]
    else => []
  }

  if part.is_treatment_inferred { value + [:treatment(part.kind, part.treatment)] } else { value }
}

// The periods, rates and sides that a result has to list, in order.
pub spec fn guesses(phrase: Phrase, terms: Terms) -> [Assumption] {
  period = period_of(phrase, terms)
  about_parts = of_job(phrase).flat_map(part => guesses_about(part, period, terms))
  if is_period_given(phrase, period) {
    about_parts
  } else {
    [Assumption.period(period)] + about_parts
  }
}
