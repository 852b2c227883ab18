// Fills in what a phrase leaves unsaid, and notes each guess.

import ../phrase { Figure, Kind, Part, Period, Phrase, Rate, Sum, Treatment, usual_treatment }
import ../refusal { Refusal }
import ../rules
import ../rules/parts as job
import ./assumption { Assumption }
import ./terms { SuperCap, Terms }

// A part that can be priced.
pub data Known { kind: Kind, treatment: Treatment, value: Value }
pub type Value = percent(Rate) | sum(Sum, Period)

pub data Filled {
  period: Period,
  // The supplied cap, unless the phrase gives super a number of its own.
  super_cap: SuperCap?,
  known: List<Known> = [],
  unpriced: List<Part> = [],
  assumptions: List<Assumption> = [],
}

// Each known part has its value from the phrase or from a listed rate.
pub spec fn has_sources(filled: Filled, phrase: Phrase) -> Bool {
  filled.known.all(each => rules.has_source(each.kind, phrase, filled.assumptions))
}

pub spec fn count_known(known: [Known], kind: Kind, treatment: Treatment) -> Int {
  known.count(each => each.kind == kind and each.treatment == treatment)
}

spec fn has_period_noted(part: Part, filled: Filled) -> Bool {
  if part.worth is :sum(_, none) {
    filled.unpriced.has(part) or filled.assumptions.has(:part_period(part.kind, filled.period))
  }
}

pub spec fn known_for(part: Part, period: Period, terms: Terms) -> Known {
  value: Value = match part.worth {
    :percent(rate) => :percent(rate)
    :sum(sum, own) => :sum(sum, own else period)
    :unstated | :variable | :percent_between(_, _) => :percent(job.assumed_rate(part, terms) else 0)
  }

  Known { kind: part.kind, treatment: part.treatment, value }
}

// Each of `parts` is either known or unpriced.
spec fn is_sorted_into(parts: [Part], filled: Filled, terms: Terms) -> Bool {
  priced = parts.filter(part => job.is_priced(part, filled.period))
  filled.known == priced.map(part => known_for(part, filled.period, terms))
    and filled.unpriced == parts.filter(part => not job.is_priced(part, filled.period))
}

pub spec fn is_filled_from(filled: Filled, phrase: Phrase, terms: Terms) -> Bool {
  filled.period == job.period_of(phrase, terms)
    and filled.super_cap == job.super_cap(phrase, terms)
    and is_sorted_into(job.of_job(phrase), filled, terms)
    and filled.assumptions == job.guesses(phrase, terms)
}

pub fn fill(phrase: Phrase, terms: Terms) -> Filled {
  claim if job.has_clear_period(phrase, terms) { succeeds } else { fails :unclear_period }
  claim if succeeds { is_filled_from(result, phrase, terms) }
  claim if succeeds { has_sources(result, phrase) }
  claim if succeeds and not job.is_period_given(phrase, result.period) {
    result.assumptions.has(:period(result.period))
  }

  claim if succeeds {
    every part in phrase.parts { has_period_noted(part, result) }
  }

  given = phrase.shared_period else phrase.period
  var filled = Filled { period: settle_period(phrase, terms), super_cap: cap_for(phrase, terms) }
  if given != filled.period { filled.assumptions.push(:period(filled.period)) }

  spec before = filled
  parts = with_super(phrase)
  for at, part in parts {
    invariant filled.period == before.period and is_sorted_into(parts[..at], filled, terms)
    invariant filled.super_cap == before.super_cap
    invariant filled.assumptions
      == before.assumptions
        + parts[..at].flat_map(each => job.guesses_about(each, before.period, terms))
    invariant every each in parts[..at] { has_period_noted(each, filled) }

    filled.add(part, terms)
  }

  filled
}

pub fn settle_period(phrase: Phrase, terms: Terms) -> Period {
  inferred = infer_period(phrase.figure, terms)
  if inferred is some(:year) { return phrase.period else :year }
  if inferred is some(:hour) and phrase.has_only_payday { fail Refusal.unclear_period }
  phrase.shared_period else phrase.period else inferred else fail Refusal.unclear_period
}

// Both ends of a range have to point to the same period.
pub fn infer_period(figure: Figure, terms: Terms) -> Period? {
  (low, high) = match figure {
    :between(low, high) => (low, high)
    :exactly(sum) | :up_to(sum) | :from(sum) => (sum, sum)
  }

  period = period_by_size(low, terms)
  if period_by_size(high, terms) == period { period } else { none }
}

// A sum such as $1,500 could be for a day, a week or a fortnight, so it has no period.
pub fn period_by_size(sum: Sum, terms: Terms) -> Period? {
  if sum < terms.hourly_below { return :hour }
  if sum < terms.daily_below { return :day }
  if sum >= terms.yearly_from { :year } else { none }
}

// Even a ceiling, a floor or a range is the advertiser's own number.
fn cap_for(phrase: Phrase, terms: Terms) -> SuperCap? {
  cap = try terms.super_cap
  has_number =
    phrase.parts.any(part => part.kind is :superannuation and part.worth is not :unstated)
  if has_number { none } else { cap }
}

// An employer has to pay super whether or not the advertisement mentions it.
fn with_super(phrase: Phrase) -> List<Part> {
  if phrase.parts.any(part => part.kind is :superannuation) { return phrase.parts }

  treatment = usual_treatment(phrase.is_package)
  phrase.parts + [Part { kind: :superannuation, treatment, is_treatment_inferred: true }]
}

fn Filled.add(edit self, part: Part, terms: Terms) {
  spec is_priced = job.is_priced(part, old @period)
  claim @period == old @period and @super_cap == old @super_cap
  claim @known
    == if is_priced { old @known + [known_for(part, @period, terms)] } else { old @known }
  claim @unpriced == if is_priced { old @unpriced } else { old @unpriced + [part] }
  claim @assumptions == old @assumptions + job.guesses_about(part, @period, terms)

  value: Value? = match part.worth {
    // A sign-on bonus or salary packaging isn't regular pay, whatever sum it comes with.
    _ if part.kind is :other => none
    :percent(rate) => :percent(rate)
    :sum(sum, some(period)) => :sum(sum, period)
    :sum(sum, none) if shares_period(part.kind, @period) => {
      @assumptions.push(:part_period(part.kind, @period))
      :sum(sum, @period)
    }
    _ if rate_to_assume(part, terms) is some(rate) => {
      @assumptions.push(:rate(part.kind, rate))
      :percent(rate)
    }
    :sum(_, none) | :unstated | :variable | :percent_between(_, _) => none
  }

  if part.is_treatment_inferred { @assumptions.push(:treatment(part.kind, part.treatment)) }
  match value {
    some(known) => @known.push(Known { kind: part.kind, treatment: part.treatment, value: known })
    none => @unpriced.push(part)
  }
}

// In "$45ph + $500 bonus", the bonus could be for any period, and a guess could be out by
// thousands.
fn shares_period(kind: Kind, period: Period) -> Bool { period is :year or kind.goes_with_pay() }

fn rate_to_assume(part: Part, terms: Terms) -> Rate? {
  match part.worth {
    :unstated => supplied_rate(part.kind, terms)
    :percent_between(least, most) if part.kind is :superannuation =>
      max(least, min(terms.super_rate, most))
    else => none
  }
}

fn supplied_rate(kind: Kind, terms: Terms) -> Rate? {
  match kind {
    :superannuation => terms.super_rate
    :loading => terms.loading_rate
    :leave_loading => terms.leave_loading_rate
    :shift_loading | :bonus | :commission | :car | :allowance | :other => none
  }
}
