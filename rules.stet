// The rules that every result keeps, in the terms that a caller sees.

import ./phrase { Hours, Kind, Part, Phrase, Treatment }
import ./pricing/assumption { Assumption }
import ./pricing/breakdown { Breakdown }
import ./pricing/pay { Pay, PayRange }
import ./pricing/terms { Terms }
import ./rules/amounts
import ./rules/parts

pub spec fn are_kept_by(pay: Pay) -> Bool {
  lists_inferred_periods(pay)
    and is_sound_range(pay.full_time, pay.phrase, pay.assumptions)
    and if pay.part_time is some(job) { is_sound_range(job.pay, pay.phrase, pay.assumptions) }
}

// A range has the same bounds as its figure, so "up to" has no lower one.
pub spec fn is_sound_range(range: PayRange, phrase: Phrase, listed: [Assumption]) -> Bool {
  match range {
    :exactly(end) => phrase.figure is :exactly(_) and is_sound(end, phrase, listed)
    :up_to(end) => phrase.figure is :up_to(_) and is_sound(end, phrase, listed)
    :from(end) => phrase.figure is :from(_) and is_sound(end, phrase, listed)
    :between(low, high) => phrase.figure is :between(_, _)
      and is_sound(low, phrase, listed)
      and is_sound(high, phrase, listed)
  }
}

pub spec fn is_sound(end: Breakdown, phrase: Phrase, listed: [Assumption]) -> Bool {
  breakdown.adds_up(end)
    and breakdown.adds_only_what_is_on_top(end)
    and lists_assumed_rates(end, phrase, listed)
}

// Either the phrase gives a number for this kind of part, or a rate for it is listed.
pub spec fn has_source(kind: Kind, phrase: Phrase, listed: [Assumption]) -> Bool {
  phrase.parts.any(part => part.kind == kind and part.worth is :percent(_) | :sum(_, _))
    or listed.any(each => each is :rate(rated, _) and rated == kind)
}

// This and `lists_inferred_periods` overlap with `lists_its_guesses`, and stay for two reasons.
// That one goes by `parts.guesses`, which follows the pricing code step by step, so one slip could
// be in both. These say SPEC.md's rule in terms of the result alone. And for an advertisement's
// figures, no other claim says that an extra's sum with no period is unpriced or has its guess
// listed.
spec fn lists_assumed_rates(end: Breakdown, phrase: Phrase, listed: [Assumption]) -> Bool {
  every component in end.components { has_source(component.kind, phrase, listed) }
}

spec fn lists_inferred_periods(pay: Pay) -> Bool {
  (pay.phrase.period is not none
      or pay.phrase.shared_period is not none
      or pay.assumptions.any(each => each is :period(_)))
    and every part in pay.phrase.parts {
      if part.worth is :sum(_, none) {
        pay.unpriced.has(part)
          or pay.assumptions.any(each => each is :part_period(kind, _) and kind == part.kind)
      }
    }
}

// Each of the job's parts is either priced or listed as unpriced, once, and on its own side of the
// figure. So an included allowance is never added too, however many allowances there are. With
// `has_each_kind_once`, it means that no other kind is counted twice, or added if it's included.
pub spec fn accounts_for_each_part(pay: Pay) -> Bool {
  every end in ends_of(pay) { accounts_at(end, pay.unpriced, parts.of_job(pay.phrase)) }
}

pub spec fn accounts_at(end: Breakdown, unpriced: [Part], all: [Part]) -> Bool {
  every kind: Kind, treatment: Treatment {
    times_counted(end, kind, treatment)
        + unpriced.count(part => part.kind == kind and part.treatment == treatment)
      == all.count(part => part.kind == kind and part.treatment == treatment)
  }
}

spec fn times_counted(end: Breakdown, kind: Kind, treatment: Treatment) -> Int {
  end.components.count(each => each.kind == kind and each.treatment == treatment)
}

pub spec fn ends_of(pay: Pay) -> [Breakdown] {
  if pay.part_time is some(job) { ends(pay.full_time) + ends(job.pay) } else { ends(pay.full_time) }
}

pub spec fn ends(range: PayRange) -> [Breakdown] {
  match range {
    :exactly(end) | :up_to(end) | :from(end) => [end]
    :between(low, high) => [low, high]
  }
}

// A part is left unpriced only if it has no one value.
pub spec fn prices_all_it_can(pay: Pay, terms: Terms) -> Bool {
  period = parts.period_of(pay.phrase, terms)
  pay.unpriced == parts.of_job(pay.phrase).filter(part => not parts.is_priced(part, period))
}

// A period from further off never multiplies a salary: a figure of yearly size with no period of
// its own is priced as yearly, and that's listed unless the phrase's super or loading is yearly
// too.
pub spec fn keeps_salary_yearly(pay: Pay, terms: Terms) -> Bool {
  if pay.phrase.period is none and parts.has_yearly_size(pay.phrase.figure, terms) {
    parts.period_of(pay.phrase, terms) is :year
      and (pay.phrase.shared_period is some(:year) or pay.assumptions.has(:period(:year)))
  }
}

// Super that the advertiser gave no number for never exceeds the cap, on either side of the figure.
pub spec fn keeps_within_the_cap(pay: Pay, terms: Terms) -> Bool {
  is_within_the_cap(pay.full_time, :full_time, pay.phrase, terms)
    and if pay.part_time is some(job) { is_within_the_cap(job.pay, :part_time, pay.phrase, terms) }
}

pub spec fn is_within_the_cap(range: PayRange, hours: Hours, phrase: Phrase, terms: Terms) -> Bool {
  if amounts.cap(hours, phrase, terms) is some(cents) {
    every end in ends(range) { breakdown.has_super_within(end, cents) }
  }
}

// The list begins with each period, rate and side that was guessed.
pub spec fn lists_its_guesses(pay: Pay, terms: Terms) -> Bool {
  parts.guesses(pay.phrase, terms).is_prefix_of(pay.assumptions)
}

// The phrase that's priced is the one that was read, unless its figure turns a period down. Then
// the unread words may differ, and a sum that had no period may have that one.
pub spec fn is_settled_from(priced: Phrase, said: Phrase, terms: Terms) -> Bool {
  if not parts.turns_period_down(said, terms) { return priced == said }

  priced == Phrase { ..said, parts: priced.parts, unread: priced.unread }
    and priced.parts.size == said.parts.size
    and every i, part in said.parts {
      priced.parts[i] == part
        or (part.worth is :sum(sum, none)
          and priced.parts[i] == Part { ..part, worth: :sum(sum, said.shared_period) })
    }
}
