// The rules that every result keeps, in the terms that a caller sees.

import ./phrase { Figure, Kind, Phrase, Treatment }
import ./pricing/assumption { Assumption }
import ./pricing/breakdown { Breakdown }
import ./pricing/pay { Pay, PayRange }

pub spec fn are_kept_by(pay: Pay) -> Bool {
  lists_inferred_periods(pay)
    and is_sound_range(pay.full_time, pay.phrase, pay.assumptions)
    and if pay.part_time is some(job) { is_sound_range(job.pay, pay.phrase, pay.assumptions) }
}

// A range has the same bounds as its figure, so "up to" has no lower one.
pub spec fn is_sound_range(range: PayRange, phrase: Phrase, listed: [Assumption]) -> Bool {
  match range {
    :exactly(end) => phrase.figure is :exactly(_) and is_sound(end, phrase, listed)
    :up_to(end) => phrase.figure is :up_to(_) and is_sound(end, phrase, listed)
    :from(end) => phrase.figure is :from(_) and is_sound(end, phrase, listed)
    :between(low, high) => phrase.figure is :between(_, _)
      and is_sound(low, phrase, listed)
      and is_sound(high, phrase, listed)
  }
}

pub spec fn is_sound(end: Breakdown, phrase: Phrase, listed: [Assumption]) -> Bool {
  breakdown.adds_up(end)
    and breakdown.adds_only_what_is_on_top(end)
    and (every kind: Kind { counts_once(end, phrase, kind) })
    and lists_assumed_rates(end, phrase, listed)
}

spec fn times_counted(end: Breakdown, kind: Kind, treatment: Treatment) -> Int {
  end.components.count(each => each.kind == kind and each.treatment == treatment)
}

// A package includes super unless its phrase has something else to say about super.
pub spec fn includes(phrase: Phrase, kind: Kind) -> Bool {
  phrase.parts.any(part => part.kind == kind and part.treatment is :included)
    or (kind is :superannuation
      and phrase.is_package
      and phrase.parts.all(part => part.kind != kind))
}

pub spec fn counts_once(end: Breakdown, phrase: Phrase, kind: Kind) -> Bool {
  if not kind.can_repeat {
    times_counted(end, kind, :included) + times_counted(end, kind, :added) <= 1
      and if includes(phrase, kind) { times_counted(end, kind, :added) == 0 }
  }
}

// Either the phrase gives a number for this kind of part, or a rate for it is listed.
pub spec fn has_source(kind: Kind, phrase: Phrase, listed: [Assumption]) -> Bool {
  phrase.parts.any(part => part.kind == kind and part.worth is :percent(_) | :sum(_, _))
    or listed.any(each => each is :rate(rated, _) and rated == kind)
}

spec fn lists_assumed_rates(end: Breakdown, phrase: Phrase, listed: [Assumption]) -> Bool {
  every component in end.components { has_source(component.kind, phrase, listed) }
}

spec fn lists_inferred_periods(pay: Pay) -> Bool {
  (pay.phrase.period is not none or pay.assumptions.any(each => each is :period(_)))
    and every part in pay.phrase.parts {
      if part.worth is :sum(_, none) {
        pay.unpriced.has(part)
          or pay.assumptions.any(each => each is :part_period(kind, _) and kind == part.kind)
      }
    }
}
