// Proves that a range keeps the rules, if it was priced from a phrase whose gaps were filled.

import ../phrase { Figure, Kind, Part, Period, Phrase, Treatment }
import ../rules
import ../rules/parts as job
import ./assumption { Assumption }
import ./breakdown { Breakdown }
import ./gaps { Filled }
import ./pay { PayRange }
import ./terms { Terms }

pub spec fn is_priced_from(end: Breakdown, filled: Filled) -> Bool {
  breakdown.adds_up(end)
    and breakdown.adds_only_what_is_on_top(end)
    and every kind: Kind, treatment: Treatment {
      end.components.count(each => each.kind == kind and each.treatment == treatment)
        == gaps.count_known(filled.known, kind, treatment)
    }
}

pub spec fn is_range_from(range: PayRange, figure: Figure, filled: Filled) -> Bool {
  match range {
    :exactly(end) => figure is :exactly(_) and is_priced_from(end, filled)
    :up_to(end) => figure is :up_to(_) and is_priced_from(end, filled)
    :from(end) => figure is :from(_) and is_priced_from(end, filled)
    :between(low, high) =>
      figure is :between(_, _) and is_priced_from(low, filled) and is_priced_from(high, filled)
  }
}

proof fn end_is_sound(end: Breakdown, phrase: Phrase, filled: Filled, more: [Assumption]) {
  require gaps.has_sources(filled, phrase), is_priced_from(end, filled)
  claim rules.is_sound(end, phrase, filled.assumptions + more)

  prove every component in end.components {
    rules.has_source(component.kind, phrase, filled.assumptions + more)
  } by {
    prove gaps.count_known(filled.known, component.kind, component.treatment) > 0
  }
}

pub proof fn range_is_sound(range: PayRange, phrase: Phrase, filled: Filled, more: [Assumption]) {
  require gaps.has_sources(filled, phrase), is_range_from(range, phrase.figure, filled)
  claim rules.is_sound_range(range, phrase, filled.assumptions + more)

  match range {
    :exactly(end) | :up_to(end) | :from(end) => end_is_sound(end, phrase, filled, more)
    :between(low, high) => {
      // The lower end keeps the rules.
      end_is_sound(low, phrase, filled, more)

      // So does the upper end, by the same argument.
      end_is_sound(high, phrase, filled, more)
    }
  }
}

pub proof fn parts_are_accounted_for(phrase: Phrase, terms: Terms, filled: Filled) {
  require gaps.is_filled_from(filled, phrase, terms)
  claim every kind: Kind, treatment: Treatment {
    gaps.count_known(filled.known, kind, treatment)
        + filled.unpriced.count(part => part.kind == kind and part.treatment == treatment)
      == job.of_job(phrase).count(part => part.kind == kind and part.treatment == treatment)
  } by {
    each_is_priced_or_not(job.of_job(phrase), filled.period, terms, kind, treatment)
  }
}

proof fn each_is_priced_or_not(
  parts: [Part],
  period: Period,
  terms: Terms,
  kind: Kind,
  treatment: Treatment,
) {
  spec known = parts
    .filter(part => job.is_priced(part, period))
    .map(part => gaps.known_for(part, period, terms))
  spec unpriced = parts.filter(part => not job.is_priced(part, period))
  claim gaps.count_known(known, kind, treatment)
      + unpriced.count(part => part.kind == kind and part.treatment == treatment)
    == parts.count(part => part.kind == kind and part.treatment == treatment)
}
