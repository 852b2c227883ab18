// The steps that show that `restate` gives the amounts in rules/amounts.stet, and lists what
// rules/listing.stet asks for.

part of pay

spec fn Pricer.is_for(self, phrase: Phrase) -> Bool {
  gaps.is_filled_from(@filled, phrase, @terms) and @schedule.is_for(phrase, @terms)
}

spec fn Pricer.cost_of(self, part: Known, hours: Hours) -> Cost {
  (rate, cents) = match part.value {
    :percent(rate) => (rate.units, 0)
    :sum(sum, period) =>
      (0, conversion.converted(sum, period, @terms.basis, hours, @schedule.calendar()))
  }

  Cost { kind: part.kind, treatment: part.treatment, rate, cents }
}

proof fn costs_are_the_phrases(pricer: Pricer, hours: Hours) {
  claim every phrase: Phrase {
    if pricer.is_for(phrase) {
      pricer.filled.known.map(each => pricer.cost_of(each, hours))
        == amounts.costs(hours, phrase, pricer.terms)
    }
  }
}

// The list is true, and has what the figure and the `known` parts depend on.
spec fn Pricer.is_covered(self, listed: [Assumption], known: [Known], phrase: Phrase) -> Bool {
  listed.all(each => listing.is_true(each, phrase, @terms))
    and listing.covers_sum(listed, @filled.period, phrase, @terms)
    and every part in known {
      if part.value is :sum(_, period) {
        listing.covers_sum(listed, period, phrase, @terms)
      } else if part.kind is :leave_loading {
        listing.covers_leave(listed, @terms)
      }
    }
}
