// The steps that show that `restate` gives the amounts in rules/amounts.stet.

part of pay

spec fn Pricer.is_for(self, phrase: Phrase) -> Bool {
  gaps.is_filled_from(@filled, phrase, @terms)
    and @schedule.calendar() == conversion.calendar_of(phrase, @terms)
}

spec fn Pricer.cost_of(self, part: Known, hours: Hours) -> Cost {
  (rate, cents) = match part.value {
    :percent(rate) => (rate.units, 0)
    :sum(sum, period) =>
      (0, conversion.converted(sum, period, @terms.basis, hours, @schedule.calendar()))
  }

  Cost { kind: part.kind, treatment: part.treatment, rate, cents }
}

proof fn costs_are_the_phrases(pricer: Pricer, hours: Hours) {
  claim every phrase: Phrase {
    if pricer.is_for(phrase) {
      pricer.filled.known.map(each => pricer.cost_of(each, hours))
        == amounts.costs(hours, phrase, pricer.terms)
    }
  }
}
