// Restates a phrase on the caller's basis.

import ../phrase { Part, Period, Phrase, Sum }
import ./assumption { Assumption }
import ./breakdown { Breakdown, Charge, Price }
import ./gaps { Filled }
import ./money { Fraction }
import ./schedule { Schedule }
import ./terms { Terms }

// A range has just the bounds that its phrase gave.
pub type PayRange =
  | exactly(Breakdown)
  | between(Breakdown, Breakdown)
  | up_to(Breakdown)
  | from(Breakdown)

pub data Pay {
  // What the advertisement said.
  phrase: Phrase,
  // The period that each amount below is for.
  basis: Period,
  // The pay for full-time hours, which is the one to compare between jobs.
  full_time: PayRange,
  // Parts that have no one value. An added one isn't in the package, and an included one is still
  // inside base pay.
  unpriced: List<Part>,
  assumptions: List<Assumption>,
}

pub fn restate(phrase: Phrase, terms: Terms) -> Pay {
  filled = gaps.fill(phrase, terms)
  schedule = Schedule(terms)
  Pay {
    phrase,
    basis: terms.basis,
    full_time: price_range(phrase, filled, schedule, terms),
    unpriced: filled.unpriced,
    assumptions: filled.assumptions + terms_used(filled, schedule, terms),
  }
}

fn price_range(phrase: Phrase, filled: Filled, schedule: Schedule, terms: Terms) -> PayRange {
  match phrase.figure {
    :exactly(sum) => :exactly(price_end(sum, filled, schedule, terms))
    :between(low, high) =>
      :between(price_end(low, filled, schedule, terms), price_end(high, filled, schedule, terms))
    :up_to(sum) => :up_to(price_end(sum, filled, schedule, terms))
    :from(sum) => :from(price_end(sum, filled, schedule, terms))
  }
}

// Sums are converted before they're split, so that a cent's rounding in an hourly rate isn't
// multiplied by a year's hours.
fn price_end(figure: Sum, filled: Filled, schedule: Schedule, terms: Terms) -> Breakdown {
  var charges = List<Charge>()
  for part in filled.known {
    price: Price = match part.value {
      :percent(rate) => :percent(rate)
      :sum(sum, period) => :fixed(schedule.convert(sum, period, terms.basis))
    }

    charges.push(Charge { kind: part.kind, treatment: part.treatment, price })
  }

  leave = Fraction { numerator: terms.leave_weeks.units, denominator: terms.weeks_per_year.units }
  breakdown.split(schedule.convert(figure, filled.period, terms.basis), charges, leave)
}

// Returns the supplied hours, days and weeks that the amounts depend on.
fn terms_used(filled: Filled, schedule: Schedule, terms: Terms) -> List<Assumption> {
  var used = schedule.assumptions(filled.period, terms.basis)
  for part in filled.known {
    match part.value {
      :sum(_, period) => for each in schedule.assumptions(period, terms.basis) {
        used.push_unique(each)
      }
      :percent(_) => if part.kind is :leave_loading {
        used.push_unique(:weeks_per_year(terms.weeks_per_year))
        used.push_unique(:leave_weeks(terms.leave_weeks))
      }
    }
  }

  used
}
