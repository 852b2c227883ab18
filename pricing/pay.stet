// Restates a phrase on the caller's basis.

part proofs/pay

import ../phrase { Figure, Fte, Hours, Kind, Part, Period, Phrase, Sum, Treatment }
import ../rules
import ../rules/amounts
import ../rules/conversion
import ../rules/listing
import ../rules/splitting { Cost }
import ./assumption { Assumption }
import ./breakdown { Breakdown, Charge, Price }
import ./gaps { Filled, Known }
import ./money { Fraction }
import ./schedule { Schedule }
import ./soundness
import ./terms { Terms }

// A range has just the bounds that its phrase gave.
pub type PayRange =
  | exactly(Breakdown)
  | between(Breakdown, Breakdown)
  | up_to(Breakdown)
  | from(Breakdown)

// `share` is the job's share of full-time hours, rounded for display.
pub data PartTime { share: Fte, pay: PayRange }

pub data Pay {
  // What the advertisement said.
  phrase: Phrase,
  // The period that each amount below is for.
  basis: Period,
  // The pay for full-time hours, which is the one to compare between jobs.
  full_time: PayRange,
  // What a part-time job pays for its own hours, if the phrase gives them.
  part_time: PartTime?,
  // Parts that have no one value. An added one isn't in the package, and an included one is still
  // inside base pay.
  unpriced: List<Part>,
  assumptions: List<Assumption>,
}

pub fn restate(phrase: Phrase, terms: Terms) -> Pay {
  claim never panics
  claim if succeeds { result.phrase == phrase }
  claim if succeeds { rules.are_kept_by(result) }
  claim if succeeds { rules.accounts_for_each_part(result) }
  claim if succeeds { rules.prices_all_it_can(result, terms) }
  claim if succeeds { rules.lists_its_guesses(result, terms) }
  claim if succeeds { rules.keeps_salary_yearly(result, terms) }
  claim if succeeds { amounts.are_right(result, terms) }
  claim if succeeds {
    listing.is_all_true(result, terms) and listing.has_the_calendar(result, terms)
  }

  claim if succeeds { listing.has_the_cap(result, terms) }
  claim if succeeds { rules.keeps_within_the_cap(result, terms) }

  filled = gaps.fill(phrase, terms)
  schedule = Schedule(phrase, filled.period, terms)
  pricer = Pricer { filled, schedule, terms }
  prove pricer.is_for(phrase)
  var is_capped = false
  part_time = if schedule.rounded_share() is some(share) {
    some(PartTime { share, pay: pricer.price_range(phrase.figure, :part_time, edit is_capped) })
  } else {
    none
  }

  full_time = pricer.price_range(phrase.figure, :full_time, edit is_capped)
  var terms_used = pricer.terms_used()
  if is_capped and filled.super_cap is some(cap) {
    add_missing(edit terms_used, schedule.calendar_used(:year, terms.basis))
    terms_used.push(:super_cap(cap))
  }

  proof soundness.parts_are_accounted_for(phrase, terms, filled)
  proof soundness.range_is_sound(full_time, phrase, filled, terms_used)
  if part_time is some(job) {
    proof soundness.range_is_sound(job.pay, phrase, filled, terms_used)
  }

  Pay {
    phrase,
    basis: terms.basis,
    full_time,
    part_time,
    unpriced: filled.unpriced,
    assumptions: filled.assumptions + terms_used,
  }
}

type Pricer { filled: read Filled, schedule: Schedule, terms: Terms }

// Sets `is_capped` if the cap lowers the super at either end.
fn Pricer.price_range(self, figure: Figure, hours: Hours, edit is_capped: Bool) -> PayRange {
  claim if succeeds { soundness.is_range_from(result, figure, @filled) }
  claim if succeeds {
    every phrase: Phrase {
      if @is_for(phrase) and phrase.figure == figure {
        amounts.is_right_range(result, hours, phrase, @terms)
          and rules.is_within_the_cap(result, hours, phrase, @terms)
          and is_capped == (old is_capped or amounts.is_capped_range(hours, phrase, @terms))
      }
    }
  }

  match figure {
    :exactly(sum) => :exactly(@price_end(sum, hours, edit is_capped))
    :between(low, high) =>
      :between(@price_end(low, hours, edit is_capped), @price_end(high, hours, edit is_capped))
    :up_to(sum) => :up_to(@price_end(sum, hours, edit is_capped))
    :from(sum) => :from(@price_end(sum, hours, edit is_capped))
  }
}

// Sums are converted before they're split, so that a cent's rounding in an hourly rate isn't
// multiplied by a year's hours.
fn Pricer.price_end(self, figure: Sum, hours: Hours, edit is_capped: Bool) -> Breakdown {
  claim if succeeds { soundness.is_priced_from(result, @filled) }
  claim if succeeds {
    every phrase: Phrase {
      if @is_for(phrase) {
        amounts.is_right_end(result, figure, hours, phrase, @terms)
          and is_capped == (old is_capped or amounts.is_capped_end(figure, hours, phrase, @terms))
          and if amounts.cap(hours, phrase, @terms) is some(cents) {
            breakdown.has_super_within(result, cents)
          }
      }
    }
  }

  proof costs_are_the_phrases(self, hours)
  var charges = List<Charge>()
  for part in @filled.known {
    price: Price = match part.value {
      :percent(rate) => :percent(rate)
      :sum(sum, period) => :fixed(@schedule.convert(sum, period, @terms.basis, hours))
    }

    charges.push(Charge { kind: part.kind, treatment: part.treatment, price })
  }

  leave = Fraction { numerator: @terms.leave_weeks.units, denominator: @terms.weeks_per_year.units }
  advertised = @schedule.convert(figure, @filled.period, @terms.basis, hours)
  cap = if @filled.super_cap is some(yearly) {
    @schedule.convert_cap(yearly, @terms.basis, hours)
  } else {
    none
  }

  (end, is_lowered) = breakdown.split_capped(advertised, charges, leave, cap)
  if is_lowered { is_capped = true }
  end
}

// Returns the hours, days and weeks that the amounts depend on.
fn Pricer.terms_used(self) -> List<Assumption> {
  claim every phrase: Phrase {
    if @is_for(phrase) { @is_covered(result, @filled.known, phrase) }
  }

  var used = @schedule.assumptions(@filled.period, @terms.basis)
  for at, part in @filled.known {
    invariant every phrase: Phrase {
      if @is_for(phrase) { @is_covered(used, @filled.known[..at], phrase) }
    }

    more: List<Assumption> = match part.value {
      :sum(_, period) => @schedule.assumptions(period, @terms.basis)
      :percent(_) if part.kind is :leave_loading => [
        :weeks_per_year(@terms.weeks_per_year),
        :leave_weeks(@terms.leave_weeks),
      ]
      :percent(_) => continue
    }

    add_missing(edit used, more)
  }

  used
}

fn add_missing(edit listed: List<Assumption>, more: [Assumption]) {
  claim every each: Assumption {
    listed.has(each) == ((old listed).has(each) or more.has(each))
  }

  for each in more { listed.push_unique(each) }
}
