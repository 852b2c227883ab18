// What a phrase comes to on the caller's terms.

import ../phrase { Figure, Hours, Part, Phrase, Sum }
import ../pricing/breakdown { Breakdown }
import ../pricing/pay { Pay, PayRange }
import ../pricing/terms { Terms }
import ./conversion { calendar_of, converted }
import ./parts
import ./rounding { Ratio, nearest }
import ./splitting { Cost }

// There's a part-time range just when the phrase gives a share that's less than full time.
pub spec fn are_right(pay: Pay, terms: Terms) -> Bool {
  share = conversion.share_of(pay.phrase, terms)
  pay.basis == terms.basis
    and is_right_range(pay.full_time, :full_time, pay.phrase, terms)
    and match pay.part_time {
      none => share.top == share.bottom
      some(job) => share.top < share.bottom
        and job.share.units == nearest(10_000 * share.top, share.bottom)
        and is_right_range(job.pay, :part_time, pay.phrase, terms)
    }
}

pub spec fn is_right_range(range: PayRange, hours: Hours, phrase: Phrase, terms: Terms) -> Bool {
  match (range, phrase.figure) {
    (:exactly(end), :exactly(sum)) | (:up_to(end), :up_to(sum)) | (:from(end), :from(sum)) =>
      is_right_end(end, sum, hours, phrase, terms)
    (:between(low_end, high_end), :between(low, high)) => is_right_end(
      low_end, low, hours, phrase, terms,
    ) and is_right_end(high_end, high, hours, phrase, terms)
    else => false
  }
}

pub spec fn is_right_end(
  end: Breakdown,
  sum: Sum,
  hours: Hours,
  phrase: Phrase,
  terms: Terms,
) -> Bool {
  figure = figure_of(sum, hours, phrase, terms)
  all = splitting.capped(
    figure,
    costs(hours, phrase, terms),
    leave(terms),
    cap(hours, phrase, terms),
  )
  breakdown.adds_up(end)
    and breakdown.adds_only_what_is_on_top(end)
    and splitting.is_split(end, figure, all, leave(terms))
}

pub spec fn figure_of(sum: Sum, hours: Hours, phrase: Phrase, terms: Terms) -> Int {
  converted(sum, parts.period_of(phrase, terms), terms.basis, hours, calendar_of(phrase, terms))
}

// The most that this phrase's super may come to, in cents.
pub spec fn cap(hours: Hours, phrase: Phrase, terms: Terms) -> Int? {
  yearly = parts.super_cap(phrase, terms) else return none
  conversion.converted_cap(yearly, terms.basis, hours, calendar_of(phrase, terms))
}

// The cap lowers the super at an end of the full-time range, or of the part-time one.
pub spec fn is_capped(phrase: Phrase, terms: Terms) -> Bool {
  is_capped_range(:full_time, phrase, terms)
    or (conversion.has_smaller_share(phrase, terms) and is_capped_range(:part_time, phrase, terms))
}

pub spec fn is_capped_range(hours: Hours, phrase: Phrase, terms: Terms) -> Bool {
  match phrase.figure {
    :exactly(sum) | :up_to(sum) | :from(sum) => is_capped_end(sum, hours, phrase, terms)
    :between(low, high) =>
      is_capped_end(low, hours, phrase, terms) or is_capped_end(high, hours, phrase, terms)
  }
}

pub spec fn is_capped_end(sum: Sum, hours: Hours, phrase: Phrase, terms: Terms) -> Bool {
  figure = figure_of(sum, hours, phrase, terms)
  cap(hours, phrase, terms) is some(cents)
    and splitting.super_of(figure, costs(hours, phrase, terms), leave(terms)) > cents
}

pub spec fn leave(terms: Terms) -> Ratio {
  Ratio { top: terms.leave_weeks.units, bottom: terms.weeks_per_year.units }
}

pub spec fn costs(hours: Hours, phrase: Phrase, terms: Terms) -> [Cost] {
  parts.priced(phrase, terms).map(part => cost_of(part, hours, phrase, terms))
}

// The phrase's own number always wins over a supplied rate.
pub spec fn cost_of(part: Part, hours: Hours, phrase: Phrase, terms: Terms) -> Cost {
  (rate, cents) = match part.worth {
    :percent(rate) => (rate.units, 0)
    :unstated | :variable | :percent_between(_, _) =>
      (parts.assumed_rate(part, terms)?.units else 0, 0)
    :sum(sum, own) => {
      period = own else parts.period_of(phrase, terms)
      (0, converted(sum, period, terms.basis, hours, calendar_of(phrase, terms)))
    }
  }

  Cost { kind: part.kind, treatment: part.treatment, rate, cents }
}
