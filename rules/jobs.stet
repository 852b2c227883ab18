// The rules that an advertisement's one pay keeps.

import ../jobs/job_pay { JobPay }
import ../phrase { has_each_kind_once }
import ../pricing/breakdown { Breakdown }
import ../pricing/pay { Pay, PayRange }
import ../pricing/terms { Terms }
import ../rules
import ./amounts
import ./listing

// A used figure keeps the rules that a single phrase's result does.
pub spec fn is_priced_as_a_phrase(pay: Pay, terms: Terms) -> Bool {
  has_each_kind_once(pay.phrase.parts)
    and rules.are_kept_by(pay)
    and rules.accounts_for_each_part(pay)
    and rules.lists_its_guesses(pay, terms)
    and amounts.are_right(pay, terms)
    and listing.has_the_calendar(pay, terms)
    and listing.has_the_cap(pay, terms)
    and rules.keeps_within_the_cap(pay, terms)
}

pub spec fn is_an_end(end: Breakdown, used: [Pay]) -> Bool {
  any each in used { rules.ends(each.full_time).has(end) }
}

pub spec fn is_lowest(low: Breakdown, used: [Pay]) -> Bool {
  is_an_end(low, used) and every each in used {
    every end in rules.ends(each.full_time) { low.package <= end.package }
  }
}

pub spec fn is_highest(high: Breakdown, used: [Pay]) -> Bool {
  is_an_end(high, used) and every each in used {
    every end in rules.ends(each.full_time) { end.package <= high.package }
  }
}

// Each end is the whole breakdown of a used figure, and any ceiling or floor takes a bound away.
pub spec fn spans(range: PayRange, used: [Pay]) -> Bool {
  (range is :up_to(_)) == used.any(each => each.full_time is :up_to(_))
    and (range is :from(_)) == used.any(each => each.full_time is :from(_))
    and match range {
      :up_to(high) => is_highest(high, used)
      :from(low) => is_lowest(low, used)
      :exactly(end) => is_lowest(end, used) and is_highest(end, used)
      :between(low, high) =>
        is_lowest(low, used) and is_highest(high, used) and low.package < high.package
    }
}

pub spec fn lists_all_of(job: JobPay, pay: Pay) -> Bool {
  pay.assumptions.all(each => job.assumptions.has(each))
    and pay.unpriced.all(each => job.unpriced.has(each))
    and pay.phrase.unread.all(each => job.unread.has(each))
}

pub spec fn is_made_of_its_figures(job: JobPay) -> Bool {
  spans(job.full_time, job.used)
    and job.used.all(each => lists_all_of(job, each))
    and job.part_time == if job.used.size == 1 { job.used[0].part_time } else { none }
}

pub spec fn are_kept_by(job: JobPay, terms: Terms) -> Bool {
  is_made_of_its_figures(job) and job.used.all(each => is_priced_as_a_phrase(each, terms))
}

// What an analyst relies on, whichever figures were used: the ends add up, and a ceiling is never
// shown as pay that the job is sure to reach.
pub spec fn does_no_harm(job: JobPay) -> Bool {
  (every end in rules.ends(job.full_time) {
    breakdown.adds_up(end) and breakdown.adds_only_what_is_on_top(end)
  }) and (job.full_time is :up_to(_) or job.used.all(each => each.phrase.figure is not :up_to(_)))
}
