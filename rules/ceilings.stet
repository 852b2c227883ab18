// What "up to" means for a figure, in terms of a phrase's words and numbers.

import ../phrase { Figure, Sum }
import ../reading/tokens { Token }
import ../reading/words { Word }

// A figure has a lower bound only if that's a number in the phrase with no "up to" before it, and
// every "up to" in the phrase leads to some other number.
pub spec fn are_kept_by(figure: Figure, all: [Token]) -> Bool {
  figure is :up_to(_) or (has_written_bound(figure, all) and all_lead_to_numbers(all))
}

pub spec fn has_written_bound(figure: Figure, all: [Token]) -> Bool {
  match figure {
    :up_to(_) => true
    :exactly(low) | :between(low, _) | :from(low) => any at in 0..all.size {
      is_written_as(low, all[at].word) and not follows_up_to(all, at)
    }
  }
}

// The "k" or "m" may come later, as it does in "$80-90k".
pub spec fn is_written_as(sum: Sum, word: Word) -> Bool {
  word is :number(number)
    and (sum == number.value
      or sum.units == number.value.units * 1_000
      or sum.units == number.value.units * 1_000_000
      or sum.units == number.value.units * 1_000_000_000)
}

pub spec fn all_lead_to_numbers(all: [Token]) -> Bool {
  not follows_up_to(all, all.size) and lead_to_numbers_before(all, all.size)
}

pub spec fn lead_to_numbers_before(all: [Token], end: Int) -> Bool {
  every at in 0..min(end, all.size) {
    if follows_up_to(all, at) {
      leads_on(all[at].word) or all[at].word is :number(_) | :percent(_)
    }
  }
}

// Only small words stand between an "up to" and this position, as in "up to approximately".
pub spec fn follows_up_to(all: [Token], at: Int) -> Bool {
  if at <= 0 or at > all.size { return false }
  all[at - 1].word is :up_to or (leads_on(all[at - 1].word) and follows_up_to(all, at - 1))
}

pub spec fn leads_on(word: Word) -> Bool { word is :up_to | :to | :dash | :link | :filler }
