// Makes one pay from the figures of an advertisement that are used.

import ../phrase { Part, Period }
import ../pricing/assumption { Assumption }
import ../pricing/breakdown { Breakdown }
import ../pricing/money { Amount }
import ../pricing/pay { PartTime, Pay, PayRange }
import ../pricing/terms { Terms }
import ../refusal { Refusal }
import ../rules
import ../rules/jobs

pub data JobPay {
  // What each used figure comes to, in order.
  used: List<Pay>,
  // The period that each amount below is for.
  basis: Period,
  // From the lowest full-time package to the highest. Each end has its own figure's components.
  full_time: PayRange,
  // What a part-time job pays for its own hours, if just one figure is used.
  part_time: PartTime?,
  // These three have the entries of every used figure.
  unpriced: List<Part>,
  assumptions: List<Assumption>,
  unread: List<Text>,
  // None of these is in the amounts above.
  unexplained: List<Unexplained> = [],
}

// What a restated figure's highest package has beyond the pay's, with that figure's words.
pub data Unexplained { words: Text, amount: Amount }

// Lists the cap for something that it changed, though it may have lowered no used figure's super.
pub fn JobPay.list_cap(edit self, terms: Terms) {
  if terms.super_cap is some(cap) { @assumptions.push_unique(:super_cap(cap)) }
}

pub fn combine(used: [Pay]) -> JobPay {
  require not used.is_empty()
  claim fails
    == (used.any(pay => pay.full_time is :up_to(_)) and used.any(pay => pay.full_time is :from(_)))
  claim if succeeds { result.used == used and jobs.is_made_of_its_figures(result) }

  JobPay {
    used,
    basis: used[0].basis,
    full_time: span(used),
    part_time: if used.size == 1 { used[0].part_time } else { none },
    unpriced: union(used.map(pay => pay.unpriced)),
    assumptions: union(used.map(pay => pay.assumptions)),
    unread: union(used.map(pay => pay.phrase.unread)),
  }
}

fn span(used: [Pay]) -> PayRange {
  require not used.is_empty()
  claim if succeeds { jobs.spans(result, used) }

  (low, high) = (lowest(used), highest(used))
  has_ceiling = used.any(pay => pay.full_time is :up_to(_))
  has_floor = used.any(pay => pay.full_time is :from(_))
  match (has_ceiling, has_floor) {
    (true, true) => fail Refusal.ceiling_and_floor
    (true, false) => :up_to(high)
    (false, true) => :from(low)
    (false, false) => if low.package == high.package { :exactly(low) } else { :between(low, high) }
  }
}

fn ends(pay: Pay) -> List<Breakdown> {
  claim result == rules.ends(pay.full_time)

  match pay.full_time {
    :exactly(end) | :up_to(end) | :from(end) => [end]
    :between(low, high) => [low, high]
  }
}

// In these two, a tie goes to the earlier figure.
pub fn lowest(all: [Pay]) -> Breakdown {
  require not all.is_empty()
  claim jobs.is_lowest(result, all)

  all.flat_map(ends).min_by(end => end.package.units) else panic("each pay has an end")
}

pub fn highest(all: [Pay]) -> Breakdown {
  require not all.is_empty()
  claim jobs.is_highest(result, all)

  all.flat_map(ends).min_by(end => -end.package.units) else panic("each pay has an end")
}

// Leaves out what an earlier list has. One list may have an entry twice, as for two allowances.
pub fn union<T: Key + Copy + Owned>(lists: [List<T>]) -> List<T> {
  claim every list in lists {
    every entry in list { result.has(entry) }
  }

  var all = List<T>(), seen = Set<T>()
  for list in lists {
    all.append(list.filter(entry => not seen.has(entry)))
    seen.extend(list)
  }

  all
}
