// Makes one phrase of a figure and its repeat.

import ../phrase { Figure, Hours, Kind, Phrase, Workload, has_each_kind_once }
import ../pricing/gaps
import ../pricing/schedule { Schedule }
import ../pricing/terms { Terms }
import ../reading/repeats
import ../refusal { Refusal }

// The two have the same sums and period, stated or inferred. The caller lists the unread words.
pub fn merge(take first: Phrase, repeat: Phrase, terms: Terms) -> Phrase {
  claim if succeeds and has_each_kind_once(first.parts) { has_each_kind_once(result.parts) }
  claim if succeeds and (first.figure is :up_to(_) or repeat.figure is :up_to(_)) {
    result.figure is :up_to(_)
  }

  claim if succeeds {
    repeats.keeps_sides(result.parts, first.parts)
      and repeats.keeps_sides(result.parts, repeat.parts)
  }

  var merged = Phrase {
    ..first,
    figure: merge_bounds(first.figure, repeat.figure),
    is_package: first.is_package or repeat.is_package,
    parts: repeats.join(first.parts, repeat.parts),
    workload: merge_workloads(first, repeat, terms),
    quoted_for: merge_quoted_for(first.quoted_for, repeat.quoted_for),
  }

  period = gaps.settle_period(first, terms)
  if [first, repeat].any(each => (each.shared_period else each.period) == period) {
    (merged.period, merged.shared_period, merged.has_only_payday) = (period, none, false)
  }

  merged
}

fn merge_bounds(first: Figure, repeat: Figure) -> Figure {
  match (first, repeat) {
    (:up_to(_), :from(_)) | (:from(_), :up_to(_)) => fail Refusal.ceiling_and_floor
    (_, :up_to(_) | :from(_)) => repeat
    else => first
  }
}

fn merge_quoted_for(first: Hours?, repeat: Hours?) -> Hours? {
  if first is not none and repeat is not none and first != repeat {
    fail Refusal.contradictory_hours
  }

  first else repeat
}

// Hours in two units agree if they're within 5% of each other, since an advertiser may round them.
fn merge_workloads(first: Phrase, repeat: Phrase, terms: Terms) -> Workload? {
  earlier = first.workload else return repeat.workload
  later = repeat.workload else return earlier
  (a, b) = (share_worked(earlier, terms), share_worked(later, terms))
  do_agree = match (earlier, later) {
    (:part_time, _) | (_, :part_time) => true
    (:share(_), :share(_)) | (:hours(_), :hours(_)) | (:days(_), :days(_)) => earlier == later
    else => min(a, b) * 100 >= max(a, b) * 95
  }

  if not do_agree { fail Refusal.contradictory_hours }
  if earlier is :part_time { later } else { earlier }
}

// Returns the share of full time, in ten-thousandths.
fn share_worked(workload: Workload, terms: Terms) -> Int {
  schedule = Schedule(Phrase { figure: :exactly(0), workload }, :year, terms)
  schedule.rounded_share()?.units else 10_000
}
