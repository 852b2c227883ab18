// Gives each of an advertisement's figures a role, and prices those that are used.

import ../phrase { Sum }
import ../pricing/pay { Pay }
import ../pricing/terms { Terms }
import ../refusal { Refusal }
import ../rules/jobs
import ./caps
import ./figures { Findings }
import ./groups { Group, Member }
import ./job_pay { JobPay }
import ./restating
import ./rises
import ./sides { Side }
import ./used

pub type Role =
  // It's for referring someone, is a balance, a portfolio, turnover or revenue, or is a business's
  // sum of a million dollars or more.
  | not_pay
  // It can't be priced, for this reason.
  | unreadable(Refusal)
  // It's for weekends, public holidays, afternoons, evenings, nights or overtime.
  | penalty
  // An earlier figure has the same sums and period.
  | repeated
  // It's a package, or is in brackets or after "=", and says the pay in another way.
  | restated
  | used

// There's one role for each figure.
pub data Outcome { roles: List<Role>, pay: JobPay? }

pub fn assign(findings: Findings, terms: Terms) -> Outcome {
  claim if succeeds and result.pay is some(job) { jobs.are_kept_by(job, terms) }

  var roles = List<Role>(), readable = List<Member>(), lowest_hourly: Sum? = none
  for at, figure in findings.figures {
    if figure.role is some(role) {
      roles.push(role)
      continue
    }

    rise = rises.find(figure, readable, terms)
    if rise is none and rises.shared_refusal(findings.figures, roles, at) is some(reason) {
      roles.push(:unreadable(reason))
      continue
    }

    member = Member(at, rise else figure, terms) catch reason {
      roles.push(:unreadable(reason))
      continue
    }

    hourly = if member.period(terms) is :hour {
      some(member.pay.phrase.figure.highest())
    } else {
      none
    }

    is_higher = hourly is some(sum) and sum > (lowest_hourly else sum)
    if not is_higher { lowest_hourly = hourly else lowest_hourly }

    is_penalty = figure.label.penalty is :yes
      or (figure.label.penalty is :if_higher and is_higher)
      or (member.found.start is some(start) and roles[start.at] is :penalty)
    roles.push(if is_penalty { :penalty } else { :repeated })
    readable.push(member)
  }

  if readable.is_empty() {
    for role in roles {
      if role is :unreadable(reason) { fail reason }
    }

    return Outcome { roles, pay: none }
  }

  ordinary = readable.filter(member => roles[member.at] is not :penalty)
  var (all, depends_on_cap) = if ordinary.is_empty() {
    (group, differs) = lowest(readable, findings.sides, terms)
    ([group].list(), differs)
  } else {
    (groups.gather(ordinary, terms), false)
  }

  restatements = restating.find(all)
  for group in all { roles[group.members[0].at] = :used }
  for each in restatements { roles[all[each.group].members[0].at] = :restated }

  restated = Set.of(restatements.flat_map(each => all[each.group].members.map(member => member.at)))
  for_used = sides.for_used(findings.sides, restated)
  is_one_used = all.size == restatements.size + 1
  for edit group in all {
    if restated.has(group.members[0].at) { continue }

    // The sentence could be about no other figure.
    if is_one_used and group.members.any(member => member.found.overrules_side) {
      fail Refusal.contradictory(:superannuation)
    }

    group.give_side(for_used, terms)
  }

  var job = used.price(all, restatements, terms)
  if depends_on_cap { job.list_cap(terms) }
  if ordinary.is_empty() { job.assumptions.push(:penalty_rate) }
  Outcome { roles, pay: job }
}

// Each is compared as it would be priced if it were used. Also says whether the cap changes which
// is the lowest.
fn lowest(penalty_rates: [Member], all_sides: [Side], terms: Terms) -> (Group, Bool) {
  for_used = sides.for_used(all_sides, Set())
  var all = penalty_rates.map(member => Group { members: [member] })
  for edit group in all { group.give_side(for_used, terms) }
  pays = caps.together(all.map(group => caps.both_ways(group.members[0].pay, terms)))
  at = pays.map(position_of_lowest)
  (all[at.with_cap], at.differ())
}

fn position_of_lowest(pays: [Pay]) -> Size {
  pays.find_min_by(each => job_pay.lowest([each]).package.units)
    else panic("there's a penalty rate")
}
