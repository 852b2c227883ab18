// Gives each of an advertisement's figures a role, and prices those that are used.

import ../phrase { Sum }
import ../pricing/money { Amount }
import ../pricing/pay { Pay }
import ../pricing/terms { Terms }
import ../refusal { Refusal }
import ../rules/jobs
import ./caps { BothWays }
import ./figures { Findings, Found }
import ./groups { Group, Member }
import ./job_pay { JobPay }
import ./restating { Restatement }
import ./rises
import ./sides { Side }
import ./used

pub type Role =
  // It's for referring someone, is a balance, a portfolio, turnover or revenue, or is a business's
  // sum of a million dollars or more.
  | not_pay
  // It can't be priced, for this reason.
  | unreadable(Refusal)
  // It's for weekends, public holidays, afternoons, evenings, nights or overtime.
  | penalty
  // An earlier figure has the same sums and period.
  | repeated
  // It's a package, or is in brackets or after "=", and says the pay in another way.
  | restated
  | used

// There's one role for each figure.
pub data Outcome { roles: List<Role>, pay: JobPay? }

// The roles are given in the order that they're declared in, and each figure gets the first that
// fits.
pub fn assign(findings: Findings, terms: Terms) -> Outcome {
  claim if succeeds and result.pay is some(job) { jobs.are_kept_by(job, terms) }

  sifted = sift(findings.figures, terms)
  if sifted.readable.is_empty() {
    if sifted.first_refusal() is some(reason) { fail reason }
    return Outcome { roles: sifted.roles_with([], []), pay: none }
  }

  ordinary = sifted.readable.filter(member => sifted.set_aside[member.at] is none)
  if ordinary.is_empty() {
    return use_lowest_penalty_rate(sifted, findings.sides, terms)
  }

  var all = groups.gather(ordinary, terms)
  restatements = restating.find(all)
  give_sides(edit all, restatements, findings.sides, terms)
  Outcome { roles: sifted.roles_with(all, restatements), pay: used.price(all, restatements, terms) }
}

// What's known of the figures before they're compared with one another.
type Sifted {
  // Each figure's role if it's not pay, unreadable or a penalty rate, or none if it's ordinary.
  set_aside: List<Role?> = [],
  // The ordinary figures and the penalty rates.
  readable: List<Member> = [],
  // The lowest hourly sum among those.
  lowest_hourly: Sum? = none,
}

fn sift(figures: [Found], terms: Terms) -> Sifted {
  var sifted = Sifted {}
  for at, figure in figures {
    role = figure.role else sifted.read(figures, at, terms)
    sifted.set_aside.push(role)
  }

  sifted
}

// Prices the next figure by itself. Returns its role if that sets it aside.
fn Sifted.read(edit self, figures: [Found], at: Size, terms: Terms) -> Role? {
  rise = rises.find(figures[at], @readable, terms)
  if rise is none
      and @set_aside.last() is some(some(:unreadable(earlier)))
      and rises.shares_refusal(figures[at], figures[at - 1], earlier) {
    return :unreadable(earlier)
  }

  member = Member(at, rise else figures[at], terms) catch reason { return :unreadable(reason) }
  hourly = member.hourly_sum(terms)
  is_higher = hourly is some(sum) and sum > (@lowest_hourly else sum)
  if not is_higher { @lowest_hourly = hourly else @lowest_hourly }

  is_penalty = @is_penalty(member.found, is_higher)
  @readable.push(member)
  if is_penalty { :penalty } else { none }
}

// `is_higher` says that the figure is hourly, and follows a lower hourly one.
fn Sifted.is_penalty(self, figure: Found, is_higher: Bool) -> Bool {
  figure.label.penalty is :yes
    or (figure.label.penalty is :if_higher and is_higher)
    or (figure.start is some(start) and @set_aside[start.at] is some(:penalty))
}

fn Sifted.first_refusal(self) -> Refusal? {
  for role in @set_aside {
    if role is some(:unreadable(reason)) { return reason }
  }

  none
}

// Returns every figure's role, once the groups are known.
fn Sifted.roles_with(self, all: [Group], restatements: [Restatement]) -> List<Role> {
  restated = restating.groups_of(restatements)
  var roles = copy @set_aside
  for at, group in all {
    roles[group.members[0].at] = if restated.has(at) { :restated } else { :used }
    for repeat in group.members[1..] { roles[repeat.at] = :repeated }
  }

  roles.map(role => role else panic("each ordinary figure is in a group"))
}

// Lets each sentence that gives super's side reach the used figures.
fn give_sides(edit all: List<Group>, restatements: [Restatement], found: [Side], terms: Terms) {
  restated = Set.of(restatements.flat_map(each => all[each.group].members.map(member => member.at)))
  for_used = sides.for_used(found, restated)
  is_one_used = all.size == restatements.size + 1
  for edit group in all {
    if restated.has(group.members[0].at) { continue }

    // The sentence could be about no other figure.
    if is_one_used and group.members.any(member => member.found.overrules_side) {
      fail Refusal.contradictory(:superannuation)
    }

    group.give_side(for_used, terms)
  }
}

// Each rate is compared as it would be priced if it were used.
fn use_lowest_penalty_rate(sifted: Sifted, found: [Side], terms: Terms) -> Outcome {
  claim if succeeds and result.pay is some(job) { jobs.are_kept_by(job, terms) }

  for_used = sides.for_used(found, Set())
  var rates = sifted.readable.map(member => Group { members: [member] })
  for edit rate in rates { rate.give_side(for_used, terms) }
  packages = rates.map(rate => lowest_package(rate.members[0].pay, terms))
  lowest = caps.together(packages).map(position_of_lowest)

  var chosen: List<Group> = [rates[lowest.with_cap]]
  give_sides(edit chosen, [], found, terms)
  var job = used.price(chosen, [], terms)
  if lowest.differ() { job.list_cap(terms) }
  job.assumptions.push(:penalty_rate)
  Outcome { roles: sifted.roles_with(chosen, []), pay: job }
}

fn lowest_package(priced: Pay, terms: Terms) -> BothWays<Amount> {
  caps.both_ways(priced, terms).map(each => job_pay.lowest([each]).package)
}

fn position_of_lowest(packages: [Amount]) -> Size {
  packages.find_min_by(each => each.units) else panic("there's a penalty rate")
}
