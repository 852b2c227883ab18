// Gives each of an advertisement's figures a role, and prices those that are used.

import ../phrase { Phrase, Sum, has_each_kind_once }
import ../pricing/pay { Pay }
import ../pricing/terms { Terms }
import ../reading/repeats
import ../refusal { Refusal }
import ../rules/jobs
import ./figures { Findings }
import ./groups { Group, Member }
import ./job_pay { JobPay, Unexplained }
import ./restating { Restatement }
import ./rises { Start }
import ./sides { Side }
import ./splits

pub type Role =
  // It's for referring someone, is a balance, a portfolio, turnover or revenue, or is a business's
  // sum of a million dollars or more.
  | not_pay
  // It can't be priced, for this reason.
  | unreadable(Refusal)
  // It's for weekends, public holidays, afternoons, evenings, nights or overtime.
  | penalty
  // An earlier figure has the same sums and period.
  | repeated
  // It's a package, or is in brackets or after "=", and says the pay in another way.
  | restated
  | used

// There's one role for each figure.
pub data Outcome { roles: List<Role>, pay: JobPay? }

pub fn assign(findings: Findings, terms: Terms) -> Outcome {
  claim if succeeds and result.pay is some(job) { jobs.are_kept_by(job, terms) }

  var roles = List<Role>(), readable = List<Member>(), lowest_hourly: Sum? = none
  for at, figure in findings.figures {
    if figure.role is some(role) {
      roles.push(role)
      continue
    }

    rise = rises.find(figure, readable, terms)
    if rise is none and rises.shared_refusal(findings.figures, roles, at) is some(reason) {
      roles.push(:unreadable(reason))
      continue
    }

    member = Member(at, rise else figure, terms) catch reason {
      roles.push(:unreadable(reason))
      continue
    }

    hourly = if member.period(terms) is :hour {
      some(member.pay.phrase.figure.highest())
    } else {
      none
    }

    is_higher = hourly is some(sum) and sum > (lowest_hourly else sum)
    if not is_higher { lowest_hourly = hourly else lowest_hourly }

    is_penalty = figure.label.penalty is :yes
      or (figure.label.penalty is :if_higher and is_higher)
      or (member.found.start is some(start) and roles[start.at] is :penalty)
    roles.push(if is_penalty { :penalty } else { :repeated })
    readable.push(member)
  }

  if readable.is_empty() {
    for role in roles {
      if role is :unreadable(reason) { fail reason }
    }

    return Outcome { roles, pay: none }
  }

  ordinary = readable.filter(member => roles[member.at] is not :penalty)
  var is_cap_used = false
  var all = if ordinary.is_empty() {
    [lowest(readable, findings.sides, terms, edit is_cap_used)]
  } else {
    groups.gather(ordinary, terms)
  }

  restatements = restating.find(all)
  for group in all { roles[group.members[0].at] = :used }
  for each in restatements { roles[all[each.group].members[0].at] = :restated }

  restated = Set.of(restatements.flat_map(each => all[each.group].members.map(member => member.at)))
  for_used = sides.for_used(findings.sides, restated)
  is_one_used = all.size == restatements.size + 1
  for edit group in all {
    if restated.has(group.members[0].at) { continue }

    // The sentence could be about no other figure.
    if is_one_used and group.members.any(member => member.found.overrules_side) {
      fail Refusal.contradictory(:superannuation)
    }

    group.give_side(for_used, terms)
  }

  var job = price(all, restatements, terms, edit is_cap_used)
  if is_cap_used and terms.super_cap is some(cap) { job.assumptions.push_unique(:super_cap(cap)) }
  if ordinary.is_empty() { job.assumptions.push(:penalty_rate) }
  Outcome { roles, pay: job }
}

// The figure that a rise starts from may have gained parts from its repeats, or from a bracket.
fn carry_into_rises(all: [Group], edit phrases: List<Phrase?>, terms: Terms) {
  claim if have_each_kind_once(old phrases) { have_each_kind_once(phrases) }

  group_of = Map.of_pairs(
    List
      .filled_by(all.size, at => at)
      .flat_map(at => all[at].members.map(member => (member.at, at)))
  )
  for at, group in all {
    for start in group.members.filter_map(member => member.found.start) {
      earlier = phrases[group_of.get(start.at) else continue] else continue
      later = phrases[at].take() else continue
      phrases[at] = rises.carry_over(later, Start { ..start, phrase: earlier }, terms)
    }
  }
}

spec fn have_each_kind_once(phrases: [Phrase?]) -> Bool {
  every each in phrases {
    if each is some(phrase) { has_each_kind_once(phrase.parts) }
  }
}

// Sets `is_cap_used` if the cap changes what a restated figure gives.
fn price(
  all: [Group],
  restatements: [Restatement],
  terms: Terms,
  edit is_cap_used: Bool,
) -> JobPay {
  claim if succeeds { jobs.are_kept_by(result, terms) }

  var phrases: List<Phrase?> = all.map(group => some(group.phrase(terms)))
  var restated = List<(Text, Pay)>(), split_up = List<(Phrase, Size)>(), at_own_rate = List<Size>()
  split_by = splits.find(all, restatements)
  for each in restatements {
    group = all[each.group]
    var own = pay.restate(group.phrase(terms, is_restated: true), terms)
    if split_by.get(each.group) is some(at) {
      split_up.push((own.phrase, at))
      bracket = all[at].members[0]
      if bracket.found.place.bracket is not none
          and restating.implies_rate(all[at], bracket.pay, own.phrase, terms) {
        at_own_rate.push(at)
        own = restating.without_cap(own, terms) else own
      }
    }

    edit phrase = phrases[each.of] else panic("it's about a used figure")
    if each.is_bracketed {
      if restating.implies_rate(group, own, phrase, terms) {
        at_own_rate.push(each.of)
        own = restating.without_cap(own, terms) else own
      }

      outer = all[each.of].members[0].pay
      inside = restating.itemised(group, own, outer, terms)
      if restating.without_cap(own, terms) is some(at_rate) {
        phrase.parts = repeats.join(phrase.parts, restating.itemised(group, at_rate, outer, terms))
        if repeats.join(phrase.parts, inside) != phrase.parts { is_cap_used = true }
      }

      phrase.parts = repeats.join(phrase.parts, inside)
    }

    if group.is_package() {
      phrase.parts = repeats.join(phrase.parts, restating.contents(group, own, phrase, terms))
    }

    phrases[each.group] = none
    restated.push((group.members[0].found.words, own))
  }

  // This waits until any other number for super has reached the figure.
  for at in at_own_rate {
    edit phrase = phrases[at] else panic("it's a used figure")
    phrase.parts = restating.with_implied_rate(phrase, terms)
  }

  for (package, at) in split_up {
    invariant have_each_kind_once(phrases)

    edit phrase = phrases[at] else panic("it's a used figure")
    keep_ceiling(edit phrase, all[at].members[0].found.words, package, terms, edit is_cap_used)
  }

  carry_into_rises(all, edit phrases, terms)
  used = phrases.filter_map(phrase => phrase).map(phrase => pay.restate(phrase, terms))
  unexplained = excesses(restated, used, terms)
  if restated.any(((_, own)) => restating.is_capped(own)) {
    at_rate = restated.map(((words, own)) => (words, restating.without_cap(own, terms) else own))
    if excesses(at_rate, used, terms) != unexplained { is_cap_used = true }
  }

  JobPay { ..job_pay.combine(used), unexplained }
}

// Makes a ceiling of a used figure that only splits up a package's ceiling. The advertiser may have
// added it up with the cap or without it.
fn keep_ceiling(
  edit used: Phrase,
  words: Str,
  package: Phrase,
  terms: Terms,
  edit is_cap_used: Bool,
) {
  claim used.parts == old used.parts

  if not splits.fills_ceiling(package, used, words, Terms { ..terms, super_cap: none }) {
    if not splits.fills_ceiling(package, used, words, terms) { return }
    is_cap_used = true
  }

  used.figure = :up_to(used.figure.highest())
}

// Each restated figure comes with its words.
fn excesses(restated: [(Text, Pay)], used: [Pay], terms: Terms) -> List<Unexplained> {
  if restated.is_empty() { return [] }

  package = job_pay.highest(used).package
  uncapped = job_pay.highest(used.map(each => restating.without_cap(each, terms) else each)).package
  restated.filter_map(((words, own)) => {
    Unexplained { words, amount: try restating.excess(own, package, uncapped) }
  })
}

// Each is compared as it would be priced if it were used. Sets `is_cap_used` if the cap changes
// which is the lowest.
fn lowest(
  penalty_rates: [Member],
  all_sides: [Side],
  terms: Terms,
  edit is_cap_used: Bool,
) -> Group {
  for_used = sides.for_used(all_sides, Set())
  var all = penalty_rates.map(member => Group { members: [member] })
  for edit group in all { group.give_side(for_used, terms) }
  pays = all.map(group => group.members[0].pay)
  at = position_of_lowest(pays)
  at_rate = pays.map(each => restating.without_cap(each, terms) else each)
  if position_of_lowest(at_rate) != at { is_cap_used = true }
  all[at]
}

fn position_of_lowest(pays: [Pay]) -> Size {
  pays.find_min_by(each => job_pay.lowest([each]).package.units)
    else panic("there's a penalty rate")
}
