// Gives each of an advertisement's figures a role, and prices those that are used.

import ../pricing/pay
import ../pricing/terms { Terms }
import ../refusal { Refusal }
import ./figures { Found }
import ./groups { Group, Member }
import ./job_pay { JobPay }
import ./labels

pub type Role =
  // It's for referring someone, or is a balance, a portfolio, turnover or revenue.
  | not_pay
  // It can't be priced, for this reason.
  | unreadable(Refusal)
  // It's for weekends, public holidays, afternoons, evenings or nights.
  | penalty
  // An earlier figure has the same sums and period.
  | repeated
  | used

// There's one role for each figure.
pub data Outcome { roles: List<Role>, pay: JobPay? }

pub fn assign(found: [Found], terms: Terms) -> Outcome {
  var roles = List<Role>(), readable = List<Member>()
  for at, figure in found {
    if figure.role is some(role) {
      roles.push(role)
      continue
    }

    alone = groups.price(figure.draft, terms) catch reason {
      roles.push(:unreadable(reason))
      continue
    }

    label = labels.read(figure.words)
    roles.push(if label.is_penalty { :penalty } else { :repeated })
    readable.push(Member { at, label, draft: figure.draft, pay: alone })
  }

  if readable.is_empty() {
    for role in roles {
      if role is :unreadable(reason) { fail reason }
    }

    return Outcome { roles, pay: none }
  }

  ordinary = readable.filter(member => not member.label.is_penalty)
  used = if ordinary.is_empty() { [lowest(readable)] } else { groups.gather(ordinary, terms) }
  for group in used { roles[group.members[0].at] = :used }

  var job = job_pay.combine(used.map(group => pay.restate(group.phrase(terms), terms)))
  if ordinary.is_empty() { job.assumptions.push(:penalty_rate) }
  Outcome { roles, pay: job }
}

fn lowest(penalty_rates: [Member]) -> Group {
  member = penalty_rates.min_by(each => job_pay.lowest([each.pay]).package.units)
    else panic("there's a penalty rate")
  Group { members: [member] }
}
