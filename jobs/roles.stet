// Gives each of an advertisement's figures a role, and prices those that are used.

import ../pricing/pay { Pay }
import ../pricing/terms { Terms }
import ../reading/reader
import ../refusal { Refusal }
import ../salaries
import ./figures { Found }
import ./job_pay { JobPay }
import ./penalties

pub type Role =
  // It's for referring someone, or is a balance, a portfolio, turnover or revenue.
  | not_pay
  // It can't be priced, for this reason.
  | unreadable(Refusal)
  // It's for weekends, public holidays, afternoons, evenings or nights.
  | penalty
  | used

// There's one role for each figure.
pub data Outcome { roles: List<Role>, pay: JobPay? }

// A figure that can be priced. `at` is its position among those that were found.
type Candidate { at: Size, pay: Pay }

pub fn assign(found: [Found], terms: Terms) -> Outcome {
  var roles = List<Role>(), ordinary = List<Candidate>(), penalty_rates = List<Candidate>()
  for at, figure in found {
    if figure.role is some(role) {
      roles.push(role)
      continue
    }

    pay = price(figure.draft.finish(), terms) catch reason {
      roles.push(:unreadable(reason))
      continue
    }

    if penalties.is_labelled(figure.words) {
      roles.push(:penalty)
      penalty_rates.push(Candidate { at, pay })
    } else {
      roles.push(:used)
      ordinary.push(Candidate { at, pay })
    }
  }

  if not ordinary.is_empty() {
    return Outcome { roles, pay: job_pay.combine(ordinary.map(each => each.pay)) }
  }

  if penalty_rates.min_by(each => job_pay.lowest([each.pay]).package.units) is some(lowest) {
    roles[lowest.at] = :used
    var job = job_pay.combine([lowest.pay])
    job.assumptions.push(:penalty_rate)
    return Outcome { roles, pay: job }
  }

  for role in roles {
    if role is :unreadable(reason) { fail reason }
  }

  Outcome { roles, pay: none }
}

fn price(text: Str, terms: Terms) -> Pay {
  pay.restate(salaries.settle(reader.read_in_full(text), terms), terms)
}
