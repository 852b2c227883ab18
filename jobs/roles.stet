// Gives each of an advertisement's figures a role, and prices those that are used.

import ../pricing/pay { Pay }
import ../pricing/terms { Terms }
import ../reading/reader
import ../refusal { Refusal }
import ../salaries
import ./figures { Found }
import ./job_pay { JobPay }

pub type Role =
  // It can't be priced, for this reason.
  | unreadable(Refusal)
  | used

// There's one role for each figure.
pub data Outcome { roles: List<Role>, pay: JobPay? }

pub fn assign(found: [Found], terms: Terms) -> Outcome {
  var roles = List<Role>(), used = List<Pay>()
  for figure in found {
    pay = price(figure.draft.finish(), terms) catch reason {
      roles.push(:unreadable(reason))
      continue
    }

    roles.push(:used)
    used.push(pay)
  }

  if not used.is_empty() { return Outcome { roles, pay: job_pay.combine(used) } }
  for role in roles {
    if role is :unreadable(reason) { fail reason }
  }

  Outcome { roles, pay: none }
}

fn price(text: Str, terms: Terms) -> Pay {
  pay.restate(salaries.settle(reader.read_in_full(text), terms), terms)
}
