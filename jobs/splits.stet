// Finds a used figure that only splits a package into its parts, as the bracket does in "Up to
// $112k package ($100k + super)".

import ../drafts { Draft }
import ../phrase { Phrase }
import ../pricing/breakdown { Breakdown }
import ../pricing/pay { Pay }
import ../pricing/terms { Terms }
import ./groups { Group }
import ./job_pay
import ./margins
import ./restating { Restatement }

// Returns the figure that splits each restated package that has one, as positions among the groups.
// That figure is first given straight after the package, and no other is used beside it.
pub fn find(all: [Group], restatements: [Restatement]) -> Map<Size, Size> {
  var found = Map<Size, Size>()
  restated = restating.groups_of(restatements)
  in_order = groups.members_in_order(all)
  for at in 1..in_order.size {
    (package, earlier) = in_order[at - 1]
    (group, member) = in_order[at]
    (outer, place) = (earlier.found.place, member.found.place)
    is_inside = member.found.follows_including
      or (place.bracket is not none and place.bracket != outer.bracket)
    is_first = all[group].members[0].at == member.at
    if not is_inside or not is_first or place.sentence != outer.sentence { continue }
    if not restated.has(package) or not all[package].is_package() or restated.has(group) {
      continue
    }

    next = in_order[at + 1..].first_where(each => each.0 != group and not restated.has(each.0))
    if next is some((_, other)) and other.found.place == place { continue }
    found.put(package, group)
  }

  found
}

// Says whether `used` is one amount that comes to within 1% of the `package`'s ceiling. Later lines
// may add to it, so it's also tried by just the first line of its own `words`.
pub fn fills_ceiling(package: Phrase, used: Phrase, words: Str, terms: Terms) -> Bool {
  if package.figure is not :up_to(_) or used.figure is not :exactly(_) { return false }

  ceiling = job_pay.highest([pay.restate(package, terms)])
  if comes_to(pay.restate(used, terms), ceiling) { return true }
  alone = groups.price(Draft { text: words.cut('\n').0 }, terms) catch _ { return false }
  comes_to(alone, ceiling)
}

// The ceiling leaves super out in "Up to $150k OTE ($100k base + $50k commission)".
fn comes_to(parts: Pay, ceiling: Breakdown) -> Bool {
  end = job_pay.highest([parts])
  super_on_top = end.components
    .filter(each => each.kind is :superannuation and each.treatment is :added)
    .sum(each => each.amount.units)
  [end.package.units, end.package.units - super_on_top].any(total => {
    [ceiling.advertised, ceiling.package].any(sum => margins.is_near_ceiling(total, sum))
  })
}
