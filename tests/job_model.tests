// Writes out generated advertisements, and compares each result with the rules applied plainly to
// what the advertiser meant. The sums are few, so that repeats and ties are common.

import ../payphrase { standardise_advertisement }
import ../phrase { Treatment }
import ../pricing/money { Dollars }
import ../pricing/pay { PayRange }
import ../pricing/terms { Terms }
import ./helpers/usual_terms { usual }

table Sort   | label: Str            | suffix: Str {
  salary     | "Salary"              | ""
  level      | "Level 2:"            | ""
  package    | "Total package"       | ""
  penalty    | "Sunday rate"         | ""
  overtime   | "Overtime rate"       | ""
  unreadable | "On-call pay is"      | " per shift"
  referral   | "Our referral bonus:" | ""
  business   | "Our sales are"       | " per year"
}

// Each is a whole number of dollars with super taken out or put on.
table Level | words: Str | yearly: Int {
  low       | "$89,600"  | 89_600
  middle    | "$112k"    | 112_000
  high      | "$125,440" | 125_440
  hourly    | "$56ph"    | 110_656
}

type Bound = exact | also_exact | ceiling | floor

data Offered { sort: Sort, size: Level, bound: Bound, side: Treatment? }

data Advertisement { figures: List<Offered>, is_one_sentence: Bool, ends_with_included: Bool }

// It's just what's inside the middle level, and more than the low level's super on either side.
const cap = 12_000

fn Offered.write(self) -> Text {
  if @sort is :unreadable | :referral { return "{@sort.label} $300{@sort.suffix}" }
  if @sort is :business { return "{@sort.label} $3m{@sort.suffix}" }
  bound = match @bound {
    :ceiling => "up to "
    :floor => "from "
    :exact | :also_exact => ""
  }

  side = match @side {
    some(:included) => " incl. super"
    some(:added) => " + super"
    none => ""
  }

  "{@sort.label} {bound}{@size.words}{side}"
}

// Returns the package in cents.
fn package_of(same: [Offered], given: Treatment?, has_cap: Bool) -> Int {
  is_package = same.any(each => each.sort is :package)
  side = same.filter_map(each => each.side).first() else given
  is_included = side is some(:included) or (side is none and is_package)
  yearly = same[0].size.yearly
  on_top = if has_cap { min(yearly * 12, cap * 100) } else { yearly * 12 }
  yearly * 100 + if is_included { 0 } else { on_top }
}

// The range is its lower and upper package, in cents.
data Meant { roles: List<Text>, range: (Int?, Int?)?, unexplained: List<Int> = [] }

// Returns none if the advertisement is refused.
fn meant(figures: [Offered], ends_with_included: Bool, has_cap: Bool) -> Meant? {
  var roles = figures.map(each => match each.sort {
    :referral | :business => copy "not_pay"
    :unreadable => copy "unreadable"
    :penalty | :overtime => copy "penalty"
    else => copy "used"
  })

  all = List.filled_by(figures.size, at => at)
  last = all.last_where(at => roles[at] != "not_pay")
  var given: Treatment? = if ends_with_included { :included } else { none }
  if not roles.has("used") {
    rates = all.filter(at => roles[at] == "penalty")
    lowest = rates.min_by(at => package_of([figures[at]], given, has_cap)) else {
      return if roles.has("unreadable") { none } else { Meant { roles, range: none } }
    }

    roles[lowest] = "used"
  }

  kept = all.filter(at => roles[at] == "used")
  sets = kept.map(at => kept.filter(other => figures[other].size == figures[at].size))
  var groups = List<List<Int>>()
  for set in sets { groups.push_unique(set) }
  for group in groups {
    for at in group[1..] { roles[at] = "repeated" }
    said = group.map(at => figures[at])
    sides = Set.of(said.filter_map(each => each.side))
    if sides.size == 2 or has_both_bounds(said) { return none }
  }

  others = groups.filter(group => group.all(at => figures[at].sort is not :package))
  used = if others.is_empty() { copy groups } else { others }
  restated = groups.filter(group => not used.has(group))
  for group in restated { roles[group[0]] = "restated" }
  if restated.any(group => group.has(last else -1)) { given = none }

  said = used.flat_map(group => group.map(at => figures[at]))
  if has_both_bounds(said) { return none }
  packages = used.map(group => package_of(group.map(at => figures[at]), given, has_cap))
  (low, high) = (try packages.min(), try packages.max())
  Meant {
    roles,
    range: (
      if said.any(each => each.bound is :ceiling) { none } else { some(low) },
      if said.any(each => each.bound is :floor) { none } else { some(high) },
    ),
    unexplained: restated
      .map(group => package_of(group.map(at => figures[at]), none, has_cap) - high)
      .filter(excess => excess * 100 > high),
  }
}

fn has_both_bounds(said: [Offered]) -> Bool {
  said.any(each => each.bound is :ceiling) and said.any(each => each.bound is :floor)
}

fn packages(range: PayRange) -> (Int?, Int?) {
  match range {
    :exactly(end) => (end.package.units, end.package.units)
    :between(low, high) => (low.package.units, high.package.units)
    :up_to(high) => (none, high.package.units)
    :from(low) => (low.package.units, none)
  }
}

fn actual(text: Str, has_cap: Bool) -> Meant? {
  terms = if has_cap { Terms { ..usual, super_cap: Dollars(cap) } } else { usual }
  result = standardise_advertisement(text, terms) catch _ { return none }
  Meant {
    roles: result.figures.map(figure => copy "{figure.role}".cut('(').0),
    range: result.pay.map(job => packages(job.full_time)),
    unexplained: result.pay.map(job => job.unexplained.map(each => each.amount.units)) else [],
  }
}

test "any advertisement's roles and range are what the rules give" (offered: Advertisement) {
  var figures = offered.figures.first_items(6).list()

  // The last sentence has its own tests where it contradicts the figure before it, and where it
  // follows a sentence with several figures.
  last = figures.find_last_where(each => each.sort is not (:referral | :business))
  ends_with_included = offered.ends_with_included and not offered.is_one_sentence
  if ends_with_included and last is some(at) { figures[at].side = :included }

  text = figures.map(each => each.write()).join(if offered.is_one_sentence { ", " } else { "\n" })
  ending = if ends_with_included { "\nSuper is included" } else { "" }
  for has_cap in [false, true] {
    expect actual(text + ending, has_cap) == meant(figures, ends_with_included, has_cap)
  }
}
