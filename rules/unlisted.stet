// Shows that the list of assumptions is enough: a term that isn't on it changes no amount. This is
// the check on rules/listing.stet, which only says what to list.

import ../phrase { Hours, Part, Period, Phrase, Sum, has_each_kind_once }
import ../pricing/assumption { Assumption }
import ../pricing/breakdown { Breakdown }
import ../pricing/pay { Pay, PayRange }
import ../pricing/terms { Terms }
import ../rules
import ./amounts
import ./conversion { Calendar, calendar_of, converted, in_a_year }
import ./listing
import ./parts
import ./rounding { Ratio, nearest }
import ./splitting { Cost }

spec fn is_result_for(pay: Pay, terms: Terms) -> Bool {
  has_each_kind_once(pay.phrase.parts)
    and amounts.are_right(pay, terms)
    and rules.lists_its_guesses(pay, terms)
    and listing.is_all_true(pay, terms)
    and listing.has_the_calendar(pay, terms)
    and listing.has_the_cap(pay, terms)
}

pub proof fn same_list_same_amounts(a: Pay, b: Pay, first: Terms, second: Terms) {
  require is_result_for(a, first), is_result_for(b, second)
  require a.phrase == b.phrase, a.basis == b.basis, a.assumptions == b.assumptions
  claim a.full_time == b.full_time and a.part_time == b.part_time

  terms_agree(a, b, first, second)
  caps_agree(a, b, first, second)
  same_amounts(a, b, first, second)
}

pub proof fn no_cap_same_amounts(a: Pay, b: Pay, terms: Terms) {
  spec uncapped = Terms { ..terms, super_cap: none }

  require is_result_for(a, terms), is_result_for(b, uncapped), a.phrase == b.phrase
  require a.assumptions.all(each => each is not :super_cap(_))

  claim a.full_time == b.full_time and a.part_time == b.part_time

  same_amounts(a, b, terms, uncapped)
}

proof fn same_amounts(a: Pay, b: Pay, first: Terms, second: Terms) {
  require amounts.are_right(a, first), amounts.are_right(b, second), a.phrase == b.phrase
  require agree(a.phrase, first, second), agree_on_cap(a.phrase, first, second)
  claim a.full_time == b.full_time and a.part_time == b.part_time

  same_range(a.full_time, b.full_time, :full_time, a.phrase, first, second)
  if a.part_time is some(job) and b.part_time is some(other) {
    same_range(job.pay, other.pay, :part_time, a.phrase, first, second)
  }
}

// A figure that turns a period down has its own period listed, so the lists show whether it did.
pub proof fn both_turn_down(a: Pay, b: Pay, said: Phrase, first: Terms, second: Terms) {
  require is_result_for(a, first), is_result_for(b, second), a.assumptions == b.assumptions
  require rules.is_settled_from(a.phrase, said, first),
    rules.is_settled_from(b.phrase, said, second)
  claim if parts.turns_period_down(said, first) { parts.turns_period_down(said, second) }

  if parts.turns_period_down(said, first) {
    listed = Assumption.period(parts.period_of(a.phrase, first))
    prove parts.guesses(a.phrase, first)[0] == listed
    prove b.assumptions.has(listed)
    prove parts.guesses(b.phrase, second).has(listed)
  }
}

// The two sets of terms agree on all that this phrase's amounts depend on.
spec fn agree(phrase: Phrase, first: Terms, second: Terms) -> Bool {
  period = parts.period_of(phrase, first)
  period == parts.period_of(phrase, second)
    and first.basis == second.basis
    and agree_on_sum(period, first.basis, calendar_of(phrase, first), calendar_of(phrase, second))
    and every part in parts.priced(phrase, first) { agree_on_part(part, phrase, first, second) }
}

spec fn agree_on_part(part: Part, phrase: Phrase, first: Terms, second: Terms) -> Bool {
  if part.worth is :sum(_, own) {
    period = own else parts.period_of(phrase, first)
    return agree_on_sum(
      period,
      first.basis,
      calendar_of(phrase, first),
      calendar_of(phrase, second),
    )
  }

  parts.assumed_rate(part, first) == parts.assumed_rate(part, second)
    and (part.kind is not :leave_loading or amounts.leave(first) == amounts.leave(second))
}

// Neither cap lowers anything, or they're one cap and are converted alike.
spec fn agree_on_cap(phrase: Phrase, first: Terms, second: Terms) -> Bool {
  (not amounts.is_capped(phrase, first) and not amounts.is_capped(phrase, second))
    or (first.super_cap == second.super_cap
      and agree_on_sum(:year, first.basis, calendar_of(phrase, first), calendar_of(phrase, second)))
}

spec fn agree_on_sum(from: Period, to: Period, a: Calendar, b: Calendar) -> Bool {
  a.share == b.share
    and a.quotes_own_pay == b.quotes_own_pay
    and ((from is :hour) == (to is :hour) or a.hours == b.hours)
    and ((from is :day) == (to is :day) or a.days == b.days)
    and ((from is :month | :year) == (to is :month | :year) or a.weeks == b.weeks)
}

proof fn terms_agree(a: Pay, b: Pay, first: Terms, second: Terms) {
  require is_result_for(a, first), is_result_for(b, second)
  require a.phrase == b.phrase, a.basis == b.basis, a.assumptions == b.assumptions
  claim agree(a.phrase, first, second)

  phrase = a.phrase
  period = parts.period_of(phrase, first)
  same_period(a, b, first, second)
  sums_agree(a.assumptions, period, phrase, first, second)
  prove every part in parts.priced(phrase, first) {
    agree_on_part(part, phrase, first, second)
  } by {
    parts_agree(a.assumptions, part, phrase, first, second)
  }
}

proof fn same_period(a: Pay, b: Pay, first: Terms, second: Terms) {
  require rules.lists_its_guesses(a, first), rules.lists_its_guesses(b, second)
  require listing.is_all_true(a, first), listing.is_all_true(b, second)
  require a.phrase == b.phrase, a.assumptions == b.assumptions
  claim parts.period_of(a.phrase, first) == parts.period_of(a.phrase, second)

  period_is_listed(a.assumptions, a.phrase, first, second)

  // Either set of terms may be the one that guessed it.
  period_is_listed(a.assumptions, a.phrase, second, first)
}

proof fn period_is_listed(listed: [Assumption], phrase: Phrase, first: Terms, second: Terms) {
  spec period = parts.period_of(phrase, first)

  require parts.guesses(phrase, first).is_prefix_of(listed)
  require every each in listed { listing.is_true(each, phrase, second) }

  claim parts.is_period_given(phrase, period) or period == parts.period_of(phrase, second)

  if not parts.is_period_given(phrase, period) {
    prove parts.guesses(phrase, second).has(:period(period))
  }
}

proof fn caps_agree(a: Pay, b: Pay, first: Terms, second: Terms) {
  require listing.is_all_true(a, first), listing.is_all_true(b, second)
  require listing.has_the_cap(a, first), listing.has_the_cap(b, second)
  require a.phrase == b.phrase, a.assumptions == b.assumptions, agree(a.phrase, first, second)
  claim agree_on_cap(a.phrase, first, second)
}

proof fn parts_agree(
  listed: [Assumption],
  part: Part,
  phrase: Phrase,
  first: Terms,
  second: Terms,
) {
  require first.basis == second.basis,
    parts.period_of(phrase, first) == parts.period_of(phrase, second)
  require every each in listed { listing.is_true(each, phrase, second) }
  require parts.guesses(phrase, first).is_prefix_of(listed), parts.priced(phrase, first).has(part)
  require listing.covers_part(listed, part, phrase, first), has_each_kind_once(phrase.parts)
  claim agree_on_part(part, phrase, first, second)

  if part.worth is :sum(_, own) {
    sums_agree(listed, own else parts.period_of(phrase, first), phrase, first, second)
  } else if parts.assumed_rate(part, first) is some(rate) {
    prove parts.guesses_about(part, parts.period_of(phrase, first), first)[0]
      == :rate(part.kind, rate)
    prove parts.guesses(phrase, first).has(:rate(part.kind, rate))
    prove listed.has(:rate(part.kind, rate))
    prove parts.guesses(phrase, second).has(:rate(part.kind, rate))

    // No other part has this kind, so that rate is this part's on the second terms too.
    prove every other in parts.of_job(phrase) {
      if other.kind == part.kind { other == part }
    } by {
      if phrase.parts.has(part) and phrase.parts.has(other) {
        is_only_one(phrase.parts, part, other)
      }
    }
  }
}

proof fn is_only_one(all: [Part], part: Part, other: Part) {
  require all.has(part), all.has(other)
  claim if other.kind == part.kind and other != part {
    all.count(each => each.kind == part.kind) >= 2
  }
}

proof fn sums_agree(
  listed: [Assumption],
  from: Period,
  phrase: Phrase,
  first: Terms,
  second: Terms,
) {
  require parts.period_of(phrase, first) == parts.period_of(phrase, second)
  require every each in listed { listing.is_true(each, phrase, second) }
  require listing.covers_sum(listed, from, phrase, first)
  claim agree_on_sum(from, first.basis, calendar_of(phrase, first), calendar_of(phrase, second))
}

proof fn same_range(
  a: PayRange,
  b: PayRange,
  hours: Hours,
  phrase: Phrase,
  first: Terms,
  second: Terms,
) {
  require agree(phrase, first, second), agree_on_cap(phrase, first, second)
  require hours is :full_time or conversion.has_smaller_share(phrase, first)
  require amounts.is_right_range(a, hours, phrase, first),
    amounts.is_right_range(b, hours, phrase, second)
  claim a == b

  (low, high) = match phrase.figure {
    :between(low, high) => (low, high)
    :exactly(sum) | :up_to(sum) | :from(sum) => (sum, sum)
  }

  (ends, others) = (rules.ends(a), rules.ends(b))
  same_end(ends[0], others[0], low, hours, phrase, first, second)
  same_end(ends[ends.size - 1], others[others.size - 1], high, hours, phrase, first, second)
}

proof fn same_end(
  a: Breakdown,
  b: Breakdown,
  sum: Sum,
  hours: Hours,
  phrase: Phrase,
  first: Terms,
  second: Terms,
) {
  require agree(phrase, first, second)
  require amounts.cap(hours, phrase, first) == amounts.cap(hours, phrase, second)
    or not (amounts.is_capped_end(sum, hours, phrase, first)
      or amounts.is_capped_end(sum, hours, phrase, second))
  require amounts.is_right_end(a, sum, hours, phrase, first),
    amounts.is_right_end(b, sum, hours, phrase, second)
  claim a == b

  period = parts.period_of(phrase, first)
  same_sum(sum, period, first.basis, hours, calendar_of(phrase, first), calendar_of(phrase, second))
  same_costs(hours, phrase, first, second)
  figure = converted(sum, period, first.basis, hours, calendar_of(phrase, first))
  costs = amounts.costs(hours, phrase, first)
  (leave, other) = (amounts.leave(first), amounts.leave(second))
  same_super(figure, costs, leave, other)
  capped = splitting.capped(figure, costs, leave, amounts.cap(hours, phrase, first))
  same_split(a, b, figure, capped, leave, other)
}

proof fn same_super(figure: Int, costs: [Cost], leave: Ratio, other: Ratio) {
  require leave.bottom >= 1, other.bottom >= 1, leave == other or has_no_leave_rate(costs)
  claim splitting.super_of(figure, costs, leave) == splitting.super_of(figure, costs, other)

  if leave != other {
    inside = costs.filter(cost => cost.treatment is :included)
    prove every cost in inside {
      splitting.taken_out(figure, cost, inside, leave)
        == splitting.taken_out(figure, cost, inside, other)
    } by {
      leave_is_ignored(figure, cost, inside, leave)

      // Both sides equal what they would be if the whole year were leave.
      leave_is_ignored(figure, cost, inside, other)
    }

    on_top = costs.filter(cost => cost.treatment is :added)
    taken = splitting.shares_in(figure, inside, leave)
    base = figure - taken.sum(each => each.cents)
    loadings_on_top = splitting.loadings_in(splitting.shares_on(base, on_top, leave))
    same_shares(base, on_top, leave, other)
    same_shares(base + splitting.loadings_in(taken) + loadings_on_top, on_top, leave, other)
  }
}

proof fn same_shares(pay: Int, costs: [Cost], leave: Ratio, other: Ratio) {
  require leave.bottom >= 1, other.bottom >= 1, has_no_leave_rate(costs)
  claim splitting.shares_on(pay, costs, leave) == splitting.shares_on(pay, costs, other)

  rounding.nearest_of_whole(0, 10_000 * leave.bottom)

  // Leave loading at no rate comes to nothing on the other side too.
  rounding.nearest_of_whole(0, 10_000 * other.bottom)
}

proof fn same_costs(hours: Hours, phrase: Phrase, first: Terms, second: Terms) {
  require agree(phrase, first, second)
  claim amounts.costs(hours, phrase, first) == amounts.costs(hours, phrase, second)
  claim amounts.leave(first) == amounts.leave(second)
    or has_no_leave_rate(amounts.costs(hours, phrase, first))

  prove parts.priced(phrase, first) == parts.priced(phrase, second)
  prove every part in parts.priced(phrase, first) {
    amounts.cost_of(part, hours, phrase, first) == amounts.cost_of(part, hours, phrase, second)
  } by {
    if part.worth is :sum(sum, own) {
      period = own else parts.period_of(phrase, first)
      same_sum(
        sum,
        period,
        first.basis,
        hours,
        calendar_of(phrase, first),
        calendar_of(phrase, second),
      )
    }
  }
}

spec fn is_positive(calendar: Calendar) -> Bool {
  min(min(calendar.hours, calendar.days), calendar.weeks) >= 1
    and calendar.share.top >= 1
    and calendar.share.bottom >= 1
}

// What isn't listed cancels out, as the weeks in a year do between an hour and a day.
proof fn same_sum(sum: Sum, from: Period, to: Period, hours: Hours, a: Calendar, b: Calendar) {
  require is_positive(a), is_positive(b), agree_on_sum(from, to, a, b)
  claim converted(sum, from, to, hours, a) == converted(sum, from, to, hours, b)

  quoted = conversion.earned(from, a.quotes_own_pay, a)
  wanted = conversion.earned(to, hours is :part_time, a)
  prove in_a_year(from, a) * in_a_year(to, b) == in_a_year(from, b) * in_a_year(to, a)

  rounding.equal_fractions(
    sum.units * quoted.bottom * wanted.top,
    100 * quoted.top * wanted.bottom,
    Ratio { top: in_a_year(from, a), bottom: in_a_year(to, a) },
    Ratio { top: in_a_year(from, b), bottom: in_a_year(to, b) },
  )
}

spec fn has_no_leave_rate(costs: [Cost]) -> Bool {
  every cost in costs { cost.kind is not :leave_loading or cost.rate == 0 }
}

proof fn same_split(
  a: Breakdown,
  b: Breakdown,
  figure: Int,
  costs: [Cost],
  leave: Ratio,
  other: Ratio,
) {
  require leave.bottom >= 1, other.bottom >= 1, leave == other or has_no_leave_rate(costs)
  require splitting.is_split(a, figure, costs, leave), splitting.is_split(b, figure, costs, other)
  require breakdown.adds_up(a), breakdown.adds_only_what_is_on_top(a)
  require breakdown.adds_up(b), breakdown.adds_only_what_is_on_top(b)
  claim a == b

  inside = costs.filter(cost => cost.treatment is :included)
  on_top = costs.filter(cost => cost.treatment is :added)
  prove every cost in inside {
    splitting.taken_out(figure, cost, inside, leave)
      == splitting.taken_out(figure, cost, inside, other)
  } by {
    if leave != other {
      // This side equals what it would be if the whole year were leave.
      leave_is_ignored(figure, cost, inside, leave)

      // So does the other, by the same argument.
      leave_is_ignored(figure, cost, inside, other)
    }
  }

  prove a.components[..inside.size] == b.components[..inside.size]
  base_is_the_rest(a, inside.size)
  base_is_the_rest(b, inside.size)
  prove a.base == b.base
  rounding.nearest_of_whole(0, 10_000 * leave.bottom)
  rounding.nearest_of_whole(0, 10_000 * other.bottom)
  prove every i in 0..a.components.size {
    a.components[i].kind == b.components[i].kind
      and (a.components[i].kind is :superannuation or a.components[i] == b.components[i])
  }

  prove splitting.loadings(a.components) == splitting.loadings(b.components)
}

proof fn base_is_the_rest(end: Breakdown, included: Int) {
  require breakdown.adds_up(end),
    breakdown.adds_only_what_is_on_top(end),
    0 <= included <= end.components.size
  require every i, each in end.components { (each.treatment is :included) == (i < included) }
  claim end.base + end.components[..included].sum(each => each.amount) == end.advertised
}

proof fn leave_is_ignored(figure: Int, cost: Cost, inside: [Cost], leave: Ratio) {
  spec whole = Ratio { top: 1, bottom: 1 }

  require leave.bottom >= 1, has_no_leave_rate(inside), inside.has(cost)

  claim splitting.taken_out(figure, cost, inside, leave)
    == splitting.taken_out(figure, cost, inside, whole)

  sum_scaled(
    inside,
    leave.bottom,
    each => if parts.is_loading(each.kind) { splitting.yearly_rate(each, whole) } else { 0 },
    each => if parts.is_loading(each.kind) { splitting.yearly_rate(each, leave) } else { 0 },
  )

  weights = inside.sum(each => splitting.weight(each, inside, whole))
  sum_scaled(
    inside,
    leave.bottom,
    each => splitting.weight(each, inside, whole),
    each => splitting.weight(each, inside, leave),
  )
  rest = figure - inside.sum(each => splitting.fixed_cents(each, inside))
  rounding.common_factor_cancels(
    rest * splitting.weight(cost, inside, whole),
    splitting.weight_of_base(whole) + weights,
    leave.bottom,
  )
}
