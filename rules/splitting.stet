// What each component of a figure comes to.
// This is written from NOTES.md, and must not call the code that it's checked against.

import ../phrase { Kind, Treatment }
import ../pricing/breakdown { Breakdown, Component }
import ./parts { is_loading }
import ./rounding { Ratio, nearest }

// A priced part is a rate, in hundredths of a percent, or a sum in cents. The other is 0.
pub spec data Cost { kind: Kind, treatment: Treatment, rate: Int, cents: Int }

// The components are the included costs and then the added ones, each at its own amount. `figure`
// is in cents, and `leave` is the share of the year that's leave.
pub spec fn is_split(end: Breakdown, figure: Int, costs: [Cost], leave: Ratio) -> Bool {
  opaque
  inside = costs.filter(cost => cost.treatment is :included)
  on_top = costs.filter(cost => cost.treatment is :added)
  end.advertised.units == figure
    and end.components.size == inside.size + on_top.size
    and are_taken_out(end.components[..inside.size], inside, figure, leave)
    and are_paid_on(
      end.components[inside.size..],
      on_top,
      end.base.units,
      loadings(end.components),
      leave,
    )
}

// What super comes to in that split.
pub spec fn super_of(figure: Int, costs: [Cost], leave: Ratio) -> Int {
  opaque
  inside = costs.filter(cost => cost.treatment is :included)
  on_top = costs.filter(cost => cost.treatment is :added)
  taken = shares_in(figure, inside, leave)
  base = figure - taken.sum(each => each.cents)
  earnings = base + loadings_in(taken) + loadings_in(shares_on(base, on_top, leave))
  super_in(taken) + super_in(shares_on(earnings, on_top, leave))
}

// What one cost comes to.
pub spec data Share { kind: Kind, cents: Int }

pub spec fn shares_in(figure: Int, inside: [Cost], leave: Ratio) -> [Share] {
  inside.map(cost => Share { kind: cost.kind, cents: taken_out(figure, cost, inside, leave) })
}

pub spec fn shares_on(pay: Int, costs: [Cost], leave: Ratio) -> [Share] {
  costs.map(cost => Share { kind: cost.kind, cents: paid_on(pay, cost, leave) })
}

pub spec fn loadings_in(shares: [Share]) -> Int {
  shares.sum(each => if is_loading(each.kind) { each.cents } else { 0 })
}

pub spec fn super_in(shares: [Share]) -> Int {
  shares.sum(each => if each.kind is :superannuation { each.cents } else { 0 })
}

// Super that would come to more than the cap is a fixed sum of that much.
pub spec fn capped(figure: Int, costs: [Cost], leave: Ratio, cap: Int?) -> [Cost] {
  if cap is some(cents) and super_of(figure, costs, leave) > cents {
    with_super_of(cents, costs)
  } else {
    costs
  }
}

pub spec fn with_super_of(cents: Int, costs: [Cost]) -> [Cost] {
  costs.map(cost => if cost.kind is :superannuation {
    Cost { ..cost, rate: 0, cents }
  } else {
    cost
  })
}

pub spec fn is_for(component: Component, cost: Cost, cents: Int) -> Bool {
  component.kind == cost.kind
    and component.treatment == cost.treatment
    and component.amount.units == cents
}

pub spec fn loadings(components: [Component]) -> Int {
  components.sum(each => if is_loading(each.kind) { each.amount.units } else { 0 })
}

// Super is paid on base pay and the loadings, and anything else on base pay alone.
pub spec fn are_paid_on(
  components: [Component],
  costs: [Cost],
  base: Int,
  all_loadings: Int,
  leave: Ratio,
) -> Bool {
  components.size == costs.size and every i, cost in costs {
    pay = if cost.kind is :superannuation { base + all_loadings } else { base }
    is_for(components[i], cost, paid_on(pay, cost, leave))
  }
}

// Leave loading is paid only on the weeks of leave.
pub spec fn paid_on(pay: Int, cost: Cost, leave: Ratio) -> Int {
  cost.cents
    + if cost.kind is :leave_loading {
      nearest(pay * cost.rate * leave.top, 10_000 * leave.bottom)
    } else {
      nearest(pay * cost.rate, 10_000)
    }
}

// The fixed sums come out of the figure first. Base pay and the rates then share what's left, in
// proportion to their weights.
pub spec fn are_taken_out(
  components: [Component],
  inside: [Cost],
  figure: Int,
  leave: Ratio,
) -> Bool {
  components.size == inside.size and every i, cost in inside {
    is_for(components[i], cost, taken_out(figure, cost, inside, leave))
  }
}

pub spec fn taken_out(figure: Int, cost: Cost, inside: [Cost], leave: Ratio) -> Int {
  opaque
  rest = figure - inside.sum(each => fixed_cents(each, inside))
  all_weights = weight_of_base(leave) + inside.sum(each => weight(each, inside, leave))
  fixed_cents(cost, inside) + nearest(rest * weight(cost, inside, leave), all_weights)
}

// Super on a fixed loading is fixed too.
pub spec fn fixed_cents(cost: Cost, inside: [Cost]) -> Int {
  if cost.kind is not :superannuation { return cost.cents }
  cost.cents + nearest(fixed_loadings(inside) * cost.rate, 10_000)
}

pub spec fn fixed_loadings(inside: [Cost]) -> Int {
  inside.sum(each => if is_loading(each.kind) { each.cents } else { 0 })
}

// It's large enough for every other weight to be a whole number.
pub spec fn weight_of_base(leave: Ratio) -> Int { 10_000 * 10_000 * leave.bottom }

pub spec fn weight(cost: Cost, inside: [Cost], leave: Ratio) -> Int {
  if cost.kind is not :superannuation { return 10_000 * yearly_rate(cost, leave) }
  cost.rate * (10_000 * leave.bottom + loading_rates(inside, leave))
}

pub spec fn loading_rates(inside: [Cost], leave: Ratio) -> Int {
  inside.sum(each => if is_loading(each.kind) { yearly_rate(each, leave) } else { 0 })
}

// The rate, times the weeks that it's paid for.
pub spec fn yearly_rate(cost: Cost, leave: Ratio) -> Int {
  cost.rate * if cost.kind is :leave_loading { leave.top } else { leave.bottom }
}
