// The steps that show that `split` gives the amounts in rules/splitting.stet.

part of breakdown

spec fn loadings_on(base: Amount, charges: [Charge], leave: Fraction) -> Int {
  charges.sum(charge => {
    if parts.is_loading(charge.kind) {
      splitting.paid_on(base.units, cost_of(charge), ratio_of(leave))
    } else {
      0
    }
  })
}

proof fn sides_make_a_split(
  advertised: Amount,
  base: Amount,
  included: [Component],
  added: [Component],
  charges: [Charge],
  leave: Fraction,
) {
  spec inside = costs_of(charges.filter(charge => charge.treatment is :included))
  spec on_top = costs_of(charges.filter(charge => charge.treatment is :added))
  spec earlier = included.filter(each => each.kind.is_loading).sum(each => each.amount).units

  require splitting.are_taken_out(included, inside, advertised.units, ratio_of(leave))
  require splitting.are_paid_on(
    added,
    on_top,
    base.units,
    earlier + splitting.loadings(added),
    ratio_of(leave),
  )

  claim every end: Breakdown {
    if end.advertised == advertised and end.base == base and end.components == included + added {
      splitting.is_split(end, advertised.units, costs_of(charges), ratio_of(leave))
    }
  }

  sides_agree(charges)
  loadings_are_found(included)
}

proof fn sides_agree(charges: [Charge]) {
  claim costs_of(charges.filter(charge => charge.treatment is :included))
    == costs_of(charges).filter(cost => cost.treatment is :included)
  claim costs_of(charges.filter(charge => charge.treatment is :added))
    == costs_of(charges).filter(cost => cost.treatment is :added)
}

proof fn loadings_are_found(components: [Component]) {
  claim components.filter(each => each.kind.is_loading).sum(each => each.amount).units
    == splitting.loadings(components)
}

// On no base pay, each component is just its fixed sum.
proof fn zero_gives_fixed_sums(components: [Component], costs: [Cost], leave: Ratio) {
  require leave.bottom >= 1
  require splitting.are_paid_on(components, costs, 0, splitting.loadings(components), leave)
  claim every i, cost in costs {
    components[i].amount.units == splitting.fixed_cents(cost, costs)
  }

  claim components.sum(each => each.amount).units
    == costs.sum(each => splitting.fixed_cents(each, costs))

  rounding.nearest_of_whole(0, 10_000 * leave.bottom)
  prove splitting.loadings(components) == splitting.fixed_loadings(costs)
}

// On the trial base, each component is its fixed sum and its weight, with nothing rounded.
proof fn trial_gives_weights(components: [Component], costs: [Cost], leave: Ratio) {
  spec base = splitting.weight_of_base(leave)

  require leave.bottom >= 1
  require splitting.are_paid_on(components, costs, base, splitting.loadings(components), leave)

  claim every i, cost in costs {
    components[i].amount.units
      == splitting.fixed_cents(cost, costs) + splitting.weight(cost, costs, leave)
  }

  claim components.sum(each => each.amount).units
    == costs.sum(each => splitting.fixed_cents(each, costs))
      + costs.sum(each => splitting.weight(each, costs, leave))

  prove every cost in costs {
    splitting.paid_on(base, cost, leave) == cost.cents + 10_000 * splitting.yearly_rate(cost, leave)
  }

  prove splitting.loadings(components)
    == splitting.fixed_loadings(costs) + 10_000 * splitting.loading_rates(costs, leave)
}

proof fn weights_are_not_negative(charges: [Charge], leave: Fraction) {
  spec costs = costs_of(charges)
  claim costs.sum(each => splitting.weight(each, costs, ratio_of(leave))) >= 0
}
