// The steps that show that `split` gives the amounts in rules/splitting.stet.

part of breakdown

spec fn loadings_on(base: Amount, charges: [Charge], leave: Fraction) -> Int {
  charges.sum(charge => {
    if parts.is_loading(charge.kind) {
      splitting.paid_on(base.units, cost_of(charge), ratio_of(leave))
    } else {
      0
    }
  })
}

proof fn sides_make_a_split(
  advertised: Amount,
  base: Amount,
  included: [Component],
  added: [Component],
  charges: [Charge],
  leave: Fraction,
) {
  spec inside = costs_of(charges.filter(charge => charge.treatment is :included))
  spec on_top = costs_of(charges.filter(charge => charge.treatment is :added))
  spec earlier = included.filter(each => each.kind.is_loading).sum(each => each.amount).units

  require splitting.are_taken_out(included, inside, advertised.units, ratio_of(leave))
  require splitting.are_paid_on(
    added,
    on_top,
    base.units,
    earlier + splitting.loadings(added),
    ratio_of(leave),
  )

  claim every end: Breakdown {
    if end.advertised == advertised and end.base == base and end.components == included + added {
      splitting.is_split(end, advertised.units, costs_of(charges), ratio_of(leave))
    }
  }

  sides_agree(charges)
  loadings_are_found(included)
}

proof fn sides_agree(charges: [Charge]) {
  claim costs_of(charges.filter(charge => charge.treatment is :included))
    == costs_of(charges).filter(cost => cost.treatment is :included)
  claim costs_of(charges.filter(charge => charge.treatment is :added))
    == costs_of(charges).filter(cost => cost.treatment is :added)
}

proof fn loadings_are_found(components: [Component]) {
  claim components.filter(each => each.kind.is_loading).sum(each => each.amount).units
    == splitting.loadings(components)
}

// On no base pay, each component is just its fixed sum.
proof fn zero_gives_fixed_sums(components: [Component], costs: [Cost], leave: Ratio) {
  require leave.bottom >= 1
  require splitting.are_paid_on(components, costs, 0, splitting.loadings(components), leave)
  claim every i, cost in costs {
    components[i].amount.units == splitting.fixed_cents(cost, costs)
  }

  claim components.sum(each => each.amount).units
    == costs.sum(each => splitting.fixed_cents(each, costs))

  rounding.nearest_of_whole(0, 10_000 * leave.bottom)
  prove splitting.loadings(components) == splitting.fixed_loadings(costs)
}

// On the trial base, each component is its fixed sum and its weight, with nothing rounded.
proof fn trial_gives_weights(components: [Component], costs: [Cost], leave: Ratio) {
  spec base = splitting.weight_of_base(leave)

  require leave.bottom >= 1
  require splitting.are_paid_on(components, costs, base, splitting.loadings(components), leave)

  claim every i, cost in costs {
    components[i].amount.units
      == splitting.fixed_cents(cost, costs) + splitting.weight(cost, costs, leave)
  }

  claim components.sum(each => each.amount).units
    == costs.sum(each => splitting.fixed_cents(each, costs))
      + costs.sum(each => splitting.weight(each, costs, leave))

  prove every cost in costs {
    splitting.paid_on(base, cost, leave) == cost.cents + 10_000 * splitting.yearly_rate(cost, leave)
  }

  prove splitting.loadings(components)
    == splitting.fixed_loadings(costs) + 10_000 * splitting.loading_rates(costs, leave)
}

proof fn weights_are_not_negative(charges: [Charge], leave: Fraction) {
  spec costs = costs_of(charges)
  claim costs.sum(each => splitting.weight(each, costs, ratio_of(leave))) >= 0
}

// The super among the components is the one that the rules work out from the figure.
proof fn super_is_found(end: Breakdown, costs: [Cost], leave: Ratio) {
  spec figure = end.advertised.units
  spec found = end.components.filter(each => each.kind is :superannuation).sum(each => each.amount)

  require splitting.is_split(end, figure, costs, leave), adds_up(end), adds_only_what_is_on_top(end)

  claim found.units == splitting.super_of(figure, costs, leave)
  claim found <= end.package

  inside = costs.filter(cost => cost.treatment is :included)
  on_top = costs.filter(cost => cost.treatment is :added)
  (included, added) = (end.components[..inside.size], end.components[inside.size..])
  earnings = end.base.units + splitting.loadings(end.components)
  prove end.components == included + added
  prove splitting.are_taken_out(included, inside, figure, leave)
  prove splitting.are_paid_on(
    added,
    on_top,
    end.base.units,
    splitting.loadings(end.components),
    leave,
  )
  prove every each in included { each.treatment is :included }
  prove every each in added { each.treatment is :added }
  sides_add_up(end, included, added)
  included_are_found(included, figure, inside, leave)
  added_are_found(added, end.base.units, splitting.loadings(end.components), on_top, leave)
  prove splitting.super_of(figure, costs, leave) == supers(included) + supers(added) by {
    unfold splitting.super_of(figure, costs, leave)
  }
}

spec fn supers(components: [Component]) -> Int {
  components.sum(each => if each.kind is :superannuation { each.amount.units } else { 0 })
}

proof fn sides_add_up(end: Breakdown, included: [Component], added: [Component]) {
  spec found = end.components.filter(each => each.kind is :superannuation).sum(each => each.amount)

  require end.components == included + added, adds_up(end), adds_only_what_is_on_top(end)
  require every each in included { each.treatment is :included }
  require every each in added { each.treatment is :added }

  claim end.base.units + included.sum(each => each.amount.units) == end.advertised.units
  claim splitting.loadings(end.components)
    == splitting.loadings(included) + splitting.loadings(added)
  claim found.units == supers(included) + supers(added)
}

proof fn included_are_found(included: [Component], figure: Int, inside: [Cost], leave: Ratio) {
  spec shares = splitting.shares_in(figure, inside, leave)

  require splitting.are_taken_out(included, inside, figure, leave)

  claim included.sum(each => each.amount.units) == shares.sum(each => each.cents)
  claim splitting.loadings(included) == splitting.loadings_in(shares)
  claim supers(included) == splitting.super_in(shares)
}

proof fn added_are_found(
  added: [Component],
  base: Int,
  loadings: Int,
  on_top: [Cost],
  leave: Ratio,
) {
  require splitting.are_paid_on(added, on_top, base, loadings, leave)
  claim splitting.loadings(added) == splitting.loadings_in(splitting.shares_on(base, on_top, leave))
  claim supers(added) == splitting.super_in(splitting.shares_on(base + loadings, on_top, leave))
}

proof fn fixed_super_is_kept(end: Breakdown, costs: [Cost], leave: Ratio, cents: Int) {
  require splitting.is_split(
    end,
    end.advertised.units,
    splitting.with_super_of(cents, costs),
    leave,
  )
  claim has_super_within(end, cents)

  figure = end.advertised.units
  all = splitting.with_super_of(cents, costs)
  inside = all.filter(cost => cost.treatment is :included)
  on_top = all.filter(cost => cost.treatment is :added)

  prove every cost in inside {
    cost.kind is not :superannuation or splitting.taken_out(figure, cost, inside, leave) == cents
  } by {
    if cost.kind is :superannuation { fixed_super_is_taken_out(figure, cost, inside, leave) }
  }

  added = end.components[inside.size..]
  prove splitting.are_paid_on(
    added,
    on_top,
    end.base.units,
    splitting.loadings(end.components),
    leave,
  )

  prove every each in added {
    each.kind is not :superannuation or each.amount.units == cents
  }
}

proof fn fixed_super_is_taken_out(figure: Int, cost: Cost, inside: [Cost], leave: Ratio) {
  require cost.kind is :superannuation, cost.rate == 0
  claim splitting.taken_out(figure, cost, inside, leave) == cost.cents
}
