// Splits one advertised figure into base pay and components.

part proofs/breakdown

import ../phrase { Kind, Rate, Treatment }
import ../refusal { Refusal }
import ../rules/parts
import ../rules/rounding { Ratio }
import ../rules/splitting { Cost }
import ./money { Amount, Dollars, Fraction }

// A part whose size is settled. A fixed amount is for the same period as the figure.
pub data Charge { kind: Kind, treatment: Treatment, price: Price }
pub type Price = percent(Rate) | fixed(Amount)

pub data Component { kind: Kind, treatment: Treatment, amount: Amount }

// One end of a pay range.
pub data Breakdown {
  // The advertised figure, on the result's basis. It's base pay plus the included components.
  advertised: Amount,
  base: Amount,
  // The included components, and then the added ones.
  components: List<Component>,
  // Base pay plus all of the components.
  package: Amount,
}

pub spec fn adds_up(pay: Breakdown) -> Bool {
  pay.base + pay.components.sum(each => each.amount) == pay.package
}

// The package is more than the advertised figure by just the parts that come on top of it.
pub spec fn adds_only_what_is_on_top(pay: Breakdown) -> Bool {
  on_top = pay.components.sum(each => if each.treatment is :added { each.amount } else { 0 })
  pay.package == pay.advertised + on_top
}

pub spec fn has_super_within(pay: Breakdown, cents: Int) -> Bool {
  pay.components.all(each => each.kind is not :superannuation or each.amount.units <= cents)
}

// Each charge became one component, on the same side of the figure, and there are no others.
pub spec fn has_each_once(components: [Component], charges: [Charge]) -> Bool {
  every kind: Kind, treatment: Treatment {
    components.count(each => each.kind == kind and each.treatment == treatment)
      == charges.count(each => each.kind == kind and each.treatment == treatment)
  }
}

pub spec fn cost_of(charge: Charge) -> Cost {
  (rate, cents) = match charge.price {
    :percent(rate) => (rate.units, 0)
    :fixed(amount) => (0, amount.units)
  }

  Cost { kind: charge.kind, treatment: charge.treatment, rate, cents }
}

pub spec fn costs_of(charges: [Charge]) -> [Cost] { charges.map(charge => cost_of(charge)) }

pub spec fn ratio_of(fraction: Fraction) -> Ratio {
  Ratio { top: fraction.numerator, bottom: fraction.denominator }
}

// `leave` is the share of the year on which leave loading is paid.
pub fn split(advertised: Amount, charges: [Charge], leave: Fraction) -> Breakdown {
  claim if succeeds { result.advertised == advertised }
  claim if succeeds { adds_up(result) and adds_only_what_is_on_top(result) }
  claim if succeeds { has_each_once(result.components, charges) }
  claim if succeeds {
    splitting.is_split(result, advertised.units, costs_of(charges), ratio_of(leave))
  }

  inside = charges.filter(charge => charge.treatment is :included)
  included = price_included(advertised, inside, leave)

  // Base pay is whatever is left, so it takes up the rounding of the included components.
  base = Amount.of(advertised - total(included)) else fail Refusal.parts_exceed_figure

  on_top = charges.filter(charge => charge.treatment is :added)
  loadings = total(included.filter(each => each.kind.is_loading))
  added = price_all(on_top, base, loadings, leave)
  proof sides_make_a_split(advertised, base, included, added, charges, leave)
  proof counts_agree(included, inside)
  proof counts_agree(added, on_top)
  Breakdown {
    advertised,
    base,
    components: included + added,
    package: money.add(advertised, total(added)),
  }
}

// Does the same, but super that would come to more than `cap` is a fixed sum of that much. Also
// says whether it was lowered.
pub fn split_capped(
  advertised: Amount,
  charges: [Charge],
  leave: Fraction,
  cap: Amount?,
) -> (Breakdown, Bool) {
  spec costs = costs_of(charges)
  spec uncapped = splitting.super_of(advertised.units, costs, ratio_of(leave))

  claim if succeeds { adds_up(result.0) and adds_only_what_is_on_top(result.0) }
  claim if succeeds { has_each_once(result.0.components, charges) }
  claim if succeeds { uncapped <= money.most_cents }
  claim if succeeds { result.1 == (cap is some(most) and uncapped > most.units) }
  claim if succeeds {
    all = splitting.capped(advertised.units, costs, ratio_of(leave), cap?.units)
    splitting.is_split(result.0, advertised.units, all, ratio_of(leave))
  }

  claim if succeeds and cap is some(most) { has_super_within(result.0, most.units) }

  at_rate = split(advertised, charges, leave)
  proof super_is_found(at_rate, costs, ratio_of(leave))
  most = cap else return (at_rate, false)
  if total(at_rate.components.filter(each => each.kind is :superannuation)) <= most {
    return (at_rate, false)
  }

  // It's split again, since what included super gives up is shared by base pay and its percentages.
  capped = charges.map(charge => {
    if charge.kind is :superannuation { Charge { ..charge, price: :fixed(most) } } else { charge }
  })

  end = split(advertised, capped, leave)
  prove costs_of(capped) == splitting.with_super_of(most.units, costs)
  proof fixed_super_is_kept(end, costs, ratio_of(leave), most.units)
  (end, true)
}

// Works back from a figure to the charges that it includes. Each one's cost is a straight line in
// base pay, so two points on that line are enough to solve for it, with no rounded base in between.
fn price_included(advertised: Amount, inside: [Charge], leave: Fraction) -> List<Component> {
  claim never panics
  claim if succeeds { are_for(result, inside) }
  claim if succeeds {
    splitting.are_taken_out(result, costs_of(inside), advertised.units, ratio_of(leave))
  }

  // Nothing has to be rounded on this base, not even super on leave loading.
  trial_base = money.scale(whole_rate * whole_rate, leave.denominator, 1)
  proof rounding.nearest_of_whole(whole_rate * whole_rate * leave.denominator, 1)
  on_trial = price_all(inside, trial_base, 0, leave)
  var components = price_all(inside, 0, 0, leave)

  fixed = total(components)
  rest = Amount.of(advertised - fixed) else fail Refusal.parts_exceed_figure
  trial_rest = trial_base + total(on_trial) - fixed
  spec at_zero = components
  spec costs = costs_of(inside)
  spec share_of_leave = ratio_of(leave)
  proof zero_gives_fixed_sums(at_zero, costs, share_of_leave)
  proof trial_gives_weights(on_trial, costs, share_of_leave)
  prove rest.units == advertised.units - costs.sum(each => splitting.fixed_cents(each, costs))
  prove trial_rest.units
    == splitting.weight_of_base(share_of_leave)
      + costs.sum(each => splitting.weight(each, costs, share_of_leave))
  proof weights_are_not_negative(inside, leave)
  for i in 0..components.size {
    invariant components.size == at_zero.size
    invariant every j in i..components.size { components[j] == at_zero[j] }
    invariant every j in 0..i {
      splitting.is_for(
        components[j],
        costs[j],
        splitting.taken_out(advertised.units, costs[j], costs, share_of_leave),
      )
    }

    growth = on_trial[i].amount - components[i].amount
    share = money.scale(rest.units, growth.units, trial_rest.units)
    prove share.units + at_zero[i].amount.units
        == splitting.taken_out(advertised.units, costs[i], costs, share_of_leave) by {
      prove growth.units == splitting.weight(costs[i], costs, share_of_leave)
      unfold splitting.taken_out(advertised.units, costs[i], costs, share_of_leave)
    }

    components[i].amount = money.add(components[i].amount, share)
  }

  components
}

spec fn are_for(components: [Component], charges: [Charge]) -> Bool {
  components.size == charges.size and every i in 0..charges.size {
    components[i].kind == charges[i].kind and components[i].treatment == charges[i].treatment
  }
}

proof fn counts_agree(components: [Component], charges: [Charge]) {
  require are_for(components, charges)
  claim has_each_once(components, charges)

  last = charges.size - 1
  if last >= 0 { counts_agree(components[..last], charges[..last]) }
}

// 100%, in a Rate's units.
const whole_rate = 10_000

// Super is paid on base pay, `earlier_loadings` and the loadings among these charges. Any other
// percentage is of base pay alone.
fn price_all(
  charges: [Charge],
  base: Amount,
  earlier_loadings: Amount,
  leave: Fraction,
) -> List<Component> {
  claim if succeeds { are_for(result, charges) }
  claim if succeeds {
    all_loadings = earlier_loadings.units + splitting.loadings(result)
    splitting.are_paid_on(result, costs_of(charges), base.units, all_loadings, ratio_of(leave))
  }

  var earnings = money.add(base, earlier_loadings)
  for at, charge in charges {
    invariant earnings.units
      == base.units + earlier_loadings.units + loadings_on(base, charges[..at], leave)

    if charge.kind.is_loading { earnings = money.add(earnings, cost(charge, base, leave)) }
  }

  var components = List<Component>()
  for at, charge in charges {
    invariant splitting.loadings(components) == loadings_on(base, charges[..at], leave)
    invariant splitting.are_paid_on(
      components,
      costs_of(charges[..at]),
      base.units,
      earnings.units - base.units,
      ratio_of(leave),
    )

    amount = cost(charge, if charge.kind is :superannuation { earnings } else { base }, leave)
    components.push(Component { kind: charge.kind, treatment: charge.treatment, amount })
  }

  components
}

fn cost(charge: Charge, pay: Amount, leave: Fraction) -> Amount {
  claim if succeeds {
    result.units == splitting.paid_on(pay.units, cost_of(charge), ratio_of(leave))
  }

  match charge.price {
    :fixed(amount) => amount
    :percent(rate) if charge.kind is :leave_loading =>
      money.scale(pay.units, rate.units * leave.numerator, whole_rate * leave.denominator)
    :percent(rate) => money.scale(pay.units, rate.units, whole_rate)
  }
}

fn total(components: [Component]) -> Amount {
  claim if succeeds { result == components.sum(each => each.amount) }

  var sum: Amount = 0
  for component in components { sum = money.add(sum, component.amount) }
  sum
}
