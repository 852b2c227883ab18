const four_weeks = Fraction { numerator: 4, denominator: 52 }

fn percent(kind: Kind, treatment: Treatment, rate: Rate) -> Charge {
  Charge { kind, treatment, price: :percent(rate) }
}

fn fixed(kind: Kind, treatment: Treatment, amount: Amount) -> Charge {
  Charge { kind, treatment, price: :fixed(amount) }
}

// Returns base pay, then each component, and then the package.
fn split_up(advertised: Amount, charges: [Charge]) -> Text {
  pay = split(advertised, charges, four_weeks)
  "{pay.base} {pay.components.map(each => each.amount)} {pay.package}"
}

test "added super goes on top, and included super comes out" {
  expect split_up(100_000, [percent(:superannuation, :added, 12)])
    == "100000.00 [12000.00] 112000.00"
  expect split_up(100_000, [percent(:superannuation, :included, 12)])
    == "89285.71 [10714.29] 100000.00"
}

test "super is paid on loading, but not on a bonus" {
  on_top = percent(:superannuation, :added, 12)
  expect split_up(45, [on_top, percent(:loading, :included, 25)]) == "36.00 [9.00, 5.40] 50.40"
  expect split_up(36, [on_top, percent(:loading, :added, 25)]) == "36.00 [5.40, 9.00] 50.40"
  expect split_up(100, [on_top, percent(:bonus, :added, 10)]) == "100.00 [12.00, 10.00] 122.00"
}

test "several included parts come out together" {
  inside = percent(:superannuation, :included, 12)
  expect split_up(50.40, [inside, percent(:loading, :included, 25)]) == "36.00 [5.40, 9.00] 50.40"
  expect split_up(50.40, [inside, fixed(:loading, :included, 9)]) == "36.00 [5.40, 9.00] 50.40"
  expect split_up(127, [inside, fixed(:car, :included, 15)]) == "100.00 [12.00, 15.00] 127.00"
}

test "included super isn't paid again on an added loading" {
  expect split_up(112, [percent(:superannuation, :included, 12), percent(:loading, :added, 25)])
    == "100.00 [12.00, 25.00] 137.00"
}

test "leave loading is paid only on the weeks of leave" {
  expect split_up(52_000, [percent(:leave_loading, :added, 17.5)]) == "52000.00 [700.00] 52700.00"
  expect split_up(52_700, [percent(:leave_loading, :included, 17.5)])
    == "52000.00 [700.00] 52700.00"
}

test "impossible amounts are refused" {
  expect split_up(10, [fixed(:car, :included, 10.01)]) fails :parts_exceed_figure
  expect split_up(1_000_000_000_000, [fixed(:car, :added, 0.01)]) fails :too_large
}

type Wage = Dollars where 1 <= it <= 10_000_000

test "each percentage is within two cents of its rate" (
  figure: Wage,
  super_rate: Rate,
  loading_rate: Rate,
  bonus_rate: Rate,
  sides: (Treatment, Treatment, Treatment),
) {
  charges = [
    percent(:superannuation, sides.0, super_rate),
    percent(:loading, sides.1, loading_rate),
    percent(:bonus, sides.2, bonus_rate),
  ]
  pay = split(figure, charges, four_weeks)

  // This works out the unrounded answer in floats, straight from the definitions.
  (s, l, b) =
    (F64(super_rate.units) / 1e4, F64(loading_rate.units) / 1e4, F64(bonus_rate.units) / 1e4)
  super_share = s * if sides.0 is :included and sides.1 is :added { 1.0 } else { 1.0 + l }
  shares = [super_share, l, b]
  var factor = 1.0
  for i, charge in charges {
    if charge.treatment is :included { factor += shares[i] }
  }

  base = F64(figure.units) / factor

  expect (F64(pay.base.units) - base).abs() <= 2.0
  for i, charge in charges {
    component =
      pay.components.first_where(each => each.kind == charge.kind) else panic("it's priced")
    expect (F64(component.amount.units) - base * shares[i]).abs() <= 2.0
  }
}
