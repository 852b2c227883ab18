// What a pay phrase says.

// Dollars as an advertisement gives them. Hourly rates from awards can have four decimal places.
pub type QuotedDollars = Decimal(4)
pub type Sum = QuotedDollars where 0 <= it <= 1_000_000_000_000

pub type Period = hour | day | week | fortnight | month | year

pub type Percent = Decimal(2)

// A percentage, so 12.5 is one eighth.
pub type Rate = Percent where 0 <= it <= 100

// Whether a part is already inside the advertised figure, or comes on top of it.
pub type Treatment = included | added

// What can be paid beside base pay.
pub table Kind   | label: Str      | is_loading: Bool {
  superannuation | "super"         | false
  loading        | "loading"       | true
  leave_loading  | "leave loading" | true
  shift_loading  | "shift loading" | true
  bonus          | "bonus"         | false
  commission     | "commission"    | false
  car            | "car"           | false
  allowance      | "allowance"     | false
  other          | "other benefit" | false
}
