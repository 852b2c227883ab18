// What a pay phrase says.

// Dollars as an advertisement gives them. Hourly rates from awards can have four decimal places.
pub type QuotedDollars = Decimal(4)
pub type Sum = QuotedDollars where 0 <= it <= 1_000_000_000_000

pub type Period = hour | day | week | fortnight | month | year

// A year of 52 five-day, 38-hour weeks, for comparing sums that are quoted for different periods:
// two quotes for one part, a part with its figure, or a rise with its start. Nothing is priced by
// it, so it needn't be the caller's own terms.
pub table times_a_year(period: Period?) -> i128 {
  some(:hour)         => 1_976
  some(:day)          => 260
  some(:week)         => 52
  some(:fortnight)    => 26
  some(:month)        => 12
  some(:year) or none => 1
}

// A number of hours, days or weeks.
pub type Quantity = Decimal(2)
pub type HoursPerWeek = Quantity where 0 < it <= 168
pub type DaysPerWeek = Quantity where 0 < it <= 7

// A share of full-time hours, as in "0.6 FTE".
pub type Fte = Decimal(4)
pub type Share = Fte where 0 < it <= 1

pub type Percent = Decimal(2)

// A percentage, so 12.5 is one eighth.
pub type Rate = Percent where 0 <= it <= 100

// Whether a part is already inside the advertised figure, or comes on top of it.
pub type Treatment = included | added

// What can be paid beside base pay. `loading` is a casual loading. One with no other name is that
// too, unless it's said to be on leave, follows "annual leave plus", or is a bare 17.5%, which make
// it `leave_loading`. A job can have several parts of one kind only if that kind can repeat.
pub table Kind   | label: Str      | is_loading: Bool | can_repeat: Bool {
  superannuation | "super"         | false            | false
  loading        | "loading"       | true             | false
  leave_loading  | "leave loading" | true             | false
  shift_loading  | "shift loading" | true             | false
  bonus          | "bonus"         | false            | false
  commission     | "commission"    | false            | false
  car            | "car"           | false            | false
  allowance      | "allowance"     | false            | true
  other          | "other benefit" | false            | true
}

// Super and loadings are paid along with the wage, and are quoted for the same period as it is.
pub fn Kind.goes_with_pay(self) -> Bool { self is :superannuation or @is_loading }

// The advertised figure.
pub type Figure = exactly(Sum) | between(Sum, Sum) | up_to(Sum) | from(Sum)

pub fn Figure.highest(self) -> Sum {
  match self {
    :exactly(sum) | :between(_, sum) | :up_to(sum) | :from(sum) => sum
  }
}

// How large a phrase says that a part is.
pub type Worth =
  | unstated
  | percent(Rate)
  // A sum, and its period if the phrase gives one.
  | sum(Sum, Period?)
  // It has no one value, as in "a bonus of up to 20%".
  | variable
  // The least and the most that super's percentage may be. The least is 0 in "up to 17% super",
  // and the most is 100 in "at least 15% super".
  | percent_between(Rate, Rate)

// Super, a loading or an extra.
pub data Part {
  kind: Kind,
  treatment: Treatment,
  // The phrase doesn't plainly say whether this part is included or added.
  is_treatment_inferred: Bool = false,
  worth: Worth = :unstated,
  // The phrase's own words for this part.
  words: Text = "",
}

pub spec fn has_each_kind_once(parts: [Part]) -> Bool {
  every kind: Kind {
    kind.can_repeat or parts.count(part => part.kind == kind) <= 1
  }
}

// How much of the week a job takes.
pub type Workload =
  | share(Share)
  | hours(HoursPerWeek)
  | days(DaysPerWeek)
  // It's part-time, by no one amount.
  | part_time

// Whose hours a sum pays for.
pub type Hours = full_time | part_time

pub data Phrase {
  figure: Figure,
  period: Period? = none,
  // A period that isn't plainly the figure's, as in "+ super per month" and "weekly pay". The
  // figure takes it, even over `period`, unless it's large enough to be inferred as yearly.
  shared_period: Period? = none,
  // The only period is in "weekly pay" or "fortnightly pay", so a figure of hourly size is refused.
  has_only_payday: Bool = false,
  // The figure is called a package, or a total.
  is_package: Bool = false,
  parts: List<Part> = [],
  workload: Workload? = none,
  // Whose hours the figure is for, if the phrase says. "Pro rata" means full-time hours.
  quoted_for: Hours? = none,
  // Each run of words that was passed over.
  unread: List<Text> = [],
}

// The treatment of a part when nothing but the figure's name suggests one.
pub fn usual_treatment(is_package: Bool) -> Treatment {
  if is_package { :included } else { :added }
}
