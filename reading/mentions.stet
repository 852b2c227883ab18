// Joins each mention of super, a loading or an extra to the number that says what it's worth.

import ../phrase { Figure, Kind, Sum, Worth }
import ./items {
  Item, Meaning, Money, Suffix, has_no_ceiling, joins_no_bound, keeps_bounds, meaning_at,
}
import ./loadings
import ./periods
import ./spellings { spelling }
import ./takings
import ./unread

// Returns the items with a part in place of each mention. The money that's left could be the pay.
// `figure` is the pay, if an earlier sentence has given it.
pub fn join(text: Str, items: [Item], figure: Figure? = none) -> List<Item> {
  require items.all(item => text.slice(item.start, item.end) is not none)
  claim keeps_bounds(items, result)

  var joiner = Joiner { text, items, figure }, joined = List<Item>(), at = 0
  while at < items.size {
    (meaning, last, suffix) = joiner.read_item(at)
    if idiom_inside(items[at..=last]) is some(idiom) { joined.push(idiom) }
    skipped = unread.inside_part(text, items[at..=last], meaning)
    joined.push(Item { meaning, start: items[at].start, end: items[last].end, suffix, skipped })
    at = last + 1

    match meaning {
      :money(money) => joiner.figure = joiner.figure else money.figure
      :word(word) if word.gives_side() => joiner.has_seen_treatment = true
      :word(:pay(_) | :base | :package) => joiner.has_seen_pay = true
      else => {}
    }

    joiner.sentence = joiner.sentence.after(meaning)
  }

  joined
}

// These words give a treatment from inside a part, as in "$10k of which is super" and "25% built-in
// loading", so they're repeated before it.
fn idiom_inside(part: [Item]) -> Item? {
  starts_with_worth = part[0].meaning is :money(_) | :percent(_)
  if starts_with_worth and meaning_at(part, 1) is :word(:of_which) { return part[1] }
  part[1..].first_where(item => item.meaning is :word(:built_in))
}

// `figure` is the first money that no part has claimed so far.
type Joiner {
  text: Str,
  items: [Item],
  figure: Figure? = none,
  has_seen_treatment: Bool = false,
  has_seen_pay: Bool = false,
  sentence: SoFar = :nothing,
}

// What the sentence has said about the pay so far.
type SoFar = nothing | name | figure

fn SoFar.after(self, meaning: Meaning) -> SoFar {
  match meaning {
    :word(:stop) => :nothing
    :money(_) => :figure
    :word(:pay(_) | :base | :package) if self is :nothing => :name
    else => self
  }
}

fn Joiner.meaning(self, at: Int) -> Meaning { meaning_at(@items, at) }

// Returns what begins at `at`, the position of its last item, and any period that follows it.
fn Joiner.read_item(self, at: Size) -> (Meaning, Size, Suffix?) {
  if @starts_job_title(at) { return (:word(:unknown), at, none) }
  if @read_part_with_sum(at) is some(found) { return found }
  (meaning, last) = @read_part(at) else (@items[at].meaning, at)
  (meaning, last, none)
}

// As in "Car detailer $30ph", where the first sum is hourly and the car has no side.
fn Joiner.starts_job_title(self, at: Size) -> Bool {
  @meaning(at) is :word(:kind(:car))
    and @figure is none
    and not @has_seen_treatment
    and spelling(@text, @items, at) is "car" | "vehicle"
    and @meaning(at + 1) is :word(:unknown)
    and @meaning(@skip_description(at)) is :money(Money { period: some(:hour), .. })
}

// A part that has a sum. The numbers are positions.
data Quoted { kind: Kind, money: Money, sum: Size, name: Size, last: Size }

// The period that's nearest to the sum wins. One that disagrees with it is left out of the part.
fn Joiner.read_part_with_sum(self, at: Size) -> (Meaning, Size, Suffix?)? {
  claim if result is some((meaning, last, _)) { joins_no_bound(@items, at, last, meaning) }

  leading = periods.leading(@text, @items, at)
  quoted = try @find_quoted(if leading is some(stated) { stated.last + 1 } else { at })
  trailing = periods.trailing(@text, @items, quoted.last + 1, @figure is none)

  var money = copy quoted.money
  if money.period is none and not money.has_other_period {
    if (@period_inside(quoted) else trailing else leading) is some(stated) {
      (money.period, money.has_other_period) = (stated.period, stated.period is none)
    }
  }

  if leading is some(stated) and stated.period != money.period { return none }
  part = Meaning.part(quoted.kind, worth_of(money))
  after = trailing else return (part, quoted.last, none)
  last = if after.period == money.period { after.last } else { quoted.last }

  // As in "super of $180 (per week)", where the period is the sum's alone.
  if last == @end_of_number(quoted.sum) and last > quoted.sum { return (part, last, none) }
  (part, last, Suffix { period: after.period, after: @items[quoted.last].end })
}

// Finds the period in "$500 guaranteed monthly bonus" or "bonus per month of $500".
fn Joiner.period_inside(self, quoted: Quoted) -> periods.Stated? {
  (first, last) = (min(quoted.sum, quoted.name), max(quoted.sum, quoted.name))
  if periods.read(@text, @items, first + 1) is some(stated) { return stated }

  for at in first + 1..last {
    if periods.leading(@text, @items, at) is some(stated) { return stated }
  }

  none
}

fn Joiner.find_quoted(self, at: Size) -> Quoted? {
  claim if result is some(quoted) { has_no_ceiling(@items, at, quoted.last) }

  match @meaning(at) {
    :money(money) => {
      (kind, name) = try (@kind_after(at) else @kind_after_period(at, money))
      if not @could_be_worth(kind, money) and not @is_added_to_pay(at) { return none }
      Quoted { kind, money, sum: at, name, last: name }
    }
    :word(:kind(kind)) => {
      (sum, last) = try (@sum_after_period(at) else @number_after(at))
      :money(money) = @meaning(sum) else return none

      // In "salary including car $120k", the sum is the pay.
      awaits_figure = @figure is none and @has_seen_treatment
      if awaits_figure or not @could_be_worth(kind, money) { return none }
      Quoted { kind, money, sum, name: at, last }
    }
    else => none
  }
}

// Finds the kind in "$5k half-yearly bonus" or "$50 tax free daily travel allowance".
fn Joiner.kind_after_period(self, sum: Size, money: Money) -> (Kind, Size)? {
  claim if result is some((_, name)) { sum < name and has_no_ceiling(@items, sum + 1, name) }

  if money.period is not none { return none }
  for at in sum + 1..=@skip_description(sum) {
    stated = periods.leading(@text, @items, at) else continue
    if @meaning(stated.last + 1) is :word(:kind(kind)) { return (kind, stated.last + 1) }
  }

  none
}

// Finds the sum in "car per month: $900", and where the part ends. It's the pay in "salary with car
// per annum: $45k", and a total in "+ bonus per annum ($120k)".
fn Joiner.sum_after_period(self, name: Size) -> (Size, Size)? {
  claim if result is some((_, last)) { has_no_ceiling(@items, name + 1, last) }

  if @figure is none and @has_seen_pay { return none }
  stated = try periods.read(@text, @items, name + 1)
  (sum, last) = try @number_after(stated.last)
  :money(money) = @meaning(sum) else return none
  is_next = @items[stated.last + 1..sum].all(item => item.meaning is :word(:link | :filler | :open))
  if is_next and money.figure.highest() < surely_pay { (sum, last) } else { none }
}

// Returns a part with no sum that begins at `at`, and the position of its last item.
fn Joiner.read_part(self, at: Size) -> (Meaning, Size)? {
  claim if result is some((meaning, last)) { joins_no_bound(@items, at, last, meaning) }

  match @meaning(at) {
    :word(:no) => {
      :word(:kind(kind)) = @meaning(at + 1) else return none
      (if kind.goes_with_pay() { :part(kind, :percent(0)) } else { :word(:unknown) }, at + 1)
    }
    :word(:kind(kind)) => {
      if @number_after(at) is some((number, last))
          and @meaning(number) is :percent(worth)
          and (@meaning(number + 1) is not :word(:unknown)
            or (kind is :loading | :leave_loading
              and loadings.is_on_leave(@text, @items, number + 1))) {
        return @with_percent(kind, worth, at, last)
      }

      (:part(kind, :unstated), at)
    }
    :percent(worth) => {
      (kind, last) = try @kind_after(at)
      @with_percent(kind, worth, at, last)
    }
    :money(_) if @is_added_to_pay(at) and @meaning(at + 1) is :word(:unknown) =>
      (:word(:unknown), at)
    else => none
  }
}

// Returns the part that runs from `first` to `last`, and where it ends with any "on sales".
fn Joiner.with_percent(self, kind: Kind, worth: Worth, first: Size, last: Size) -> (Meaning, Size) {
  claim if has_no_ceiling(@items, first, last) { joins_no_bound(@items, first, result.1, result.0) }

  if kind is :commission | :bonus and worth is :percent(_) {
    for at in first + 1..=last + 1 {
      if takings.read(@text, @items, at) is some(end) {
        return (:part(kind, :variable), max(last, end))
      }
    }
  }

  // Only super has to be paid at some rate, so any other bound or range has no one value.
  is_variable = worth is :percent_between(_, _) and kind is not :superannuation
  (:part(kind, if is_variable { :variable } else { worth }), last)
}

// The sum at `at` comes on top of pay that has no figure, as in "competitive salary + $60k bonus".
// An hourly rate doesn't, as in "weekly pay + $35ph".
fn Joiner.is_added_to_pay(self, at: Size) -> Bool {
  sign = if @meaning(at - 1) is :word(:link) { at - 2 } else { at - 1 }
  @sentence is :name
    and @meaning(sign) is :word(:plus_sign)
    and @meaning(at) is not :money(Money { period: some(:hour), .. })
}

// A first sum of this size is the pay, even beside an extra, as in "$90k car included".
pub const surely_pay: Sum = 50_000

// A sum beside super or a loading is usually the pay itself, as in "$90k super included", or a
// total, as in "$100k + super ($112k)". It's only theirs if it's well below an earlier figure.
fn Joiner.could_be_worth(self, kind: Kind, money: Money) -> Bool {
  if not kind.goes_with_pay() {
    return @figure is not none or money.figure.highest() < surely_pay
  }

  @figure is some(figure) and money.figure.highest() * 2 < figure.highest()
}

pub fn worth_of(money: Money) -> Worth {
  if money.figure is :exactly(sum) and not money.has_other_period {
    :sum(sum, money.period)
  } else {
    :variable
  }
}

// Returns where the descriptive words after `at` end. More than a few would be another clause.
fn Joiner.skip_description(self, at: Size) -> Size {
  claim result > at and every i in at + 1..result { is_descriptive(@meaning(i)) }

  var next = at + 1
  while next <= at + 3 and is_descriptive(@meaning(next)) and not @is_discount(next) { next += 1 }
  next
}

// The number in "20% discount on a car" isn't what the car is worth.
fn Joiner.is_discount(self, at: Size) -> Bool {
  spelling(@text, @items, at) is "discount" | "discounts" | "off"
}

fn is_descriptive(meaning: Meaning) -> Bool {
  meaning is :word(:unknown | :link | :filler | :periodic(_) | :to | :for_hours)
    or meaning is :word(:of_which | :built_in)
}

// Finds the kind in "17% employer contribution to super" or "$2k phone allowance".
fn Joiner.kind_after(self, at: Size) -> (Kind, Size)? {
  next = @skip_description(@end_of_number(at))
  if @meaning(next) is :word(:kind(kind)) { (kind, next) } else { none }
}

// A sum takes in "(per month)", unless it's the pay, as in "Rate $45 (per hour) car provided".
fn Joiner.end_of_number(self, at: Size) -> Size {
  claim result == at or has_no_ceiling(@items, at + 1, result)

  is_pay = @figure is none and @sentence is :name and not @is_added_to_pay(at)
  if is_pay or @meaning(at) is not :money(Money { period: none, .. }) { return at }
  periods.in_brackets(@text, @items, at + 1)?.last else at
}

// Returns where the number would be in "super (currently 12%)" or "bonus of $10k", and where the
// part would end.
fn Joiner.number_after(self, at: Size) -> (Size, Size)? {
  is_bracketed = @meaning(at + 1) is :word(:open)
  next = @skip_description(if is_bracketed { at + 1 } else { at })
  after = @meaning(next + 1)
  if is_bracketed and after is not :word(:close) { return none }

  // The number belongs to what follows it in "+ super 10% bonus" and "+ super 100% remote".
  if after is :word(:place | :package | :on_target | :base | :fte) { return none }
  if @kind_after(next) is not none and not @has_rates_last(at) { return none }
  (next, if is_bracketed { next + 1 } else { next })
}

// The name at `at` is in a run such as "super 17% bonus 10%", which ends in a rate. A rate just
// before the name has gone to an earlier part, so the run has been followed to its end already.
fn Joiner.has_rates_last(self, at: Size) -> Bool {
  if @meaning(at + 1) is not :percent(_) { return false }
  if @meaning(at - 1) is :percent(_) and @meaning(at - 2) is :word(:kind(_)) {
    return @meaning(at + 2) is :word(:kind(_))
  }

  var next = at
  while @meaning(next) is :word(:kind(_)) and @meaning(next + 1) is :percent(_) { next += 2 }
  next > at + 2 and @kind_after(next - 1) is none
}
