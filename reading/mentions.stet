// Joins each mention of super, a loading or an extra to the number that says what it's worth.

import ../phrase { Figure, Kind, Sum, Worth }
import ./items { Item, Meaning, Money, joins_no_bound, keeps_bounds, meaning_at }

// Returns the items with a part in place of each mention. The money that's left could be the pay.
// `figure` is the pay, if an earlier sentence has given it.
pub fn join(items: [Item], figure: Figure? = none) -> List<Item> {
  claim keeps_bounds(items, result)

  var joiner = Joiner { items, figure }, joined = List<Item>(), at = 0
  while at < items.size {
    (meaning, last) = joiner.read_part(at) else (items[at].meaning, at)
    if idiom_inside(items[at..=last]) is some(idiom) { joined.push(idiom) }
    joined.push(Item { meaning, start: items[at].start, end: items[last].end })
    at = last + 1

    match meaning {
      :money(money) => joiner.figure = joiner.figure else money.figure
      :word(:plus_sign | :leading(_) | :marker(_)) => joiner.has_seen_treatment = true
      else => {}
    }
  }

  joined
}

// These words give a treatment from inside a part, as in "$10k of which is super" and "25% built-in
// loading", so they're repeated before it.
fn idiom_inside(part: [Item]) -> Item? {
  starts_with_worth = part[0].meaning is :money(_) | :percent(_)
  if starts_with_worth and meaning_at(part, 1) is :word(:of_which) { return part[1] }
  part[1..].first_where(item => item.meaning is :word(:built_in))
}

// `figure` is the first money that no part has claimed so far.
type Joiner { items: [Item], figure: Figure? = none, has_seen_treatment: Bool = false }

fn Joiner.meaning(self, at: Int) -> Meaning { meaning_at(@items, at) }

// Returns the part that begins at `at`, and the position of its last item.
fn Joiner.read_part(self, at: Size) -> (Meaning, Size)? {
  claim if result is some((meaning, last)) { joins_no_bound(@items, at, last, meaning) }

  match @meaning(at) {
    :word(:no) => {
      :word(:kind(kind)) = @meaning(at + 1) else return none
      (if kind.goes_with_pay() { :part(kind, :percent(0)) } else { :word(:unknown) }, at + 1)
    }
    :word(:kind(kind)) => {
      (worth, last) = @worth_after(kind, at) else (Worth.unstated, at)
      (:part(kind, worth), last)
    }
    :percent(worth) => {
      (kind, last) = try @kind_after(at)
      (:part(kind, worth), last)
    }
    :money(money) => {
      (kind, last) = try @kind_after(at)
      if @could_be_worth(kind, money) { (:part(kind, worth_of(money)), last) } else { none }
    }
    else => none
  }
}

// A first sum of this size is the pay, even beside an extra, as in "$90k car included".
const surely_pay: Sum = 50_000

// A sum beside super or a loading is usually the pay itself, as in "$90k super included", or a
// total, as in "$100k + super ($112k)". It's only theirs if it's well below an earlier figure.
fn Joiner.could_be_worth(self, kind: Kind, money: Money) -> Bool {
  if not kind.goes_with_pay() {
    return @figure is not none or money.figure.highest() < surely_pay
  }

  @figure is some(figure) and money.figure.highest() * 2 < figure.highest()
}

fn worth_of(money: Money) -> Worth {
  if money.figure is :exactly(sum) and not money.has_other_period {
    :sum(sum, money.period)
  } else {
    :variable
  }
}

// Returns where the descriptive words after `at` end. More than a few would be another clause.
fn Joiner.skip_description(self, at: Size) -> Size {
  claim result > at and every i in at + 1..result { is_descriptive(@meaning(i)) }

  var next = at + 1
  while next <= at + 3 and is_descriptive(@meaning(next)) { next += 1 }
  next
}

fn is_descriptive(meaning: Meaning) -> Bool {
  meaning is :word(:unknown | :link | :filler | :periodic(_) | :to | :for_hours)
    or meaning is :word(:of_which | :built_in)
}

// Finds the kind in "17% employer contribution to super" or "$2k phone allowance".
fn Joiner.kind_after(self, at: Size) -> (Kind, Size)? {
  next = @skip_description(at)
  if @meaning(next) is :word(:kind(kind)) { (kind, next) } else { none }
}

// Finds the worth in "super (currently 12%)" or "bonus of $10k".
fn Joiner.worth_after(self, kind: Kind, at: Size) -> (Worth, Size)? {
  is_bracketed = @meaning(at + 1) is :word(:open)
  next = @skip_description(if is_bracketed { at + 1 } else { at })
  after = @meaning(next + 1)
  if is_bracketed and after is not :word(:close) { return none }

  // The number belongs to what follows it in "+ super 10% bonus" and "+ super 100% remote".
  if after is :word(:place | :package | :on_target | :base | :fte) { return none }
  if @kind_after(next) is not none { return none }

  // In "salary including car $120k", the sum is the pay.
  awaits_figure = @figure is none and @has_seen_treatment
  worth = match @meaning(next) {
    :percent(worth) if after is not :word(:unknown) => worth
    :money(money) if @could_be_worth(kind, money) and not awaits_figure => worth_of(money)
    else => return none
  }

  (worth, if is_bracketed { next + 1 } else { next })
}
