// Gathers each number with its range, its bound and its unit, as in "up to $45-50 per hour".

part proofs/quantities

import ../phrase { Figure, Percent, Period, QuotedDollars, Rate, Sum, Worth }
import ../refusal { Refusal }
import ../rules/ceilings
import ./items { Item, Meaning, Money, has_up_to, have_ceilings_of, have_written_bounds }
import ./tokens { Token }
import ./words { Number, Word }

pub fn gather(tokens: [Token]) -> List<Item> {
  claim if succeeds { have_ceilings_of(result, tokens) }

  has_dollar_sign = tokens.any(token => token.word.has_dollar_sign())
  var cursor = Cursor { tokens, has_dollar_sign }, items = List<Item>()
  while cursor.at < tokens.size {
    invariant has_up_to(items)
      or (is_clear(tokens, cursor.at) and have_written_bounds(items, tokens))

    first = cursor.at
    meaning = cursor.read_item()
    proof item_keeps_ceilings(tokens, first, cursor.at, meaning)
    items.push(Item { meaning, start: tokens[first].start, end: tokens[cursor.at - 1].end })
  }

  items
}

// `has_dollar_sign` is about the whole phrase.
type Cursor { tokens: [Token], has_dollar_sign: Bool, at: Size = 0 }

// The word that comes just before a number.
type Bound = plain | ceiling | floor | between

fn Cursor.word(self, at: Int) -> Word { @tokens.get(at)?.word else :stop }

fn Cursor.touches_previous(self, at: Size) -> Bool {
  at < @tokens.size and @tokens[at - 1].end == @tokens[at].start
}

fn Cursor.skip_small_words(self, from: Size) -> Size {
  claim result >= from and @are_small(from, result)

  var at = from
  while @word(at).is_small() { at += 1 }
  at
}

// Always moves past at least one token.
fn Cursor.read_item(edit self) -> Meaning {
  claim @tokens == old @tokens
  claim if succeeds and old @at < @tokens.size { is_item(@tokens, old @at, @at, result) }

  first = @word(@at)
  bound: Bound = match first {
    :up_to | :under | :to => :ceiling
    :from => :floor
    :between => :between
    else => :plain
  }

  at = if bound is :plain { @at } else { @skip_small_words(@at + 1) }
  match @word(at) {
    :number(number) => {
      @at = at + 1
      if @starts_percent_range(number, bound) and @read_last_percent(bound) is some(last) {
        least = Percent.from_decimal(number.value, :up) else panic("it's below 100")
        return :percent(percent_range(least, last, bound))
      }

      @read_money(number, bound)
    }
    :percent(percent) => {
      @at = at + 1
      :percent(@read_percent(percent, bound))
    }
    else => {
      @at += 1
      :word(first)
    }
  }
}

// More than 100%, as in "150% loading", is a multiple that's only paid for some hours.
fn Cursor.read_percent(edit self, percent: Percent, bound: Bound) -> Worth {
  claim @went_on_from(old self)

  if @read_last_percent(bound) is some(last) { return percent_range(percent, last, bound) }
  if bound is :ceiling { return percent_range(0, percent, bound) }
  if bound is :floor { return percent_range(percent, 100, bound) }
  if bound is :plain and Rate.of(percent) is some(rate) { :percent(rate) } else { :variable }
}

// "Up to 14-17%" is just up to 17%.
fn percent_range(first: Percent, last: Percent, bound: Bound) -> Worth {
  least = Rate.of(if bound is :ceiling { 0 } else { first }) else return :variable
  most = Rate.of(last) else return :variable
  if first <= last { :percent_between(least, most) } else { :variable }
}

// The number just read does in "10-15%", but not in "Level 5 - 12% super".
fn Cursor.starts_percent_range(self, number: Number, bound: Bound) -> Bool {
  is_joined = bound is :between or @word(@at) is :to or @touches_previous(@at)
  is_joined and number.scale == 1 and number.value < 100 and not number.has_dollar_sign
}

// Reads the second end of a range of percentages, if it comes next. In "12% super, up to 10% bonus"
// or "super 12%, up to 10% bonus", the comma keeps them apart.
fn Cursor.read_last_percent(edit self, bound: Bound) -> Percent? {
  claim @went_on_from(old self)

  if @word(@at) is :comma { return none }
  at = try @find_second_end(bound)
  :percent(last) = @word(at) else return none
  @at = at + 1
  last
}

// Reads what follows the first number., which may turn out not to be money.
fn Cursor.read_money(edit self, first: Number, bound: Bound) -> Meaning {
  claim @tokens == old @tokens
  claim if succeeds { @went_on_from(old self) }
  claim if succeeds and result is :money(money) {
    if bound is :ceiling {
      money.figure is :up_to(_)
    } else {
      starts_at(money.figure, :number(first))
    }
  }

  claim if succeeds { result is not :word(:up_to) }

  var money = Money { figure: :exactly(0), period: @read_period() }
  second = @read_second_end(first, edit money.period, bound)
  last = second else first
  if not first.has_dollar_sign and not @is_money(last, money.period) {
    is_single = second is none and bound is :plain and first.scale == 1
    return if is_single { :count(first.value) } else { :counts }
  }

  if @is_business_sum(last, money.period) { return :word(:unknown) }

  (low, high) = ends(first, last)
  money.figure = match bound {
    :ceiling => :up_to(sum(high))
    _ if low != high => :between(sum(low), sum(high))
    _ if @read_or_more() or bound is :floor => :from(sum(low))
    else => :exactly(sum(low))
  }

  money.has_other_period = money.period is none and @has_other_period()
  if money.has_other_period { @at += 1 }
  :money(money)
}

fn Cursor.read_period(edit self) -> Period? {
  (:per(period) | :periodic(period)) = @word(@at) else return none
  @at += 1
  period
}

// A slash with a space after it is only a separator.
fn Cursor.has_other_period(self) -> Bool {
  @word(@at) is :per_other
    and (@tokens[@at].end - @tokens[@at].start > 1 or @touches_previous(@at + 1))
}

// Returns where the second end of a range would be, if the words that join two ends come next.
fn Cursor.find_second_end(self, bound: Bound) -> Size? {
  claim if result is some(end) { end >= @at and @lead_on_to(@at, end) }

  var at = @at, is_joined = bound is :between and @word(@at) is :conjunction
  if @word(at) is :comma | :conjunction { at += 1 }
  while @word(at) is :dash | :to | :up_to {
    is_joined = true
    at = @skip_small_words(at + 1)
  }

  if is_joined { at } else { none }
}

// A dash may also just separate two facts, as in "$90k - 12 month contract".
fn Cursor.read_second_end(edit self, first: Number, edit period: Period?, bound: Bound) -> Number? {
  claim @went_on_from(old self)

  var ahead = copy self
  ahead.at = try @find_second_end(bound)
  :number(second) = ahead.word(ahead.at) else return none
  ahead.at += 1
  second_period = ahead.read_period()

  next = ahead.word(ahead.at)
  (low, high) = ends(first, second)
  if @is_plain(first, period) {
    // The first number is only a label in "Level 5 - $90k" and "Grade 3 up to 90k".
    is_label = second.has_dollar_sign or (high > low * 3 and not @is_plain(second, second_period))
    if is_label or low > high { return none }
  } else if next is :hours_per(_) | :days_per(_) {
    return none
  } else if next is :fte and low > high and @is_plain(second, second_period) {
    // It's a share of full time, as in "$90k - 1.0 FTE".
    return none
  }

  // As in "$90k - 120 FTE staff", but not "$80k-90 FTE negotiated".
  counts_staff =
    next is :fte and ahead.word(ahead.at + 1) is :unknown and not @touches_previous(@at)
  is_counting =
    (next is :unknown or counts_staff) and second_period is none and not second.has_dollar_sign
  if is_counting and second.scale < first.scale { return none }
  if period is not none and second_period != period {
    is_something_else = is_counting or next is :kind(_) or second.scale != first.scale
    if second_period is not none or is_something_else { return none }
  }

  if low > high {
    is_something_else = next is :unknown | :kind(_) or second.value < 1
    if is_something_else { return none }
    fail Refusal.reversed_range
  }

  @at = ahead.at
  period = period else second_period
  second
}

// Nothing about such a number suggests that it's money. A period only does in a phrase that has no
// dollar signs at all.
fn Cursor.is_plain(self, number: Number, period: Period?) -> Bool {
  not number.has_dollar_sign
    and number.scale == 1
    and number.value < 10_000
    and (period is none or @has_dollar_sign)
}

// Returns both ends in a Sum's units. One end's "k" serves for both in "$80-90k" and "$80k-90", but
// not in "$900-1.2k".
fn ends(first: Number, second: Number) -> (i128, i128) {
  claim any scale in [1, 1_000, 1_000_000, 1_000_000_000] { result.0 == first.value.units * scale }

  (low, high) = (i128(first.value.units) * first.scale, i128(second.value.units) * second.scale)
  if first.scale == 1 and first.value < 1_000 {
    scale = if second.value >= 10_000 { 1_000 } else { second.scale }
    if low * scale <= high or second.value >= 10 { return (low * scale, high) }
  }

  if second.scale == 1 and second.value < 1_000 { return (low, high * first.scale) }
  (low, high)
}

fn sum(units: i128) -> Sum {
  Sum.of(QuotedDollars.units(Int.of(units) else fail Refusal.too_large)) else fail Refusal.too_large
}

// Says whether the number just read is money. Without a dollar sign it may be a count, a year or a
// phone number.
fn Cursor.is_money(self, number: Number, period: Period?) -> Bool {
  if @is_plain(number, period) { return false }
  if number.has_dollar_sign or period is not none { return true }
  if @word(@at) is :unknown { return false }
  number.scale > 1 or not @has_dollar_sign
}

// As in "a $200k budget" or "$50m projects".
fn Cursor.is_business_sum(self, number: Number, period: Period?) -> Bool {
  next = @word(if @word(@at) is :plus_sign and @touches_previous(@at) { @at + 1 } else { @at })
  next is :business or (number.scale >= 1_000_000 and period is none and next is :unknown)
}

// Reads the words after a number that make it a floor. The sign does in "$80k+", but not in
// "$80k+ super".
fn Cursor.read_or_more(edit self) -> Bool {
  next = @word(@at + 1)
  is_floor = match @word(@at) {
    :or_more => true
    :from => next is not (:unknown | :link | :place | :number(_))
    :plus_sign => next is :stop or (@touches_previous(@at) and not @leads_to_part(@at + 1))
    else => false
  }

  if is_floor { @at += 1 }
  is_floor
}

fn Cursor.leads_to_part(self, from: Size) -> Bool {
  var at = from
  while @word(at) is :unknown | :link | :filler | :periodic(_) | :up_to { at += 1 }
  @word(at) is :kind(_) | :percent(_) | :number(_)
}
