// Finds the figure's period, which may stand a few words away from it.

import ../phrase { Kind, Period }
import ../refusal { Refusal }
import ./items { Item, Money, is_incidental, meaning_at }
import ./periods
import ./spellings { starts_line }

// The first three are as they are in a Phrase.
pub data Periods {
  own: Period? = none,
  shared: Period? = none,
  has_only_payday: Bool = false,
  // The shared period isn't any part's own.
  is_loose: Bool = false,
  // The super or loading whose sum comes just before a loose period, and has no period itself.
  taker: Kind? = none,
}

// A period stands `beside` the figure or its name, or `apart` from both, or else is a `payday`, as
// in "weekly pay".
type Place = beside | apart | payday

// The period is none if it can't be converted.
type Found { period: Period?, place: Place, at: Size }

// Such a period holds for a figure of any size.
fn Found.is_firm(self) -> Bool { @place is :beside or @period is some(:year) }

// `at` is the figure's position.
pub fn find(text: Str, unsplit: [Item], at: Size) -> Periods {
  items = split_payday(text, unsplit)
  :money(money) = items[at].meaning else panic("it's the figure")
  if money.has_other_period { fail Refusal.other_period }
  if money.period is not none { return Periods { own: money.period } }

  has_payday = items.size > unsplit.size
  (following, of_part) = after(text, items, at, skip: Int(has_payday))
  var all = [following, before(text, items[..=at])].filter_map(found => found)

  // Beside an hourly or daily rate, "weekly pay" can only say when the money arrives.
  if has_payday
      and not all.any(each => each.period is some(:hour | :day))
      and items[at + 1].meaning is :word(:periodic(period)) {
    all.insert(0, Found { period, place: :payday, at: at + 1 })
  }

  first = all.first() else return Periods { shared: of_part }
  period = first.period else fail Refusal.other_period
  own = all.first_where(each => each.is_firm())?.period
  if own == period { return Periods { own } }

  has_only_payday = all.all(each => each.place is :payday)
  Periods {
    own,
    shared: period,
    has_only_payday,
    is_loose: true,
    taker: sum_before(items, first.at),
  }
}

// Returns the items with "weekly" parted from the figure in "$90,000 weekly pay".
pub fn split_payday(text: Str, items: [Item]) -> List<Item> {
  var split = items.list()
  at = items.find_where(item => item.meaning is :money(_)) else return split
  :money(money) = items[at].meaning else panic("it's the figure")
  period = money.period else return split

  words = text[items[at].start..items[at].end].lower_ascii()
  word = ["weekly", "fortnightly"].first_where(each => words.ends_with(each)) else return split
  if meaning_at(items, at + 1) is not :word(:pay(:pay)) { return split }

  (start, end) = (items[at].end - word.size, items[at].end)
  split[at] = Item { ..items[at], meaning: :money(Money { ..money, period: none }), end: start }
  split.insert(at + 1, Item { meaning: :word(:periodic(period)), start, end })
  split
}

fn is_payday(items: [Item], at: Size) -> Bool {
  meaning_at(items, at) is :word(:periodic(:week | :fortnight))
    and meaning_at(items, at + 1) is :word(:pay(:pay))
}

fn sum_before(items: [Item], at: Size) -> Kind? {
  previous = try items[..at].last_where(
    item => item.meaning is not :word(:comma | :dash | :open | :link | :filler)
  )

  :part(kind, :sum(_, none)) = previous.meaning else return none
  if kind.goes_with_pay() { kind } else { none }
}

// Finds the period in "$90k + super per annum", but not in "$90k + 2 RDOs per month" or "$35,
// weekly pay". One that belongs to a sum of super or loading is returned second.
fn after(text: Str, items: [Item], figure: Size, skip: Size) -> (Found?, Period?) {
  rest = items[figure..]
  var place = Place.beside
  for at in 1 + skip..rest.size {
    if periods.is_other_unit(text, rest, at) and is_about_figure(text, rest, at) {
      return (Found { period: none, place, at: figure + at }, none)
    }

    match rest[at].meaning {
      :word(:per(period)) => return (Found { period, place, at: figure + at }, none)
      :word(:periodic(period)) if at == rest.size - 1 or ends_figure(rest, at) =>
        return (Found { period, place, at: figure + at }, none)
      :word(:base | :package | :on_target | :marker(_)) => {}
      :word(:comma | :dash | :plus_sign | :leading(_)) => place = :apart
      :part(kind, _) if kind.goes_with_pay() => {
        if rest[at].suffix is some(suffix) { return (none, suffix.period) }
        place = :apart
      }
      other => if not is_incidental(other) { break }
    }
  }

  (none, none)
}

// A period at `at` isn't in "+ 25% loading per shift", "+ a meal" or "$90k a term contract".
fn is_about_figure(text: Str, items: [Item], at: Size) -> Bool {
  if items[at].meaning is :word(:per_other) {
    part = if meaning_at(items, at - 1) is :word(:open) { at - 2 } else { at - 1 }
    return meaning_at(items, part) is not :part(_, :percent(_) | :percent_between(_, _) | :variable)
  }

  (at == 1 or (at == 2 and periods.in_brackets(text, items, 1) is not none))
    and not starts_line(text, items, at)
    and meaning_at(items, at + 2) is not :word(:unknown)
}

// The word at `at` does in "$850 gross weekly + super", but not in "$90k base monthly RDO".
fn ends_figure(items: [Item], at: Size) -> Bool {
  next = meaning_at(items, at + 1)
  items[1..at].all(item => item.meaning is :word(:filler | :base))
    and (next.gives_side() or next is :word(:comma | :stop))
}

// Finds the period in "hourly rate of $45" and "pay per week: $850", but not in "2 RDOs per month -
// $90k". The figure is the last item.
fn before(text: Str, items: [Item]) -> Found? {
  at = try items[..items.size - 1].find_last_where(item => {
    not is_incidental(item.meaning) and item.meaning is not :word(:base | :package | :on_target)
  })

  match items[at].meaning {
    :word(:periodic(period)) => Found { period, place: place_of_adjective(items, at), at }
    :word(:per(period)) if follows_name(items, at) => Found { period, place: :beside, at }
    _
      if at >= 1
        and follows_name(items, at - 1)
        and periods.is_other_unit(text, items, at - 1) => Found { period: none, place: :beside, at }
    else => none
  }
}

// A dash parts the word from the figure in "Reviewed monthly - $90k", but not in "Monthly - $25k".
fn place_of_adjective(items: [Item], at: Size) -> Place {
  if is_payday(items, at) { return :payday }

  next = items[at + 1..].first_where(item => item.meaning is not :word(:filler))
  is_label = meaning_at(items, at - 1) is :word(:stop | :comma | :dash | :open)
  is_parted = next?.meaning is some(:word(:dash)) and not is_label and not follows_name(items, at)
  if is_parted { :apart } else { :beside }
}

fn follows_name(items: [Item], at: Size) -> Bool {
  name = if meaning_at(items, at - 1) is :word(:open) { at - 2 } else { at - 1 }
  meaning_at(items, name) is :word(:pay(_) | :base | :package)
}
