// Finds the figure's period, which may stand a few words away from it.

import ../phrase { Period }
import ../refusal { Refusal }
import ./items { Item, Money, is_incidental, meaning_at }
import ./periods
import ./sentences

// Returns the figure's own period, or else one that follows a sum of super or loading, which is
// returned second. `at` is the figure's position.
pub fn find(text: Str, items: [Item], at: Size, money: Money) -> (Period?, Period?) {
  if money.has_other_period { fail Refusal.other_period }
  if money.period is not none { return (money.period, none) }

  (following, shared) = after(text, items[at..])
  period = following else before(text, items[..at])
  (period, if period is none { shared } else { none })
}

// Finds the period in "$90k + super per annum", but not in "$90k + 2 RDOs per month" or "$35,
// weekly pay". The figure is the first item.
fn after(text: Str, items: [Item]) -> (Period?, Period?) {
  for at in 1..items.size {
    if periods.is_other_unit(text, items, at) and is_about_figure(text, items, at) {
      fail Refusal.other_period
    }

    match items[at].meaning {
      :word(:per(period)) => return (period, none)
      :word(:periodic(period)) if at == items.size - 1 or ends_figure(items, at) =>
        return (period, none)
      :word(:base | :package | :on_target | :comma | :plus_sign | :leading(_) | :marker(_)) => {}
      :part(kind, _) if kind.goes_with_pay() => if items[at].suffix is some(suffix) {
        return (none, suffix.period)
      }
      other => if not is_incidental(other) { break }
    }
  }

  (none, none)
}

// A period at `at` isn't in "+ 25% loading per shift", "+ a meal" or "$90k a term contract".
fn is_about_figure(text: Str, items: [Item], at: Size) -> Bool {
  if items[at].meaning is :word(:per_other) {
    return meaning_at(items, at - 1) is not :part(_, :percent(_) | :variable)
  }

  at == 1
    and not sentences.starts_line(text, items, at)
    and meaning_at(items, at + 2) is not :word(:unknown)
}

// The word at `at` does in "$850 gross weekly + super", but not in "$90k base monthly RDO".
fn ends_figure(items: [Item], at: Size) -> Bool {
  items[1..at].all(item => item.meaning is :word(:filler | :base))
    and meaning_at(items, at + 1) is :word(:plus_sign | :leading(_) | :marker(_) | :comma | :stop)
}

// Finds the period in "hourly rate of $45" and "pay per week: $850", but not in "2 RDOs per month -
// $90k".
fn before(text: Str, items: [Item]) -> Period? {
  at = try items.find_last_where(item => {
    not is_incidental(item.meaning) and item.meaning is not :word(:base | :package | :on_target)
  })

  match items[at].meaning {
    :word(:periodic(period)) => period
    :word(:per(period)) if follows_name(items, at) => period
    _ if at >= 1 and follows_name(items, at - 1) and periods.is_other_unit(text, items, at - 1) =>
      fail Refusal.other_period
    else => none
  }
}

fn follows_name(items: [Item], at: Size) -> Bool {
  name = if meaning_at(items, at - 1) is :word(:open) { at - 2 } else { at - 1 }
  meaning_at(items, name) is :word(:pay(_) | :base | :package)
}
