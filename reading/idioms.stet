// Reads "of which", "built in", "which include", "extra" and "+", whose treatment depends on where
// they stand.

import ./blankets
import ./extra_groups
import ./items { Item, keeps_bounds, meaning_at }
import ./spellings { spelling }
import ./treatments

// Returns the items with a treatment, or a word that gives none, in place of each of those.
pub fn resolve(text: Str, items: [Item]) -> List<Item> {
  claim keeps_bounds(items, result)

  var resolved = items.list(), is_about_figure = true
  (sum_start, sum_end) = find_sum(text, items) else (0, 0)
  for at, item in items {
    match item.meaning {
      :money(_) => is_about_figure = true
      // In "$90k + $20k bonus, of which $5k is commission", the figure doesn't hold the commission.
      :part(_, _) => is_about_figure = false
      :word(:of_which) => {
        gives_contents = is_about_figure and is_before_part(items, at)
        resolved[at].meaning = :word(if gives_contents { :leading(:included) } else { :unknown })
      }
      :word(:built_in) => resolved[at].meaning =
        :word(if is_part_built_in(items, at) { :marker(:included) } else { :unknown })
      :word(:unknown) if extra_groups.has_which_include(text, items, at) =>
        resolved[at].meaning = :word(:leading(:included))
      :word(:leading(_)) if extra_groups.has_which_include(text, items, at - 1) =>
        resolved[at].meaning = :word(:filler)
      // "On top of" is about the part before it in "super is on top of all rates".
      :word(:unknown)
        if meaning_at(items, at - 1) is :word(:marker(:added))
          and blankets.names_all(text, items, at) => resolved[at].meaning = :word(:link)
      :word(:marker(:added)) if is_included_extra(text, items, at) =>
        resolved[at].meaning = :word(:filler)
      :word(:plus_sign) if sum_start <= at < sum_end =>
        resolved[at].meaning = :word(:leading(:included))
      else => {}
    }
  }

  resolved
}

// Returns where the left side starts and ends in "base + super = $112k".
fn find_sum(text: Str, items: [Item]) -> (Size, Size)? {
  figure = try items.find_where(item => item.meaning is :money(_))
  sign = try items[..figure].find_last_where(
    item => item.meaning is not :word(:link | :filler | :package | :on_target)
  )

  if spelling(text, items, sign) != "=" { return none }
  ((items[..sign].find_last_where(item => item.meaning is :word(:stop | :comma)) else -1) + 1, sign)
}

// As in "including an additional $5k car allowance".
fn is_included_extra(text: Str, items: [Item], at: Size) -> Bool {
  previous = if meaning_at(items, at - 1) is :word(:link) { at - 2 } else { at - 1 }
  meaning_at(items, previous).says_included()
    and spelling(text, items, at) is "extra" | "additional"
    and not treatments.describes_other(text, items, at)
}

fn is_before_part(items: [Item], at: Size) -> Bool {
  next = items[at + 1..].first_where(item => not item.meaning.is_small())
  next?.meaning is some(:part(_, _))
}

// It's about a part in "loading already built in" and "built-in loading", but not in "built-in
// gym" or "car built in 2024".
fn is_part_built_in(items: [Item], at: Size) -> Bool {
  previous = items[..at].last_items(4)
    .last_where(item => item.meaning is not :word(:link | :filler | :open | :dash | :unknown))
  match meaning_at(items, at + 1) {
    :part(kind, _) => kind.goes_with_pay() and previous?.meaning is not some(:word(:but_not))
    :count(_) => false
    else => previous?.meaning is some(:part(_, _))
  }
}
