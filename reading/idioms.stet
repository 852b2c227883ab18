// Reads "of which" and "built in", which only give a treatment when they're about a part.

import ./items { Item, keeps_bounds, meaning_at }

// Returns the items with a treatment or an unknown word in place of each of those.
pub fn resolve(items: [Item]) -> List<Item> {
  claim keeps_bounds(items, result)

  var resolved = items.list(), is_about_figure = true
  for at, item in items {
    match item.meaning {
      :money(_) => is_about_figure = true
      // In "$90k + $20k bonus, of which $5k is commission", the figure doesn't hold the commission.
      :part(_, _) => is_about_figure = false
      :word(:of_which) => {
        gives_contents = is_about_figure and is_before_part(items, at)
        resolved[at].meaning = :word(if gives_contents { :leading(:included) } else { :unknown })
      }
      :word(:built_in) => resolved[at].meaning =
        :word(if is_part_built_in(items, at) { :marker(:included) } else { :unknown })
      else => {}
    }
  }

  resolved
}

fn is_before_part(items: [Item], at: Size) -> Bool {
  next = items[at + 1..].first_where(item => item.meaning is not :word(:link | :filler))
  next?.meaning is some(:part(_, _))
}

// It's about a part in "loading already built in" and "built-in loading", but not in "built-in
// gym" or "car built in 2024".
fn is_part_built_in(items: [Item], at: Size) -> Bool {
  previous = items[..at].last_items(4)
    .last_where(item => item.meaning is not :word(:link | :filler | :open | :dash | :unknown))
  match meaning_at(items, at + 1) {
    :part(kind, _) => kind.goes_with_pay() and previous?.meaning is not some(:word(:but_not))
    :count(_) => false
    else => previous?.meaning is some(:part(_, _))
  }
}
