// Finds what the figure is called.

import ./items { Item, is_incidental, meaning_at }

pub type Name = plain | package | on_target

// Only the words beside the figure count, and "base" wins, as in "Package: $90k base".
pub fn beside(items: [Item], at: Size) -> Name {
  before = items[..at].find_last_where(may_be_name) else -1
  after = at + 1 + (items[at + 1..].find_where(may_be_name) else items.size)
  words = [meaning_at(items, before), meaning_at(items, after)]

  // In "package $120k - base + super", that word begins a list of the figure's contents.
  is_itemised = meaning_at(items, after - 1) is :word(:dash | :open)
    and meaning_at(items, after + 1) is :word(:plus_sign)
  if words[0] is :word(:base) or (words[1] is :word(:base) and not is_itemised) { return :plain }
  if words.has(:word(:on_target)) { return :on_target }

  // As in "$90k all inclusive", which doesn't go on to say of what.
  is_inclusive = words[1] is :word(:marker(:included))
    and meaning_at(items, after + 1) is :word(:stop | :comma | :close | :plus_sign | :per(_))
  if is_inclusive or words.has(:word(:package)) { :package } else { :plain }
}

fn may_be_name(item: Item) -> Bool {
  not is_incidental(item.meaning) and item.meaning is not :word(:per(_) | :periodic(_))
}
