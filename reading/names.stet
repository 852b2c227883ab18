// Finds what the figure is called.

import ./items { Item, is_incidental, meaning_at }
import ./sentences { Sentence }
import ./spellings { starts_line }

pub type Name = plain | base | package | on_target

// Only the words beside the figure count, and "base" wins, as in "Package: $90k base".
pub fn beside(items: [Item], at: Size) -> Name {
  before = items[..at].find_last_where(may_be_name) else -1
  after = at + 1 + (items[at + 1..].find_where(may_be_name) else items.size)
  words = [meaning_at(items, before), meaning_at(items, after)]

  // In "package $120k - base + super", that word begins a list of the figure's contents.
  is_itemised = meaning_at(items, after - 1) is :word(:dash | :open)
    and meaning_at(items, after + 1) is :word(:plus_sign)
  if words[0] is :word(:base) or (words[1] is :word(:base) and not is_itemised) { return :base }
  if words.has(:word(:on_target)) { return :on_target }

  // As in "$90k all inclusive", which doesn't go on to say of what.
  is_inclusive = words[1] is :word(:marker(:included))
    and meaning_at(items, after + 1) is :word(:stop | :comma | :close | :plus_sign | :per(_))

  // As in "$112k FTE package".
  past_fte = after + 1 + Int(meaning_at(items, after + 1) is :word(:close))
  is_full_time_package = words[1] is :word(:fte) and meaning_at(items, past_fte) is :word(:package)
  if is_inclusive or is_full_time_package or words.has(:word(:package)) { :package } else { :plain }
}

fn may_be_name(item: Item) -> Bool {
  not is_incidental(item.meaning) and item.meaning is not :word(:per(_) | :periodic(_))
}

// Also counts a name that's further from the figure, as in "The base salary for this role is $80k".
// A "base package" is a package here, since it's then the package that has that figure.
pub fn in_sentence(text: Str, items: [Item], own: Sentence) -> Name {
  end = end_of_figure(items, own)
  if meaning_at(items, end) is :word(:package | :on_target) and not starts_line(text, items, end) {
    return :package
  }

  name = beside(items, own.figure)
  if name is :plain { further_back(items[own.start..own.figure]) } else { name }
}

// Goes by the last name for pay in the words before the figure. One that has a part after it is
// only an entry in a list, as "base salary" is in "Package including base salary and car: $110k".
fn further_back(items: [Item]) -> Name {
  from = items.find_last_where(item => item.meaning is :part(_, _)) else 0
  nearest = items[from..].find_last_where(item => item.meaning is :word(:pay(_) | :base))
  last_package = items.find_last_where(item => item.meaning is :word(:package | :on_target))
  if nearest is some(offset) and from + offset > (last_package else -1) {
    before = items[..from + offset].last_where(item => item.meaning is not :word(:periodic(_)))
    match before?.meaning {
      some(:word(:base)) => return :base
      some(:word(:package)) => {}
      else => return :plain
    }
  }

  // The figure is only one of the contents in "The package includes a car and $80k".
  is_listed = items.last_where(may_be_name) is some(last)
    and (last.meaning is :word(:conjunction) or last.meaning.gives_side())
  if last_package is not none and not is_listed { :package } else { :plain }
}

// Returns the position after the figure and its name, as in "$80k annual base salary".
pub fn end_of_figure(items: [Item], own: Sentence) -> Size {
  var end = own.figure + 1
  while end < own.end
      and items[end].meaning is :word(:base | :pay(_) | :per(_) | :periodic(_) | :filler) {
    end += 1
  }

  end
}
