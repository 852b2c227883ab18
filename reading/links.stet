// Finds the words that link a package's name to its sum, as in "Package valued at $112k".

import ./items { Item, is_incidental, keeps_bounds, meaning_at }
import ./spellings { spelling }
import ./subjects

const linking_words =
  "value valued ranging ranges in within region vicinity for this on which will "
    + "would be set sits fixed successful right candidate applicant"

// Returns the items with a filler in place of each such word, so that the name is beside the sum.
pub fn resolve(text: Str, take items: List<Item>) -> List<Item> {
  claim keeps_bounds(old items, result)

  var resolved = items
  first = resolved.find_where(item => item.meaning is :money(_))
  for sum in 0..resolved.size {
    if resolved[sum].meaning is not :money(_) { continue }
    name = find_package(text, resolved[..sum], follows_figure: first != sum) else continue
    for at in name..sum {
      if resolved[at].meaning is :word(:unknown | :for_hours | :comma) {
        resolved[at].meaning = :word(:filler)
      }
    }
  }

  resolved
}

// If the items end in a package's name and any words that link it, returns where the name starts.
pub fn find_package(text: Str, items: [Item], follows_figure: Bool = false) -> Size? {
  var end = items.size
  while end > 0 and is_link(text, items, end - 1, follows_figure) { end -= 1 }
  var start = end
  while subjects.is_in_name(text, items, start - 1) { start -= 1 }

  // A word for pay is part of the name in "total salary", but is another name in "package salary".
  name = items[start..end]
  is_package = name.last()?.meaning is some(:word(:package | :on_target))
    or name.any(item => text[item.start..item.end].lower_ascii().starts_with("total"))
  if is_package and not name.any(item => item.meaning is :word(:base)) { start } else { none }
}

fn is_link(text: Str, items: [Item], at: Size, follows_figure: Bool) -> Bool {
  match items[at].meaning {
    :word(:pay(_)) => false
    :word(:per(_) | :periodic(_)) => true
    // After another figure, "=" parts the two.
    :word(:comma) => spelling(text, items, at) == "=" and not follows_figure
    :word(:unknown | :for_hours) => match spelling(text, items, at) {
      // Not so in a job's title, such as "Home Care Package role".
      "role" | "position" | "job" => spelling(text, items, at - 1) is "this" | "the"
      // The sum is a fact of its own in "Great package on offer - $90k".
      "offer" | "offered" => meaning_at(items, at + 1) is not :word(:dash)
      word => linking_words.words().has(word)
    }
    other => is_incidental(other)
  }
}
