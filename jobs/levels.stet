// Recognises a label such as "Level 1:" before a sum.

import ../reading/characters { digits }
import ../reading/items { Item }
import ../reading/spellings { spelling }

const names = "level lvl grade band step tier class classification category stage year increment "
  + "point rank option aps el hew heo vps ao rn"

// Other words may come between the label and a colon, as in "Grade 2 nurse: $80,000".
pub fn has_label(text: Str, items: [Item], sum: Size) -> Bool {
  // More than a few words would be another clause.
  for at in max(sum - 7, 0)..sum {
    end = end_of_label(text, items[..sum], at) else continue
    rest = items[end..sum]
    colon = rest.find_last_where(item => text[item.start..item.end] == ":") else 0
    if rest[colon..].all(item => item.meaning.is_small())
        and not rest.any(item => item.meaning is :money(_)) {
      return true
    }
  }

  false
}

// Returns the position after "Level 1", "Band A", "Grade III" or "APS6", if one begins at `at`.
fn end_of_label(text: Str, items: [Item], at: Size) -> Size? {
  word = spelling(text, items, at)
  name = word.trim_end_chars(digits)
  if not names.words().has(name) { return none }
  if name != word { return at + 1 }

  code = try items.get(at + 1)
  letters = text[code.start..code.end]
  is_code = code.meaning is :count(_) | :counts
    or (letters.size <= 3 and letters[0] is 'A'..='Z' | '0'..='9')
  if is_code { at + 2 } else { none }
}
