// Reads a floor on super's percentage that doesn't come straight before the number, as in "15% or
// more super" and "minimum super of 15%".

import ./items { Item, keeps_bounds, meaning_at }
import ./spellings { spelling, starts_line }

// Returns the items with a floor in place of each such percentage, and without its word.
pub fn resolve(text: Str, take items: List<Item>) -> List<Item> {
  claim keeps_bounds(old items, result)

  var resolved = items, words = Set<Size>()
  for at in 0..resolved.size {
    :percent(:percent(rate)) = resolved[at].meaning else continue
    word = find_word(text, resolved, at) else continue
    resolved[at].meaning = :percent(:percent_between(rate, 100))
    words.add(resolved[word].start)
  }

  if not words.is_empty() {
    resolved.retain(item => {
      item.meaning is not :word(:or_more | :from | :plus_sign) or not words.has(item.start)
    })
  }

  resolved
}

// Returns the position of the word that makes the percentage at `at` a floor for super.
fn find_word(text: Str, items: [Item], at: Size) -> Size? {
  name = items[..at].find_last_where(item => item.meaning is not :word(:link | :open)) else -1
  if meaning_at(items, name).names_super() and not meaning_at(items, at + 1).names_super() {
    if name >= 1 and says_floor(text, items, name - 1) { return name - 1 }
    return word_after(text, items, at)
  }

  if meaning_at(items, at + 1).names_super() { return word_after(text, items, at + 1) }
  if meaning_at(items, name) is :word(:kind(_)) or not meaning_at(items, at + 2).names_super() {
    return none
  }

  // The sign is the number's in "15%+ super", but not in "25% + super" or "25%+super".
  sign = items[at + 1]
  is_numbers_sign = sign.meaning is :word(:plus_sign)
    and items[at].end == sign.start
    and sign.end < items[at + 2].start
  if is_numbers_sign or says_floor(text, items, at + 1) { at + 1 } else { none }
}

fn says_floor(text: Str, items: [Item], at: Size) -> Bool {
  meaning_at(items, at) is :word(:or_more)
    or (meaning_at(items, at) is :word(:from) and spelling(text, items, at).starts_with("min"))
}

// The word has to end its clause, unlike in "12% super minimum age applies".
fn word_after(text: Str, items: [Item], last: Size) -> Size? {
  word = if meaning_at(items, last + 1) is :word(:open) { last + 2 } else { last + 1 }
  ends_clause =
    meaning_at(items, word + 1) is :word(:stop | :comma | :close | :plus_sign | :conjunction)
  if says_floor(text, items, word) and ends_clause and not starts_line(text, items, word) {
    word
  } else {
    none
  }
}
