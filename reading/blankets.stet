// Recognises a sentence that speaks for every figure, as "All salaries include super" does.

import ./items { Item, meaning_at }
import ./spellings { spelling }
import ./subjects

pub fn is_quantifier(word: Str) -> Bool {
  ["all", "both", "these"].any(each => word.equals_no_case_ascii(each))
}

// The salaries have to be the subject of a side, or else follow it, as in "included in all rates".
pub fn speaks_for_all(text: Str, items: [Item]) -> Bool {
  last_side = items.find_last_where(item => item.meaning.gives_side()) else return false
  for at in 0..items.size {
    follows_side = spelling(text, items, at - 1) is "in" | "on" | "of" | "to" | "for"
      or meaning_at(items, at - 1) is :word(:marker(:added))
    if (at < last_side or follows_side) and names_all(text, items, at) { return true }
  }

  false
}

// Says whether "both rates", "all of our advertised salaries" or the like begins at `at`. "All
// casual rates" may leave some figures out, and "both salary and super" isn't about figures.
pub fn names_all(text: Str, items: [Item], at: Size) -> Bool {
  quantifier = spelling(text, items, at)
  if not is_quantifier(quantifier) { return false }

  // More than a few words would be another clause.
  for next in at + 1..min(at + 7, items.size) {
    if subjects.is_name_for_pay(text, items, next) {
      if quantifier == "all" or spelling(text, items, next).ends_with("s") { return true }
    } else if not may_describe_salaries(text, items, next) {
      return false
    }
  }

  false
}

fn may_describe_salaries(text: Str, items: [Item], at: Size) -> Bool {
  word = spelling(text, items, at)
  items[at].meaning is :word(:periodic(_) | :filler)
    or word is "of" | "the" | "our" | "these" | "above" | "below"
    or word is "advertised" | "listed" | "quoted" | "stated"
}
