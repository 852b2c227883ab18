// Reads a side or a bound that's denied, as in "isn't included" and "not over", as its opposite.

import ./words { Word }

const denials: List<Text> = [
  "not", "but not", "never", "isn' t", "aren' t", "won' t", "don' t", "doesn' t", "hasn' t", "isnt",
  "arent", "wont", "dont", "doesnt", "hasnt", "cannot", "can' t", "cant",
]

// These may come between a denial and what it denies, in this order.
const auxiliaries: List<Text> = [" yet", " be", " been"]

// Returns what the words that begin at `start` in lower-case text come to, and where they end.
pub fn read(text: [u8], start: Size) -> (Word, Size)? {
  var at = try denials.filter_map(denial => words.end_of(denial, text, start)).first()
  for word in auxiliaries { at = words.end_of(word, text, at) else at }

  at = text.skip(at, words.gap)
  (word, end) = try words.find(text, at)

  // "Includes" begins a statement of its own, and "ex" may mean "former".
  if text[at..end] is "includes" | "ex" { return none }
  (try opposite(word), end)
}

// An "up to" is never turned into a floor.
table opposite(word: Word) -> Word? {
  :leading(:included) => :leading(:added)
  :marker(:included)  => :marker(:added)
  :marker(:added)     => :marker(:included)
  :from               => :under
  :under              => :from
  else                => none
}
