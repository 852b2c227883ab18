// The steps that both walks through an advertisement share: `find_phrases` in advertisement.stet,
// and the search for figures in jobs/figures.stet, which lists what it does differently.

import ./drafts { Note, SideNote }
import ./phrase { Figure }
import ./pricing/terms { Terms }
import ./reading/blankets
import ./reading/tokens { Token, text_of }
import ./topics

// A sentence that goes with one figure. Only the search for figures looks for `super_side`.
pub data Remark { note: Note, words: Text, super_side: SideNote? = none }

// What the sentences so far have said. The figures are the caller's, and go by position here.
pub type Walk {
  // The figure that the next sentence would go with, and its sums if they can be read.
  pub readonly latest: Size? = none,
  pub readonly sums: Figure? = none,
  // The sentences and clauses that speak for every figure, by their words.
  pub readonly blankets: Map<Text, SideNote> = Map(),
  remarks: Map<Size, List<Remark>> = Map(),
  // The remarks that come before any figure.
  early: List<Remark> = [],
}

pub fn Walk.new() -> Walk { Walk {} }

pub fn sentences_of(all: [Token]) -> List<[Token]> {
  all.split_where(token => token.word is :stop).filter(sentence => not sentence.is_empty())
}

// Keeps the words if they speak for every figure, and says whether they do.
pub fn Walk.keep_blanket(edit self, text: Str, words: [Token], terms: Terms) -> Bool {
  blanket = blanket_of(text, words, @sums, terms) else return false
  @blankets[text_of(text, words)] = blanket
  true
}

// Does that for each clause of a figure's sentence, once the walk has moved to that figure.
pub fn Walk.keep_blanket_clauses(edit self, text: Str, sentence: [Token], terms: Terms) {
  if not may_hold_blanket(text, sentence) { return }
  for clause in clauses(text, sentence) { _ = @keep_blanket(text, clause, terms) }
}

// Later sentences now go with the figure at `latest`. Any early ones go with the one at `first`.
pub fn Walk.move_to(edit self, latest: Size, sums: Figure?, first: Size) {
  if not @early.is_empty() { @remarks[first] = replace(edit @early, []) }
  (@latest, @sums) = (latest, sums)
}

// `figure` is none if there's none yet.
pub fn Walk.keep_remark(edit self, take remark: Remark, figure: Size?) {
  match figure {
    some(at) => @remarks.get_or_insert(at, []).push(remark)
    none => @early.push(remark)
  }
}

pub fn Walk.remarks_on(self, figure: Size) -> [Remark] { @remarks.get(figure) else [] }

// Before the first figure, any sum that's plainly a part's is small enough to be one.
const largest_figure: Figure = :exactly(1_000_000_000_000)

// It's false of nearly every sentence, which saves reading them again.
fn may_hold_blanket(text: Str, words: [Token]) -> Bool {
  words.any(token => token.word is :kind(_))
    and words.any(token => blankets.is_quantifier(text[token.start..token.end]))
}

fn blanket_of(text: Str, sentence: [Token], earlier: Figure?, terms: Terms) -> SideNote? {
  if not may_hold_blanket(text, sentence) { return none }

  (blanket, speaks_for_all) =
    try topics.read_sides(text, sentence, earlier else largest_figure, terms)
  if speaks_for_all { blanket } else { none }
}

// Parts a figure's sentence at its line breaks, brackets, colons and dashes, and before ", all".
fn clauses(text: Str, sentence: [Token]) -> List<[Token]> {
  var found = List<[Token]>(), start = 0
  for at, token in sentence {
    next = sentence.get(at + 1)
    is_before_all = next is some(word) and blankets.is_quantifier(text[word.start..word.end])
    is_separator = token.word is :open | :close | :dash
      or text[token.start..token.end] == ":"
      or (token.word is :comma and is_before_all)
    ends_line = next is none or text.slice(token.end, next?.start else 0)?.has('\n') == true
    if not is_separator and not ends_line { continue }

    found.push(sentence[start..at + Int(not is_separator)])
    start = at + 1
  }

  found
}
