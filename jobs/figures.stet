// Finds each figure in an advertisement, with the sentences that go with it.

import ../advertisement { blanket_of, clauses, role_of, text_of }
import ../drafts { Blanket, Draft }
import ../phrase { Figure }
import ../pricing/terms { Terms }
import ../reading/reader
import ../reading/tokens { Token }
import ./levels
import ./pieces { Piece }

pub data Found {
  // The figure's own words.
  words: Text,
  // Those words, and the sentences that go with them.
  draft: Draft,
}

pub fn find(text: Str, terms: Terms) -> List<Found> {
  var finder = Finder { terms }
  all = tokens.split(text)
  for sentence in all.split_where(token => token.word is :stop) { finder.read(text, sentence) }

  if not finder.for_all.is_empty() {
    for edit figure in finder.found { figure.draft.add_blankets(finder.for_all) }
  }

  finder.found
}

type Finder {
  terms: Terms,
  found: List<Found> = [],
  // The position of the figure that the next sentence would go with, and its sums.
  latest: Size? = none,
  sums: Figure? = none,
  // The sentences that come before the first figure.
  early: Draft = Draft {},
  for_all: Map<Text, Blanket> = Map(),
}

fn Finder.read(edit self, text: Str, sentence: [Token]) {
  if sentence.is_empty() { return }
  words = text_of(text, sentence)
  if blanket_of(text, sentence, @sums, @terms) is some(blanket) {
    @for_all[words] = blanket
    return
  }

  match role_of(text, sentence, @sums, @terms) {
    :figure(sums) => @add_figures(text, sentence, sums)
    :note(note) => match @latest {
      some(at) => @found[at].draft.add(note, words)
      none => @early.add(note, words)
    }
    :other => if sums_after_level(text, sentence) is some(sums) {
      @add_figures(text, sentence, sums)
    }
  }
}

fn sums_after_level(text: Str, sentence: [Token]) -> Figure? {
  if not sentence.any(token => token.word.has_dollar_sign()) { return none }
  items = reader.group(text, sentence) catch _ { return none }
  for at, item in items {
    if item.meaning is :money(money) and levels.has_label(text, items, at) { return money.figure }
  }

  none
}

fn Finder.add_figures(edit self, text: Str, sentence: [Token], sums: Figure?) {
  for piece in pieces.split(text, sentence) else [Piece { words: text_of(text, sentence), sums }] {
    var draft = replace(edit @early, Draft {})
    draft.text.insert(0, piece.words)
    (@latest, @sums) = (@found.size, piece.sums)
    @found.push(Found { words: piece.words, draft })
  }

  for clause in clauses(text, sentence) {
    blanket = blanket_of(text, clause, @sums, @terms) else continue
    @for_all[text_of(text, clause)] = blanket
  }
}
