// Finds each figure in an advertisement, with the sentences that go with it.

import ../advertisement { blanket_of, clauses, role_of, text_of }
import ../drafts { Blanket, Draft }
import ../phrase { Figure }
import ../pricing/terms { Terms }
import ../reading/reader
import ../reading/tokens { Token }
import ./levels
import ./not_pay
import ./pieces { Piece }
import ./roles { Role }

pub data Found {
  // The figure's own words.
  words: Text,
  // Those words, and the sentences that go with them.
  draft: Draft = Draft {},
  // It's set if the words alone settle it. No other sentence goes with such a figure.
  role: Role? = none,
}

pub fn find(text: Str, terms: Terms) -> List<Found> {
  var finder = Finder { terms }
  all = tokens.split(text)
  for sentence in all.split_where(token => token.word is :stop) { finder.read(text, sentence) }

  if not finder.for_all.is_empty() {
    for edit figure in finder.found {
      if figure.role is none { figure.draft.add_blankets(finder.for_all) }
    }
  }

  finder.found
}

type Finder {
  terms: Terms,
  found: List<Found> = [],
  // The position of the figure that the next sentence would go with, and its sums.
  latest: Size? = none,
  sums: Figure? = none,
  // The sentences that come before the first figure.
  early: Draft = Draft {},
  for_all: Map<Text, Blanket> = Map(),
  // The sums in this sentence that aren't pay and aren't listed yet, with where they start.
  unlisted: Deque<(Size, Text)> = Deque(),
}

// A sum that isn't pay is blanked out, and the rest of its sentence is read without it.
fn Finder.read(edit self, text: Str, sentence: [Token]) {
  spans = not_pay.find(text, sentence)
  if spans.is_empty() { return @read_rest(text, sentence) }
  if @role_of(text, sentence) is :other { return }

  var rest = "", done = sentence[0].start
  for span in spans {
    rest.add(text[done..span.lead])
    @unlisted.push_back((rest.size, text[span.start..span.end]))
    rest.add(" ")
    done = span.end
  }

  rest.add(text[done..sentence[sentence.size - 1].end])
  @read_rest(rest, tokens.split(rest).filter(token => token.word is not :stop))
  @list_not_pay(before: rest.size)
}

fn Finder.list_not_pay(edit self, before: Size) {
  while @unlisted.first() is some(first) and first.0 < before {
    (_, words) = @unlisted.pop_front() else panic("it has a first")
    @found.push(Found { words, role: :not_pay })
  }
}

fn Finder.read_rest(edit self, text: Str, sentence: [Token]) {
  if sentence.is_empty() { return }
  words = text_of(text, sentence)
  if blanket_of(text, sentence, @sums, @terms) is some(blanket) {
    @for_all[words] = blanket
    return
  }

  match @role_of(text, sentence) {
    :figure(sums) => @add_figures(text, sentence, sums)
    :note(note) => match @latest {
      some(at) => @found[at].draft.add(note, words)
      none => @early.add(note, words)
    }
    :other => {}
  }
}

fn Finder.role_of(self, text: Str, sentence: [Token]) -> advertisement.Role {
  role = role_of(text, sentence, @sums, @terms)
  if role is :other and sums_after_level(text, sentence) is some(sums) {
    :figure(sums)
  } else {
    role
  }
}

fn sums_after_level(text: Str, sentence: [Token]) -> Figure? {
  if not sentence.any(token => token.word.has_dollar_sign()) { return none }
  items = reader.group(text, sentence) catch _ { return none }
  for at, item in items {
    if item.meaning is :money(money) and levels.has_label(text, items, at) { return money.figure }
  }

  none
}

fn Finder.add_figures(edit self, text: Str, sentence: [Token], sums: Figure?) {
  start = (sentence.first_where(token => token.word.has_dollar_sign()) else sentence[0]).start
  whole = Piece { words: text_of(text, sentence), sums, start }
  for piece in pieces.split(text, sentence) else [whole] {
    @list_not_pay(before: piece.start)
    var draft = replace(edit @early, Draft {})
    draft.text.insert(0, piece.words)
    (@latest, @sums) = (@found.size, piece.sums)
    @found.push(Found { words: piece.words, draft })
  }

  for clause in clauses(text, sentence) {
    blanket = blanket_of(text, clause, @sums, @terms) else continue
    @for_all[text_of(text, clause)] = blanket
  }
}
