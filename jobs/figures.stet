// Finds each figure in an advertisement, with the sentences that go with it.
//
// It shares the steps in walk.stet with `find_phrases`, and differs from that in five ways:
// - A sum that isn't pay is left out of its sentence first.
// - A sum after "Level 1:" or the like is a figure.
// - A sentence may hold several figures, so one of them is chosen for later sentences to go with.
// - A sentence or a line that gives super's side is also kept apart, to reach the other figures.
// - A figure has a label, which may be on the line above it.

import ../drafts { Draft, SideNote }
import ../phrase { Figure }
import ../pricing/terms { Terms }
import ../reading/reader
import ../reading/tokens { Token, text_of }
import ../refusal { Refusal }
import ../topics { Topic }
import ../walk { Remark, Walk, sentences_of }
import ./groups
import ./labels { Label }
import ./levels
import ./not_pay
import ./penalties
import ./pieces { Piece }
import ./rises { Start }
import ./roles { Role }
import ./sides { Side }

pub data Found {
  // The figure's own words.
  words: Text,
  // Those words, and the sentences that go with them.
  draft: Draft = Draft {},
  // It's set if the words alone settle it. No other sentence goes with such a figure.
  role: Role? = none,
  label: Label = Label {},
  place: Place = Place {},
  // "Including" or the like joins it to the figure before it.
  follows_including: Bool = false,
  // It states one side for super, and a sentence that goes with it gives the other.
  overrules_side: Bool = false,
  // It's set once the figure is known to be a rise.
  start: Start? = none,
}

// These only tell one sentence from another, and one bracket or "=" from another in a sentence.
pub data Place { sentence: Size = 0, bracket: Size? = none }

// `sides` has the sentences that give super's side, whichever figures they go with.
pub data Findings { figures: List<Found>, sides: List<Side> }

pub fn find(text: Str, terms: Terms) -> Findings {
  var finder = Finder { terms }
  all = tokens.split(text)
  sentences = sentences_of(all)
  for at, sentence in sentences {
    count = finder.found.size
    finder.read(text, sentence)

    // A label goes with a figure that starts the next sentence.
    if at > 0 and finder.found.size > count and sentence[0].word is :number(_) | :up_to | :from {
      above = penalties.read_last_clause(text, sentences[at - 1])
      edit label = finder.found[count].label
      if above is :yes or label.penalty is :no { label.penalty = above }
    }
  }

  for at in 0..finder.found.size {
    edit figure = finder.found[at]
    if figure.role is not none { continue }
    figure.add_remarks(finder.walk.remarks_on(at))
    figure.draft.add_side_notes(finder.walk.blankets)
  }

  Findings { figures: finder.found, sides: finder.sides }
}

// If the figure states the other side for super, it takes only what doesn't contradict that.
fn Found.add_remarks(edit self, remarks: [Remark]) {
  own_sides = Map.of_pairs(remarks.filter_map(each => (each.words, try each.super_side)))
  @overrules_side = sides.overrules(@words, own_sides)

  @draft = Draft { text: @words }
  for each in remarks {
    if each.super_side is none or not @overrules_side { @draft.add(each.note, each.words) }
  }

  if @overrules_side { @draft.add_side_notes(own_sides) }
}

type Finder {
  terms: Terms,
  walk: Walk = Walk(),
  found: List<Found> = [],
  // A sentence that says what's included goes with this package, from the last figure's sentence.
  package: Size? = none,
  sides: List<Side> = [],
  // The sums in this sentence that aren't pay and aren't listed yet, with where they start.
  unlisted: Deque<(Size, Text)> = Deque(),
}

// A sum that isn't pay is blanked out, and the rest of its sentence is read without it.
fn Finder.read(edit self, text: Str, sentence: [Token]) {
  spans = not_pay.find(text, sentence, @walk.sums)
  if spans.is_empty() { return @read_rest(text, sentence) }
  if not spans.any(span => span.hides_pay) and @topic_of(text, sentence) is :other { return }

  var rest = "", done = sentence[0].start
  for span in spans {
    rest.add(text[done..span.lead])
    @unlisted.push_back((rest.size, text[span.start..span.end]))
    rest.add(" ")
    done = span.end
  }

  rest.add(text[done..sentence[sentence.size - 1].end])
  @read_rest(rest, tokens.split(rest).filter(token => token.word is not :stop))
  @list_not_pay(before: rest.size)
}

fn Finder.list_not_pay(edit self, before: Size) {
  while @unlisted.first() is some(first) and first.0 < before {
    (_, words) = @unlisted.pop_front() else panic("it has a first")
    @found.push(Found { words, role: :not_pay })
  }
}

fn Finder.read_rest(edit self, text: Str, sentence: [Token]) {
  if sentence.is_empty() or @walk.keep_blanket(text, sentence, @terms) { return }

  match @topic_of(text, sentence) {
    :figure(sums) => @read_figures(text, sentence, sums)
    :note(note) => {
      super_side = @note_side(text, sentence)
      remark = Remark { note, words: text_of(text, sentence), super_side }
      @walk.keep_remark(remark, @reached_by(sentence))
    }
    :other => {}
  }
}

fn Finder.note_side(edit self, text: Str, sentence: [Token]) -> SideNote? {
  note = try sides.read(text, sentence, @walk.sums, @terms)
  @sides.push(Side { words: text_of(text, sentence), note, follows: @reached_by(sentence) })
  note
}

fn Finder.reached_by(self, sentence: [Token]) -> Size? {
  includes = sentence.any(token => token.word.says_included())
  if includes { @package else @walk.latest } else { @walk.latest }
}

fn Finder.topic_of(self, text: Str, sentence: [Token]) -> Topic {
  topic = topics.find(text, sentence, @walk.sums, @terms)
  if topic is :other and sums_after_level(text, sentence) is some(sums) {
    :figure(sums)
  } else {
    topic
  }
}

fn sums_after_level(text: Str, sentence: [Token]) -> Figure? {
  if not sentence.any(token => token.word.has_dollar_sign()) { return none }
  items = reader.group(text, sentence) catch _ { return none }
  for at, item in items {
    if item.meaning is :money(money) and levels.has_label(text, items, at) { return money.figure }
  }

  none
}

// A line that holds only super's side reaches other figures too. It stays among a lone figure's
// words, unless it contradicts them. Otherwise a last line is read as a sentence of its own.
fn Finder.read_figures(edit self, text: Str, sentence: [Token], sums: Figure?) {
  var lines = sides.own_lines(text, sentence)
  end = sentence.size - (lines.last()?.size else 0)
  is_apart = lines.last() is some(last)
    and last[0] == sentence[end]
    and (pieces.split(text, sentence, @terms) is not none
      or sides.ends_in_other_side(text, sentence, end))

  @add_figures(text, if is_apart { sentence[..end] } else { sentence }, sums)
  if is_apart and lines.pop() is some(last) { @read_rest(text, last) }
  for line in lines { _ = @note_side(text, line) }
}

fn Finder.add_figures(edit self, text: Str, sentence: [Token], sums: Figure?) {
  start = (sentence.first_where(token => token.word.has_dollar_sign()) else sentence[0]).start
  whole = Piece { words: text_of(text, sentence), sums, start }
  var all = List<(Size, Figure?)>()
  number = @found.size
  for piece in pieces.split(text, sentence, @terms) else [whole] {
    @list_not_pay(before: piece.start)
    if piece.is_stray {
      @found.push(Found { words: piece.words, role: :unreadable(why_stray(piece.words, @terms)) })
      continue
    }

    var label = labels.read(piece.words)
    if all.last() is some((at, _)) { label.carry_on_from(@found[at].label, piece.words) }

    all.push((@found.size, piece.sums))
    @found.push(Found {
      words: piece.words,
      label,
      place: Place { sentence: number, bracket: piece.bracket },
      follows_including: piece.follows_including,
    })
  }

  first = all.first_where(((at, _)) => not @found[at].label.is_package()) else all[0]
  (main, main_sums) = main_figure(@found, all)
  @walk.move_to(main, main_sums, first: first.0)
  @package = all.last_where(((at, _)) => @found[at].label.is_package())?.0

  if sides.last_lines(text, sentence) is some(lines) { _ = @note_side(text, lines) }
  @walk.keep_blanket_clauses(text, sentence, @terms)
}

// Returns the one of a sentence's figures that later sentences go with. That's the last, but not a
// bracket that would only restate it, as in "$100k ($50ph)".
fn main_figure(found: [Found], all: [(Size, Figure?)]) -> (Size, Figure?) {
  var main = all[0]
  for each in all[1..] {
    (earlier, later) = (found[main.0], found[each.0])
    is_aside = later.place.bracket is not none and later.place.bracket != earlier.place.bracket
    if not is_aside or (earlier.label.is_package() and not later.label.is_package()) { main = each }
  }

  main
}

fn why_stray(words: Str, terms: Terms) -> Refusal {
  _ = groups.price(Draft { text: words }, terms) catch reason { return reason }
  :stray_sum
}
