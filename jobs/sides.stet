// Reads a sentence such as "Super is included", which may reach several of an advertisement's
// figures.

import ../drafts { SideNote }
import ../phrase { Figure, Part }
import ../pricing/terms { Terms }
import ../reading/extra_groups
import ../reading/items { Item, meaning_at }
import ../reading/packages
import ../reading/reader
import ../reading/sentences
import ../reading/spellings { is_one_of }
import ../reading/tokens { Token }
import ../topics

// `follows` is the position of the figure before it.
pub data Side { words: Text, note: SideNote, follows: Size? }

fn names_super(sentence: [Token]) -> Bool {
  sentence.any(token => token.word is :kind(:superannuation))
}

// "No super" is read as 0% on top, but is likely to be about just one figure.
fn is_sided_super(part: Part) -> Bool {
  part.kind is :superannuation and not part.is_treatment_inferred and part.worth != :percent(0)
}

// Returns none unless the sentence has no figure, and gives super's side.
pub fn read(text: Str, sentence: [Token], earlier: Figure?, terms: Terms) -> SideNote? {
  if not names_super(sentence) { return none }
  (note, _) = try topics.read_sides(text, sentence, earlier, terms)
  if note.parts.any(is_sided_super) { note } else { none }
}

// Returns the lines after a figure that start afresh, though they're joined to its sentence, as
// "Includes super" is.
pub fn last_lines(text: Str, sentence: [Token]) -> [Token]? {
  if not names_super(sentence) { return none }
  items = reader.group(text, sentence) catch _ { return none }
  rest = items[try items.find_last_where(item => item.meaning is :money(_))..]
  first = try rest.get((try sentences.around_figure(text, rest)).end)
  tokens.between(sentence, first.start, text.size)
}

// Returns the lines of a figure's sentence that hold only super's side, as "Plus 17% super" does.
pub fn own_lines(text: Str, sentence: [Token]) -> List<[Token]> {
  var found = List<[Token]>(), start = 0
  if not names_super(sentence) or not tokens.text_of(text, sentence).has('\n') { return found }

  items = reader.group(text, sentence) catch _ { return found }
  for end in 1..=items.size {
    ends_line =
      end == items.size or text.slice(items[end - 1].end, items[end].start)?.has('\n') == true
    if not ends_line { continue }

    if holds_only_side(text, items[start..end]) and is_about_pay(text, items[..end], start) {
      found.push(tokens.between(sentence, items[start].start, items[end - 1].end))
    }

    start = end
  }

  found
}

// These say nothing more about super.
const describing_words = "employer contribution contributions generous statutory compulsory"

fn holds_only_side(text: Str, line: [Item]) -> Bool {
  for at, item in line {
    is_allowed = match item.meaning {
      :part(:superannuation, worth) => worth is not (:sum(_, _) | :variable)
      :word(word) if word.gives_side() => true
      :word(:open | :close | :link | :filler | :dash | :comma) => true
      else => is_one_of(text, line, at, describing_words)
    }

    if not is_allowed { return false }
  }

  has_side(line)
}

fn has_side(line: [Item]) -> Bool {
  line.any(item => item.meaning is :part(:superannuation, _))
    and line.any(item => item.meaning.gives_side())
}

// The last line starts at `start`. It isn't about the pay if it ends a list from the line above, or
// says what the benefits, a larger package or the like there include.
fn is_about_pay(text: Str, items: [Item], start: Size) -> Bool {
  if meaning_at(items, start - 1) is :word(:conjunction | :plus_sign | :leading(_)) { return false }

  // It goes by the last figure's words, and more than this many would be about something else.
  from = max(start - 40, 0)
  figure = items[from..start].find_last_where(item => item.meaning is :money(_)) else 0
  earlier = items[from..from + figure].find_last_where(item => item.meaning is :money(_)) else -1
  words = items[from + earlier + 1..]

  sided = packages.read_as_larger(text, words)
    else extra_groups.resolve(text, sentences.apply_subjects(text, words))
  has_side(sided.filter(item => item.start >= items[start].start))
}

// Says whether a figure's words state a side for super, and their last line, from `start`,
// contradicts them.
pub fn ends_in_other_side(text: Str, sentence: [Token], start: Size) -> Bool {
  words = tokens.text_of(text, sentence[..start])
  is_contradictory(tokens.text_of(text, sentence))
    and drafts.states_side(words, :superannuation)
    and is_contradictory("{words}; {tokens.text_of(text, sentence[start..])}")
}

// Says whether the words can't be read because they put super on both sides, or give it two rates.
fn is_contradictory(words: Str) -> Bool {
  _ = reader.read(words) catch reason { return reason is :contradictory(:superannuation) }
  false
}

// Says whether a figure's words state one side for super, and a sentence contradicts them.
pub fn overrules(words: Str, all: Map<Text, SideNote>) -> Bool {
  if all.is_empty() or not drafts.states_side(words, :superannuation) { return false }
  all.any((sentence, _) => is_contradictory("{words}; {sentence}"))
}

// Returns the sentences that reach every used figure. A sum of super is just one figure's, so it's
// left out of them.
pub fn for_used(all: [Side], restated: Set<Size>) -> Map<Text, SideNote> {
  var sentences = Map<Text, SideNote>()
  for side in all {
    if side.follows is some(figure) and restated.has(figure) { continue }
    var words = copy side.words, note = copy side.note
    if edit note.parts.first_where(is_sided_super) is some(part) and part.worth is :sum(_, _) {
      words = words.replace(part.words, "super")
      (part.worth, part.words) = (:unstated, "super")
    }

    sentences[words] = note
  }

  sentences
}
