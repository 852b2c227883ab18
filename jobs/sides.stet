// Reads a sentence such as "Super is included", which may reach several of an advertisement's
// figures.

import ../advertisement
import ../drafts { Blanket }
import ../phrase { Figure, Part }
import ../pricing/terms { Terms }
import ../reading/reader
import ../reading/sentences
import ../reading/tokens { Token }

// `follows` is the position of the figure before it.
pub data Side { words: Text, blanket: Blanket, follows: Size? }

fn names_super(sentence: [Token]) -> Bool {
  sentence.any(token => token.word is :kind(:superannuation))
}

// "No super" is read as 0% on top, but is likely to be about just one figure.
fn gives_side(part: Part) -> Bool {
  part.kind is :superannuation and not part.is_treatment_inferred and part.worth != :percent(0)
}

// Returns none unless the sentence has no figure, and gives super's side.
pub fn read(text: Str, sentence: [Token], earlier: Figure?, terms: Terms) -> Blanket? {
  if not names_super(sentence) { return none }
  (blanket, _) = try advertisement.read_sides(text, sentence, earlier, terms)
  if blanket.parts.any(gives_side) { blanket } else { none }
}

// Returns the lines after a figure that start afresh, though they're joined to its sentence, as
// "Includes super" is.
pub fn last_lines(text: Str, sentence: [Token]) -> [Token]? {
  if not names_super(sentence) { return none }
  items = reader.group(text, sentence) catch _ { return none }
  rest = items[try items.find_last_where(item => item.meaning is :money(_))..]
  first = try rest.get((try sentences.around_figure(text, rest)).end)
  sentence[sentence.partition_point(token => token.start < first.start)..]
}

// Says whether a figure's words state one side for super, and a sentence contradicts them.
pub fn overrules(words: Str, all: Map<Text, Blanket>) -> Bool {
  if all.is_empty() or not drafts.states_side(words, :superannuation) { return false }
  for sentence, _ in all {
    _ = reader.read("{words}; {sentence}") catch reason {
      if reason is :contradictory(:superannuation) { return true }
    }
  }

  false
}

// Returns the sentences that reach every used figure. A sum of super is just one figure's, so it's
// left out of them.
pub fn for_used(all: [Side], restated: Set<Size>) -> Map<Text, Blanket> {
  var sentences = Map<Text, Blanket>()
  for side in all {
    if side.follows is some(figure) and restated.has(figure) { continue }
    var words = copy side.words, blanket = copy side.blanket
    if edit blanket.parts.first_where(gives_side) is some(part) and part.worth is :sum(_, _) {
      words = words.replace(part.words, "super")
      (part.worth, part.words) = (:unstated, "super")
    }

    sentences[words] = blanket
  }

  sentences
}
