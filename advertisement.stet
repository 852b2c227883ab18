// Finds the pay phrases in a whole advertisement.

import ./drafts { Draft, SideNote }
import ./phrase { Figure }
import ./pricing/terms { Terms }
import ./reading/blankets
import ./reading/tokens { Token }
import ./topics

// Each phrase is a sentence that gives a pay figure, followed by any sentences that qualify it,
// such as "Super is included". Those go with the figure before them, or else with the first. One
// such as "All salaries include super" goes with every figure.
pub fn find_phrases(advertisement: Str, terms: Terms) -> List<Text> {
  var phrases = List<Draft>(), early = Draft {}, figure: Figure? = none
  var for_all = Map<Text, SideNote>()
  all = tokens.split(advertisement)
  for sentence in all.split_where(token => token.word is :stop) {
    if sentence.is_empty() { continue }
    text = tokens.text_of(advertisement, sentence)
    if blanket_of(advertisement, sentence, figure, terms) is some(blanket) {
      for_all[text] = blanket
      continue
    }

    match topics.find(advertisement, sentence, figure, terms) {
      :figure(found) => {
        figure = found
        phrases.push(replace(edit early, Draft {}))
        phrases[phrases.size - 1].text.insert(0, text)
        for clause in clauses(advertisement, sentence) {
          blanket = blanket_of(advertisement, clause, figure, terms) else continue
          for_all[tokens.text_of(advertisement, clause)] = blanket
        }
      }
      :note(note) => if edit phrases.last() is some(draft) {
        draft.add(note, text)
      } else {
        early.add(note, text)
      }
      :other => {}
    }
  }

  if not for_all.is_empty() {
    for edit draft in phrases { draft.add_side_notes(for_all) }
  }

  phrases.map(draft => draft.finish())
}

// Before the first figure, any sum that's plainly a part's is small enough to be one.
const largest_figure: Figure = :exactly(1_000_000_000_000)

pub fn blanket_of(text: Str, sentence: [Token], earlier: Figure?, terms: Terms) -> SideNote? {
  if not sentence.any(token => token.word is :kind(_)) { return none }
  if not sentence.any(token => blankets.is_quantifier(text[token.start..token.end])) { return none }

  (blanket, speaks_for_all) =
    try topics.read_sides(text, sentence, earlier else largest_figure, terms)
  if speaks_for_all { blanket } else { none }
}

// Parts a figure's sentence at its line breaks, brackets, colons and dashes, and before ", all".
pub fn clauses(text: Str, sentence: [Token]) -> List<[Token]> {
  var found = List<[Token]>(), start = 0
  for at, token in sentence {
    next = sentence.get(at + 1)
    is_before_all = next is some(word) and blankets.is_quantifier(text[word.start..word.end])
    is_separator = token.word is :open | :close | :dash
      or text[token.start..token.end] == ":"
      or (token.word is :comma and is_before_all)
    ends_line = next is none or text.slice(token.end, next?.start else 0)?.has('\n') == true
    if not is_separator and not ends_line { continue }

    found.push(sentence[start..at + Int(not is_separator)])
    start = at + 1
  }

  found
}
