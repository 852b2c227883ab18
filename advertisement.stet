// Finds the pay phrases in a whole advertisement.

import ./drafts { Draft }
import ./pricing/terms { Terms }
import ./reading/tokens { text_of }
import ./topics
import ./walk { Remark, Walk, sentences_of }

// Each phrase is a sentence that gives a pay figure, followed by any sentences that qualify it,
// such as "Super is included". Those go with the figure before them, or else with the first. One
// such as "All salaries include super" goes with every figure.
pub fn find_phrases(text: Str, terms: Terms) -> List<Text> {
  var walk = Walk(), drafts = List<Draft>()
  all = tokens.split(text)
  for sentence in sentences_of(all) {
    if walk.keep_blanket(text, sentence, terms) { continue }

    words = text_of(text, sentence)
    match topics.find(text, sentence, walk.sums, terms) {
      :figure(sums) => {
        walk.move_to(drafts.size, sums, first: 0)
        walk.keep_blanket_clauses(text, sentence, terms)
        drafts.push(Draft { text: words })
      }
      :note(note) => walk.keep_remark(Remark { note, words }, walk.latest)
      :other => {}
    }
  }

  for at in 0..drafts.size {
    for remark in walk.remarks_on(at) { drafts[at].add(remark.note, remark.words) }
    drafts[at].add_side_notes(walk.blankets)
  }

  drafts.map(draft => draft.finish())
}
