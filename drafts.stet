// Builds an advertisement's phrase from a figure's sentence and the sentences that go with it.
//
// The phrase is text, which the reader then reads again. `find_phrases` has to return text that
// `standardise` can price with nothing else to go on. An advertisement's own figures are priced
// from the same drafts, so there's just one set of rules for sides, repeats and contradictions.
//
// So where only some of a sentence counts, that's written out in one of the two wordings below.
// They have to stay ones that the reader knows, and callers of `find_phrases` see them.

import ./phrase { Kind, Part, Treatment }
import ./reading/loadings
import ./reading/reader

// A qualifier is kept whole. Any other sentence only names some extras. The rest of it is left out,
// since an "up to" or a number of days in a list of perks is seldom about the pay.
pub type Note = qualifier | extras(Extras)

pub data Extras {
  benefits: List<Text>,
  // What the package is called, and what it includes if it's larger than the figure.
  package: Text,
  in_package: List<Text> = [],
  // The kinds that the pay may be said to include.
  inside: List<Kind>,
}

// A note, with the parts that it gives sides to. It may reach several figures, as "All salaries
// include super" and "Super is included" do. `subject` says whether it's about their pay or their
// package.
pub data SideNote { note: Note, parts: List<Part>, subject: Text }

// A phrase that more sentences may be added to.
pub data Draft {
  text: Text = "",
  // The extras that its package is said to include, by the package's name.
  packages: Map<Text, List<Text>> = Map(),
  // The sentences that put an extra inside its figure, with that extra's kind.
  contents: List<(Kind, Text)> = [],
}

// The reader takes this to mean that the job has the parts, and leaves their sides to the rest of
// the phrase.
fn among_benefits(parts: Str) -> Text { "Benefits include {parts}" }

// The reader takes this to give the parts a side, unless the subject is a larger package.
fn with_side(subject: Str, side: Treatment, parts: Str) -> Text {
  "The {subject} {if side is :included { "includes" } else { "excludes" }} {parts}"
}

pub fn Draft.add(edit self, note: Note, sentence: Str) {
  :extras(extras) = note else {
    @text.add("; {sentence}")
    return
  }

  if not extras.benefits.is_empty() { @text.add("; {among_benefits(extras.benefits.join(", "))}") }
  @packages.get_or_insert(extras.package, []).extend(extras.in_package)
  for kind in extras.inside { @contents.push((kind, sentence)) }
}

// Where a sentence contradicts the figure, its parts are taken one at a time.
pub fn Draft.add_side_notes(edit self, notes: Map<Text, SideNote>) {
  if notes.is_empty() { return }

  own = copy @text
  for sentence, each in notes {
    if own.contains(sentence) { continue }
    if each.note is :extras(_) or not contradicts(own, sentence) {
      @add(each.note, sentence)
      continue
    }

    for part in each.parts {
      if restate_for(own, part, each.subject) is some(said) { @add(:qualifier, said) }
    }
  }
}

// A figure that states its own side for the part keeps it, and takes just a rate or a sum that it
// lacks.
fn restate_for(phrase: Str, part: Part, subject: Str) -> Text? {
  words = loadings.words_alone(part)
  in_full = with_side(subject, part.treatment, words)
  if not contradicts(phrase, in_full) or not states_side(phrase, part.kind) { return in_full }

  without_side = among_benefits(words)
  if part.worth is :unstated or contradicts(phrase, without_side) { none } else { without_side }
}

fn contradicts(phrase: Str, sentence: Str) -> Bool {
  _ = reader.read("{phrase}; {sentence}") catch refusal { return refusal is :contradictory(_) }
  false
}

pub fn states_side(phrase: Str, kind: Kind) -> Bool {
  parts = reader.read(phrase).parts catch _ { return false }
  parts.any(part => part.kind == kind and not part.is_treatment_inferred)
}

// `is_larger` says that the figure is itself the larger package, as a restated one is.
pub fn Draft.finish(self, is_larger: Bool = false) -> Text {
  var phrase = copy @text

  // Only the whole phrase can say whether its package is larger than its figure.
  for package, names in @packages {
    if not names.is_empty() and (is_larger or reader.has_larger_package(phrase)) {
      phrase.add("; {with_side(package, :included, names.join(", "))}")
    }
  }

  if not @contents.is_empty() { add_contents(edit phrase, @contents) }
  phrase
}

// Without "This includes a car", the car in "The car is worth $15k" would be added a second time.
fn add_contents(edit phrase: Text, contents: [(Kind, Text)]) {
  parts = reader.read(phrase).parts catch _ { return }
  assumed_on_top = Set.of(
    parts
      .filter(part => part.treatment is :added and part.is_treatment_inferred)
      .filter(part => part.worth is :percent(_) | :sum(_, _))
      .map(part => part.kind)
  )

  var added = Set<Text>()
  for (kind, sentence) in contents {
    if assumed_on_top.has(kind) and not added.has(sentence) {
      added.add(sentence)
      phrase.add("; {sentence}")
    }
  }
}
