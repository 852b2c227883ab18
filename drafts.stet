// Builds an advertisement's phrase from a figure's sentence and the sentences that go with it.

import ./phrase { Kind, Part }
import ./reading/loadings
import ./reading/reader

// A qualifier is kept whole. Any other sentence only names some extras. The rest of it is left out,
// since an "up to" or a number of days in a list of perks is seldom about the pay.
pub type Note = qualifier | extras(Extras)

pub data Extras {
  benefits: List<Text>,
  // What the package is called, and what it includes if it's larger than the figure.
  package: Text,
  in_package: List<Text> = [],
  // The kinds that the pay may be said to include.
  inside: List<Kind>,
}

// A sentence that gives sides for every figure. `subject` says whether it's about their pay or
// their package.
pub data Blanket { note: Note, parts: List<Part>, subject: Text }

// A phrase that more sentences may be added to.
pub data Draft {
  text: Text = "",
  // The extras that its package is said to include, by the package's name.
  packages: Map<Text, List<Text>> = Map(),
  // The sentences that put an extra inside its figure, with that extra's kind.
  contents: List<(Kind, Text)> = [],
}

pub fn Draft.add(edit self, note: Note, sentence: Str) {
  :extras(extras) = note else {
    @text.add("; {sentence}")
    return
  }

  if not extras.benefits.is_empty() { @text.add("; Benefits include {extras.benefits.join(", ")}") }
  @packages.get_or_insert(extras.package, []).extend(extras.in_package)
  for kind in extras.inside { @contents.push((kind, sentence)) }
}

// Where a sentence contradicts the figure, its parts are taken one at a time.
pub fn Draft.add_blankets(edit self, for_all: Map<Text, Blanket>) {
  own = copy @text
  for sentence, blanket in for_all {
    if own.contains(sentence) { continue }
    if blanket.note is :extras(_) or not contradicts(own, sentence) {
      @add(blanket.note, sentence)
      continue
    }

    for part in blanket.parts {
      if restate_for(own, part, blanket.subject) is some(said) { @add(:qualifier, said) }
    }
  }
}

// A figure that states its own side for the part keeps it, and takes just a rate or a sum that it
// lacks.
fn restate_for(phrase: Str, part: Part, subject: Str) -> Text? {
  verb = if part.treatment is :included { "includes" } else { "excludes" }
  words = loadings.words_alone(part)
  in_full = "The {subject} {verb} {words}"
  if not contradicts(phrase, in_full) or not states_side(phrase, part.kind) { return in_full }

  without_side = "Benefits include {words}"
  if part.worth is :unstated or contradicts(phrase, without_side) { none } else { without_side }
}

fn contradicts(phrase: Str, sentence: Str) -> Bool {
  _ = reader.read("{phrase}; {sentence}") catch refusal { return refusal is :contradictory(_) }
  false
}

pub fn states_side(phrase: Str, kind: Kind) -> Bool {
  parts = reader.read(phrase).parts catch _ { return false }
  parts.any(part => part.kind == kind and not part.is_treatment_inferred)
}

// `is_larger` says that the figure is itself the larger package, as a restated one is.
pub fn Draft.finish(self, is_larger: Bool = false) -> Text {
  var phrase = copy @text

  // Only the whole phrase can say whether its package is larger than its figure.
  for package, names in @packages {
    if not names.is_empty() and (is_larger or reader.has_larger_package(phrase)) {
      phrase.add("; The {package} includes {names.join(", ")}")
    }
  }

  if not @contents.is_empty() { add_contents(edit phrase, @contents) }
  phrase
}

// Without "This includes a car", the car in "The car is worth $15k" would be added a second time.
fn add_contents(edit phrase: Text, contents: [(Kind, Text)]) {
  parts = reader.read(phrase).parts catch _ { return }
  assumed_on_top = Set.of(
    parts
      .filter(part => part.treatment is :added and part.is_treatment_inferred)
      .filter(part => part.worth is :percent(_) | :sum(_, _))
      .map(part => part.kind)
  )

  var added = Set<Text>()
  for (kind, sentence) in contents {
    if assumed_on_top.has(kind) and not added.has(sentence) {
      added.add(sentence)
      phrase.add("; {sentence}")
    }
  }
}
