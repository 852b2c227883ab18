// Gives a text to one of the library's calls, or to each of them.

import ../../jobs/job_pay { JobPay }
import ../../payphrase {
  Advertised, Standardised, find_phrases, standardise, standardise_advertisement,
}
import ../../pricing/terms { Terms }
import ./usual_terms { capped, usual }

// Returns the description of a phrase.
pub fn described(text: Str, terms: Terms = usual) -> Text { standardise(text, terms).description }

// Returns the one phrase that `find_phrases` gives.
pub fn only_phrase(text: Str, terms: Terms = usual) -> Text {
  [phrase] = find_phrases(text, terms) else panic("there's one figure")
  phrase
}

// The test runs once with the text as a phrase, and once with the phrase that's found in it.
pub fn read_either_way(text: Str, terms: Terms = usual) -> Standardised {
  standardise(if each(true, false) { copy text } else { only_phrase(text, terms) }, terms)
}

// In an advertisement's `lines`, here and below, " | " stands for a line break.
fn advertise(lines: Str, terms: Terms = usual) -> Advertised {
  standardise_advertisement(lines.replace(" | ", "\n"), terms)
}

// Returns the description of an advertisement.
pub fn advertised(lines: Str, terms: Terms = usual) -> Text { advertise(lines, terms).description }

pub fn one_pay(lines: Str) -> JobPay { advertise(lines).pay else panic("it has pay") }

// Returns each figure's words and role.
pub fn listed(lines: Str, terms: Terms = usual) -> List<(Text, Text)> {
  advertise(lines, terms).figures.map(figure => (figure.words, copy "{figure.role}".cut('(').0))
}

pub fn words_of_figures(lines: Str) -> List<Text> { listed(lines).map(figure => figure.0) }

pub fn roles(lines: Str, terms: Terms = usual) -> Text {
  listed(lines, terms).map(figure => figure.1).join(", ")
}

pub fn unexplained(lines: Str) -> List<Text> {
  one_pay(lines).unexplained.map(each => "{each.amount}")
}

// The last three compare the calls with one another, on the `capped` terms.

// Returns the description as a phrase, as an advertisement, and as the phrase that's found in one.
pub fn in_each_call(text: Str) -> List<Text> {
  [described(text, capped), advertised(text, capped), described(only_phrase(text, capped), capped)]
}

// Returns the description, which every call has to agree on.
pub fn agreed(text: Str) -> Text {
  all = in_each_call(text)
  expect all[1] == all[0] and all[2] == all[0]
  all[0]
}

// Returns the description or the refusal, as a phrase and as an advertisement.
pub fn outcomes(text: Str) -> (Text, Text) {
  (
    described(text, capped) catch refusal { "{refusal}" },
    advertised(text, capped) catch refusal { "{refusal}" },
  )
}
