// Prices a text in each of the calls that take one.

import ../payphrase { find_phrases, standardise, standardise_advertisement }
import ../pricing/terms { Terms }

pub const usual = Terms { super_rate: 12, loading_rate: 25, hours_per_week: 38, super_cap: 30_000 }

// Returns the description as a phrase, as an advertisement, and as the phrase that's found in one.
pub fn in_each_call(text: Str) -> List<Text> {
  [phrase] = find_phrases(text, usual) else panic("there's one figure")
  [standardise(text, usual).description, advertised(text), standardise(phrase, usual).description]
}

// Returns the description, which every call has to agree on.
pub fn described(text: Str) -> Text {
  all = in_each_call(text)
  expect all[1] == all[0] and all[2] == all[0]
  all[0]
}

pub fn advertised(text: Str) -> Text { standardise_advertisement(text, usual).description }

// Returns the description or the refusal, as a phrase and as an advertisement.
pub fn outcomes(text: Str) -> (Text, Text) {
  (
    standardise(text, usual).description catch refusal { "{refusal}" },
    advertised(text) catch refusal { "{refusal}" },
  )
}

pub fn roles(text: Str) -> Text {
  standardise_advertisement(text, usual).figures.map(figure => "{figure.role}").join(", ")
}

// Returns a description's full-time amounts.
pub fn amounts(description: Str) -> Text {
  description.cut_text(" per year.").0.trim_prefix("Full-time: ")
}

pub fn package(description: Str) -> Text { amounts(description).cut_text("= package ").1 else "" }

// Returns a description without its unread words.
pub fn priced(description: Str) -> Text { description.cut_text(" Not read: ").0 }

pub fn pick(choices: Str, choice: u8) -> Text {
  all = choices.split('|').list()
  all[choice % all.size]
}
