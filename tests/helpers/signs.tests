// Writes a phrase's parts with "+" before an added one, "=" before an included one, and "?" after a
// guess.

import ../../phrase { Part }
import ../../reading/reader

// Each part goes by its own words.
pub fn sides(text: Str) -> Text {
  reader.read(text).parts.map(part => with_sign(part, part.words)).join(", ")
}

pub fn sides_by_kind(text: Str) -> Text {
  reader.read(text).parts.map(part => with_sign(part, part.kind.label)).join(" ")
}

fn with_sign(part: Part, name: Str) -> Text {
  sign = if part.treatment is :added { "+" } else { "=" }
  "{sign}{name}{if part.is_treatment_inferred { "?" } else { "" }}"
}
