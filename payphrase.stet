// Reads the pay in Australian job advertisements, and restates it on a comparable basis.

import ./phrase { Phrase }
import ./pricing/pay { Pay }
import ./pricing/terms { Terms }
import ./reading/reader
import ./refusal { Refusal }

// Returns what a pay phrase says, with no rates or hours applied.
export fn read(text: Str) -> Phrase fails Refusal { reader.read(text) }

// Reads a pay phrase, and restates it on the basis that `terms` gives.
export fn standardise(text: Str, terms: Terms) -> Pay fails Refusal {
  pay.restate(reader.read(text), terms)
}
