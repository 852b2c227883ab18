// Settles what becomes of a period that a figure of yearly size turns down.

import ./phrase { Kind, Part, Period, Phrase }
import ./pricing/gaps
import ./pricing/terms { Terms }
import ./reading/reader { Reading }
import ./rules

// Returns the phrase with that period given to the sum before it, or else listed as unread.
pub fn settle(reading: Reading, terms: Terms) -> Phrase {
  claim rules.is_settled_from(result, reading.phrase, terms)

  phrase = reading.phrase
  turned_down = reading.if_turned_down else return phrase
  period = phrase.shared_period else return phrase
  is_yearly = gaps.infer_period(phrase.figure, terms) is some(:year)
  if not is_yearly or period is :year or phrase.period == period { return phrase }

  parts = phrase.parts.map(part => with_period(part, turned_down.taker, period))
  Phrase { ..phrase, parts, unread: turned_down.unread }
}

fn with_period(part: Part, taker: Kind?, period: Period) -> Part {
  match part.worth {
    :sum(sum, none) if taker == part.kind => Part { ..part, worth: :sum(sum, period) }
    else => part
  }
}
