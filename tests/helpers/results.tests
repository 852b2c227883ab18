// Takes from a result the piece that a test is about.

import ../../pricing/assumption { Assumption }
import ../../pricing/breakdown { Breakdown }
import ../../pricing/pay { Pay }
import ./calls { advertised, described }

// The amounts that many wordings have to come to.
pub const base_of_100k = "base $100,000.00 + super $12,000.00 = package $112,000.00"

// Returns a description's full-time amounts.
pub fn amounts(description: Str) -> Text {
  description.cut_text(" per year.").0.trim_prefix("Full-time: ")
}

pub fn package(description: Str) -> Text { amounts(description).cut_text("= package ").1 else "" }

pub fn without_unread(description: Str) -> Text { description.cut_text(" Not read: ").0 }

// These three are short for a call on the usual terms, and one of the above.
pub fn phrase_amounts(text: Str) -> Text { amounts(described(text)) }
pub fn job_amounts(lines: Str) -> Text { amounts(advertised(lines)) }
pub fn job_package(lines: Str) -> Text { package(advertised(lines)) }

pub fn only_end(pay: Pay) -> Breakdown {
  :exactly(end) = pay.full_time else panic("it's one figure")
  end
}

// Returns the periods that were assumed, for the figure and for its parts.
pub fn assumed_periods(pay: Pay) -> List<Assumption> {
  pay.assumptions.filter(each => each is :period(_) | :part_period(_, _))
}

// Returns base pay, the components with a "?" after each side that's assumed, and the package.
pub fn summary(pay: Pay) -> Text {
  (:exactly(end) | :up_to(end)) = pay.full_time else panic("it's one figure")
  parts = end.components.map(part => {
    is_assumed = pay.assumptions.has(:treatment(part.kind, part.treatment))
    "{part.kind} {part.amount} {part.treatment}{if is_assumed { "?" } else { "" }}"
  })

  bound = if pay.full_time is :up_to(_) { "up to " } else { "" }
  "{bound}{end.base}, {parts.sorted().join(", ")}, {end.package}"
}
