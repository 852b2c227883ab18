// The pieces that a phrase is built from, once its numbers have been understood.

import ../phrase { Figure, Kind, Period, Sum, Workload, Worth }
import ../rules/ceilings
import ./tokens { Token }
import ./words { Word }

pub data Money {
  figure: Figure,
  period: Period? = none,
  // It's per something that can't be converted, such as a shift.
  has_other_period: Bool = false,
}

pub type Meaning =
  | word(Word)
  | money(Money)
  | percent(Worth)
  // A plain number.
  | count(Sum)
  // A range of plain numbers, or one with a bound.
  | counts
  | part(Kind, Worth)
  | workload(Workload)
  // As in "20-30 hours a week".
  | vague_workload

// `start` and `end` count bytes of the original text.
pub data Item {
  meaning: Meaning,
  start: Size,
  end: Size,
  suffix: Suffix? = none,
  // Where the unknown words between a part's number and its name start and end.
  skipped: (Size, Size)? = none,
}

// A period that follows a part, as in "$180 super per week". The words before it end at `after`.
// The period is none if it can't be converted.
pub data Suffix { period: Period?, after: Size }

// Makes an item of each token as it stands, with no numbers gathered.
pub fn as_words(all: [Token]) -> List<Item> {
  all.map(token => Item { meaning: :word(token.word), start: token.start, end: token.end })
}

// The end of a phrase reads as the end of a sentence.
pub fn meaning_at(items: [Item], at: Int) -> Meaning { items.get(at)?.meaning else :word(:stop) }

// These four ask of an item what words.stet asks of a word.
pub fn Meaning.gives_side(self) -> Bool { self is :word(word) and word.gives_side() }
pub fn Meaning.says_included(self) -> Bool { self is :word(word) and word.says_included() }
pub fn Meaning.names_pay(self) -> Bool { self is :word(word) and word.names_pay() }
pub fn Meaning.is_small(self) -> Bool { self is :word(word) and word.is_small() }

// "Pay", "rate" and "earn" don't, since other sums are spoken of in those words too.
pub fn Meaning.names_salary(self) -> Bool {
  self is :word(:pay(:salary | :remuneration) | :base | :package | :on_target)
}

// It's super's name, before that has been joined into a part.
pub fn Meaning.names_super(self) -> Bool { self is :word(:kind(:superannuation)) }

// An entry in a list may start straight after it.
pub fn Meaning.leads_to_entry(self) -> Bool {
  self is :word(:open | :dash | :link | :comma | :stop | :conjunction) or @gives_side()
}

// Words that can stand between a figure and its period or its name.
pub fn is_incidental(meaning: Meaning) -> Bool {
  meaning
    is :word(:link | :filler | :pay(_) | :up_to | :maximum_term | :from | :dash | :open | :close)
}

// Words that can name something larger than the figure.
pub fn may_name_package(meaning: Meaning) -> Bool {
  meaning is :word(:package | :on_target | :pay(:remuneration))
}

// There's an "up to" that no number has claimed.
pub spec fn has_up_to(items: [Item]) -> Bool { items.any(item => item.meaning is :word(:up_to)) }

pub spec fn has_money_from(after: [Item], before: [Item]) -> Bool {
  every item in after {
    if item.meaning is :money(_) { before.any(each => each.meaning == item.meaning) }
  }
}

// Each step of reading keeps this: it loses no "up to", and it changes no sum's bounds.
pub spec fn keeps_bounds(before: [Item], after: [Item]) -> Bool {
  (not has_up_to(before) or has_up_to(after)) and has_money_from(after, before)
}

// The items from `first` to `last` can be replaced by one with this meaning, and keep that.
pub spec fn joins_no_bound(items: [Item], first: Int, last: Int, meaning: Meaning) -> Bool {
  meaning is not :money(_) and has_no_ceiling(items, first, last)
}

pub spec fn has_no_ceiling(items: [Item], first: Int, last: Int) -> Bool {
  0 <= first <= last < items.size
    and every at in first..=last { items[at].meaning is not :word(:up_to) }
}

// The pieces follow one another from 0 to `size`, with no gaps.
pub spec fn are_in_a_row(pieces: [(Size, Size)], size: Int) -> Bool {
  end_of_first(pieces, pieces.size) == size and every i, piece in pieces {
    piece.0 == end_of_first(pieces, i) and piece.0 <= piece.1 <= size
  }
}

pub spec fn end_of_first(pieces: [(Size, Size)], count: Int) -> Int {
  if 1 <= count <= pieces.size { pieces[count - 1].1 } else { 0 }
}

// Whichever sum is taken for the figure, it keeps the ceilings that the tokens give.
pub spec fn have_ceilings_of(items: [Item], all: [Token]) -> Bool {
  has_up_to(items) or (ceilings.all_lead_to_numbers(all) and have_written_bounds(items, all))
}

pub spec fn have_written_bounds(items: [Item], all: [Token]) -> Bool {
  every item in items {
    if item.meaning is :money(money) { ceilings.has_written_bound(money.figure, all) }
  }
}
