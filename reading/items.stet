// The pieces that a phrase is built from, once its numbers have been understood.

import ../phrase { Figure, Kind, Period, Sum, Workload, Worth }
import ./words { Word }

pub data Money {
  figure: Figure,
  period: Period? = none,
  // It's per something that can't be converted, such as a shift.
  has_other_period: Bool = false,
}

pub type Meaning =
  | word(Word)
  | money(Money)
  | percent(Worth)
  // A plain number.
  | count(Sum)
  // A range of plain numbers, or one with a bound.
  | counts
  | part(Kind, Worth)
  | workload(Workload)
  // As in "20-30 hours a week".
  | vague_workload

// `start` and `end` count bytes of the original text.
pub data Item { meaning: Meaning, start: Size, end: Size }

// The end of a phrase reads as the end of a sentence.
pub fn meaning_at(items: [Item], at: Int) -> Meaning { items.get(at)?.meaning else :word(:stop) }

// Words that can stand between a figure and its period or its name.
pub fn is_incidental(meaning: Meaning) -> Bool {
  meaning
    is :word(:link | :filler | :pay(_) | :up_to | :maximum_term | :from | :dash | :open | :close)
}
