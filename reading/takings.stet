// Finds that a percentage is of what the business takes in, as in "2% commission on all sales".

import ./items { Item, Meaning, has_no_ceiling, meaning_at }
import ./spellings { is_one_of, spelling, starts_line }

const names = "sale sales revenue revenues turnover profit profits margin margins gp ebit ebitda "
  + "billing billings fees takings bookings deal deals placement placements"

// These may come before the "on".
const verbs = "paid payable earned calculated based is uncapped"

// With one of these, the sales are only a condition for a share of base pay.
const conditions = "achieving meeting hitting reaching exceeding target targets kpi kpis goals "
  + "performance results team"

pub fn is_word_for_takings(word: [u8]) -> Bool { names.words().any(each => each.bytes == word) }

// If words such as "paid on all new sales" begin at `from`, returns the position of the last.
pub fn read(text: Str, items: [Item], from: Size) -> Size? {
  claim if result is some(last) { has_no_ceiling(items, from, last) }

  var has_preposition = false

  // More than a few words would be another clause.
  for at in from..min(from + 8, items.size) {
    meaning = items[at].meaning
    if meaning is :word(:up_to) or starts_line_with_capital(text, items, at) { break }

    word = spelling(text, items, at)
    if not has_preposition {
      has_preposition = word is "on" | "of" | "per"
      leads_on = meaning is :word(:comma | :open) or is_one_of(text, items, at, verbs)
      if not has_preposition and not leads_on { break }
    } else if is_word_for_takings(word) {
      if is_one_of(text, items, at + 1, conditions) { break }
      closes = items[from].meaning is :word(:open) and meaning_at(items, at + 1) is :word(:close)
      return at + Int(closes)
    } else if not may_describe_takings(meaning) or is_one_of(text, items, at, conditions) {
      break
    }
  }

  none
}

fn starts_line_with_capital(text: Str, items: [Item], at: Size) -> Bool {
  starts_line(text, items, at) and text[items[at].start] is 'A'..='Z'
}

fn may_describe_takings(meaning: Meaning) -> Bool {
  meaning is :word(:unknown | :link | :filler | :periodic(_) | :package | :kind(:car))
}
