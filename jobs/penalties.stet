// Recognises a figure that's labelled for weekends, public holidays, afternoons, evenings or
// nights.

import ../reading/items { Item, meaning_at }
import ../reading/sentences
import ../reading/subjects { spelling }
import ../reading/tokens { Token }

type Time = weekday | day_off | daytime | late

// Each of these may also end in "s".
const vocabulary: List<(Time, Text)> = [
  (:weekday, "weekday mon monday tue tuesday wed wednesday thu thur thursday fri friday"),
  (:day_off, "sat saturday sun sunday weekend wknd"),
  (:daytime, "day daytime morning"),
  (:late, "afternoon arvo evening night nightshift nighttime overnight weeknight"),
]

const times: Map<Text, Time> =
  Map.of_pairs(vocabulary.flat_map(((time, words)) => words.words().map(word => (copy word, time))))

// With one of these, the times aren't what the figure is for, as in "no weekends".
const hedges = "no not never off free except occasional some optional available"

fn time_at(text: Str, items: [Item], at: Int) -> Time? {
  if meaning_at(items, at) is not :word(:unknown) { return none }
  word = spelling(text, items, at).trim_suffix("s")
  if word is "holiday" | "hol" and spelling(text, items, at - 1) is "public" | "pub" {
    return :day_off
  }

  times.get(word)
}

pub fn names_time(text: Str, items: [Item], at: Int) -> Bool {
  time_at(text, items, at) is not none
}

pub fn is_labelled(text: Str, items: [Item], sum: Size) -> Bool {
  are_penalty_times(times_beside(text, items, sum, -1) + times_beside(text, items, sum, 1))
}

// Says whether a sentence ends in a clause that's only such a label, as "Sunday" on a line of its
// own does, or "Sat" before its full stop.
pub fn ends_in_label(text: Str, sentence: [Token]) -> Bool {
  start = (sentence.find_last_where(token => token.word is :comma) else -1) + 1
  items = sentence[start..].map(token => Item {
    meaning: :word(token.word),
    start: token.start,
    end: token.end,
  })

  // In "$49ph, Saturdays", the label is the earlier figure's.
  if start > 0 and spelling(text, items, items.size - 1) is not ("sat" | "sun") { return false }

  all = List.filled_by(items.size, at => time_at(text, items, at))
  for at, item in items {
    is_small = item.meaning is :word(:pay(_) | :conjunction | :per_other | :dash)
      or spelling(text, items, at) is "public" | "shift" | "shifts"
    if all[at] is none and not is_small { return false }
  }

  are_penalty_times(all.filter_map(time => time))
}

// "Mon-Sat" and "day and night" cover ordinary hours too.
fn are_penalty_times(all: [Time]) -> Bool {
  (all.has(:day_off) and not all.has(:weekday)) or (all.has(:late) and not all.has(:daytime))
}

// Returns the times on one side of the sum, as far as the end of its clause.
fn times_beside(text: Str, items: [Item], sum: Size, step: Int) -> List<Time> {
  var found = List<Time>(), at = sum + step
  while 0 <= at < items.size and not is_on_another_line(text, items, at, step) {
    if hedges.words().has(spelling(text, items, at)) { return [] }
    if time_at(text, items, at) is some(time) { found.push(time) }
    match items[at].meaning {
      :word(:conjunction) => if found.is_empty() { break }
      :word(:comma) => if spelling(text, items, at) != "=" { break }
      :word(:plus_sign | :leading(_) | :marker(_)) => if not is_side_of_pay(items, at) { break }
      :money(_) => break
      :part(:superannuation | :loading, _) => {}
      // The times are the part's in "$35ph weekend penalties".
      :part(_, _) => return if step > 0 { [] } else { found }
      else => {}
    }

    at += step
  }

  found
}

// A label may end with a colon, on the line above.
fn is_on_another_line(text: Str, items: [Item], at: Size, step: Int) -> Bool {
  later = if step > 0 { at } else { at + 1 }
  sentences.starts_line(text, items, later) and (step > 0 or spelling(text, items, at) != ":")
}

// The label may lie beyond "+ super" or "incl. loading", but not "+ loading", which may be what
// it's about.
fn is_side_of_pay(items: [Item], at: Size) -> Bool {
  meaning_at(items, at + 1) is :part(:superannuation, _)
    or (meaning_at(items, at + 1) is :part(:loading, _)
      and sentences.says_included(items[at].meaning))
}
