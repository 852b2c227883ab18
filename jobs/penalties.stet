// Recognises a figure that's labelled for weekends, public holidays, afternoons, evenings,
// nights or overtime.

import ../reading/items { Item, as_words, meaning_at }
import ../reading/spellings { spelling, starts_line }
import ../reading/tokens { Token }
import ./overtime

// A figure that's only labelled "OT" is a penalty rate `if_higher` than an hourly one before it.
pub type Penalty = no | if_higher | yes

type Time = weekday | day_off | daytime | late

// Each of these may also end in "s".
const vocabulary: List<(Time, Text)> = [
  (:weekday, "weekday mon monday tue tuesday wed wednesday thu thur thursday fri friday"),
  (:day_off, "sat saturday sun sunday weekend wknd"),
  (:daytime, "day daytime morning"),
  (:late, "afternoon arvo evening night nightshift nighttime overnight weeknight"),
]

const times: Map<Text, Time> =
  Map.of_pairs(vocabulary.flat_map(((time, words)) => words.words().map(word => (copy word, time))))

// With one of these, the times aren't what the figure is for, as in "no weekends".
const hedges = "no not never off free except occasional some optional available"

pub fn is_hedge(word: Str) -> Bool { hedges.words().has(word) }

fn time_at(text: Str, items: [Item], at: Int) -> Time? {
  if meaning_at(items, at) is not :word(:unknown) { return none }
  word = spelling(text, items, at).trim_suffix("s")
  if word is "holiday" | "hol" and spelling(text, items, at - 1) is "public" | "pub" {
    return :day_off
  }

  times.get(word)
}

pub fn names_time(text: Str, items: [Item], at: Int) -> Bool {
  time_at(text, items, at) is not none
}

// The items' names for overtime have been joined.
pub fn read(text: Str, items: [Item], sum: Size) -> Penalty {
  times_named = times_beside(text, items, sum, -1) + times_beside(text, items, sum, 1)
  penalty_for(times_named, overtime.label_of(text, items, sum))
}

fn penalty_for(all: [Time], name: overtime.Name?) -> Penalty {
  if are_penalty_times(all) or name is some(:in_full) { return :yes }
  if name is some(:initials) { :if_higher } else { :no }
}

// Reads a sentence's last clause if that's only a label, as "Sunday" on a line of its own is, or
// "Sat" before its full stop.
pub fn read_last_clause(text: Str, sentence: [Token]) -> Penalty {
  start = (sentence.find_last_where(token => token.word is :comma) else -1) + 1
  items = overtime.join_names(text, as_words(sentence[start..]))

  // In "$49ph, Saturdays", the label is the earlier figure's.
  if start > 0 and spelling(text, items, items.size - 1) is not ("sat" | "sun") { return :no }

  var all = List<Time>(), name: overtime.Name? = none
  for at, item in items {
    may_be_in_label = item.meaning is :word(:pay(_) | :conjunction | :per_other | :dash)
      or spelling(text, items, at) is "public" | "shift" | "shifts"
    if time_at(text, items, at) is some(time) {
      all.push(time)
    } else if overtime.name_at(text, items, at) is some(found) {
      name = found
    } else if not may_be_in_label {
      return :no
    }
  }

  // There's only overtime on offer in "Weekdays and overtime".
  has_list = items.any(item => item.meaning is :word(:conjunction))
  penalty_for(all, if has_list { none } else { name })
}

// "Mon-Sat" and "day and night" cover ordinary hours too.
fn are_penalty_times(all: [Time]) -> Bool {
  (all.has(:day_off) and not all.has(:weekday)) or (all.has(:late) and not all.has(:daytime))
}

// Returns the times on one side of the sum, as far as the end of its clause.
fn times_beside(text: Str, items: [Item], sum: Size, step: Int) -> List<Time> {
  var found = List<Time>(), at = sum + step
  while 0 <= at < items.size and not is_on_another_line(text, items, at, step) {
    if is_hedge(spelling(text, items, at)) { return [] }
    if time_at(text, items, at) is some(time) { found.push(time) }
    match items[at].meaning {
      :word(:conjunction) => if found.is_empty() { break }
      :word(:comma) => if spelling(text, items, at) != "=" { break }
      :word(word) if word.gives_side() => if not is_side_of_pay(items, at) { break }
      :money(_) => break
      :part(:superannuation | :loading, _) => {}
      // The times are the part's in "$35ph weekend penalties".
      :part(_, _) => return if step > 0 { [] } else { found }
      else => {}
    }

    at += step
  }

  found
}

// A label may end with a colon, on the line above.
pub fn is_on_another_line(text: Str, items: [Item], at: Size, step: Int) -> Bool {
  later = if step > 0 { at } else { at + 1 }
  starts_line(text, items, later) and (step > 0 or spelling(text, items, at) != ":")
}

// The label may lie beyond "+ super" or "incl. loading", but not "+ loading", which may be what
// it's about.
pub fn is_side_of_pay(items: [Item], at: Size) -> Bool {
  meaning_at(items, at + 1) is :part(:superannuation, _)
    or (meaning_at(items, at + 1) is :part(:loading, _) and items[at].meaning.says_included())
}
