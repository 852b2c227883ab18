// When a sentence with no pay figure says that something doesn't include a part, goes by what
// leaves it out.

import ./items { Item, keeps_bounds }
import ./sentences
import ./spellings { spelling }
import ./subjects { Subject }
import ./treatments

// Returns the passage with unknown words in place of what anything but the pay leaves out. A
// passage that doesn't stand alone has to name duties, leave or benefits for that.
pub fn apply(text: Str, passage: [Item], stands_alone: Bool) -> List<Item> {
  claim keeps_bounds(passage, result)

  var kept = passage.list()
  for at in without_effect(text, passage, stands_alone) {
    if passage[at].meaning is :part(_, _) | :word(:leading(_)) {
      kept[at].meaning = :word(:unknown)
    }
  }

  kept
}

// Returns the positions of each such verb and its list, and of the benefits if they're its subject.
fn without_effect(text: Str, passage: [Item], stands_alone: Bool) -> List<Size> {
  var found = List<Size>(), from = 0, subject: Subject? = none
  if not passage.any(item => subjects.says_excludes(text, item)) { return found }

  for verb, item in passage {
    is_exclusion = subjects.says_excludes(text, item)
    if not is_exclusion and not item.meaning.says_included() { continue }

    // A later verb may share an earlier one's subject, as in "includes super but excludes loading".
    start = if from == 0 { 0 } else { start_of_clause(text, passage, from, verb) }
    subject = sentences.subject_of(text, passage[start..], verb - start) else subject
    from = verb + 1
    is_about_pay = subject is none | some(:pay | :package)
    if not is_exclusion or is_about_pay or (subject is some(:other) and not stands_alone) {
      continue
    }

    for at in start..end_of_list(text, passage, verb) {
      if at >= verb or subjects.is_name_for_benefits(text, passage[at]) { found.push(at) }
    }
  }

  found
}

// With nothing to part it from an earlier list, the clause starts after that list's last part.
fn start_of_clause(text: Str, items: [Item], from: Size, verb: Size) -> Size {
  last_part = items[from..verb].find_last_where(item => item.meaning is :part(_, _))
  last_separator(text, items, from, verb) else (from + (last_part else -1) + 1)
}

fn last_separator(text: Str, items: [Item], from: Size, end: Size) -> Size? {
  for at in reverse from..end {
    if items[at].meaning is :word(:comma | :conjunction | :dash) { return at }
    if spelling(text, items, at) == "but" { return at }
  }

  none
}

// The list runs to the next word that gives a side, and stops short of a part that this follows.
fn end_of_list(text: Str, items: [Item], verb: Size) -> Size {
  var depth = 0
  for at in verb + 1..items.size {
    match items[at].meaning {
      :word(:marker(side)) if treatments.trails_a_part(items, at, side) =>
        return last_separator(text, items, verb + 1, at) else at
      :word(word) if word.gives_side() => return at
      :word(:open) => depth += 1
      :word(:close) => if depth == 0 { return at } else { depth -= 1 }
      else => if spelling(text, items, at) == "but" { return at }
    }
  }

  items.size
}
