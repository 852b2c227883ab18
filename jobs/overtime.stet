// Recognises a figure that's labelled "overtime", "time and a half", "double time" or "OT".

import ../reading/items { Item, meaning_at }
import ../reading/spellings { spelling, starts_line }
import ../reading/words
import ./penalties

// "OT" may also be an occupational therapist.
pub type Name = in_full | initials

// A space stands for any spaces and hyphens, as it does in reading/words.stet.
const vocabulary: List<(Name, Text)> = [
  (:in_full, "overtime"),
  (:in_full, "time and a half"),
  (:in_full, "time & a half"),
  (:in_full, "time and half"),
  (:in_full, "double time and a half"),
  (:in_full, "double time"),
  (:initials, "ot"),
  (:initials, "o/t"),
]

// With one of these, there's overtime to be had, and the figure isn't for it.
const offers = "available opportunity opportunities offered offer required expected apply applies "
  + "plenty lots heaps loads regular frequent ample guaranteed"

// Returns the name that the words begin with, and its size.
fn name_in(words_from: Str) -> (Name, Size)? {
  if words_from.get(0) is not some('o' | 't' | 'd' | 'O' | 'T' | 'D') { return none }

  // That's room for the longest name.
  lower = words_from.first_bytes(40).lower_ascii()
  vocabulary.filter_map(((name, letters)) => (name, try words.end_of(letters, lower, 0))).first()
}

pub fn name_at(text: Str, items: [Item], at: Int) -> Name? {
  item = try items.get(at)
  (name, size) = try name_in(text[item.start..item.end])
  if item.start + size == item.end { name } else { none }
}

// Returns the items with each name of several words as one unknown word.
pub fn join_names(text: Str, items: [Item]) -> List<Item> {
  var joined = List<Item>(), at = 0
  while at < items.size {
    item = items[at]
    end = item.start + (name_in(text[item.start..])?.1 else 0)
    count = items[at..].find_where(each => each.end > end) else items.size - at
    has_several_words = count > 1 and items[at + count - 1].end == end
    joined.push(
      if has_several_words {
        Item { meaning: :word(:unknown), start: item.start, end }
      } else {
        item
      }
    )
    at += if has_several_words { count } else { 1 }
  }

  joined
}

// Returns the position of the sum's label. The items' names have been joined.
pub fn find_label(text: Str, items: [Item], sum: Size) -> Size? {
  label_before(text, items, sum) else label_after(text, items, sum)
}

pub fn label_of(text: Str, items: [Item], sum: Size) -> Name? {
  name_at(text, items, try find_label(text, items, sum))
}

// Finds it in "Overtime rate $52" and "+ double time at $70", but not in "Plenty of overtime -
// $35".
fn label_before(text: Str, items: [Item], sum: Size) -> Size? {
  var label: Size? = none, says_at = false, is_offered = false, at = sum - 1
  while at >= 0 and not penalties.is_on_another_line(text, items, at, -1) {
    word = spelling(text, items, at)
    if label is none and name_at(text, items, at) is not none {
      label = at
    } else if ends_label(text, items, at) {
      break
    }

    says_at = says_at or (label is none and word is "at" | "@")
    is_offered = is_offered or offers.words().has(word) or penalties.is_hedge(word)
    at -= 1
  }

  name = try label
  is_added =
    spelling(text, items, name - 1) is "with" | "paid" or meaning_at(items, name - 1).gives_side()
  names_rate = spelling(text, items, name + 1) is "rate" | "rates"
  if says_at or (not is_offered and (names_rate or not is_added)) { name } else { none }
}

// The figure has another name in "Overtime - base $35ph".
fn ends_label(text: Str, items: [Item], at: Size) -> Bool {
  match items[at].meaning {
    :word(:comma) => spelling(text, items, at) != "="
    :word(word) if word.gives_side() => not penalties.is_side_of_pay(items, at)
    :word(:conjunction | :base | :package | :on_target | :pay(:salary)) | :money(_) => true
    :part(kind, _) => kind is not (:superannuation | :loading)
    else => false
  }
}

// Finds it in "$52 (overtime)" and "$70 double time after 10 hours", but not in "$35 + overtime" or
// "$35 (double time after 10 hours)".
fn label_after(text: Str, items: [Item], sum: Size) -> Size? {
  var is_parted = false
  for at in sum + 1..items.size {
    if starts_line(text, items, at) { break }
    if name_at(text, items, at) is not none {
      is_listed = items[at - 1].meaning is :part(_, _)
      return if not is_listed and is_whole_label(text, items, at, is_parted) { at } else { none }
    }

    match items[at].meaning {
      :word(:open | :dash) => is_parted = true
      :word(word) if word.gives_side() and penalties.is_side_of_pay(items, at) => {}
      :word(:up_to | :filler | :for_hours | :close) | :part(:superannuation | :loading, _) => {}
      else => if spelling(text, items, at) is not ("on" | "at") { break }
    }
  }

  none
}

// After a bracket or a dash, the name may start a list, as in "$35 (overtime and penalties apply)".
fn is_whole_label(text: Str, items: [Item], name: Size, is_parted: Bool) -> Bool {
  next = name + 1 + Int(spelling(text, items, name + 1) is "rate" | "rates")
  match meaning_at(items, next) {
    :word(:stop | :close) | :money(_) => true
    _ if starts_line(text, items, next) => true
    :word(word) if word.gives_side() => not is_parted or penalties.is_side_of_pay(items, next)
    :word(:comma | :open | :dash | :conjunction | :per_other) => not is_parted
    else => not is_parted and spelling(text, items, next) is "after" | "for" | "on" | "thereafter"
  }
}
