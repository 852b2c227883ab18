// How an item is written in the text: its spelling, and what stands between it and its neighbours.

import ./items { Item }

// Returns the item's words in lower case, or nothing if there's no item there.
pub fn spelling(text: Str, items: [Item], at: Int) -> Text {
  as_written(text, items, at).lower_ascii()
}

// The words in `list` have spaces between them.
pub fn is_one_of(text: Str, items: [Item], at: Int, list: Str) -> Bool {
  written = as_written(text, items, at)
  list.words().any(word => word.equals_no_case_ascii(written))
}

// A part leaves out a period that follows it, so "$2k in perks a year" ends in "perks".
fn as_written(text: Str, items: [Item], at: Int) -> Str {
  item = items.get(at) else return ""
  text[item.start..item.suffix?.after else item.end]
}

// A capital after a full stop counts as the start of a line too.
pub fn starts_line(text: Str, items: [Item], at: Size) -> Bool {
  if at == 0 { return false }
  gap = text.slice(items[at - 1].end, items[at].start) else return false
  gap.has('\n') or (gap.has('.') and text[items[at].start] is 'A'..='Z')
}

// Says whether the sign at `at` touches the words on both sides of it.
pub fn is_hyphen(items: [Item], at: Size) -> Bool {
  items.get(at - 1)?.end == items[at].start and items.get(at + 1)?.start == items[at].end
}
