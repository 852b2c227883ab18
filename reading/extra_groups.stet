// Finds where a group of extras does the including in the figure's own sentence, as it does in
// "$70k + benefits including 17% super".

import ./items { Item, keeps_bounds, meaning_at }
import ./sentences
import ./spellings { spelling }
import ./subjects
import ./treatments

// Returns the items with `group_includes` in place of each such word for "including".
pub fn resolve(text: Str, items: [Item]) -> List<Item> {
  claim keeps_bounds(items, result)

  own = sentences.around_figure(text, items) else return items.list()
  var pending = items.list(), resolved = List<Item>()
  for at, item in items {
    invariant every i in at..items.size {
      if items[i].meaning is :word(:up_to) or pending[i].meaning is :money(_) {
        pending[i].meaning == items[i].meaning
      }
    }

    if own.start <= at < own.end and find_verb(text, items[..own.end], at) is some(verb) {
      if side_after(items[..own.end], at, verb) is some(side) { resolved.push(side) }

      // A comma here doesn't part the group from its contents.
      if items[at + 1].meaning is :word(:comma) { pending[at + 1].meaning = :word(:filler) }

      // On a line with no figure, the benefits' side is only assumed, as it is past a comma.
      if items[verb].meaning is :word(:benefits_include) {
        pending[at].meaning = :word(:comma)
      } else if item.meaning is :word(:unknown) {
        pending[at].meaning = :part(:other, :unstated)
      }

      pending[verb].meaning = :word(:group_includes)
    }

    resolved.push(pending[at])
  }

  resolved
}

// If a group's name is at `at`, returns where the word for "including" comes straight after it.
fn find_verb(text: Str, items: [Item], at: Size) -> Size? {
  claim if result is some(verb) {
    at < verb < items.size
      and items[verb].meaning is :word(:leading(_) | :marker(_) | :benefits_include)
      and (items[verb].meaning is not :word(:benefits_include)
        or items[at].meaning is :word(:filler))
  }

  var verb = at + 1
  if meaning_at(items, verb) is :word(:comma) { verb += 1 }
  if meaning_at(items, verb) is :word(:open) { verb += 1 }
  if not says_including(text, items, verb) or not names_group(text, items, at, verb) { return none }

  // A full stop parts them, though it doesn't end a sentence before "includes".
  has_full_stop = text.slice(items[at].end, items[verb].start) is some(gap) and gap.has('.')
  if has_full_stop { none } else { verb }
}

const names: List<Text> = [
  "benefits", "perks", "extras", "entitlements", "incentives", "allowances", "penalties",
]

// The name may end a longer part, as in "$2k in allowances".
fn is_group_name(text: Str, items: [Item], at: Int) -> Bool {
  words = spelling(text, items, at)
  is_part = meaning_at(items, at) is :part(_, _)
  names.has(if is_part { words.words().last() else words } else { words })
}

// Says whether "which include" or "that include" begins at `at`, straight after a group's name.
pub fn has_which_include(text: Str, items: [Item], at: Int) -> Bool {
  if meaning_at(items, at + 1) is not :word(:leading(:included)) { return false }

  var name = at - 1
  if meaning_at(items, name) is :word(:open) { name -= 1 }
  if meaning_at(items, name) is :word(:comma) { name -= 1 }
  spelling(text, items, at) is "which" | "that"
    and spelling(text, items, at + 1) == "include"
    and is_group_name(text, items, name)
}

// The benefits' name is a filler if their list has been marked already.
fn names_group(text: Str, items: [Item], at: Size, verb: Size) -> Bool {
  is_group_name(text, items, at)
    and (items[at].meaning is :word(:filler)) == (items[verb].meaning is :word(:benefits_include))
}

// "Incl." does in "perks incl. gym", but not in "perks incl." or "perks incl. in the rate".
fn says_including(text: Str, items: [Item], at: Size) -> Bool {
  if meaning_at(items, at) is :word(:leading(:included) | :benefits_include) { return true }
  if meaning_at(items, at) is not :word(:marker(:included)) { return false }

  next = items[at + 1..].first_where(item => not item.meaning.is_small()) else return false
  match spelling(text, items, at) {
    "inc" | "inc." | "incl" | "incl." => not subjects.is_before_container(text, items, at)
      and next.meaning is not :word(:comma | :close | :dash | :plus_sign | :conjunction | :per(_))
    "included" | "inclusive" => next.meaning is :part(_, _)
    else => false
  }
}

// In "benefits (including a car) on top", the group's side comes after its contents. Returns a word
// that gives the same side from before the group, unless the group has one already.
fn side_after(items: [Item], group: Size, verb: Size) -> Item? {
  claim if result is some(side) { side.meaning is :word(:leading(_)) }

  before = items[..group].last_where(item => item.meaning is not :word(:link | :filler | :unknown))
  if before is some(word) and word.meaning.gives_side() { return none }

  rest = items[verb + 1..]
  at = try rest.find_where(item => item.meaning is :word(:leading(_) | :marker(_)) | :money(_))
  :word(:marker(side)) = rest[at].meaning else return none
  last = try rest[..at].last_where(item => not item.meaning.is_small())
  ends_contents = match items[verb - 1].meaning {
    :word(:open) => last.meaning is :word(:close)
    :word(:comma) => last.meaning is :word(:comma)
    else => false
  }

  if not ends_contents or not treatments.can_trail(rest, at, side) { return none }
  Item { meaning: :word(:leading(side)), start: items[group].start, end: items[group].start }
}
