// Tells when a loading with no other name is leave loading, as in "17.5% loading on annual leave".

import ../phrase { Part, Rate, Worth }
import ./items { Item, Meaning, keeps_bounds, meaning_at }
import ./spellings { is_one_of, spelling, starts_line }

// Awards give this rate for leave, and seldom for anything else.
const usual_leave_rate: Rate = 17.5

// Each of these says when a loading is paid, or what for.
const during = "on during while whilst when"
const other_prepositions = "for to in after before per if"

// These may come between a loading and its leave, as in "paid on all your accrued leave".
const words_before_leave =
  "paid payable applies applied also all any your you take taking accrued week "
    + "weeks days period periods recreation parental personal sick long service"

// These name other work that has a loading. Each may also end in "s".
const other_work = "casual shift shiftwork afternoon evening night nightshift weekend saturday "
  + "sunday public overtime"

// These may come between "no" and "annual leave", as in "no paid sick or annual leave".
const kinds_of_leave = "paid sick personal leave or and / of"

// More than a few words would be another clause.
const reach = 8

type Purpose = leave | other

// One mention of a loading. `purpose` is what it says that the loading is for.
data Mention { at: Size, purpose: Purpose? }

// One loading, with the first number that its mentions give.
data Loading { mentions: List<Mention>, worth: Worth }

// Returns the items with leave loading in place of each loading that's for leave.
pub fn resolve(text: Str, take items: List<Item>) -> List<Item> {
  claim keeps_bounds(old items, result)

  var resolved = items
  for loading in find(text, resolved) {
    by_rate: Purpose = if loading.worth == :percent(usual_leave_rate) { :leave } else { :other }
    shared = loading.mentions.filter_map(each => each.purpose).first() else by_rate
    for mention in loading.mentions {
      if (mention.purpose else shared) is :leave
          and resolved[mention.at].meaning is :part(_, worth) {
        resolved[mention.at].meaning = :part(:leave_loading, worth)
      }
    }
  }

  resolved
}

// Returns words for a part that give it the same kind without those that were around them.
pub fn words_alone(part: Part) -> Text {
  words = part.words.lower_ascii()
  is_named = ["leave", "holiday", "casual"].any(name => words.contains(name))
  match part.kind {
    :leave_loading if not is_named => words.replace("loading", "leave loading")
    :loading if not is_named and part.worth == :percent(usual_leave_rate) =>
      words.replace("loading", "casual loading")
    else => part.words
  }
}

// Gathers the mentions of each loading. If they were given different kinds, it would be counted
// twice, as in "incl. loading. The loading is 17.5%".
fn find(text: Str, items: [Item]) -> List<Loading> {
  var all = List<Loading>()
  for at, item in items {
    :part(:loading, worth) = item.meaning else continue
    mention = Mention { at, purpose: purpose_of(text, items, at) }
    refers_back = spelling(text, items, at - 1) is "the" | "this"
    if edit all.last() is some(earlier)
        and (refers_back or repeats(earlier.worth, worth, mention.purpose)) {
      earlier.mentions.push(mention)
      if earlier.worth is :unstated { earlier.worth = worth }
    } else {
      all.push(Loading { mentions: [mention], worth })
    }
  }

  all
}

// `purpose` is the later mention's.
fn repeats(earlier: Worth, later: Worth, purpose: Purpose?) -> Bool {
  if earlier is :unstated or later is :unstated { purpose is none } else { earlier == later }
}

fn purpose_of(text: Str, items: [Item], at: Size) -> Purpose? {
  (start, end) = clause_around(text, items, at)
  words = List.filled_by(end - start, i => spelling(text, items, start + i))
  leave = leave_before(text, items, at)
  is_in_lieu = words.any(word => word is "lieu" | "instead" | "place")
    or is_denied(text, items, leave else at)
    or List.filled_by(end - start, i => start + i).any(each => is_denied(text, items, each))
  if is_in_lieu or spelling(text, items, at).contains("casual") { return :other }

  // The words may come first, as in "On leave, 20% loading", unless they follow another loading.
  may_lead = start < at and meaning_at(items, start - 1) is not :part(:loading | :leave_loading, _)
  if is_on_leave(text, items, at + 1) or (may_lead and is_on_leave(text, items, start)) {
    return :leave
  }

  names_other_work = words.any(word => other_work.words().has(word.trim_suffix("s")))
  if names_other_work or has_other_name(text, items, at) { return :other }
  if leave is not none { return :leave }

  is_for_something = words[at + 1 - start..].any(is_preposition)
  if is_for_something and find_leave(text, items, at + 1) is none { :other } else { none }
}

fn is_preposition(word: Str) -> Bool {
  during.words().has(word) or other_prepositions.words().has(word)
}

// Returns where the words around the loading at `at` start and end.
fn clause_around(text: Str, items: [Item], at: Size) -> (Size, Size) {
  // A comma doesn't part it from "in lieu of leave", on either side.
  var start = at, end = at + 1
  if meaning_at(items, at - 1) is :word(:comma) and is_leave(text, items, at - 2) { start -= 1 }
  if meaning_at(items, end) is :word(:comma)
      and spelling(text, items, end + 1) is "in" | "instead" {
    end += 1
  }

  while start > max(at - reach, 0)
      and may_describe_loading(items[start - 1].meaning)
      and not starts_line(text, items, start) {
    start -= 1
  }

  while end < min(at + reach, items.size)
      and may_describe_loading(items[end].meaning)
      and not starts_line(text, items, end) {
    end += 1
  }

  (start, end)
}

fn may_describe_loading(meaning: Meaning) -> Bool {
  not meaning.gives_side()
    and meaning is not (:money(_) | :part(_, _) | :word(:comma | :stop | :conjunction))
}

// As in "17.5% site loading" and "on-call loading of 17.5%".
fn has_other_name(text: Str, items: [Item], at: Size) -> Bool {
  if not spelling(text, items, at).starts_with("loading") { return items[at].skipped is not none }
  meaning_at(items, at - 1) is :word(:unknown | :place | :part_time) | :part(:other, _)
    and spelling(text, items, at - 1) != "this"
    and not starts_line(text, items, at)
}

fn is_leave(text: Str, items: [Item], at: Int) -> Bool {
  meaning_at(items, at) is :word(:unknown)
    and (spelling(text, items, at) == "leave" or is_annual_leave(text, items, at))
}

fn is_annual_leave(text: Str, items: [Item], at: Int) -> Bool {
  words = spelling(text, items, at)
  words.starts_with("annual") and words.ends_with("leave")
}

// Says whether words such as "paid on annual leave" begin at `from`.
pub fn is_on_leave(text: Str, items: [Item], from: Size) -> Bool {
  leave = find_leave(text, items, from) else return false
  List.filled_by(leave - from, i => from + i).any(at => is_one_of(text, items, at, during))
}

// Returns where leave is named, if only small words and prepositions lead to it.
fn find_leave(text: Str, items: [Item], from: Size) -> Size? {
  for at in from..min(from + reach, items.size) {
    if is_leave(text, items, at) { return at }
    word = spelling(text, items, at)
    leads_on = items[at].meaning is :count(_) | :word(:link | :filler | :open)
    if not leads_on
        and not is_preposition(word)
        and not is_one_of(text, items, at, words_before_leave) {
      break
    }
  }

  none
}

// Returns where the leave is in "annual leave plus loading", if that's on the loading's line.
fn leave_before(text: Str, items: [Item], loading: Size) -> Size? {
  joint = loading - 1 - Int(spelling(text, items, loading - 1) is "a" | "an")
  leave = joint - 1 - Int(meaning_at(items, joint - 1) is :word(:open))
  is_joined =
    meaning_at(items, joint) is :word(:plus_sign) or spelling(text, items, joint) == "with"
  if is_joined and is_annual_leave(text, items, leave) and not starts_line(text, items, leave + 1) {
    leave
  } else {
    none
  }
}

// Says whether leave is named at `leave`, and isn't offered, as in "no annual leave".
fn is_denied(text: Str, items: [Item], leave: Size) -> Bool {
  if not is_leave(text, items, leave) { return false }
  var at = leave - 1
  while is_one_of(text, items, at, kinds_of_leave) { at -= 1 }
  spelling(text, items, at) is "no" | "without" | "lieu" | "instead"
}
