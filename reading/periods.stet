// Finds a period that stands beside a part, as in "car allowance per month" and "monthly bonus".

import ../phrase { Period }
import ./items { Item, Meaning, has_no_ceiling, meaning_at }
import ./sentences
import ./subjects

// `last` is the position of its last item.
pub data Stated { period: Period, last: Size }

pub spec fn starts_at(stated: Stated?, items: [Item], at: Int) -> Bool {
  if stated is some(found) { has_no_ceiling(items, at, found.last) }
}

// Reads a word such as "monthly".
fn adjective(items: [Item], at: Size) -> Stated? {
  :word(:periodic(period)) = meaning_at(items, at) else return none
  Stated { period, last: at }
}

// Reads a period that's in the same sentence as the item before it.
pub fn read(text: Str, items: [Item], at: Size) -> Stated? {
  claim starts_at(result, items, at)

  stated = match meaning_at(items, at) {
    :word(:per(period)) => Stated { period, last: at }
    else => try adjective(items, at)
  }

  if opens_sentence(text, items, at, stated.last) { none } else { stated }
}

// A line that's only wrapped goes on in lower case, or with "Per". Others may begin "A day off" or
// "weekly lunches".
fn opens_sentence(text: Str, items: [Item], at: Size, last: Size) -> Bool {
  if not sentences.starts_line(text, items, at) { return false }
  if subjects.spelling(text, items, at).starts_with("per") { return false }
  text[items[at].start] is 'A'..='Z'
    or (adjective(items, at) is not none and meaning_at(items, last + 1) is :word(:unknown))
}

// Reads a period that follows a part, unless it describes what comes next, as in "weekly pay".
pub fn trailing(text: Str, items: [Item], at: Size, awaits_figure: Bool) -> Stated? {
  claim starts_at(result, items, at)

  stated = try read(text, items, at)
  if adjective(items, at) is none { return stated }
  if meaning_at(items, stated.last + 1) is :word(:kind(_)) { return none }

  var next = stated.last + 1
  while meaning_at(items, next) is :word(:link | :filler) { next += 1 }
  describes_pay = match meaning_at(items, next) {
    :money(money) => awaits_figure and money.period is none
    :word(:pay(_) | :base | :package | :on_target) => true
    else => names_payments(text, items, next)
  }

  if describes_pay { none } else { stated }
}

fn names_payments(text: Str, items: [Item], at: Size) -> Bool {
  subjects.spelling(text, items, at) is "payment" | "payments" | "payroll" | "instalments"
    | "installments"
}

// Reads a word such as "monthly" that comes straight before a sum or a part's name. The result
// takes in the name's describing word.
pub fn leading(text: Str, items: [Item], at: Size) -> Stated? {
  claim starts_at(result, items, at)

  stated = try adjective(items, at)
  if subjects.spelling(text, items, at - 1) is "paid" | "payable" { return none }

  // Before a sum, it could as well be about the words before it.
  if meaning_at(items, stated.last + 1) is :money(_) {
    return if starts_entry(meaning_at(items, at - 1)) { stated } else { none }
  }

  name = try find_name(text, items, stated.last + 1)
  Stated { ..stated, last: name - 1 }
}

fn starts_entry(previous: Meaning) -> Bool {
  previous is :word(
    :open | :dash | :link | :comma | :stop | :plus_sign | :conjunction | :leading(_) | :marker(_)
  )
}

// A name may have one describing word, and an allowance two, as in "mobile phone allowance".
fn find_name(text: Str, items: [Item], from: Size) -> Size? {
  claim if result is some(name) { has_no_ceiling(items, from, name) }

  var count = 0
  for at in from..items.size {
    if count > 2 { break }
    match items[at].meaning {
      // As in "accommodation allowance".
      :word(:kind(:other)) if meaning_at(items, at + 1) is :word(:kind(:allowance)) => count += 1
      :word(:kind(kind)) => return if count <= 1 + Int(kind is :allowance) { at } else { none }
      :word(:unknown | :place) if not names_payments(text, items, at) => count += 1
      // "On-call" is one word.
      :word(:dash) if at > from and subjects.is_hyphen(items, at) => count -= 1
      else => return none
    }
  }

  none
}
