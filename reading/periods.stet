// Finds a period that stands beside a part, as in "car allowance per month" and "monthly bonus".

import ../phrase { Period }
import ./items { Item, has_no_ceiling, meaning_at }
import ./spellings { is_hyphen, is_one_of, spelling, starts_line }

// The period is none if it can't be converted, as a quarter or a shift can't. `last` is the
// position of its last item.
pub data Stated { period: Period?, last: Size }

pub spec fn starts_at(stated: Stated?, items: [Item], at: Int) -> Bool {
  if stated is some(found) { has_no_ceiling(items, at, found.last) }
}

// These words only count beside a part, so they aren't in the vocabulary of words.stet.
pub const other_adjectives =
  "quarterly nightly termly bimonthly biannual biannually semiannual semiannually"

// As in "half-yearly".
const multipliers = "half semi bi twice"

// These are periods after "a", "each", "every" or a slash. Almost any word is one after "per".
const units = "quarter qtr term semester season shift night weekend sale deal lead placement "
  + "referral visit session lesson trip delivery job meal km kilometre weeks months years"

// As in "per company policy".
const sources = "award agreement ea eba company policy our your"

fn is_unknown_in(text: Str, items: [Item], at: Size, list: Str) -> Bool {
  meaning_at(items, at) is :word(:unknown) and is_one_of(text, items, at, list)
}

pub fn is_unit(text: Str, items: [Item], at: Size) -> Bool { is_unknown_in(text, items, at, units) }

// Says whether "per shift", "a night" or the like begins at `at`.
pub fn is_other_unit(text: Str, items: [Item], at: Size) -> Bool {
  spelling(text, items, at) is "per" | "a" | "each" | "every" and is_unit(text, items, at + 1)
}

// Reads a word such as "monthly", "quarterly" or "six-monthly".
fn adjective(text: Str, items: [Item], at: Size) -> Stated? {
  claim starts_at(result, items, at)

  first = meaning_at(items, at)
  if first is :word(:periodic(period)) { return Stated { period, last: at } }

  // A plain number takes the next word with it, as in "6 monthly".
  is_count = first is :count(_)
  if is_unknown_in(text, items, at, other_adjectives)
      or (is_count and spelling(text, items, at).ends_with("ly")) {
    return Stated { period: none, last: at }
  }

  has_hyphen = meaning_at(items, at + 1) is :word(:dash) and is_hyphen(items, at + 1)
  last = at + 1 + Int(has_hyphen)
  is_multiple = meaning_at(items, last) is :word(:periodic(_))
    and (is_count or is_unknown_in(text, items, at, multipliers))
  if is_multiple { Stated { period: none, last } } else { none }
}

// Reads "per deal", "a night", "per 2 weeks" or "every sale".
fn with_unit(text: Str, items: [Item], at: Size) -> Stated? {
  claim starts_at(result, items, at)

  if meaning_at(items, at) is not :word(:per_other | :link | :unknown) { return none }
  first = spelling(text, items, at)
  unit = meaning_at(items, at + 1)
  if first is not ("per" | "a" | "each" | "every" | "/")
      or unit is not (:word(:unknown | :kind(:car) | :pay(_) | :place | :package)
        | :count(_)
        | :counts) {
    return none
  }

  is_period = is_unit(text, items, at + 1)
    or (first == "per" and not is_unknown_in(text, items, at + 1, sources))
  if not is_period { return none }
  Stated { period: none, last: at + 1 + Int(is_unit(text, items, at + 2)) }
}

// Reads "(per month)" or "(per new client)", but not "(monthly)", which may only say when the money
// arrives.
pub fn in_brackets(text: Str, items: [Item], at: Size) -> Stated? {
  claim starts_at(result, items, at)

  if meaning_at(items, at) is not :word(:open) { return none }
  stated = match meaning_at(items, at + 1) {
    :word(:per(period)) => Stated { period, last: at + 1 }
    else => try with_unit(text, items, at + 1)
  }

  has_more = items[at + 1].meaning is :word(:per_other)
    and meaning_at(items, stated.last + 1) is :word(:unknown)
  close = stated.last + 1 + Int(has_more)
  if meaning_at(items, close) is :word(:close) { Stated { ..stated, last: close } } else { none }
}

// Reads a period that's in the same sentence as the item before it.
pub fn read(text: Str, items: [Item], at: Size) -> Stated? {
  claim starts_at(result, items, at)

  stated = match meaning_at(items, at) {
    :word(:per(period)) => Stated { period, last: at }
    :word(:open) => return in_brackets(text, items, at)
    else => try (adjective(text, items, at) else with_unit(text, items, at))
  }

  says_when_paid =
    adjective(text, items, at) is not none and says_paid(text, items, stated.last + 1)
  if says_when_paid or opens_sentence(text, items, at, stated.last) { none } else { stated }
}

// "Paid quarterly" and "weekly paid" only say when the money arrives.
fn says_paid(text: Str, items: [Item], at: Int) -> Bool {
  spelling(text, items, at) is "paid" | "payable"
}

// A line that's only wrapped goes on in lower case, or with "Per". Others may begin "A day off" or
// "weekly lunches".
fn opens_sentence(text: Str, items: [Item], at: Size, last: Size) -> Bool {
  if not starts_line(text, items, at) { return false }
  if spelling(text, items, at).starts_with("per") { return false }
  text[items[at].start] is 'A'..='Z'
    or (adjective(text, items, at) is not none and meaning_at(items, last + 1) is :word(:unknown))
}

// Reads a period that follows a part, unless it describes what comes next, as in "weekly pay".
pub fn trailing(text: Str, items: [Item], at: Size, awaits_figure: Bool) -> Stated? {
  claim starts_at(result, items, at)

  stated = try read(text, items, at)
  if adjective(text, items, at) is none { return stated }
  if meaning_at(items, stated.last + 1) is :word(:kind(_)) { return none }

  var next = stated.last + 1
  while meaning_at(items, next).is_small() { next += 1 }
  describes_pay = match meaning_at(items, next) {
    :money(money) => awaits_figure and money.period is none
    :word(word) if word.names_pay() => true
    else => names_payments(text, items, next)
  }

  if describes_pay { none } else { stated }
}

fn names_payments(text: Str, items: [Item], at: Size) -> Bool {
  spelling(text, items, at) is "payment" | "payments" | "payroll" | "instalments" | "installments"
}

// Reads a word such as "monthly" that comes straight before a sum or a part's name. The result
// takes in the name's describing word.
pub fn leading(text: Str, items: [Item], at: Size) -> Stated? {
  claim starts_at(result, items, at)

  stated = try adjective(text, items, at)
  if says_paid(text, items, at - 1) or says_paid(text, items, stated.last + 1) { return none }

  // Before a sum, it could as well be about the words before it.
  if meaning_at(items, stated.last + 1) is :money(_) {
    return if meaning_at(items, at - 1).leads_to_entry() { stated } else { none }
  }

  name = try find_name(text, items, stated.last + 1)
  Stated { ..stated, last: name - 1 }
}

// A name may have one describing word, and an allowance two, as in "mobile phone allowance".
fn find_name(text: Str, items: [Item], from: Size) -> Size? {
  claim if result is some(name) { has_no_ceiling(items, from, name) }

  var count = 0
  for at in from..items.size {
    if count > 2 { break }
    match items[at].meaning {
      // As in "accommodation allowance".
      :word(:kind(:other)) if meaning_at(items, at + 1) is :word(:kind(:allowance)) => count += 1
      :word(:kind(kind)) => return if count <= 1 + Int(kind is :allowance) { at } else { none }
      :word(:unknown | :place) if not names_payments(text, items, at) => count += 1
      // "On-call" is one word.
      :word(:dash) if at > from and is_hyphen(items, at) => count -= 1
      else => return none
    }
  }

  none
}
