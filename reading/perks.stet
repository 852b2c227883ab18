// Keeps what salary packaging or salary sacrifice offers from being read as the pay or its super.

import ./items { Item, Meaning, has_no_ceiling, joins_no_bound, keeps_bounds, meaning_at }
import ./mentions
import ./spellings { spelling, starts_line }

// A perk's name, which ends at `last`.
data Name { is_sacrifice: Bool, last: Size }

fn name_at(text: Str, items: [Item], at: Int) -> Name? {
  claim if result is some(name) { has_no_ceiling(items, at, name.last) }

  match meaning_at(items, at) {
    :word(:kind(:other)) | :part(:other, _) => {
      words = text[items[at].start..items[at].end].lower_ascii()
      is_sacrifice = words.contains("sacrific")
      is_packaging = words.contains("salary") and words.contains("packaging")
      if is_sacrifice or is_packaging { Name { is_sacrifice, last: at } } else { none }
    }
    :word(:pay(:salary)) if is_verb(text, items, at + 1) => Name {
      is_sacrifice: true,
      last: at + 1,
    }
    _ if is_verb(text, items, at) => Name { is_sacrifice: true, last: at }
    else => none
  }
}

// "Sacrifice" by itself may mean anything, unless it's into super.
pub fn is_named(text: Str, items: [Item], at: Size) -> Bool {
  name_at(text, items, at) is not none and not is_verb(text, items, at)
}

// As in "can be sacrificed into super".
fn is_verb(text: Str, items: [Item], at: Int) -> Bool {
  claim if result { meaning_at(items, at) is :word(:unknown) }

  meaning_at(items, at) is :word(:unknown)
    and text[items[at].start..items[at].end].first_bytes(8).equals_no_case_ascii("sacrific")
}

// Returns the items with one benefit in place of each "salary sacrifice $10,000 into super".
pub fn join_sacrifices(text: Str, take items: List<Item>) -> List<Item> {
  claim keeps_bounds(old items, result)

  if not items.any(item => item.meaning.names_super()) { return items }

  var joined = List<Item>(), at = 0
  while at < items.size {
    (meaning, last) = read_from_name(text, items, at)
      else read_to_name(text, items, at)
      else (items[at].meaning, at)
    joined.push(Item { meaning, start: items[at].start, end: items[last].end })
    at = last + 1
  }

  joined
}

fn is_number(meaning: Meaning) -> Bool { meaning is :money(_) | :percent(_) }

// With no number, it's left for the next step to find one before it.
fn benefit(number: Meaning?) -> Meaning {
  claim result is not :money(_)

  match number {
    some(:money(money)) => :part(:other, mentions.worth_of(money))
    some(:percent(:percent(rate))) => :part(:other, :percent(rate))
    some(_) => :part(:other, :variable)
    none => :word(:kind(:other))
  }
}

// Reads "salary sacrifice up to $30,000 into super" or "salary sacrifice into super of $10,000".
fn read_from_name(text: Str, items: [Item], first: Size) -> (Meaning, Size)? {
  claim if result is some((meaning, last)) { joins_no_bound(items, first, last, meaning) }

  name = try name_at(text, items, first)
  fund = try find_super(text, items, name.last + 1)
  words = items[name.last + 1..fund]
  if words.count(item => is_number(item.meaning)) > 1 { return none }

  before = words.first_where(item => is_number(item.meaning))?.meaning
  end = if before is none { sum_after(items, fund) else fund } else { fund }
  number = if end > fund { some(items[end].meaning) } else { before }
  has_bracket = items[first..end].any(item => item.meaning is :word(:open))

  // The percentage is the employer's in "salary packaging - 17% paid into super".
  is_parted = has_bracket or words.any(item => item.meaning is :word(:dash))
  if number is some(:percent(_)) and (is_parted or not name.is_sacrifice) { return none }

  is_plain =
    name.is_sacrifice and number is some(:money(_)) and words.all(item => is_number(item.meaning))
  if not is_plain and not goes_into(text, items, fund) { return none }
  (benefit(number), end + Int(has_bracket and meaning_at(items, end + 1) is :word(:close)))
}

// Reads "up to $30,000 into super via salary sacrifice" or "super by $10,000 with salary
// sacrifice".
fn read_to_name(text: Str, items: [Item], first: Size) -> (Meaning, Size)? {
  claim if result is some((meaning, last)) { joins_no_bound(items, first, last, meaning) }

  (number, end) = try number_with_super(text, items, first)
  link = end + 1 + Int(is_unknown(text, items, end + 1, "fund"))
  if meaning_at(items, link) is not :word(:unknown | :conjunction) { return none }
  name = try name_at(text, items, link + 1)

  // The sum is the employer's in "+ $10,800 into super with salary sacrifice available".
  is_by_means = match spelling(text, items, link) {
    "via" | "through" | "by" | "using" => true
    "with" => number is :money(_)
      and meaning_at(items, first - 1) is not :word(:plus_sign)
      and meaning_at(items, name.last + 1) is not :word(:unknown)
    else => false
  }

  if is_by_means { (benefit(number), name.last) } else { none }
}

// Returns the number in "$10,000 into super" or "super by $10,000", and where those words end.
fn number_with_super(text: Str, items: [Item], first: Size) -> (Meaning, Size)? {
  claim if result is some((_, last)) { has_no_ceiling(items, first, last) }

  (own, later) = (meaning_at(items, first), meaning_at(items, first + 2))
  if own.names_super() and is_unknown(text, items, first + 1, "by") and is_number(later) {
    return (later, first + 2)
  }

  if not is_number(own) { return none }
  fund = try find_super(text, items, first + 1)
  is_plain = items[first + 1..fund].all(item => item.meaning is :word(:unknown | :link | :to))
  if is_plain and goes_into(text, items, fund) { (own, fund) } else { none }
}

fn is_unknown(text: Str, items: [Item], at: Size, word: Str) -> Bool {
  claim if result { meaning_at(items, at) is :word(:unknown) }

  meaning_at(items, at) is :word(:unknown) and spelling(text, items, at) == word
}

// Returns where super is named, if only plain words and numbers lead to it.
fn find_super(text: Str, items: [Item], from: Size) -> Size? {
  claim if result is some(at) { has_no_ceiling(items, from, at) }

  // More than a few words would be another clause.
  for at in from..min(from + 10, items.size) {
    if starts_line(text, items, at) and text[items[at].start] is not 'a'..='z' { break }
    word = spelling(text, items, at)
    if word.starts_with("employer") { break }
    match items[at].meaning {
      :word(:kind(:superannuation)) => return at
      :money(_) | :percent(_) => {}
      :word(:unknown | :link | :filler | :to | :dash | :open | :per(_) | :periodic(_)) => {}
      :word(:pay(_)) if spelling(text, items, at - 1) == "your" => {}
      :word(:marker(:added)) if word is "extra" | "additional" => {}
      else => break
    }
  }

  none
}

// As in "into super" and "to your own super".
fn goes_into(text: Str, items: [Item], fund: Size) -> Bool {
  var at = fund - 1
  while spelling(text, items, at) is "your" | "own" | "a" | "the" { at -= 1 }
  spelling(text, items, at) is "into" | "to" | "in" | "towards"
}

// A larger or an hourly sum is the pay, as in "Salary sacrifice into super - $90,000".
fn sum_after(items: [Item], fund: Size) -> Size? {
  claim if result is some(at) { has_no_ceiling(items, fund + 1, at) }

  for at in fund + 1..items.size {
    match items[at].meaning {
      :word(:link | :filler | :dash | :open) => {}
      :money(money)
        if money.figure.highest() < mentions.surely_pay and money.period is not some(:hour) =>
          return at
      else => break
    }
  }

  none
}
