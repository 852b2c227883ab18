// Tells whether "take-home", "net" or the like is about the pay, or only about what a tax perk does
// for it, as in "salary packaging to increase your take-home pay".

import ../phrase { Sum }
import ./items { Item, Meaning, is_incidental, keeps_bounds, meaning_at }
import ./mentions
import ./perks
import ./spellings { spelling, starts_line }

fn is_tax_word(meaning: Meaning) -> Bool { meaning is :word(:after_tax) }

fn find_perk(text: Str, sentence: [Item]) -> Size? {
  for at in 0..sentence.size {
    if perks.is_named(text, sentence, at) { return at }
  }

  none
}

// Returns the first such word that has the phrase refused.
pub fn find_refused(text: Str, items: [Item]) -> Item? {
  for sentence in items.split_where(item => item.meaning is :word(:stop)) {
    first = sentence.first_where(item => is_tax_word(item.meaning)) else continue
    if find_perk(text, sentence) is none { return first }

    for at, item in sentence {
      word = match item.meaning {
        :money(_) => word_before(text, sentence, at) else word_after(text, sentence, at)
        // As in "This salary is after tax".
        :word(:after_tax)
          if spelling(text, sentence, at - 1) is "is" | "are"
            and names_income(text, sentence, at - 2) => some(at)
        else => none
      }

      if word is some(found) { return sentence[found] }
    }
  }

  none
}

fn names_income(text: Str, items: [Item], at: Int) -> Bool {
  meaning_at(items, at).names_pay()
    or spelling(text, items, at) is "income" | "earnings" | "figure" | "amount" | "payment"
}

// A word for after tax is still beside the figure with one of these between them.
fn keeps_beside(text: Str, items: [Item], at: Size) -> Bool {
  is_incidental(items[at].meaning)
    or items[at].meaning is :word(:per(_) | :periodic(_))
    or names_income(text, items, at)
}

// A figure with no name beside it has the last one in its clause, as in "Take-home pay with salary
// packaging is $70,000".
fn word_before(text: Str, items: [Item], sum: Size) -> Size? {
  var has_name = names_income(text, items, sum + 1), is_beside = true, is_parted = false
  for at in reverse 0..sum {
    meaning = items[at].meaning
    if is_tax_word(meaning) and is_beside { return at }
    if meaning is :money(_) | :word(:comma | :plus_sign) { break }

    is_parted = is_parted or meaning is :word(:dash)
    if names_income(text, items, at) {
      if is_parted and (has_name or not is_beside) { break }
      (has_name, is_beside, is_parted) = (true, true, false)
    } else if not keeps_beside(text, items, at) {
      if has_name { break }
      is_beside = false
    }
  }

  none
}

// Past a comma, a dash, a bracket or a line break, the word has to be all of its clause. It isn't
// in "$90k, take home more with salary packaging".
fn word_after(text: Str, items: [Item], sum: Size) -> Size? {
  var is_parted = false
  for at in sum + 1..items.size {
    meaning = items[at].meaning
    is_parted =
      is_parted or meaning is :word(:comma | :dash | :open) or starts_line(text, items, at)
    if is_tax_word(meaning) {
      return if not is_parted or is_whole_clause(text, items, at) { at } else { none }
    }

    if meaning is not :word(:comma) and not keeps_beside(text, items, at) { break }
  }

  none
}

// The word may go on, as in "take-home pay" and "net of tax".
fn is_whole_clause(text: Str, items: [Item], word: Size) -> Bool {
  var next = word + 1
  while names_income(text, items, next) or spelling(text, items, next) is "of" | "tax" { next += 1 }
  after = meaning_at(items, next)
  after is :word(:stop | :comma | :close | :conjunction | :per(_)) or after.gives_side()
}

// Returns the items with a benefit in place of each sum that only says what such a perk is worth,
// as in "salary packaging lifts your take-home pay by $5,000". Otherwise that would be a figure.
pub fn claim_gains(text: Str, take items: List<Item>) -> List<Item> {
  claim keeps_bounds(old items, result)

  var claimed = items
  for at in find_gains(text, claimed) {
    if claimed[at].meaning is :money(money) {
      claimed[at].meaning = :part(:other, mentions.worth_of(money))
    }
  }

  claimed
}

fn find_gains(text: Str, items: [Item]) -> List<Size> {
  var found = List<Size>(), start = 0
  if not items.any(item => is_tax_word(item.meaning)) { return found }

  for sentence in items.chunks_by(item => item.meaning is :word(:stop)) {
    if sentence.any(item => is_tax_word(item.meaning)) and find_perk(text, sentence) is some(perk) {
      for at in 0..sentence.size {
        if is_gain(text, sentence, at, perk) { found.push(start + at) }
      }
    }

    start += sentence.size
  }

  found
}

// A smaller sum for a year is taken to be the perk's.
const gains_below: Sum = 20_000

fn is_gain(text: Str, items: [Item], at: Size, perk: Size) -> Bool {
  :money(money) = items[at].meaning else return false
  if spelling(text, items, at - 1) is "by" | "extra" | "additional" { return true }
  if money.figure.highest() >= gains_below { return false }

  // As in "$100 a week more" and "adds $100 a week to your take-home pay".
  next = spelling(text, items, at + 1)
  is_added = next is "to" | "in"
    and spelling(text, items, at + 2) == "your"
    and is_tax_word(meaning_at(items, at + 3))
  if is_added or next == "more" { return true }

  // As in "salary packaging and $2,650 a year for meals".
  at > perk
    and money.period is some(:year)
    and word_before(text, items, at) is none
    and word_after(text, items, at) is none
}
