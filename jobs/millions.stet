// Tells by its size that a sum is a business's, as a budget or a sales target is.

import ../phrase { Sum }
import ../reading/items { Item, Meaning, meaning_at }
import ../reading/spellings { spelling, starts_line }
import ../reading/tokens { Token }
import ./labels

const million: Sum = 1_000_000

// A number of this size is written in full. A smaller one may share the other end's scale, as in
// "$5-20m".
const least_in_full: Sum = 1_000

// The reader has no such scale, and would take "$3 trillion" for $3 an hour.
fn says_trillion(word: Str) -> Bool { word.equals_no_case_ascii("trillion") }

// It's false of nearly every sentence, which saves reading them again.
pub fn may_be_in(text: Str, sentence: [Token]) -> Bool {
  sentence.any(token => match token.word {
    :number(_) => units_of(token) >= million.units
    else => says_trillion(text[token.start..token.end])
  })
}

// `items` have their numbers gathered, and not yet joined to any parts.
pub fn is_not_pay(text: Str, items: [Item], sum: Size, is_figure: Bool) -> Bool {
  // Size says nothing about a part's sum, as in "Salary $2m + $1m bonus".
  (is_figure or says_trillion(spelling(text, items, sum + 1)))
    and is_large(text, items, sum)
    and not follows_name(text, items, sum)
    and not precedes_name(text, items, sum)
    and not precedes_super(text, items, sum)
}

// A single phrase passes over all of the range in "Salary $150k - $20m projects". If the item at
// `at` is such a range, returns where the salary ends and where the business's sum starts.
pub fn part_from_salary(sentence: [Token], items: [Item], at: Size) -> (Size, Size)? {
  item = items[at]
  if item.meaning is not :word(:unknown) { return none }

  before = items[..at].find_last_where(each => not qualifies_sum(each.meaning)) else -1
  if not meaning_at(items, before).names_salary() { return none }

  range = tokens.between(sentence, item.start, item.end)
  first = try range.find_where(token => token.word is :number(_))
  last = try range.find_last_where(token => token.word is :number(_))
  (low, high) = (units_of(range[first]), units_of(range[last]))

  // Sums that are closer in size are more likely one range, as in "$900k - $1.2m depending".
  if not (least_in_full.units <= low < million.units <= high) or high < 5 * low { return none }
  end = first + Int(range[first + 1].word is :per(_) | :periodic(_))
  (range[end].end, range[last].start)
}

fn units_of(token: Token) -> i128 {
  :number(number) = token.word else panic("it's a number")
  i128(number.value.units) * number.scale
}

// It goes by the lower end, even in "up to $800k - $1.2m".
fn is_large(text: Str, items: [Item], at: Size) -> Bool {
  written = labels.without_ceiling(text, items[at]) else return false
  lowest = match written {
    :exactly(sum) | :between(sum, _) | :up_to(sum) | :from(sum) => sum
  }

  lowest >= million or says_trillion(spelling(text, items, at + 1))
}

// Fewer names count here than for a smaller salary, since a "package" or a "base" may be a
// business's.
fn makes_million_pay(text: Str, items: [Item], at: Int) -> Bool {
  meaning_at(items, at) is :word(:pay(:remuneration) | :on_target)
    or spelling(text, items, at) == "salary"
}

// A small word, an opening bracket, a bound or a period belongs to the sum that it's beside.
fn qualifies_sum(meaning: Meaning) -> Bool {
  meaning.is_small()
    or meaning is :word(:open | :up_to | :from | :to | :or_more | :per(_) | :periodic(_))
}

// The name is the earlier sum's in "$90k salary ($5m in sales)".
fn follows_name(text: Str, items: [Item], sum: Size) -> Bool {
  name = items[..sum].find_last_where(item => {
    not qualifies_sum(item.meaning) and item.meaning is not :word(:dash | :close)
  }) else return false

  is_parted = items[name..sum].any(item => item.meaning is :word(:dash | :open))
  makes_million_pay(text, items, name)
    and not (is_parted and is_ordinary_sum(text, items, name - 1))
}

// The name is the later sum's in "Projects $5m salary $90k".
fn precedes_name(text: Str, items: [Item], sum: Size) -> Bool {
  name = next_on_line(text, items, sum) else return false
  next = items[name + 1..].find_where(item => not item.meaning.is_small()) else 0
  makes_million_pay(text, items, name) and not is_ordinary_sum(text, items, name + 1 + next)
}

fn is_ordinary_sum(text: Str, items: [Item], at: Int) -> Bool {
  meaning_at(items, at) is :money(_) and not is_large(text, items, at)
}

// As in "+ 17% super", "(incl. super)" and "super included", but not "super fund".
fn precedes_super(text: Str, items: [Item], sum: Size) -> Bool {
  first = next_on_line(text, items, sum) else return false
  match items[first].meaning {
    :word(word) if word.gives_side() => {
      // More than a few words would be another clause.
      part = items[first + 1..].first_items(4).first_where(item => {
        item.meaning is not (:percent(_) | :money(_) | :word(:link | :filler | :unknown))
      })

      part?.meaning is some(:word(:kind(:superannuation | :loading)))
    }
    :word(:kind(:superannuation)) =>
      meaning_at(items, next_on_line(text, items, first) else items.size) is :word(:marker(_))
    else => false
  }
}

// Returns the position of the next word that isn't a small one or a bound, unless the line ends.
fn next_on_line(text: Str, items: [Item], after: Size) -> Size? {
  var is_bracketed = false
  for at in after + 1..items.size {
    if starts_line(text, items, at) { break }
    match items[at].meaning {
      :word(:open) => is_bracketed = true
      // Not so in "$90k for projects ($5m) + super".
      :word(:close) if is_bracketed => is_bracketed = false
      other => if not qualifies_sum(other) { return at }
    }
  }

  none
}
