// Tells which of a sentence's sums are figures, and which are its parts'. A single phrase goes by
// its first figure alone, and takes any smaller number beside super or a loading for that part's.

import ../phrase { Period, Sum, times_a_year }
import ../pricing/gaps
import ../pricing/terms { Terms }
import ../reading/items { Item, Money }
import ../reading/quantities
import ../reading/reader
import ../reading/spellings { spelling }
import ../reading/tokens { Token }
import ./overtime
import ./penalties

// Returns the sentence's items, and the position of each figure among them.
pub fn find(text: Str, sentence: [Token], terms: Terms) -> (List<Item>, List<Size>) {
  all = with_or_as_comma(text, sentence)
  grouped = overtime.join_names(text, reader.group(text, all))
  var items = List<Item>(), sums = List<Size>()
  for at, item in grouped {
    figure = sums.last().map(last => money_at(items, last))
    pieces = match (item.meaning, figure) {
      (:part(kind, :sum(sum, some(period))), some(money))
        if kind.goes_with_pay() and is_too_large(sum, period, money, terms) => take_apart(all, item)
      // The first sum is the ordinary rate in "$35ph overtime rate $52ph".
      (:part(:other, _), none) if names_next_rate(text, all, grouped, at) => take_apart(all, item)
      (:money(money), some(later))
          if sums.size >= 2 and is_part_of(text, all, grouped, at, later) => {
        is_figure = money.period is some(period)
          and is_too_large(money.figure.highest(), period, later, terms)
        [if is_figure { item } else { Item { ..item, meaning: :word(:filler) } }]
      }
      (:money(Money { figure: :between(_, _), .. }), _) =>
        part_from_penalty(text, all, grouped, at) else [item]
      else => [item]
    }

    for piece in pieces {
      if piece.meaning is :money(_) { sums.push(items.size) }
      items.push(piece)
    }
  }

  // As a part, it would go with the figure before it in "$35ph, overtime rate $52ph".
  for sum in sums {
    if overtime.find_label(text, items, sum) is some(at) { items[at].meaning = :word(:unknown) }
  }

  (items, sums)
}

fn names_next_rate(text: Str, all: [Token], items: [Item], part: Size) -> Bool {
  rest = items[part + 1..]
  next = rest.find_where(item => item.meaning is :money(_) | :part(:other, _)) else return false
  words = take_apart(all, items[part]) + rest[..=next].list()
  last = words.size - 1
  (:money(first), :money(second)) = (words[0].meaning, words[last].meaning) else return false
  is_parted = text[words[0].end..words[1].start].find_in(ascii_set(".\n")) is not none
  overtime.find_label(text, words, last) == 1
    and first.figure.highest() < second.figure.highest()
    and (is_parted or spelling(text, words, 2) is "rate" | "rates" | "is")
}

// Returns the ends of a range as two sums, if the second is a penalty rate, as it is in "$35ph, up
// to $70ph on Sundays". A range that's written "$60-70ph" or "$60 to $70ph" has one label for both.
fn part_from_penalty(text: Str, all: [Token], items: [Item], at: Size) -> List<Item>? {
  range = tokens.between(all, items[at].start, items[at].end)
  joint = try range.find_last_where(token => {
    token.word is :up_to or (token.word is :to and token.end - token.start > "to".size)
  })

  is_parted = range.get(joint - 1)?.word is some(:comma | :conjunction | :per(_))
  if not is_parted { return none }

  // The label could be the next sum's, unless a comma comes first.
  end = items[at + 1..].find_where(item => item.meaning is :word(:comma) | :money(_))
  if end is some(offset) and items[at + 1 + offset].meaning is :money(_) { return none }

  is_penalty = match penalties.read(text, items[at..], 0) {
    :yes => true
    :if_higher => money_at(items, at).period is some(:hour)
    :no => false
  }

  if not is_penalty or penalties.read(text, items[..=at], at) is not :no { return none }
  quantities.gather(range[..joint]) + quantities.gather(range[joint..])
}

pub fn money_at(items: [Item], at: Size) -> Money {
  :money(money) = items[at].meaning else panic("it's a sum")
  money
}

// Otherwise the second sum would be the super's in "$90k + super or $40k part-time".
fn with_or_as_comma(text: Str, sentence: [Token]) -> List<Token> {
  var all = sentence.list()
  for at in 1..all.size {
    if all[at - 1].word is :kind(kind)
        and kind.goes_with_pay()
        and text[all[at].start..all[at].end].equals_no_case_ascii("or") {
      all[at].word = :comma
    }
  }

  all
}

// In a year, the sum would come to half the figure or more, as in "$100k + super ($50ph)".
fn is_too_large(sum: Sum, period: Period, figure: Money, terms: Terms) -> Bool {
  size = figure.figure.highest()
  own = figure.period else gaps.period_by_size(size, terms) else return false
  2 * times_a_year(period) * sum.units >= times_a_year(own) * size.units
}

// Returns a part's words, with its name and its sum apart.
fn take_apart(all: [Token], part: Item) -> List<Item> {
  quantities.gather(tokens.between(all, part.start, part.end)).map(item => match item.meaning {
    :word(:kind(kind)) => Item { ..item, meaning: :part(kind, :unstated) }
    else => item
  })
}

// The sum at `at` may be a later figure's part, though it's too large for the first, as it is in
// "$45ph or $90k + $10,800 super".
fn is_part_of(text: Str, all: [Token], items: [Item], at: Size, figure: Money) -> Bool {
  before = items[..at].last_where(item => item.meaning is :money(_))
  after = items[at + 1..].first_where(item => item.meaning is :money(_))
  words = tokens.between(all, before?.end else 0, after?.start else text.size)
  not reader.group(text, words, figure.figure).any(item => item.meaning is :money(_))
}
