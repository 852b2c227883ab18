// Tells which of a sentence's sums are figures, and which are its parts'. A single phrase goes by
// its first figure alone, and takes any smaller number beside super or a loading for that part's.

import ../phrase { Period, Sum }
import ../pricing/gaps
import ../pricing/terms { Terms }
import ../reading/items { Item, Money }
import ../reading/quantities
import ../reading/reader
import ../reading/repeats { times_a_year }
import ../reading/tokens { Token }

// Returns the sentence's items, and the position of each figure among them.
pub fn find(text: Str, sentence: [Token], terms: Terms) -> (List<Item>, List<Size>) {
  all = with_or_as_comma(text, sentence)
  grouped = reader.group(text, all)
  var items = List<Item>(), sums = List<Size>()
  for at, item in grouped {
    figure = sums.last().map(last => money_at(items, last))
    pieces = match (item.meaning, figure) {
      (:part(kind, :sum(sum, some(period))), some(money))
        if kind.goes_with_pay() and is_too_large(sum, period, money, terms) => take_apart(all, item)
      (:money(money), some(later))
          if sums.size >= 2 and is_part_of(text, all, grouped, at, later) => {
        is_figure = money.period is some(period)
          and is_too_large(money.figure.highest(), period, later, terms)
        [if is_figure { item } else { Item { ..item, meaning: :word(:filler) } }]
      }
      else => [item]
    }

    for piece in pieces {
      if piece.meaning is :money(_) { sums.push(items.size) }
      items.push(piece)
    }
  }

  (items, sums)
}

pub fn money_at(items: [Item], at: Size) -> Money {
  :money(money) = items[at].meaning else panic("it's a sum")
  money
}

// Otherwise the second sum would be the super's in "$90k + super or $40k part-time".
fn with_or_as_comma(text: Str, sentence: [Token]) -> List<Token> {
  var all = sentence.list()
  for at in 1..all.size {
    if all[at - 1].word is :kind(kind)
        and kind.goes_with_pay()
        and text[all[at].start..all[at].end].equals_no_case_ascii("or") {
      all[at].word = :comma
    }
  }

  all
}

// In a year, the sum would come to half the figure or more, as in "$100k + super ($50ph)".
fn is_too_large(sum: Sum, period: Period, figure: Money, terms: Terms) -> Bool {
  size = figure.figure.highest()
  own = figure.period else gaps.period_by_size(size, terms) else return false
  2 * times_a_year(period) * sum.units >= times_a_year(own) * size.units
}

// Returns a part's words, with its name and its sum apart.
fn take_apart(all: [Token], part: Item) -> List<Item> {
  quantities.gather(between(all, part.start, part.end)).map(item => match item.meaning {
    :word(:kind(kind)) => Item { ..item, meaning: :part(kind, :unstated) }
    else => item
  })
}

// The sum at `at` may be a later figure's part, though it's too large for the first, as it is in
// "$45ph or $90k + $10,800 super".
fn is_part_of(text: Str, all: [Token], items: [Item], at: Size, figure: Money) -> Bool {
  before = items[..at].last_where(item => item.meaning is :money(_))
  after = items[at + 1..].first_where(item => item.meaning is :money(_))
  words = between(all, before?.end else 0, after?.start else text.size)
  not reader.group(text, words, figure.figure).any(item => item.meaning is :money(_))
}

fn between(all: [Token], start: Size, end: Size) -> [Token] {
  all[
    all.partition_point(token => token.start < start)..all.partition_point(
      token => token.start < end
    )
  ]
}
