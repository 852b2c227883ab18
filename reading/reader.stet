// Reads a pay phrase.

import ../phrase { Figure, Part, Period, Phrase, has_each_kind_once }
import ../refusal { Refusal }
import ./asides
import ./groups
import ./idioms
import ./items { Item, Meaning, Money, is_incidental }
import ./mentions
import ./names
import ./quantities
import ./sentences
import ./tokens { Token }
import ./treatments
import ./unread
import ./workloads

pub fn read(text: Str) -> Phrase {
  claim if succeeds { has_each_kind_once(result.parts) }

  all = tokens.split(text)
  if all.first_where(token => token.word is :unsupported) is some(token) {
    fail Refusal.unsupported(text[token.start..token.end])
  }

  if all.first_where(token => token.word is :bad_number) is some(token) {
    fail Refusal.bad_number(text[token.start..token.end])
  }

  items = sentences.apply_subjects(text, asides.set_aside(group(all)))
  assemble(text, groups.resolve(text, items))
}

// Gives each number its meaning.
pub fn group(all: [Token]) -> List<Item> {
  workloads.join(idioms.resolve(mentions.join(quantities.gather(all))))
}

fn assemble(text: Str, items: [Item]) -> Phrase {
  claim if succeeds { has_each_kind_once(result.parts) }
  claim if succeeds and items.any(item => says_up_to(item.meaning)) { result.figure is :up_to(_) }

  (at, money) = find_money(items)
  if money.has_other_period { fail Refusal.other_period }

  period = money.period else period_after(items[at + 1..]) else period_before(items[..at])
  name = names.beside(items, at)
  is_package = name is not :plain
  var parts = treatments.read_parts(text, items, is_package)
  if name is :on_target and not parts.any(part => part.kind is :commission | :bonus) {
    parts.push(Part { kind: :commission, treatment: :included, words: "commission" })
  }

  var phrase = Phrase {
    figure: apply_ceiling(money.figure, items),
    period,
    is_package,
    parts,
    workload: workloads.find(items),
    quoted_for: workloads.quoted_for(items, at),
  }

  phrase.unread = unread.find(text, items, phrase)
  phrase
}

spec fn says_up_to(meaning: Meaning) -> Bool {
  meaning is :word(:up_to) | :money(Money { figure: :up_to(_), .. })
}

// Returns the phrase's one sum of money, and its position.
fn find_money(items: [Item]) -> (Size, Money) {
  claim if succeeds {
    every item in items {
      if item.meaning is :money(money) { money == result.1 }
    }
  }

  for at, item in items {
    :money(money) = item.meaning else continue
    if items[at + 1..].any(later => later.meaning is :money(_)) { fail Refusal.several_figures }
    return (at, money)
  }

  fail Refusal.no_figure
}

// An "up to" that no number has claimed is taken to be about the pay, wherever it stands. If it was
// about something else, the top of the range is still a true ceiling.
fn apply_ceiling(figure: Figure, items: [Item]) -> Figure {
  if items.any(item => item.meaning is :word(:up_to)) { :up_to(figure.highest()) } else { figure }
}

// Finds the period in "$90k + super per annum", but not in "$90k + 2 RDOs per month" or "$35,
// weekly pay".
fn period_after(items: [Item]) -> Period? {
  for at, item in items {
    match item.meaning {
      :word(:per(period)) => return period
      :word(:periodic(period)) => return if at == items.size - 1 { period } else { none }
      :word(:base | :package | :on_target | :comma | :plus_sign | :leading(_) | :marker(_)) => {}
      :part(kind, _) if kind.goes_with_pay() => {}
      other => if not is_incidental(other) { return none }
    }
  }

  none
}

// Finds the period in "hourly rate of $45".
fn period_before(items: [Item]) -> Period? {
  nearest = try items.last_where(item => {
    not is_incidental(item.meaning) and item.meaning is not :word(:base | :package | :on_target)
  })

  if nearest.meaning is :word(:periodic(period)) { period } else { none }
}
