// Reads a pay phrase.

import ../phrase { Figure, Kind, Part, Phrase, has_each_kind_once }
import ../refusal { Refusal }
import ../rules/ceilings
import ./asides
import ./extra_groups
import ./figure_periods
import ./floors
import ./idioms
import ./items { Item, Meaning, Money, has_up_to, have_ceilings_of, may_name_package }
import ./links
import ./loadings
import ./mentions
import ./names
import ./packages
import ./perks
import ./quantities
import ./sentences
import ./taxes
import ./tokens { Token }
import ./treatments
import ./unread
import ./workloads

// A phrase, and what becomes of a period that no part has if the figure turns it down.
pub data Reading { phrase: Phrase, if_turned_down: TurnedDown? = none }

// `taker` is the super or loading whose sum gets the period. `unread` replaces the phrase's list.
pub data TurnedDown { taker: Kind?, unread: List<Text> }

pub fn read(text: Str) -> Phrase { read_in_full(text).phrase }

// With `is_called_package`, other words than these have called the figure a package.
pub fn read_in_full(text: Str, is_called_package: Bool = false) -> Reading {
  claim if succeeds { has_each_kind_once(result.phrase.parts) }
  claim if succeeds and tokens.split(text) returns all {
    ceilings.are_kept_by(result.phrase.figure, all)
  }

  all = tokens.split(text)
  if find_unsupported(text, all) is some(words) { fail Refusal.unsupported(words) }

  if all.first_where(token => token.word is :bad_number) is some(token) {
    fail Refusal.bad_number(text[token.start..token.end])
  }

  // A second figure goes first, since the passes below take the first sum for the only figure.
  grouped = asides.set_aside(group(text, all))

  // `extra_groups` has to follow `sentences`, which marks where a list of benefits starts.
  with_subjects = sentences.apply_subjects(text, grouped)
  items = extra_groups.resolve(text, with_subjects)

  // This starts again from `grouped`, since those two took "the package" for the figure.
  names_package = not is_called_package and grouped.any(item => may_name_package(item.meaning))
  larger = if names_package { packages.read_as_larger(text, grouped) } else { none }
  if larger is some(sided) {
    assemble(text, items, sided, is_called_package)
  } else {
    assemble(text, items, items, is_called_package)
  }
}

// Returns the first words that make the figure something other than Australian dollars before tax.
fn find_unsupported(text: Str, all: [Token]) -> Text? {
  first = try all.first_where(token => token.word is :currency | :after_tax)
  items = group(text, all) catch _ { List<Item>() }
  if not items.any(item => item.meaning is :money(_)) { return text[first.start..first.end] }

  found = [
    items.first_where(item => item.meaning is :word(:currency)),
    taxes.find_refused(text, items),
  ]
  item = try found.filter_map(each => each).min_by(each => each.start)
  text[item.start..item.end]
}

// Says whether "the package" would be something larger than the phrase's figure.
pub fn has_larger_package(text: Str) -> Bool {
  items = group(text, tokens.split(text)) catch _ { return false }
  packages.read_as_larger(text, asides.set_aside(items)) is not none
}

// Gives each number its meaning. `figure` is the pay, if an earlier sentence has given it.
//
// Each pass rewrites the items that the one before it left. Its comment says what it has to follow
// or come before.
pub fn group(text: Str, all: [Token], figure: Figure? = none) -> List<Item> {
  claim if succeeds { have_ceilings_of(result, all) }

  // This is first, since it makes the sums and percentages that all the others work on.
  gathered = quantities.gather(all)

  // These two need super's name and its number while they're still apart, so they come before
  // `mentions`. The perk goes first, so that what's sacrificed isn't taken for the employer's
  // floor.
  with_sacrifices = perks.join_sacrifices(text, gathered)
  with_floors = floors.resolve(text, with_sacrifices)

  // This makes the parts. Every later pass looks for those, or for the numbers that none has taken.
  with_parts = mentions.join(text, with_floors, figure)

  // This comes before `idioms` and `links`, which take any sum that's left for a figure.
  with_gains = taxes.claim_gains(text, with_parts)

  // This looks for the plus sign in "annual leave + loading", which `idioms` may rewrite.
  with_loadings = loadings.resolve(text, with_gains)

  // This comes before `workloads`, which has to see that "built in" is no more than an unknown word
  // in "2 days a week built in from home".
  with_idioms = idioms.resolve(text, with_loadings)
  with_workloads = workloads.join(text, with_idioms)

  // This is last, since it blanks out words that other passes go by, such as the "=" in `idioms`.
  links.resolve(text, with_workloads)
}

// The parts are read from `sided`, which differs from `items` if the package is larger than the
// figure. That never changes the figure, its period or its name.
fn assemble(text: Str, items: [Item], sided: [Item], is_called_package: Bool) -> Reading {
  claim if succeeds { has_each_kind_once(result.phrase.parts) }
  claim if succeeds and items.any(item => says_up_to(item.meaning)) {
    result.phrase.figure is :up_to(_)
  }

  claim if succeeds { is_figure_from(result.phrase.figure, items) }
  claim if succeeds { treatments.keeps_given_sides(sided, result.phrase.parts) }

  (at, money) = find_money(items)
  periods = figure_periods.find(text, items, at)
  name = names.beside(items, at)
  is_package = is_called_package or name is :package | :on_target
  var parts = treatments.read_parts(text, sided, is_package)
  if name is :on_target and not parts.any(part => part.kind is :commission | :bonus) {
    parts.push(Part { kind: :commission, treatment: :included, words: "commission" })
  }

  var phrase = Phrase {
    figure: apply_ceiling(money.figure, items),
    period: periods.own,
    shared_period: periods.shared,
    has_only_payday: periods.has_only_payday,
    is_package,
    parts,
    workload: workloads.find(items),
    quoted_for: workloads.quoted_for(items, at),
  }

  words = figure_periods.split_payday(text, sided)
  phrase.unread = unread.find(text, words, phrase, [periods.shared else periods.own])
  if not periods.is_loose { return Reading { phrase } }

  used = [periods.own, if periods.taker is none { none } else { periods.shared }]
  turned_down = TurnedDown { taker: periods.taker, unread: unread.find(text, words, phrase, used) }
  Reading { phrase, if_turned_down: turned_down }
}

spec fn says_up_to(meaning: Meaning) -> Bool {
  meaning is :word(:up_to) | :money(Money { figure: :up_to(_), .. })
}

// A figure with a lower bound is one of the items' own, and no "up to" was left over.
spec fn is_figure_from(figure: Figure, items: [Item]) -> Bool {
  figure is :up_to(_)
    or (not has_up_to(items)
      and items.any(item => item.meaning is :money(money) and money.figure == figure))
}

// Returns the phrase's one sum of money, and its position.
fn find_money(items: [Item]) -> (Size, Money) {
  claim if succeeds {
    every item in items {
      if item.meaning is :money(money) { money == result.1 }
    }
  }

  for at, item in items {
    :money(money) = item.meaning else continue
    if items[at + 1..].any(later => later.meaning is :money(_)) { fail Refusal.several_figures }
    return (at, money)
  }

  fail Refusal.no_figure
}

// An "up to" that no number has claimed is taken to be about the pay, wherever it stands. If it was
// about something else, the top of the range is still a true ceiling.
fn apply_ceiling(figure: Figure, items: [Item]) -> Figure {
  if items.any(item => item.meaning is :word(:up_to)) { :up_to(figure.highest()) } else { figure }
}
