// Tells what one sentence of an advertisement is about: a figure, a note on a figure, or neither.

import ./drafts { Extras, Note, SideNote }
import ./phrase { Figure, Kind }
import ./pricing/gaps
import ./pricing/terms { Terms }
import ./reading/blankets
import ./reading/items { Item, Meaning, Money, may_name_package, meaning_at }
import ./reading/reader
import ./reading/sentences
import ./reading/spellings { spelling, starts_line }
import ./reading/subjects
import ./reading/tokens { Token }
import ./reading/treatments

// The figure is none if it can't be read.
pub type Topic = figure(Figure?) | note(Note) | other

// A sentence about pay is kept even if its figure can't be read, so that it's refused and not lost.
pub fn find(text: Str, sentence: [Token], earlier: Figure?, terms: Terms) -> Topic {
  is_about_pay = sentence.any(token => match token.word {
    :kind(kind) => kind.goes_with_pay()
    other => other.names_pay() or other is :pro_rata | :fte
  })

  has_dollars = sentence.any(token => token.word.has_dollar_sign())
  items = group_after(text, sentence, earlier) catch _ {
    return if is_about_pay { :figure(none) } else { :other }
  }

  if is_about_pay and sentence.any(token => token.word is :bad_number) { return :figure(none) }

  for at, item in items {
    :money(money) = item.meaning else continue
    if is_about_pay { return :figure(money.figure) }
    if has_dollars and (stands_alone(items, at) or suits_its_period(money, terms)) {
      return :figure(money.figure)
    }
  }

  if items.any(item => item.meaning is :money(_)) { return :other }
  about_pay = sentences.apply_subjects(text, items)
  if is_qualifier(about_pay) or calls_pay_a_maximum(text, items) { return :note(:qualifier) }

  benefits = names_of_benefits(text, about_pay)
  extras = Extras {
    benefits,
    package: name_of_package(sentence),
    inside: kinds_included(about_pay),
  }

  if items.any(item => may_name_package(item.meaning)) {
    all = names_of_benefits(text, sentences.apply_subjects(text, items, is_package_larger: true))
    if all != benefits { return :note(:extras(Extras { ..extras, in_package: all })) }
  }

  if benefits.is_empty() and extras.inside.is_empty() { :other } else { :note(:extras(extras)) }
}

// "The remuneration" may be the figure where "the package" is larger, so it keeps its name.
fn name_of_package(sentence: [Token]) -> Text {
  has_other_name = sentence.any(token => token.word is :package | :on_target)
  if has_other_name { "package" } else { "remuneration" }
}

// Reads a sentence that has no figure, and says whether it's about "all salaries" or the like.
pub fn read_sides(
  text: Str,
  sentence: [Token],
  earlier: Figure?,
  terms: Terms,
) -> (SideNote, Bool)? {
  :note(note) = find(text, sentence, earlier, terms) else return none
  items = group_after(text, sentence, earlier) catch _ { panic("its topic came from these items") }
  about_pay = sentences.apply_subjects(text, items)
  parts = treatments.read_parts(text, about_pay, false) catch _ { return none }
  names_package = items.any(item => may_name_package(item.meaning))
  subject = if names_package { name_of_package(sentence) } else { "pay" }
  (SideNote { note, parts, subject }, blankets.speaks_for_all(text, about_pay))
}

fn kinds_included(items: [Item]) -> List<Kind> {
  if not items.any(item => item.meaning.says_included()) { return [] }
  Kind.all.filter(kind => items.any(item => item.meaning == :part(kind, :unstated)))
}

// The sum in "This includes $12,000 super" belongs to a part of the earlier figure, though by
// itself it would be read as the pay.
pub fn group_after(text: Str, sentence: [Token], earlier: Figure?) -> List<Item> {
  alone = reader.group(text, sentence)
  figure = earlier else return alone
  sum = alone.find_where(item => item.meaning is :money(_)) else return alone

  items = reader.group(text, sentence, earlier)
  if items.any(item => item.meaning is :money(_)) { return alone }
  at = items.find_where(item => item.end >= alone[sum].end) else panic("the sum is in a part")
  is_described =
    items[at].meaning is :part(:allowance, _) and meaning_at(items, at - 1) is :word(:unknown)
  before = items[..at - Int(is_described)].last_where(item => not item.meaning.is_small())
  is_part = match before?.meaning {
    // Not so in "Salary including super $55k".
    some(word) if word.gives_side() =>
      starts_with_sum(items[at], alone, sum) or spelling(text, alone, sum - 1) == "of"
    // Nor in "$45ph super included".
    none if not is_described => spelling(text, items, at + 1) is "is" | "are"
    else => false
  }

  if is_part or only_prices_part(text, alone, sum, figure) { items } else { alone }
}

// A sentence does in "Super: $12,000" and "This includes super ($12,000)", if the sum is under half
// the figure. It doesn't in "Rate incl. super: $55k" or "Junior rate includes super: $35ph".
fn only_prices_part(text: Str, alone: [Item], sum: Size, figure: Figure) -> Bool {
  :money(money) = alone[sum].meaning else panic("it's the sum")
  if money.figure.highest() * 2 >= figure.highest() { return false }

  verb = alone.find_where(item => item.meaning is :word(:leading(_) | :marker(_)))
    else return alone.all(item => is_in_part(item.meaning))

  is_statement =
    subjects.is_main_verb(text, alone, verb) or spelling(text, alone, verb) == "excludes"
  is_plain_subject = List.filled_by(verb, at => at).all(at => {
    alone[at].meaning is :word(:link | :dash | :filler | :pay(_) | :package | :on_target)
      or spelling(text, alone, at) is "this" | "it"
  })

  verb < sum and is_statement and is_plain_subject
}

fn is_in_part(meaning: Meaning) -> Bool {
  meaning is :money(_)
    | :part(_, _)
    | :word(:per(_) | :periodic(_) | :link | :filler | :dash | :open | :close)
}

// The sum may have its period before it, as in "a monthly $900 super contribution".
fn starts_with_sum(part: Item, alone: [Item], sum: Size) -> Bool {
  first = if meaning_at(alone, sum - 1) is :word(:periodic(_)) { sum - 1 } else { sum }
  part.start >= alone[first].start
}

fn names_of_benefits(text: Str, items: [Item]) -> List<Text> {
  first = items.find_where(item => item.meaning is :word(:benefits_include)) else return []
  items[first..]
    .filter(item => item.meaning is :part(_, _))
    .map(part => copy text[part.start..part.end])
}

// As in "Project Manager - $120k", but not "deals worth $50k".
pub fn stands_alone(items: [Item], at: Size) -> Bool {
  before = items[..at].find_last_where(
    item => item.meaning is not :word(:link | :filler | :up_to | :maximum_term)
  ) else -1
  meaning_at(items, before) is :word(:stop | :dash | :comma | :open)
    and meaning_at(items, at + 1) is not :word(:unknown | :link | :for_hours)
}

// As in "Forklift driver $35ph", but not "gym pass worth $500 a year" or "parking is $10 a day".
pub fn suits_its_period(money: Money, terms: Terms) -> Bool {
  period = money.period else return false
  match gaps.period_by_size(money.figure.highest(), terms) {
    some(:day) => period is :day | :week
    some(likely) => period == likely
    none => period is not (:hour | :year)
  }
}

// Hours and days need "part-time" or "FTE" beside them, since they're often about something else.
fn is_qualifier(items: [Item]) -> Bool {
  has_treatment =
    items.any(item => item.meaning.gives_side() or item.meaning is :word(:benefits_include))
  says_part_time = items.any(item => item.meaning is :word(:part_time))
  items.any(item => match item.meaning {
    :part(kind, :unstated) => has_treatment and kind.goes_with_pay()
    :part(_, _) | :word(:pro_rata) | :workload(:share(_)) => true
    :workload(_) | :vague_workload => says_part_time
    else => false
  })
}

// As in "This is the maximum for the role", but not "This is the maximum security wing".
fn calls_pay_a_maximum(text: Str, items: [Item]) -> Bool {
  at = items.find_where(item => item.meaning is :word(:up_to)) else return false
  describes_next =
    meaning_at(items, at + 1) is :word(:unknown) and not starts_line(text, items, at + 1)
  if at < 3 or describes_next or spelling(text, items, at - 2) != "is" { return false }

  subjects.find(text, items, at - 2) is some(:pay | :package)
    or spelling(text, items, at - 3) is "this" | "that"
}
