// Reads a figure that an earlier one rises to, as in "$80k + super, rising to $90k".

import ../phrase { Part, Period, Phrase, has_each_kind_once, times_a_year, usual_treatment }
import ../pricing/gaps
import ../pricing/terms { Terms }
import ../reading/items { Item }
import ../reading/reader
import ../reading/repeats
import ../reading/tokens
import ../refusal { Refusal }
import ./figures { Found }
import ./groups { Member }

// The figure that a later one rises from. `at` is its position among those that were found, and
// `period` is what it's priced for. `is_to_base` says that the later one is called base.
pub data Start { at: Size, phrase: Phrase, period: Period, is_to_base: Bool }

// Returns the figure as a rise from a lower one in its sentence, or none if it isn't one. It then
// has that figure's place and name, so that neither restates the other.
pub fn find(figure: Found, readable: [Member], terms: Terms) -> Found? {
  words = try without_verb(figure.words)
  later = reader.read(words) catch _ { return none }
  others =
    readable[readable.partition_point(each => each.found.place.sentence < figure.place.sentence)..]
  is_to_base = figure.label.name is :base

  // The bracket only restates the start in "$80k + super ($89,600 package), rising to $90k".
  earlier = try others.last_where(each => {
    bracket = each.found.place.bracket
    (bracket == figure.place.bracket or bracket == others[0].found.place.bracket)
      and is_rise(later, each.pay.phrase, each.period(terms), terms)
  })

  var rise = copy figure
  rise.draft.text = words + figure.draft.text[figure.words.size..]
  rise.start = Start {
    at: earlier.at,
    phrase: earlier.pay.phrase,
    period: earlier.period(terms),
    is_to_base,
  }

  (rise.place, rise.label.name) = (earlier.found.place, earlier.found.label.name)
  rise
}

// A rise is per shift, or after tax, if the figure before it is. That one is unreadable for this
// `reason`.
pub fn shares_refusal(figure: Found, before: Found, reason: Refusal) -> Bool {
  if before.role is not none or before.place.sentence != figure.place.sentence { return false }

  words = without_verb(figure.words) else return false
  later = reader.read(words) catch _ { return false }
  reason is :unsupported(_) or (reason is :other_period and later.period is none)
}

fn is_verb(word: Str) -> Bool {
  word.first_bytes(6).equals_no_case_ascii("rising") or word.equals_no_case_ascii("increasing")
}

// If "rising to" or "increasing to" leads to the sum at `sum`, returns where those words start.
pub fn find_start(text: Str, items: [Item], sum: Size) -> Size? {
  for at in reverse 0..=sum {
    if is_verb(text[items[at].start..items[at].end]) { return at }
    if at < sum and items[at].meaning is not :word(:to | :link) { break }
  }

  none
}

// Returns the figure's words without their "rising to", or none if they have none. An "up to"
// stays.
fn without_verb(words: Str) -> Text? {
  if not words.words().any(word => is_verb(word.trim_start_chars(ascii_set("(")))) { return none }

  all = tokens.split(words)
  items = reader.group(words, all) catch _ { return none }
  sum = try items.find_where(item => item.meaning is :money(_))
  start = items[try find_start(words, items, sum)].start
  verb = try all.find_where(token => token.start == start)
  last = if all[verb].word is not :to and all[verb + 1].word is :to { verb + 1 } else { verb }
  if all[last].word is not :to and all[last + 1].word is not :up_to { return none }
  words[..start] + words[all[last].end..]
}

// Says whether the later figure comes to more in a year than the earlier, which is for `period`.
fn is_rise(later: Phrase, earlier: Phrase, period: Period, terms: Terms) -> Bool {
  own = if takes_period(later, earlier) {
    period
  } else {
    gaps.settle_period(later, terms) catch _ { return false }
  }

  times_a_year(own) * later.figure.highest().units
    > times_a_year(period) * earlier.figure.highest().units
}

// A sum that's many times as large goes by its own size, as in "$45ph, rising to $95,000".
fn takes_period(later: Phrase, earlier: Phrase) -> Bool {
  not states_period(later) and later.figure.highest().units < 5 * earlier.figure.highest().units
}

fn states_period(phrase: Phrase) -> Bool { (phrase.period else phrase.shared_period) is not none }

// Gives the later figure's `phrase` the earlier's period, name, parts and hours, where it states
// none itself.
pub fn carry_over(edit phrase: Phrase, start: Start, terms: Terms) {
  claim if has_each_kind_once(old phrase.parts) { has_each_kind_once(phrase.parts) }

  earlier = start.phrase

  // A period that's inferred for both is left to be listed for both.
  is_inferred =
    not states_period(earlier) and gaps.infer_period(phrase.figure, terms) == start.period
  if takes_period(phrase, earlier) and not is_inferred { phrase.period = start.period }

  phrase.is_package = phrase.is_package or (earlier.is_package and not start.is_to_base)
  if phrase.workload is none and phrase.quoted_for is none {
    (phrase.workload, phrase.quoted_for) = (earlier.workload, earlier.quoted_for)
  }

  has_other_period = gaps.settle_period(phrase, terms) != start.period
  offered = earlier.parts.filter_map(each => {
    var part = copy each

    // What's on top of a salary is inside the package in "$80k + super, rising to a $112k package".
    if phrase.is_package != earlier.is_package {
      (part.treatment, part.is_treatment_inferred) = (usual_treatment(phrase.is_package), true)
    }

    if has_other_period and part.kind.goes_with_pay() and part.worth is :sum(sum, none) {
      part.worth = :sum(sum, start.period)
    }

    giving_way(part, phrase.parts)
  })

  phrase.parts = repeats.join(phrase.parts, offered)
}

// Returns as much of the earlier figure's part as the later's `own` parts don't contradict.
fn giving_way(take earlier: Part, own: [Part]) -> Part? {
  var part = earlier
  if not part.kind.can_repeat and own.first_where(each => each.kind == part.kind) is some(same) {
    if not same.is_treatment_inferred { part.treatment = same.treatment }
    if same.worth is not :unstated { part.worth = same.worth }
  }

  _ = repeats.join(own, [part]) catch _ { return none }
  part
}
