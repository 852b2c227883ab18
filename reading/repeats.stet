// Makes one part of what a phrase speaks of twice, as in "+ super (super is 12%)".

import ../phrase { Kind, Part, Treatment, Worth, has_each_kind_once, times_a_year }
import ../refusal { Refusal }
import ./items { Money }
import ./periods
import ./quantities
import ./tokens

pub data Mention {
  part: Part,
  // It's in a list of the job's benefits, which may be on either side.
  is_benefit: Bool,
  name: Name,
}

// What tells one allowance from another.
pub type Name =
  | unnamed
  // As in "tool allowance".
  | named(Text)
  // As in "the allowance".
  | as_before

// Goes by the word before "allowance". `words` runs from the item before the part to its end.
pub fn name_of_allowance(words: Str) -> Name {
  all = tokens.split(words)
  at = all.find_last_where(token => token.word is :kind(:allowance)) else return :unnamed
  before = all.get(at - 1) else return :unnamed
  name = words[before.start..before.end].lower_ascii()
  if name is "the" | "this" { return :as_before }

  // As in "the monthly allowance".
  is_period = before.word is :periodic(_) or periods.other_adjectives.words().has(name)
  if is_period and at == 2 and words[..all[0].end].lower_ascii() is "the" | "this" {
    return :as_before
  }

  if name is "in" | "as" | "our" | "your" { return :unnamed }
  if before.word is :unknown and name[0].is_letter() { :named(name) } else { :unnamed }
}

pub spec fn is_stated(part: Part, kind: Kind, treatment: Treatment) -> Bool {
  part.kind == kind and part.treatment == treatment and not part.is_treatment_inferred
}

// A mention whose side is stated has a part of its kind on that side.
spec fn keeps_side(parts: [Part], said: Part) -> Bool {
  said.is_treatment_inferred or parts.any(part => is_stated(part, said.kind, said.treatment))
}

// A mention among the benefits takes its side from any other, so those come last.
pub fn merge(mentions: [Mention]) -> List<Part> {
  claim if succeeds { has_each_kind_once(result) }
  claim if succeeds {
    every mention in mentions { keeps_side(result, mention.part) }
  }

  var parts = List<Part>(), names = List<Name>()
  in_order = spread_conditions(mentions).sorted_by(each => each.is_benefit)
  for done, mention in in_order {
    invariant every each in in_order[..done] { keeps_side(parts, each.part) }

    if find_earlier(parts, names, mention) is some(at) {
      treatment = if has_no_side(mention) { parts[at].treatment } else { mention.part.treatment }
      parts[at] = combine(parts[at], Part { ..mention.part, treatment })
    } else {
      parts.push(mention.part)
      names.push(mention.name)
    }
  }

  parts
}

// The second $100 is per shift too in "$100 meal allowance per shift. The allowance is $100". So is
// the second 2% on sales in "2% commission on sales. The commission is 2%".
fn spread_conditions(mentions: [Mention]) -> List<Mention> {
  if not mentions.any(each => each.part.worth is :sum(_, none) | :percent(_)) {
    return mentions.list()
  }

  conditional = mentions.filter_map(without_condition)
  mentions.map(mention => {
    is_conditional = conditional.any(each => is_same_worth(each, mention))
    worth = if is_conditional { Worth.variable } else { mention.part.worth }
    Mention { ..mention, part: Part { ..mention.part, worth } }
  })
}

// A part with one exact sum or percentage is only variable because of what that's for. Returns it
// with just that number.
fn without_condition(mention: Mention) -> Mention? {
  if mention.part.worth is not :variable { return none }
  items = quantities.gather(tokens.split(mention.part.words)) catch _ { return none }
  for item in items {
    worth: Worth = match item.meaning {
      :money(Money { figure: :exactly(sum), .. }) => :sum(sum, none)
      :percent(:percent(rate)) => :percent(rate)
      else => continue
    }

    return Mention { ..mention, part: Part { ..mention.part, worth } }
  }

  none
}

fn is_same_worth(first: Mention, second: Mention) -> Bool {
  first.part.worth == second.part.worth and match (first.part.kind, second.part.kind) {
    (_, :allowance) => is_same_allowance(first.part, first.name, second)
    (:allowance, :car) => is_same_allowance(second.part, second.name, first)
    (kind, _) => kind == second.part.kind and not kind.can_repeat
  }
}

fn has_no_side(mention: Mention) -> Bool {
  mention.is_benefit and mention.part.is_treatment_inferred
}

// Returns the position of the part that's being mentioned again. Each part has one of `names`.
fn find_earlier(parts: [Part], names: [Name], mention: Mention) -> Size? {
  kind = mention.part.kind
  if not kind.can_repeat { return parts.find_where(part => part.kind == kind) }

  if has_no_side(mention)
      and parts.find_where(part => is_repeated_by(part, mention.part)) is some(at) {
    return at
  }

  // With no name, one that's said to be on top is always a new one, and needs no search.
  is_said_on_top = mention.part.treatment is :added and not mention.part.is_treatment_inferred
  if kind is not :allowance or (is_said_on_top and mention.name is :unnamed) { return none }

  for at, part in parts {
    if is_same_allowance(part, names[at], mention) { return at }
  }

  none
}

// A job can have several allowances, but its benefits may list one that the figure includes.
fn is_repeated_by(part: Part, benefit: Part) -> Bool {
  has_same_words = part.words.equals_no_case_ascii(benefit.words)
  part.kind == benefit.kind
    and part.worth == benefit.worth
    and (has_same_words or (part.treatment is :included and part.worth is not :unstated))
}

fn is_same_allowance(part: Part, name: Name, mention: Mention) -> Bool {
  later = mention.part
  if part.kind is :car {
    return mention.name is not :named(_) and would_be_added_again(part, later)
  }

  part.kind is :allowance and match (name, mention.name) {
    (:named(first), :named(second)) => can_agree(part.worth, later.worth) and first == second
    (_, :as_before) | (:as_before, _) => can_agree(part.worth, later.worth)
    else => would_be_added_again(part, later) or would_be_added_again(later, part)
  }
}

// With no name to tell them apart, a sum that's included isn't also assumed to be on top.
fn would_be_added_again(included: Part, other: Part) -> Bool {
  included.treatment is :included
    and other.treatment is :added
    and other.is_treatment_inferred
    and included.worth is :percent(_) | :sum(_, _)
    and other.worth is not :unstated
    and can_agree(included.worth, other.worth)
}

// One may leave out the number or the period of a sum, or quote the sum for another period.
fn can_agree(first: Worth, second: Worth) -> Bool {
  match (first, second) {
    (:unstated, _) | (_, :unstated) => true
    (:percent_between(_, _), :variable) | (:variable, :percent_between(_, _)) => true
    (:percent_between(a, b), :percent_between(c, d)) => max(a, c) <= min(b, d)
    (:sum(a, of_a), :sum(b, of_b)) if a == b and (of_a is none or of_b is none) => true
    (:sum(a, of_a), :sum(b, of_b)) if (of_a else :year) != (of_b else :year) =>
      are_close(a.units * times_a_year(of_a), b.units * times_a_year(of_b))
    else => first == second
  }
}

// An advertiser may round a quote, as in "$5,000, or $100 a week".
fn are_close(a: i128, b: i128) -> Bool { min(a, b) * 100 >= max(a, b) * 95 }

// What one mention states wins over what the other only implies. Two guesses that differ settle on
// included, which can't count the part twice.
fn combine(first: Part, second: Part) -> Part {
  are_both_stated = not first.is_treatment_inferred and not second.is_treatment_inferred
  if (are_both_stated and first.treatment != second.treatment)
      or not can_agree(first.worth, second.worth) {
    fail Refusal.contradictory(first.kind)
  }

  var part = first
  if first.is_treatment_inferred
      and (not second.is_treatment_inferred or second.treatment is :included) {
    (part.treatment, part.is_treatment_inferred) = (second.treatment, second.is_treatment_inferred)
  }

  gives_period = first.worth is :sum(a, none) and second.worth is :sum(b, some(_)) and a == b
  gives_rates = first.worth is :variable and second.worth is :percent_between(_, _)
  if first.worth is :unstated or gives_period or gives_rates {
    (part.worth, part.words) = (second.worth, second.words)
  } else if (first.worth, second.worth) is (:percent_between(a, b), :percent_between(c, d)) {
    part.worth = :percent_between(max(a, c), min(b, d))
  }

  part
}

// Puts each allowance's name among its words, which lack it in "tool allowance of $2k". The parts
// were read from `text`.
pub fn name_allowances(text: Str, edit parts: List<Part>) {
  claim if has_each_kind_once(old parts) { has_each_kind_once(parts) }

  var done = 0
  for edit part in parts {
    if part.kind is not :allowance { continue }
    start = done + (text[done..].find_bytes(part.words) else continue)
    before = text[..start].trim_end().last_bytes(40).words().last() else ""
    done = start + part.words.size
    if name_of_allowance(part.words) is :unnamed
        and name_of_allowance("{before} {part.words}") is :named(name) {
      part.words = "{name} {part.words}"
    }
  }
}

pub spec fn keeps_sides(parts: [Part], said: [Part]) -> Bool {
  every part in said { keeps_side(parts, part) }
}

// Returns the parts of two phrases for one job, with those that both have just once.
pub fn join(earlier: [Part], later: [Part]) -> List<Part> {
  claim if succeeds and has_each_kind_once(earlier) { has_each_kind_once(result) }
  claim if succeeds { keeps_sides(result, earlier) and keeps_sides(result, later) }

  var parts = earlier.list()

  // Each of these may be the same as one later part at most.
  var unmatched: List<Size> = List.filled_by(earlier.size, at => at)
  for part in later {
    same = if part.kind.can_repeat {
      take_match(parts, edit unmatched, part)
    } else {
      parts.find_where(each => each.kind == part.kind)
    }

    if same is some(at) { parts[at] = combine(parts[at], part) } else { parts.push(part) }
  }

  parts
}

// Other benefits have no price, so their words will do for a name.
fn name_of(part: Part) -> Text? {
  if part.kind is :other { return part.words.lower_ascii() }
  if part.kind is :allowance and name_of_allowance(part.words) is :named(name) {
    name
  } else {
    none
  }
}

// Returns the position of the same part, and takes it from `unmatched`. Two parts with one name are
// the same even if they disagree.
fn take_match(parts: [Part], edit unmatched: List<Size>, part: Part) -> Size? {
  claim if result is some(at) { at < parts.size and parts[at].kind == part.kind }

  name = name_of(part)
  agreeing = unmatched.find_where(at => {
    parts[at].kind == part.kind
      and can_agree(parts[at].worth, part.worth)
      and name_of(parts[at]) == name
  })

  found = agreeing else unmatched.find_where(at => {
    parts[at].kind == part.kind
      and if name is some(own) and name_of(parts[at]) is some(other) {
        own == other
      } else {
        can_agree(parts[at].worth, part.worth)
      }
  })

  unmatched.remove(try found)
}
