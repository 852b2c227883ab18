// Finds what does the including in a sentence such as "Duties include processing super".

import ./items { Item, may_name_package, meaning_at }
import ./spellings { is_hyphen, spelling }
import ./treatments

// Duties and leave have no more effect than anything else, but they outrank a name for pay, as in
// "parental leave at full pay". The package is a name for pay that may be larger than the figure.
pub type Subject = pay | package | benefits | duties | leave | other

// What a word does in a subject.
type Sense =
  | names(Subject)
  | part
  // "this" or "it", which can stand for something earlier.
  | pronoun
  | article
  | preposition
  // It names nothing, as with "please", "shown" or "already".
  | small
  | conjunction
  | clause_break

// These add to the names for pay that words.stet has. Any other word names something else, unless
// it ends in "ed" or "ly".
const vocabulary: List<(Sense, Text)> = [
  (:names(:pay), "figure figures amount amounts sum sums compensation earnings income payment"),
  (:names(:pay), "payments fee fees cost value number numbers totals"),
  (:names(:benefits), "benefit benefits perk perks"),
  (:names(:duties), "duty duties responsibilities responsible tasks experience knowledge process"),
  (:names(:duties), "processing calculate calculating manage managing administer administering"),
  (:names(:duties), "prepare preparing reconcile reconciling"),
  (:names(:leave), "leave parental maternity paternity holiday holidays sick"),
  (:pronoun, "this that it these those"),
  (:article, "a an the your our"),
  (:preposition, "for on of with to"),
  (:small, "please note nb important be aware also already always now still will would does do"),
  (:small, "has have been comes s which all both each as in here shown given paid set offer you"),
  (:small, "itself however therefore commensurate dependent depends depending varies"),
  (:small, "band bracket level scale guide structure"),
]

const senses: Map<Text, Sense> = Map.of_pairs(
  vocabulary.flat_map(((sense, words)) => words.words().map(word => (copy word, sense)))
)

fn sense_of(text: Str, items: [Item], at: Size) -> Sense {
  words = spelling(text, items, at)

  // A few items have several words, as "annual leave" does.
  listed: Sense? = senses.get(words.cut_last(' ').1 else words)
  match items[at].meaning {
    :word(word) if word.names_pay() => name_for_pay(text, items, at)
    // As in "this is the maximum for the role".
    :word(:up_to) if spelling(text, items, at - 1) is "the" | "a" => :names(:pay)
    :word(:comma | :open | :close) => :clause_break
    :word(:dash) if not is_hyphen(items, at) => :clause_break
    :word(:conjunction | :plus_sign) if words != "with" => :conjunction
    :word(:link) if words == ":" => :clause_break
    :part(_, _) => if listed is some(:names(:benefits)) { :names(:benefits) } else { :part }
    // As in "a large amount of admin".
    _ if listed is some(:names(:pay)) and spelling(text, items, at + 1) == "of" => :small
    _ if listed is some(:names(:pay)) => name_for_pay(text, items, at)
    _ if words is "ranges" | "bands" | "scales" and meaning_at(items, at - 1) is :word(:pay(_)) =>
      name_for_pay(text, items, at)
    // As in "the salary we advertise".
    _ if words == "we" and at > 0 => :small
    :word(:unknown | :place | :business) => {
      names_nothing = not words[0].is_letter() or words.ends_with("ed") or words.ends_with("ly")
      listed else if names_nothing { :small } else { :names(:other) }
    }
    else => senses.get(words) else :small
  }
}

// Each word of "salary package" or "total annual remuneration" names the package, and so does
// "OTE", "total" or "remuneration" by itself. None does in "base package" or "total rate".
fn name_for_pay(text: Str, items: [Item], at: Size) -> Sense {
  var start = at, end = at + 1
  while start > at - 3 and is_in_name(text, items, start - 1) { start -= 1 }
  while end <= at + 3 and is_in_name(text, items, end) { end += 1 }

  var has_package = false, has_total = false, has_remuneration = false
  var has_other = not may_name_package(items[at].meaning)
  for i in start..end {
    match (items[i].meaning, spelling(text, items, i)) {
      (:word(:base), _) => return :names(:pay)
      (_, "total" | "total fixed") => has_total = true
      (_, "remuneration") => has_remuneration = true
      (:word(:package | :on_target), _) => has_package = true
      (:word(:pay(_)), _) => has_other = true
      else => {}
    }
  }

  is_package = has_package or (has_total and has_remuneration) or not has_other
  :names(if is_package { :package } else { :pay })
}

pub fn is_in_name(text: Str, items: [Item], at: Int) -> Bool {
  meaning_at(items, at).names_pay()
    or meaning_at(items, at) is :word(:periodic(_))
    or spelling(text, items, at) == "fixed"
}

// "And" begins another subject, except in "salary and bonus" and "pay for skills and experience".
fn senses_before(text: Str, items: [Item], end: Size) -> List<Sense> {
  var all = List.filled_by(end, at => sense_of(text, items, at)), follows_preposition = false
  for at in 0..end {
    if all[at] is :conjunction {
      next = all.get(at + 1) else :clause_break
      goes_on = next is :part or (follows_preposition and next is not (:article | :pronoun))
      if not goes_on { all[at] = :clause_break }
    }

    if all[at] is :preposition | :clause_break { follows_preposition = all[at] is :preposition }
  }

  all
}

// Says whether the item is just the word "benefits" or "perks".
pub fn is_name_for_benefits(text: Str, item: Item) -> Bool {
  senses.get(text[item.start..item.end].lower_ascii()) is some(:names(:benefits))
}

pub fn is_name_for_pay(text: Str, items: [Item], at: Size) -> Bool {
  sense_of(text, items, at) is :names(:pay | :package)
}

pub fn is_name_for_package(text: Str, items: [Item], at: Size) -> Bool {
  sense_of(text, items, at) is :names(:package)
}

// Returns what does the including for the word at `at`, or none if nothing is named. The items run
// from after any earlier such word to the end of the sentence.
pub fn find(text: Str, items: [Item], at: Size) -> Subject? {
  // As in "an inclusive workplace with 17% super".
  is_adjective =
    spelling(text, items, at) == "inclusive" and meaning_at(items, at + 1) is :word(:unknown)
  if is_adjective and not is_after_its_parts(text, items, at) { return :other }

  before = senses_before(text, items, at)
  if not is_after_its_parts(text, items, at) {
    subject = if says_excludes(text, items[at]) {
      subject_before(before[..start_of_verb(text, items, at)], true)
    } else {
      subject_before(before, is_main_verb(text, items, at))
    }

    // As in "A great salary with a package including a car".
    if subject is some(:pay)
        and List.filled_by(at, i => spelling(text, items, i)).find_last("with") is some(with_at)
        and subject_before(before[with_at..], false) is some(:package) {
      return :package
    }

    // As in "We include super in the rate", or "Included in our benefits is super".
    next = if meaning_at(items, at + 1) is :part(_, _) { at + 2 } else { at + 1 }
    if subject is none | some(:other) and spelling(text, items, next) == "in" {
      container = subject_after(text, items, next)
      if container is some(:pay | :package | :benefits) or next == at + 1 {
        return container else subject
      }
    }

    return subject
  }

  // "Super is included for all staff" doesn't name anything, though "... for parental leave" does.
  if subject_after(text, items, at + 1) is some(subject)
      and (subject is not :other or is_before_container(text, items, at)) {
    return subject
  }

  // "X with super included" names X. In "X and super included", X is only one of the contents.
  last_part = before.find_last(:part) else 0
  for i in reverse 0..last_part {
    if spelling(text, items, i) is "with" | "has" | "have" {
      return subject_before(before[..i], false)
    }
  }

  if before.get(last_part - 1) == :conjunction and before.get(last_part - 2) == :names(:benefits) {
    return none
  }

  // In "Benefits: gym, super included", the heading does.
  before
    .filter_map(sense => match sense {
      :names(subject) if subject is not :other => some(subject)
      else => none
    })
    .first()
}

// As in "super is included" and "super is included in our benefits".
pub fn is_after_its_parts(text: Str, items: [Item], at: Size) -> Bool {
  words = if is_before_container(text, items, at) { items[..=at] } else { items }
  items[at].meaning is :word(:marker(_)) and treatments.trails_a_part(words, at, :included)
}

// "Included in X" and "built into X" name X, but "included in full" doesn't name anything.
pub fn is_before_container(text: Str, items: [Item], at: Size) -> Bool {
  spelling(text, items, at).ends_with("to")
    or (spelling(text, items, at + 1) is "in" | "within"
      and spelling(text, items, at + 2) is not ("full" | "line" | "accordance"))
}

// "Includes" and "is inclusive of" make a statement of their own, unlike "including".
pub fn is_main_verb(text: Str, items: [Item], at: Size) -> Bool {
  spelling(text, items, at) is "includes" | "include"
    or spelling(text, items, at - 1) is "is" | "are"
}

// "Excludes" and "doesn't include" do, unlike "excluding" and "without".
pub fn says_excludes(text: Str, item: Item) -> Bool {
  if item.meaning is not :word(:leading(:added)) { return false }
  words = text[item.start..item.end].lower_ascii()
  words.ends_with("include") or words is "excludes" | "exclude"
}

// Returns where the verb's words start in "but does not include".
fn start_of_verb(text: Str, items: [Item], verb: Size) -> Size {
  var start = verb
  if spelling(text, items, start - 1) is "does" | "do" | "will" { start -= 1 }
  if spelling(text, items, start - 1) == "but" { start -= 1 }
  start
}

// Goes by the nearest clause that names anything.
fn subject_before(words: [Sense], is_main: Bool) -> Subject? {
  clauses = words.split_where(sense => sense is :clause_break)
  own = clauses.last() else return none

  // As in "Good news, this includes" and "The salary, under the award, includes".
  looks_further = own.has(:pronoun) or (own.is_empty() and is_main)
  for i, clause in reverse clauses {
    subject = subject_of(clause) else continue
    if subject is :other and looks_further and i < clauses.size - 1 { continue }

    // The pay is only a detail in "Parental leave: 14 weeks at full pay, including super".
    if subject is :pay | :package and not is_main and clause[0] is not :article {
      heading = clauses[..i].filter_map(subject_of).first_where(each => each is :duties | :leave)
      return heading else subject
    }

    return subject
  }

  if own.has(:pronoun) { none } else { subject_of(words) }
}

fn subject_after(text: Str, items: [Item], from: Size) -> Subject? {
  var clause = List<Sense>()
  for at in from..items.size {
    sense = sense_of(text, items, at)
    if sense is :clause_break | :conjunction
        or items[at].meaning is :word(:leading(_) | :marker(_)) {
      break
    }

    clause.push(sense)
  }

  subject_of(clause)
}

fn subject_of(clause: [Sense]) -> Subject? {
  pay_at = find_pay(clause)
  if clause[..pay_at else clause.size].has(:names(:duties)) { return :duties }
  if clause.has(:names(:leave)) { return :leave }
  if clause.has(:names(:benefits)) { return :benefits }
  if pay_at is some(at) and clause[at] is :names(subject) { return subject }
  if clause.any(sense => sense is :names(_) | :part) { :other } else { none }
}

// The name is for something else in "pay run" and "overtime rate".
fn find_pay(clause: [Sense]) -> Size? {
  for at, sense in clause {
    is_compound = clause.get(at + 1) is some(:names(_) | :part) or clause.get(at - 1) is some(:part)
    if sense is :names(:pay | :package) and not is_compound { return at }
  }

  none
}
