// Decides which parts are inside the figure, and which come on top of it.

import ../phrase { Kind, Part, Treatment, Worth, has_each_kind_once, usual_treatment }
import ../refusal { Refusal }
import ./items { Item, meaning_at }
import ./repeats { Mention, Name, is_stated }
import ./spellings { spelling }
import ./words { PayName }

// What the words so far say about the next part.
type Lead {
  treatment: Treatment? = none,
  // The treatment has only been carried over from an earlier clause, or guessed.
  is_inferred: Bool = true,
  // No part has come since the word that gave the treatment.
  is_fresh: Bool = false,
  // These are the figure's contents, as in "(base + super)", so a plus sign only means "and".
  is_itemising: Bool = false,
  // These are the job's benefits, which may be on either side.
  is_benefit: Bool = false,
}

const itemised = Lead { treatment: :included, is_itemising: true }

fn stated(treatment: Treatment) -> Lead { Lead { treatment, is_inferred: false, is_fresh: true } }

// Gives the kind and the side of a part that comes straight after a word such as "incl.".
spec fn side_given(items: [Item], at: Int) -> (Kind, Treatment)? {
  if at < 1 or at >= items.size { return none }
  match (items[at - 1].meaning, items[at].meaning) {
    (:word(:leading(side) | :marker(side)), :part(kind, _)) => (kind, side)
    else => none
  }
}

pub spec fn keeps_given_sides(items: [Item], parts: [Part]) -> Bool {
  every at in 0..items.size {
    if side_given(items, at) is some((kind, side)) {
      parts.any(part => is_stated(part, kind, side))
    }
  }
}

// Returns the phrase's parts in order, with each kind that can't repeat appearing once.
pub fn read_parts(text: Str, items: [Item], is_package: Bool) -> List<Part> {
  claim if succeeds { has_each_kind_once(result) }
  claim if succeeds { keeps_given_sides(items, result) }

  var scan = Scan { is_package }
  for at, item in items {
    invariant if side_given(items, at) is some((_, side)) {
      scan.lead.treatment == side and scan.lead.is_fresh and not scan.lead.is_inferred
    }

    invariant every done in 0..at {
      if side_given(items, done) is some((kind, side)) {
        scan.mentions.any(each => each.1.is_fresh and is_stated(each.0.part, kind, side))
      }
    }

    is_before_part = meaning_at(items, at + 1) is :part(_, _)
    match item.meaning {
      :part(kind, worth) => {
        name = if kind is :allowance { name_at(text, items, at) } else { Name.unnamed }
        scan.add_part(kind, worth, text[item.start..item.end], name)
      }
      :word(:marker(side)) if trails_a_part(items, at, side) => scan.end_list_with(side)
      :word(:marker(_)) if not is_before_part and describes_other(text, items, at) => {}
      :word(:leading(side) | :marker(side)) => scan.lead_with(side)
      :word(:but_not) if is_before_part => scan.lead = stated(:added)
      :word(:less) if is_before_part => scan.lead = stated(:included)
      :word(:plus_sign) =>
        scan.pass_plus_sign(follows_comma: meaning_at(items, at - 1) is :word(:comma))
      :word(:base) => scan.pass_base()
      :word(:pay(name)) if scan.stands_for_base(name, items, at) => scan.pass_base()
      :word(:comma) => scan.pass_comma()
      :word(:benefits_include) => scan.start_list(Lead { is_benefit: true })
      :word(:group_includes) => scan.start_contents_of_group()
      :word(:open) => scan.open_bracket()
      :word(:close) => scan.close_bracket()
      :money(_) if is_called_base(items, at) => scan.pass_base_figure()
      :word(:stop) | :money(_) => scan.start_afresh()
      else => {}
    }
  }

  repeats.merge(scan.mentions.map(((mention, _)) => mention))
}

// What has been read of a phrase so far.
type Scan {
  // The figure is called a package.
  is_package: Bool,
  // Each has the lead that it was read under.
  mentions: List<(Mention, Lead)> = [],
  lead: Lead = Lead {},
  // Inside a bracket, this is the lead to go back to.
  outside: Lead? = none,
  // The mentions from here on are a list that a trailing word covers, as in "car and super
  // included".
  list_start: Size = 0,
}

fn Scan.is_bracketed(self) -> Bool { @outside is not none }

// A bracket that opens partway through the benefits may be about the figure again.
fn Scan.is_among_benefits(self) -> Bool { @lead.is_benefit and @outside?.is_benefit != true }

fn Scan.add_part(edit self, kind: Kind, worth: Worth, words: Str, take name: Name) {
  if @lead.is_fresh { @list_start = @mentions.size }
  part = Part {
    kind,
    treatment: @lead.treatment else usual_treatment(@is_package),
    is_treatment_inferred: @lead.is_inferred and worth != :percent(0),
    worth,
    words,
  }

  @mentions.push((Mention { part, is_benefit: @lead.is_benefit, name }, @lead))
  @lead.is_fresh = false
}

fn Scan.start_list(edit self, lead: Lead) { (@lead, @list_start) = (lead, @mentions.size) }

// No earlier word reaches past here, even once a bracket closes.
fn Scan.start_afresh(edit self) {
  @start_list(Lead {})
  if @is_bracketed() { @outside = Lead {} }
}

// As in "car and super included".
fn Scan.end_list_with(edit self, side: Treatment) {
  apply_trailing(edit @mentions[@list_start..], side)
  @start_afresh()
}

// As in "including car and super".
fn Scan.lead_with(edit self, side: Treatment) {
  @lead = Lead { ..stated(side), is_itemising: @is_bracketed() and side is :included }
}

// The sign only means "and" in a list of the figure's contents, or in a bracket among the benefits.
fn Scan.pass_plus_sign(edit self, follows_comma: Bool) {
  is_list = @lead.is_itemising or (@is_among_benefits() and @is_bracketed())
  if follows_comma or not is_list {
    @lead = stated(:added)
  } else if @lead.is_itemising {
    @lead = itemised
  }
}

// "Base" starts a list of the figure's contents in "$112k (base + super)", but only names the
// figure in "$100k base + super".
fn Scan.pass_base(edit self) {
  may_list_contents = @is_bracketed() or @is_package or @lead.treatment is some(:included)
  if may_list_contents and not @is_among_benefits() {
    @lead = Lead { ..itemised, is_inferred: @lead.is_inferred }
  }
}

// The bracket in "($100k base + super)" holds the figure, and isn't a list of its contents.
fn Scan.pass_base_figure(edit self) {
  @start_list(Lead {})
  @outside = none
}

// A side carries on past a comma, but only as a guess.
fn Scan.pass_comma(edit self) {
  if @lead.treatment is not none or @lead.is_benefit { @list_start = @mentions.size }
  @lead = Lead { ..@lead, is_inferred: true, is_fresh: false }
}

// What a group of extras includes is on the group's side, and is as sure as that is.
fn Scan.start_contents_of_group(edit self) {
  is_inside = (@lead.treatment else usual_treatment(@is_package)) is :included
  @lead = Lead {
    ..@lead,
    is_fresh: not @lead.is_inferred,
    is_itemising: is_inside and (@is_bracketed() or @lead.is_itemising),
    is_benefit: not is_inside,
  }
}

fn Scan.open_bracket(edit self) { @outside = @lead }

fn Scan.close_bracket(edit self) { @lead = @outside.take() else Lead {} }

// Says whether the figure is at `at`, with "base" straight after it or its period.
fn is_called_base(items: [Item], at: Size) -> Bool {
  :money(money) = items[at].meaning else return false

  // The full stop in "$100k p.a. Base" is read as the end of a sentence.
  has_full_stop = money.period is not none and items.get(at + 1)?.meaning is some(:word(:stop))
  next = items[at + 1 + Int(has_full_stop)..].first_where(
    item => item.meaning is not :word(:filler | :per(_) | :periodic(_) | :fte | :up_to)
  )
  next?.meaning is some(:word(:base))
}

// The word at `at` does in "extra leave" and "an inclusive team", but not in "additional employer
// super" or straight after the figure.
pub fn describes_other(text: Str, items: [Item], at: Size) -> Bool {
  follows_figure = meaning_at(items, at - 1) is :money(_) | :word(:package | :base)
  if follows_figure or meaning_at(items, at + 1) is not :word(:unknown) { return false }

  next =
    items[at + 1..].first_where(item => item.meaning is not :word(:unknown | :link | :filler | :to))
  last_word = spelling(text, items, at).trim_prefix("not ")
  last_word is "extra" | "additional" | "inclusive" | "exclusive"
    and next?.meaning is not some(:part(_, _))
}

fn name_at(text: Str, items: [Item], at: Size) -> Name {
  start = min(items[max(at - 1, 0)].start, items[at].start)
  repeats.name_of_allowance(text[start..items[at].end])
}

// "Salary", "wage" and "pay" mean "base" as an entry in a list, as in "(salary + super)". They
// don't as the figure's name, as in "$100k salary + super", or in "incl. holiday pay + super".
fn Scan.stands_for_base(self, name: PayName, items: [Item], at: Size) -> Bool {
  next = meaning_at(items, at + 1)
  if name is :remuneration | :other or next is :word(:package) { return false }

  // Where a package's contents are plainly being listed, it may be described in any way.
  is_included = @lead.treatment is some(:included)
  if @is_package and (is_included or (@is_bracketed() and @lead.treatment is none)) { return true }

  before = items[..at].find_last_where(item => match item.meaning {
    :word(:filler | :periodic(:hour | :day | :year)) => false
    :word(:unknown) => not (is_included and name is :salary)
    else => true
  })

  starts_entry = meaning_at(items, before else -1).leads_to_entry()
  starts_entry and next is :word(:plus_sign | :conjunction | :comma)
}

// "incl" trails in "super incl", but leads in "+ super incl generous bonus". "extra" is neither in
// "super, extra shifts available".
pub fn trails_a_part(items: [Item], at: Size, treatment: Treatment) -> Bool {
  // Base pay may end the list, as in "super and salary included".
  ends_with_base = meaning_at(items, at - 1) is :word(:base | :pay(:salary | :pay))
    and meaning_at(items, at - 2) is :word(:conjunction)
  previous = items[..if ends_with_base { at - 2 } else { at }].last_where(
    item => item.meaning is not :word(:link | :filler | :open | :dash | :unknown)
  )
  previous?.meaning is some(:part(_, _)) and can_trail(items, at, treatment)
}

// Says whether what comes after the word lets it be about what came before.
pub fn can_trail(items: [Item], at: Size, treatment: Treatment) -> Bool {
  if treatment is :added and meaning_at(items, at + 1) is :word(:unknown) { return false }

  next = items[at + 1..].first_where(item => item.meaning is not :word(:link | :filler | :unknown))
  next?.meaning is not some(:part(_, _))
}

// A part with a leading word of its own keeps that treatment, as the bonus does in "+ bonus and
// super included".
fn apply_trailing(edit list: [(Mention, Lead)], treatment: Treatment) {
  claim every i, before in old list {
    if before.1.is_fresh { list[i] == before }
  }

  for i in 0..list.size {
    edit part = list[i].0.part
    if not list[i].1.is_fresh {
      (part.treatment, part.is_treatment_inferred) = (treatment, false)
    } else if i == list.size - 1 and part.treatment != treatment {
      fail Refusal.contradictory(part.kind)
    }
  }
}
