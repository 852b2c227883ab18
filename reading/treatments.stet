// Decides which parts are inside the figure, and which come on top of it.

import ../phrase { Kind, Part, Treatment, has_each_kind_once, usual_treatment }
import ../refusal { Refusal }
import ./items { Item, Meaning, meaning_at }
import ./repeats { Mention, Name, is_stated }
import ./spellings { spelling }

// What the words so far say about the next part.
type Lead {
  treatment: Treatment? = none,
  // The treatment has only been carried over from an earlier clause, or guessed.
  is_inferred: Bool = true,
  // No part has come since the word that gave the treatment.
  is_fresh: Bool = false,
  // These are the figure's contents, as in "(base + super)", so a plus sign only means "and".
  is_itemising: Bool = false,
  // These are the job's benefits, which may be on either side.
  is_benefit: Bool = false,
}

const itemised = Lead { treatment: :included, is_itemising: true }

fn stated(treatment: Treatment) -> Lead { Lead { treatment, is_inferred: false, is_fresh: true } }

// What a group of extras includes is on the group's side, and is as sure as that is.
fn contents_of(group: Lead, is_bracketed: Bool, is_package: Bool) -> Lead {
  is_inside = (group.treatment else usual_treatment(is_package)) is :included
  Lead {
    ..group,
    is_fresh: not group.is_inferred,
    is_itemising: is_inside and (is_bracketed or group.is_itemising),
    is_benefit: not is_inside,
  }
}

// Gives the kind and the side of a part that comes straight after a word such as "incl.".
spec fn side_given(items: [Item], at: Int) -> (Kind, Treatment)? {
  if at < 1 or at >= items.size { return none }
  match (items[at - 1].meaning, items[at].meaning) {
    (:word(:leading(side) | :marker(side)), :part(kind, _)) => (kind, side)
    else => none
  }
}

pub spec fn keeps_given_sides(items: [Item], parts: [Part]) -> Bool {
  every at in 0..items.size {
    if side_given(items, at) is some((kind, side)) {
      parts.any(part => is_stated(part, kind, side))
    }
  }
}

// Returns the phrase's parts in order, with each kind that can't repeat appearing once.
pub fn read_parts(text: Str, items: [Item], is_package: Bool) -> List<Part> {
  claim if succeeds { has_each_kind_once(result) }
  claim if succeeds { keeps_given_sides(items, result) }

  var mentions = List<(Mention, Lead)>(), lead = Lead {}, outside: Lead? = none

  // The mentions from here on are a list that a trailing word covers, as in "car and super
  // included".
  var list_start = 0
  for at, item in items {
    invariant if side_given(items, at) is some((_, side)) {
      lead.treatment == side and lead.is_fresh and not lead.is_inferred
    }

    invariant every done in 0..at {
      if side_given(items, done) is some((kind, side)) {
        mentions.any(each => each.1.is_fresh and is_stated(each.0.part, kind, side))
      }
    }

    is_bracketed = outside is not none
    is_before_part = meaning_at(items, at + 1) is :part(_, _)
    is_base = stands_for_base(items, at, lead, is_bracketed, is_package)

    // A bracket that opens partway through the benefits may be about the figure again.
    is_among_benefits = lead.is_benefit and outside?.is_benefit != true
    match if is_base { Meaning.word(:base) } else { item.meaning } {
      :part(kind, worth) => {
        if lead.is_fresh { list_start = mentions.size }
        part = Part {
          kind,
          treatment: lead.treatment else usual_treatment(is_package),
          is_treatment_inferred: lead.is_inferred and worth != :percent(0),
          worth,
          words: text[item.start..item.end],
        }

        name = if kind is :allowance { name_at(text, items, at) } else { Name.unnamed }
        mentions.push((Mention { part, is_benefit: lead.is_benefit, name }, lead))
        lead.is_fresh = false
      }
      :word(:marker(treatment)) if trails_a_part(items, at, treatment) => {
        apply_trailing(edit mentions[list_start..], treatment)
        (lead, list_start) = (Lead {}, mentions.size)
        if is_bracketed { outside = lead }
      }
      :word(:marker(_)) if not is_before_part and describes_other(text, items, at) => {}
      :word(:leading(treatment) | :marker(treatment)) => {
        lead = stated(treatment)
        lead.is_itemising = is_bracketed and treatment is :included
      }
      :word(:but_not) if is_before_part => lead = stated(:added)
      :word(:less) if is_before_part => lead = stated(:included)
      :word(:plus_sign) => {
        is_list = lead.is_itemising or (is_among_benefits and is_bracketed)
        means_and = is_list and meaning_at(items, at - 1) is not :word(:comma)
        if not means_and { lead = stated(:added) } else if lead.is_itemising { lead = itemised }
      }
      :word(:base) if is_among_benefits => {}
      :word(:base) => if is_bracketed or is_package or lead.treatment is some(:included) {
        lead = Lead { ..itemised, is_inferred: lead.is_inferred }
      }
      :word(:comma) => {
        if lead.treatment is not none or lead.is_benefit { list_start = mentions.size }
        lead = Lead { ..lead, is_inferred: true, is_fresh: false }
      }
      :word(:benefits_include) => (lead, list_start) = (Lead { is_benefit: true }, mentions.size)
      :word(:group_includes) => lead = contents_of(lead, is_bracketed, is_package)
      :word(:open) => outside = lead
      :word(:close) => lead = outside.take() else Lead {}
      :word(:stop) | :money(_) => {
        (lead, list_start) = (Lead {}, mentions.size)

        // The bracket in "($100k base + super)" holds the figure, and isn't a list of its contents.
        if is_bracketed {
          outside = if is_called_base(items, at) { none } else { some(lead) }
        }
      }
      else => {}
    }
  }

  repeats.merge(mentions.map(((mention, _)) => mention))
}

// Says whether the figure is at `at`, with "base" straight after it or its period.
fn is_called_base(items: [Item], at: Size) -> Bool {
  :money(money) = items[at].meaning else return false

  // The full stop in "$100k p.a. Base" is read as the end of a sentence.
  has_full_stop = money.period is not none and items.get(at + 1)?.meaning is some(:word(:stop))
  next = items[at + 1 + Int(has_full_stop)..].first_where(
    item => item.meaning is not :word(:filler | :per(_) | :periodic(_) | :fte | :up_to)
  )
  next?.meaning is some(:word(:base))
}

// The word at `at` does in "extra leave" and "an inclusive team", but not in "additional employer
// super" or straight after the figure.
pub fn describes_other(text: Str, items: [Item], at: Size) -> Bool {
  follows_figure = meaning_at(items, at - 1) is :money(_) | :word(:package | :base)
  if follows_figure or meaning_at(items, at + 1) is not :word(:unknown) { return false }

  next =
    items[at + 1..].first_where(item => item.meaning is not :word(:unknown | :link | :filler | :to))
  last_word = spelling(text, items, at).trim_prefix("not ")
  last_word is "extra" | "additional" | "inclusive" | "exclusive"
    and next?.meaning is not some(:part(_, _))
}

fn name_at(text: Str, items: [Item], at: Size) -> Name {
  start = min(items[max(at - 1, 0)].start, items[at].start)
  repeats.name_of_allowance(text[start..items[at].end])
}

// "Salary", "wage" and "pay" mean "base" as an entry in a list, as in "(salary + super)". They
// don't as the figure's name, as in "$100k salary + super", or in "incl. holiday pay + super".
fn stands_for_base(
  items: [Item],
  at: Size,
  lead: Lead,
  is_bracketed: Bool,
  is_package: Bool,
) -> Bool {
  :word(:pay(name)) = items[at].meaning else return false
  next = meaning_at(items, at + 1)
  if name is :remuneration | :other or next is :word(:package) { return false }

  // Where a package's contents are plainly being listed, it may be described in any way.
  is_included = lead.treatment is some(:included)
  if is_package and (is_included or (is_bracketed and lead.treatment is none)) { return true }

  before = items[..at].find_last_where(item => match item.meaning {
    :word(:filler | :periodic(:hour | :day | :year)) => false
    :word(:unknown) => not (is_included and name is :salary)
    else => true
  })

  starts_entry = meaning_at(items, before else -1).leads_to_entry()
  starts_entry and next is :word(:plus_sign | :conjunction | :comma)
}

// "incl" trails in "super incl", but leads in "+ super incl generous bonus". "extra" is neither in
// "super, extra shifts available".
pub fn trails_a_part(items: [Item], at: Size, treatment: Treatment) -> Bool {
  // Base pay may end the list, as in "super and salary included".
  ends_with_base = meaning_at(items, at - 1) is :word(:base | :pay(:salary | :pay))
    and meaning_at(items, at - 2) is :word(:conjunction)
  previous = items[..if ends_with_base { at - 2 } else { at }].last_where(
    item => item.meaning is not :word(:link | :filler | :open | :dash | :unknown)
  )
  previous?.meaning is some(:part(_, _)) and can_trail(items, at, treatment)
}

// Says whether what comes after the word lets it be about what came before.
pub fn can_trail(items: [Item], at: Size, treatment: Treatment) -> Bool {
  if treatment is :added and meaning_at(items, at + 1) is :word(:unknown) { return false }

  next = items[at + 1..].first_where(item => item.meaning is not :word(:link | :filler | :unknown))
  next?.meaning is not some(:part(_, _))
}

// A part with a leading word of its own keeps that treatment, as the bonus does in "+ bonus and
// super included".
fn apply_trailing(edit list: [(Mention, Lead)], treatment: Treatment) {
  claim every i, before in old list {
    if before.1.is_fresh { list[i] == before }
  }

  for i in 0..list.size {
    edit part = list[i].0.part
    if not list[i].1.is_fresh {
      (part.treatment, part.is_treatment_inferred) = (treatment, false)
    } else if i == list.size - 1 and part.treatment != treatment {
      fail Refusal.contradictory(part.kind)
    }
  }
}
