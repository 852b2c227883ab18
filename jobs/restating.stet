// Finds the figures that only restate the pay, and what they add to it.

import ../phrase { Kind, Part, Phrase, Treatment, has_each_kind_once, usual_treatment }
import ../pricing/gaps
import ../pricing/money { Amount }
import ../pricing/pay { Pay }
import ../pricing/terms { Terms }
import ../reading/repeats
import ./caps { BothWays }
import ./groups { Group, Member }
import ./job_pay
import ./margins { exceeds, is_near }

// The numbers are positions among the groups. `of` is the used figure that it's about.
pub data Restatement { group: Size, of: Size, is_bracketed: Bool }

// At least one group is left to be used.
pub fn find(all: [Group]) -> List<Restatement> {
  has_other = all.any(group => not group.is_package())
  var is_restated = all.map(group => has_other and group.is_package())
  var found = List<Restatement>(), latest: (Size, read Member)? = none

  // These packages go with the next figure that remains, if that's the first or in their sentence.
  var waiting = List<(Size, Size)>()
  for (group, member) in groups.members_in_order(all) {
    place = member.found.place
    is_first = all[group].members[0].at == member.at
    beside = if latest is some((of, earlier)) and earlier.found.place.sentence == place.sentence {
      some((of, earlier.found.place.bracket))
    } else {
      none
    }

    if is_first and beside is some((of, bracket)) {
      is_bracketed = place.bracket is not none and place.bracket != bracket
      is_restated[group] = is_restated[group] or is_bracketed
      if is_restated[group] { found.push(Restatement { group, of, is_bracketed }) }
    } else if is_first and is_restated[group] {
      waiting.push((group, place.sentence))
    }

    if is_restated[group] { continue }
    for (package, sentence) in replace(edit waiting, []) {
      of = if sentence == place.sentence { group } else { latest?.0 else group }
      found.push(Restatement { group: package, of, is_bracketed: false })
    }

    latest = (group, member)
  }

  for (package, _) in waiting {
    of = latest?.0 else panic("the first figure that isn't a package remains")
    found.push(Restatement { group: package, of, is_bracketed: false })
  }

  found.sorted_by(each => each.group)
}

// Returns the positions of the groups that are restated.
pub fn groups_of(all: [Restatement]) -> Set<Size> { Set.of(all.map(each => each.group)) }

// Returns what a restated package includes, as parts of the `used` figure whose sides are guesses.
pub fn contents(package: Group, restated: Pay, used: Phrase, terms: Terms) -> List<Part> {
  // An OTE is read as including a commission, which this one needn't name.
  names_commission =
    package.members.any(each => each.found.draft.text.lower_ascii().contains("comm"))
  inside = restated.phrase.parts.filter(part => {
    part.treatment is :included and (part.kind is not :commission or names_commission)
  })

  as_guesses(inside, usual_treatment(used.is_package), restated.phrase, used, terms)
}

// Returns the parts that a bracket shows to be inside the figure before it, as it does in "$112k
// ($100k + super)". Otherwise they'd be added to that figure a second time.
pub fn itemised(bracket: Group, restated: Pay, used: Pay, terms: Terms) -> List<Part> {
  whole = job_pay.highest([used]).advertised
  (total, inside) = add_up(bracket, restated, whole)
  if exceeds(total, whole) or (exceeds(whole, total) and not bracket.is_base()) { return [] }
  as_guesses(inside, :included, restated.phrase, used.phrase, terms)
}

// Adds a bracket's parts to its sum for as long as they fit in `whole`. Returns that total, and the
// parts that are in it.
fn add_up(bracket: Group, priced: Pay, whole: Amount) -> (Amount, List<Part>) {
  end = job_pay.highest([priced])
  var parts = priced.phrase.parts.list()
  if bracket.is_base() and not parts.any(part => part.kind is :superannuation) {
    parts.push(Part { kind: :superannuation, treatment: :added })
  }

  var total = end.advertised, kinds = List<Kind>()
  for component in end.components {
    if component.treatment is :included or not parts.any(part => part.kind == component.kind) {
      continue
    }

    more = Amount.of(total + component.amount) else panic("it's within the package")
    if exceeds(more, whole) { break }
    total = more
    kinds.push_unique(component.kind)
  }

  (total, parts.filter(part => part.treatment is :included or kinds.has(part.kind)))
}

// Says whether a bracket shows super to be inside the `outer` figure, and adds up to it only
// without the cap, as in "$392k ($350k + super)". The two sums then give super a number.
pub fn implies_rate(bracket: Group, priced: BothWays<Pay>, outer: Phrase, terms: Terms) -> Bool {
  at_rate = priced.without_cap else return false
  is_on_top = outer.parts.any(
    part => part.kind is :superannuation
      and part.treatment is :added
      and not part.is_treatment_inferred
  )
  whole = job_pay.highest([pay.restate(outer, terms)]).advertised
  (total, inside) = add_up(bracket, at_rate, whole)
  not is_on_top
    and inside.any(part => part.kind is :superannuation)
    and is_near(total, whole)
    and not is_near(add_up(bracket, priced.with_cap, whole).0, whole)
}

// Gives super the supplied rate as its own number, unless it has one. As a range, that's never
// capped and is still listed as assumed.
pub fn with_implied_rate(phrase: Phrase, terms: Terms) -> List<Part> {
  claim if succeeds and has_each_kind_once(phrase.parts) { has_each_kind_once(result) }

  if phrase.parts.any(part => part.kind is :superannuation and part.worth is not :unstated) {
    return phrase.parts
  }

  implied = Part {
    kind: :superannuation,
    treatment: usual_treatment(phrase.is_package),
    is_treatment_inferred: true,
    worth: :percent_between(terms.super_rate, terms.super_rate),
    words: "super",
  }

  repeats.join(phrase.parts, [implied])
}

// A sum of super or loading would take the period of `to`, so it's left out if that's another.
fn as_guesses(
  parts: [Part],
  treatment: Treatment,
  from: Phrase,
  to: Phrase,
  terms: Terms,
) -> List<Part> {
  has_other_period = gaps.settle_period(from, terms) != gaps.settle_period(to, terms)
  parts.map(part => {
    loses_sum = has_other_period and part.kind.goes_with_pay() and part.worth is :sum(_, none)
    Part {
      ..part,
      treatment,
      is_treatment_inferred: true,
      worth: if loses_sum { :unstated } else { part.worth },
    }
  })
}

// `package` is the pay's highest. Nothing is unexplained in "$100k + super = $112k", though super
// would be assumed to be on top of the second figure if it stood alone.
pub fn excess(restated: Pay, package: BothWays<Amount>) -> Amount? {
  end = job_pay.highest([restated])
  is_the_package = restated.assumptions.has(:treatment(:superannuation, :added))
    and (is_near(end.advertised, package.with_cap) or is_near(end.advertised, package.uncapped()))
  own = if is_the_package { end.advertised } else { end.package }
  if exceeds(own, package.with_cap) { Amount.of(own - package.with_cap) } else { none }
}
