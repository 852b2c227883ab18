// Prices an advertisement's used figures, with what its restated figures and its rises give them.

import ../phrase { Part, Phrase, has_each_kind_once }
import ../pricing/pay { Pay }
import ../pricing/terms { Terms }
import ../reading/repeats
import ../rules/jobs
import ./caps { BothWays }
import ./groups { Group }
import ./job_pay { JobPay, Unexplained }
import ./restating { Restatement }
import ./rises { Start }
import ./splits

// A used figure, with what other figures have said about it so far.
type Used {
  phrase: Phrase,
  // A bracket adds up only without the cap, which gives super a number.
  has_implied_rate: Bool = false,
  // With no cap, it would have other parts or other bounds.
  depends_on_cap: Bool = false,
}
  claim has_each_kind_once(@phrase.parts)

// The used figures in order, by their positions among the groups.
type AllUsed = Map<Size, Used>

// `split_by` is the position of the used figure that only splits this one into its parts.
data Restated { words: Text, pay: BothWays<Pay>, split_by: Size? }

pub fn price(all: [Group], restatements: [Restatement], terms: Terms) -> JobPay {
  claim if succeeds { jobs.are_kept_by(result, terms) }

  var used = find_used(all, restatements, terms), restated = List<Restated>()
  split_by = splits.find(all, restatements)
  for each in restatements {
    restated.push(apply_restatement(edit used, all, each, split_by.get(each.group), terms))
  }

  // These wait until every restated figure has given its parts, and any other number for super.
  for _, edit figure in used { figure.take_implied_rate(terms) }
  for each in restated {
    at = each.split_by else continue
    used[at].keep_ceiling(all[at].words(), each.pay.with_cap.phrase, terms)
  }

  // This comes last, since the figure that a rise starts from may have gained any of those.
  carry_into_rises(edit used, all, terms)

  pays = price_each(used, terms)
  excesses = find_excesses(restated, pays, terms)
  var job = JobPay { ..job_pay.combine(pays), unexplained: excesses.with_cap }
  if excesses.differ() or used.any((_, figure) => figure.depends_on_cap) { job.list_cap(terms) }
  job
}

// A restated figure is merged with its repeats too, so that a contradiction there is refused.
fn find_used(all: [Group], restatements: [Restatement], terms: Terms) -> AllUsed {
  restated = restating.groups_of(restatements)
  var used = Map<Size, Used>()
  for at, group in all {
    phrase = group.phrase(terms)
    if not restated.has(at) { used[at] = Used { phrase } }
  }

  used
}

// Prices a restated figure, and gives the used ones what it says about them.
fn apply_restatement(
  edit used: AllUsed,
  all: [Group],
  restatement: Restatement,
  split_by: Size?,
  terms: Terms,
) -> Restated {
  (group, of) = (all[restatement.group], restatement.of)
  var own = caps.both_ways(pay.restate(group.phrase(terms, is_restated: true), terms), terms)

  // The bracket is the used figure in "$392k package ($350k + super)", and is the restated one in
  // "$392k ($350k + super)".
  if split_by is some(at) and lifts_cap_from_bracket(all[at], own.with_cap.phrase, terms) {
    used[at].imply_rate(edit own)
  }

  if restatement.is_bracketed {
    if restating.implies_rate(group, own, used[of].phrase, terms) { used[of].imply_rate(edit own) }
    outer = all[of].members[0].pay
    used[of].take_itemised(own.map(priced => restating.itemised(group, priced, outer, terms)))
  }

  if group.is_package() {
    contents = restating.contents(group, own.with_cap, used[of].phrase, terms)
    used[of].take_parts(contents)
  }

  Restated { words: group.words(), pay: own, split_by }
}

// Says whether a used figure is a bracket that adds up to the `package` only without the cap.
fn lifts_cap_from_bracket(group: Group, package: Phrase, terms: Terms) -> Bool {
  first = group.members[0]
  first.found.place.bracket is not none
    and restating.implies_rate(group, caps.both_ways(first.pay, terms), package, terms)
}

// The two figures give each other a number for super, so the `restated` one isn't capped either.
fn Used.imply_rate(edit self, edit restated: BothWays<Pay>) {
  @has_implied_rate = true
  restated = BothWays { with_cap: restated.uncapped() }
}

fn Used.take_implied_rate(edit self, terms: Terms) {
  if @has_implied_rate { @phrase.parts = restating.with_implied_rate(@phrase, terms) }
}

fn Used.take_parts(edit self, parts: [Part]) { @phrase.parts = repeats.join(@phrase.parts, parts) }

// Takes the parts that a bracket shows to be inside the figure, whichever way it was added up.
fn Used.take_itemised(edit self, inside: BothWays<List<Part>>) {
  if inside.without_cap is some(parts) {
    @take_parts(parts)
    if repeats.join(@phrase.parts, inside.with_cap) != @phrase.parts { @depends_on_cap = true }
  }

  @take_parts(inside.with_cap)
}

// Makes a ceiling of the figure if it only splits up the `package`'s, whichever way it was added
// up.
fn Used.keep_ceiling(edit self, words: Str, package: Phrase, terms: Terms) {
  if not splits.fills_ceiling(package, @phrase, words, caps.lift(terms)) {
    if not splits.fills_ceiling(package, @phrase, words, terms) { return }
    @depends_on_cap = true
  }

  @phrase.figure = :up_to(@phrase.figure.highest())
}

fn carry_into_rises(edit used: AllUsed, all: [Group], terms: Terms) {
  group_of = Map.of(groups.members_in_order(all), ((group, member)) => (member.at, group))
  for at, group in all {
    for start in group.members.filter_map(member => member.found.start) {
      earlier = used.get(group_of.get(start.at) else continue)?.phrase else continue
      if edit used.get(at) is some(later) {
        rises.carry_over(edit later.phrase, Start { ..start, phrase: earlier }, terms)
      }
    }
  }
}

fn price_each(used: AllUsed, terms: Terms) -> List<Pay> {
  claim if succeeds { result.all(each => jobs.is_priced_as_a_phrase(each, terms)) }

  var pays = List<Pay>()
  for _, figure in used { pays.push(pay.restate(figure.phrase, terms)) }
  pays
}

// Returns what each restated figure has beyond the `used` ones.
fn find_excesses(restated: [Restated], used: [Pay], terms: Terms) -> BothWays<List<Unexplained>> {
  if restated.is_empty() { return BothWays { with_cap: [] } }

  package = caps.together(used.map(each => caps.both_ways(each, terms)))
    .map(pays => job_pay.highest(pays).package)

  excesses = restated.map(each => each.pay.map(priced => restating.excess(priced, package)))
  caps.together(excesses).map(amounts => {
    var found = List<Unexplained>()
    for at, amount in amounts {
      found.push(Unexplained { words: restated[at].words, amount: amount else continue })
    }

    found
  })
}
