// Gathers each figure with its repeats, and prices them as one.

import ../drafts { Draft, SideNote }
import ../phrase { Period, Phrase, Sum, has_each_kind_once }
import ../pricing/gaps
import ../pricing/pay { Pay }
import ../pricing/terms { Terms }
import ../reading/reader
import ../reading/repeats
import ../refusal { Refusal }
import ../salaries
import ./figures { Found }
import ./job_pay
import ./merging
import ./rises { Start }

// A figure that can be priced. `at` is its position among those that were found, and `pay` is what
// it comes to by itself.
pub type Member { pub readonly at: Size, pub readonly found: Found, pub readonly pay: Pay }
  claim has_each_kind_once(@pay.phrase.parts)

pub fn Member.new(at: Size, found: Found, terms: Terms) -> Member {
  Member { at, found, pay: price(found.draft, terms, found.start) }
}

// What it's priced for, whether that's stated or inferred.
pub fn Member.period(self, terms: Terms) -> Period {
  gaps.settle_period(@pay.phrase, terms) catch _ { panic("it has been priced") }
}

// Returns its highest sum, if that's for an hour.
pub fn Member.hourly_sum(self, terms: Terms) -> Sum? {
  if @period(terms) is :hour { @pay.phrase.figure.highest() } else { none }
}

// A figure, and then its repeats.
pub data Group { members: List<Member> } where not members.is_empty()

pub fn price(draft: Draft, terms: Terms, start: Start? = none) -> Pay {
  claim if succeeds { has_each_kind_once(result.phrase.parts) }

  pay.restate(read(draft.finish(), terms, start, is_called_package: false), terms)
}

fn read(text: Str, terms: Terms, start: Start?, is_called_package: Bool) -> Phrase {
  claim if succeeds { has_each_kind_once(result.parts) }

  var phrase = salaries.settle(reader.read_in_full(text, is_called_package), terms)
  if start is some(earlier) { rises.carry_over(edit phrase, earlier, terms) }
  phrase
}

// Returns the phrase, ready to have its parts matched with another's.
fn Member.reread(self, terms: Terms, is_called_package: Bool, is_restated: Bool) -> Phrase {
  claim if succeeds { has_each_kind_once(result.parts) }

  text = @found.draft.finish(is_larger: is_called_package and is_restated)
  var phrase = read(text, terms, @found.start, is_called_package)
  repeats.name_allowances(text, edit phrase.parts)
  phrase
}

pub fn gather(members: [Member], terms: Terms) -> List<Group> {
  var groups = Map<((Sum, Sum), Period), Group>()
  for member in members {
    key = (member.found.label.sums(member.pay.phrase.figure), member.period(terms))
    if edit groups.get(key) is some(group) {
      group.members.push(member)
    } else {
      groups[key] = Group { members: [member] }
    }
  }

  groups.values()
}

// Returns every figure in the order found, with its group's position.
pub fn members_in_order(all: [Group]) -> List<(Size, read Member)> {
  var in_order = List<(Size, read Member)>()
  for group, each in all {
    for member in each.members { in_order.push((group, member)) }
  }

  in_order.sort_by_int(each => each.1.at)
  in_order
}

// Returns the figure's words where it's first given.
pub fn Group.words(self) -> Str { @members[0].found.words }

pub fn Group.is_base(self) -> Bool { @members.any(member => member.found.label.name is :base) }

// "Base" wins, as it does in "Package: $80k base".
pub fn Group.is_package(self) -> Bool {
  @members.any(member => member.found.label.is_package()) and not @is_base()
}

// Adds the sentences that give super's side, unless the figure or a repeat states one.
pub fn Group.give_side(edit self, sentences: Map<Text, SideNote>, terms: Terms) {
  if sentences.is_empty() or @members.any(member => states_super(member.pay.phrase)) { return }

  var found = copy @members[0].found
  found.draft.add_side_notes(sentences)
  @members[0] = Member(@members[0].at, found, terms)
}

// Returns all that the figure and its repeats say. A used figure with no repeat is called a package
// only by the words beside it, as a single phrase's is.
pub fn Group.phrase(self, terms: Terms, is_restated: Bool = false) -> Phrase {
  claim if succeeds { has_each_kind_once(result.parts) }

  if @members.size == 1 and not is_restated { return @members[0].pay.phrase }

  is_package = @is_package()
  all = @members.map(member => member.reread(terms, is_package, is_restated))
  var merged = Phrase { ..all[0], unread: [] }
  for repeat in all[1..] { merged = merging.merge(merged, repeat, terms) }
  merged.unread = job_pay.union(all.map(each => each.unread))

  // The two names put super on different sides, unless its side is stated.
  has_both_names = @is_base() and @members.any(member => member.found.label.is_package())
  if has_both_names and not states_super(merged) { fail Refusal.contradictory(:superannuation) }
  merged
}

fn states_super(phrase: Phrase) -> Bool {
  phrase.parts.any(part => part.kind is :superannuation and not part.is_treatment_inferred)
}
