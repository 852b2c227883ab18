// Asks a question about an advertisement's figures both with the cap on super and without it. An
// advertiser may have added up either way, and the cap has to be listed if it changes an answer.

import ../pricing/pay { Pay }
import ../pricing/terms { Terms }

// There's no second answer if the cap lowers no super, which saves working it out.
pub data BothWays<T: Copy + Owned + Equal> { with_cap: T, without_cap: T? = none }

pub fn lift(terms: Terms) -> Terms { Terms { ..terms, super_cap: none } }

// `priced` is what the figure comes to on these terms.
pub fn both_ways(take priced: Pay, terms: Terms) -> BothWays<Pay> {
  if not priced.assumptions.any(each => each is :super_cap(_)) {
    return BothWays { with_cap: priced }
  }

  without_cap = pay.restate(priced.phrase, lift(terms))
  BothWays { with_cap: priced, without_cap }
}

// Returns the answer with no cap, whether or not the cap makes a difference.
pub fn BothWays.uncapped(self) -> T { @without_cap else @with_cap }

pub fn BothWays.differ(self) -> Bool { @without_cap is some(other) and other != @with_cap }

// Asks the question of each answer.
pub fn BothWays.map<T: Copy + Owned + Equal, U: Copy + Owned + Equal, E>(
  self,
  ask: fn(T) -> U fails E,
) -> BothWays<U> fails E {
  with_cap = ask(@with_cap)
  BothWays { with_cap, without_cap: if @without_cap is some(other) { ask(other) } else { none } }
}

// Gathers several figures, so that a question can be asked of them together.
pub fn together<T: Copy + Owned + Equal>(all: [BothWays<T>]) -> BothWays<List<T>> {
  with_cap = all.map(each => each.with_cap)
  if all.all(each => each.without_cap is none) { return BothWays { with_cap } }
  BothWays { with_cap, without_cap: all.map(each => each.uncapped()) }
}
