// The steps that show that `gather` keeps the rule in rules/ceilings.stet.

part of quantities

spec fn word_at(all: [Token], at: Int) -> Word {
  if 0 <= at < all.size { all[at].word } else { :stop }
}

spec fn Cursor.are_small(self, from: Int, to: Int) -> Bool {
  every at in from..to { word_at(@tokens, at) is :link | :filler }
}

// The words that join two ends of a range, as ", up to" does.
spec fn Cursor.lead_on_to(self, from: Int, to: Int) -> Bool {
  every at in from + 1..to { ceilings.leads_on(word_at(@tokens, at)) }
}

// Each run of small words in this stretch ends at a number that's in it too.
spec fn ends_at_numbers(all: [Token], from: Int, to: Int) -> Bool {
  every at in from..to {
    if ceilings.leads_on(word_at(all, at)) {
      at + 1 < to
        and (ceilings.leads_on(word_at(all, at + 1))
          or word_at(all, at + 1) is :number(_) | :percent(_))
    }
  }
}

spec fn Cursor.went_on_from(self, before: Cursor) -> Bool {
  @tokens == before.tokens
    and before.at <= @at <= max(before.at, @tokens.size)
    and ends_at_numbers(@tokens, before.at, @at)
}

spec fn starts_at(figure: Figure, word: Word) -> Bool {
  match figure {
    :up_to(_) => true
    :exactly(low) | :between(low, _) | :from(low) => ceilings.is_written_as(low, word)
  }
}

// An item is one word as it stands, or else a number with the words around it.
spec fn is_item(all: [Token], from: Int, to: Int, meaning: Meaning) -> Bool {
  if to == from + 1 and to <= all.size and meaning == :word(word_at(all, from)) { return true }

  from < to <= all.size
    and ends_at_numbers(all, from, to)
    and if meaning is :money(money) and money.figure is not :up_to(_) {
      any at in from..to {
        starts_at(money.figure, word_at(all, at)) and has_no_up_to(all, from, at)
      }
    }
}

spec fn has_no_up_to(all: [Token], from: Int, to: Int) -> Bool {
  every at in from..to { word_at(all, at) is not :up_to }
}

// Every "up to" before this position has reached its number.
spec fn is_clear(all: [Token], at: Int) -> Bool {
  not ceilings.follows_up_to(all, at) and ceilings.lead_to_numbers_before(all, at)
}

proof fn item_keeps_ceilings(all: [Token], from: Int, to: Int, meaning: Meaning) {
  require from >= 0, is_item(all, from, to, meaning)
  claim if is_clear(all, from) and meaning is not :word(:up_to) {
    is_clear(all, to)
      and if meaning is :money(money) { ceilings.has_written_bound(money.figure, all) }
  }
}
