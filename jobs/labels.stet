// What a figure's own words say about its role.

import ../phrase { Figure, Sum }
import ../reading/items { Item, meaning_at }
import ../reading/names { Name }
import ../reading/quantities
import ../reading/reader
import ../reading/sentences { Sentence }
import ../reading/tokens
import ./overtime
import ./penalties { Penalty }

pub data Label {
  name: Name = :plain,
  penalty: Penalty = :no,
  // The figure as it's written, but for any "up to" before it, which would hide its lower sum.
  written: Figure? = none,
}

pub fn Label.is_package(self) -> Bool { @name is :package | :on_target }

pub fn read(words: Str) -> Label {
  grouped = reader.group(words, tokens.split(words)) catch _ { return Label {} }
  items = overtime.join_names(words, grouped)
  own = sentences.around_figure(words, items) else return Label {}

  Label {
    name: name_of(words, items, own),
    penalty: penalties.read(words, items, own.figure),
    written: without_ceiling(words, items[own.figure]),
  }
}

// The second figure is for overtime too in "Overtime rate $52 for 2 hours, then $70".
pub fn Label.carry_on_from(edit self, earlier: Label, words: Str) {
  is_higher =
    @written is some(own) and earlier.written is some(other) and own.highest() > other.highest()
  if earlier.penalty is :yes
      and is_higher
      and words.lower_ascii().words().any(word => word is "then" | "thereafter") {
    @penalty = :yes
  }
}

fn name_of(words: Str, items: [Item], own: Sentence) -> Name {
  beside = names.beside(items, own.figure)
  if beside is :base { return :base }

  // "All inclusive" makes a package of a phrase's figure, but doesn't call it one. Nor does a word
  // that's further back in "Great package on offer - $90k".
  name = names.in_sentence(words, items, own)
  has_word = items.any(item => item.meaning is :word(:package | :on_target))
  is_parted = beside is :plain and meaning_at(items, own.figure - 1) is :word(:comma | :dash)
  if is_parted or (name is :package and not has_word) { :plain } else { name }
}

// Returns the sum as it's written, but for any "up to" before it.
pub fn without_ceiling(words: Str, item: Item) -> Figure? {
  :money(money) = item.meaning else panic("it's the figure")
  if money.figure is not :up_to(_) { return money.figure }

  all = tokens.split(words[item.start..item.end])
  first = try all.find_where(token => token.word is :number(_))
  items = quantities.gather(all[first..]) catch _ { return none }
  if items[0].meaning is :money(written) { written.figure } else { none }
}

// Returns the sums by which a figure is told from another. `figure` is as it was read.
pub fn Label.sums(self, figure: Figure) -> (Sum, Sum) {
  match (figure, @written) {
    (:between(low, high), _) => (low, high)
    (:up_to(sum), some(:between(low, high))) if high == sum => (low, high)
    else => (figure.highest(), figure.highest())
  }
}
