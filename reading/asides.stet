// Sets aside a second figure that only says the first in another way, as the bracket does in
// "$100k + super ($112k package)".

import ../phrase { Kind, Worth }
import ./items { Item, Meaning, are_in_a_row, end_of_first, keeps_bounds }

// Returns the items with each such clause as one unknown word, which is then listed as unread.
pub fn set_aside(items: [Item]) -> List<Item> {
  claim keeps_bounds(items, result)

  var kept = List<Item>(), earlier = Earlier {}
  all = clauses(items)
  for at, (start, end) in all {
    invariant keeps_bounds(items[..end_of_first(all, at)], kept)

    clause = items[start..end]
    if earlier.has_figure and is_aside(clause, earlier) {
      // The figure keeps its ceiling in "$100k (max, $112k package)".
      kept.append(clause.filter(item => item.meaning is :word(:up_to)))
      first = if clause[0].meaning is :word(:open) { clause[0] } else { clause[1] }
      kept.push(Item { meaning: :word(:unknown), start: first.start, end: items[end - 1].end })
    } else {
      kept.extend(clause)
      for item in clause { earlier.add(item.meaning) }
    }
  }

  kept
}

// A clause is a bracket, or else runs from one separator to just before the next.
fn clauses(items: [Item]) -> List<(Size, Size)> {
  claim are_in_a_row(result, items.size)

  var bounds = List<(Size, Size)>(), start = 0, is_bracketed = false
  for at, item in items {
    invariant 0 <= start <= at and are_in_a_row(bounds, start)

    :word(word) = item.meaning else continue
    end = match word {
      :close if is_bracketed => at + 1
      :open | :comma | :stop | :dash if not is_bracketed => at
      else => continue
    }

    if start < end { bounds.push((start, end)) }
    (start, is_bracketed) = (end, word is :open)
  }

  if start < items.size { bounds.push((start, items.size)) }
  bounds
}

// What the earlier clauses have said.
type Earlier {
  has_figure: Bool = false,
  has_package: Bool = false,
  parts: Map<Kind, Worth> = Map(),
}

fn Earlier.add(edit self, meaning: Meaning) {
  match meaning {
    :money(_) => @has_figure = true
    :word(:package) => @has_package = true
    :part(kind, worth) => @parts[kind] = worth
    else => {}
  }
}

// A clause that tells us more about the first figure can't be dropped. Without its bracket,
// "$100k ($89k + super)" would have super added to a figure that already includes it.
fn Earlier.covers(self, meaning: Meaning) -> Bool {
  match meaning {
    :part(:superannuation, :unstated) if @has_package => true
    :part(kind, :unstated) => @parts.has(kind)
    :part(kind, worth) => @parts.get(kind) == worth
    :word(:base) => @has_package
    :word(:fte | :pro_rata) | :workload(_) => false
    else => true
  }
}

fn is_aside(clause: [Item], earlier: Earlier) -> Bool {
  is_marked = clause[0].meaning is :word(:open)
    or (clause[0].meaning is :word(:comma | :stop | :dash)
      and clause.any(item => item.meaning is :word(:package | :on_target)))
  is_marked
    and clause.any(item => item.meaning is :money(_))
    and clause.all(item => earlier.covers(item.meaning))
}
