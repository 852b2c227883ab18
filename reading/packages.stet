// Reads what "the package" includes where that's something larger than the figure, as it is in
// "$80k base + super, package includes 10% bonus".

import ./extra_groups
import ./items { Item, may_name_package, meaning_at }
import ./names
import ./sentences
import ./subjects
import ./treatments
import ./words { Word }

// If the package is larger than the figure, returns the items that the parts are read from.
pub fn read_as_larger(text: Str, items: [Item]) -> List<Item>? {
  as_figure = sentences.apply_subjects(text, items)
  own = try sentences.around_figure(text, as_figure)
  name = names.in_sentence(text, as_figure, own)
  if name is :package | :on_target { return none }

  // "The remuneration" isn't larger than a figure that's called that, though "the package" is.
  is_remuneration =
    names.in_sentence(text, with_remuneration_as(:package, as_figure), own) is :package
  named = with_remuneration_as(:pay(if is_remuneration { :other } else { :remuneration }), items)

  as_larger = sentences.apply_subjects(text, mark_lists(text, named), is_package_larger: true)
  resolved = rewrite_beside_figure(text, extra_groups.resolve(text, as_larger))
  if name is :base or has_super_on_top(text, resolved) { resolved } else { none }
}

fn with_remuneration_as(word: Word, items: [Item]) -> List<Item> {
  items.map(item => {
    if item.meaning is :word(:pay(:remuneration)) {
      Item { ..item, meaning: :word(word) }
    } else {
      item
    }
  })
}

// It has to be said, and outside the package's own list. "No super" is read as 0% on top.
fn has_super_on_top(text: Str, items: [Item]) -> Bool {
  parts = treatments.read_parts(text, items, false) catch _ { return false }
  part = parts.first_where(part => part.kind is :superannuation) else return false
  part.treatment is :added and not part.is_treatment_inferred and part.worth != :percent(0)
}

// "Package (base + super)" lists the package's contents with no word for "includes".
fn mark_lists(text: Str, items: [Item]) -> List<Item> {
  var marked = List<Item>()
  for at, item in items {
    if item.meaning is :word(:base | :pay(_))
        and at >= 2
        and items[at - 1].meaning is :word(:open)
        and subjects.is_name_for_package(text, items, at - 2) {
      marked.push(Item { meaning: :word(:benefits_include), start: item.start, end: item.start })
    }

    marked.push(item)
  }

  marked
}

// The figure and its name are left alone, so "Package: $80k base incl. super" has super inside.
fn rewrite_beside_figure(text: Str, items: [Item]) -> List<Item> {
  own = sentences.around_figure(text, items) else return items.list()
  end = names.end_of_figure(items, own)

  var rewritten = items[..own.start].list()
  rewritten.append(rewrite_clauses(text, items[own.start..own.figure]))
  rewritten.extend(items[own.figure..end])
  rewritten.append(rewrite_clauses(text, items[end..own.end]))
  rewritten.extend(items[own.end..])
  rewritten
}

// A clause about the package is read as a sentence of its own, as far as the end of its bracket.
fn rewrite_clauses(text: Str, items: [Item]) -> List<Item> {
  var rewritten = List<Item>(), done = 0, from = 0
  for verb, item in items {
    if verb < done or not item.meaning.says_included() { continue }
    if find_clause(text, items[from..], verb - from) is some(offset) {
      start = from + offset
      rewritten.extend(items[done..start])
      done = end_of_bracket(items, start)
      rewritten.append(
        sentences.rewrite(text, items[start..done], stands_alone: false, is_package_larger: true)
      )
    }

    from = max(verb + 1, done)
  }

  rewritten.extend(items[done..])
  rewritten
}

// If the package does the including for the word at `verb`, returns where their clause starts.
fn find_clause(text: Str, items: [Item], verb: Size) -> Size? {
  subject = subjects.find(text, items, verb)
  if subject is some(:pay) { return none }

  // Any kind of package will do, as in "benefits package including super".
  if items[..verb].find_last_where(item => may_name_package(item.meaning)) is some(at)
      and subjects.find(text, items[at..], verb - at) is some(:package) {
    return at
  }

  if subject is some(:package) { start_of_list(items[..verb]) } else { none }
}

// Finds the parts in "bonus included in the package". A part with a leading word of its own keeps
// that side, as super does in "+ super and bonus included in the package".
fn start_of_list(items: [Item]) -> Size {
  separator = items.find_last_where(item => item.meaning is :word(:comma | :open | :dash))
  start = (separator else -1) + 1
  is_led = separator is none or meaning_at(items, start).gives_side()
  if not is_led { return start }

  start + (items[start..].find_where(item => item.meaning is :part(_, _)) else -1) + 1
}

fn end_of_bracket(items: [Item], start: Size) -> Size {
  var depth = 0
  for at in start..items.size {
    match items[at].meaning {
      :word(:open) => depth += 1
      :word(:close) => if depth == 0 { return at } else { depth -= 1 }
      else => {}
    }
  }

  items.size
}
