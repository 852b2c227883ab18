// When a sentence with no pay figure says that something includes a part, goes by what does the
// including.

import ./exclusions
import ./items { Item, are_in_a_row, end_of_first, keeps_bounds, meaning_at }
import ./spellings { spelling, starts_line }
import ./subjects { Subject }
import ./treatments

// Returns the items with only the pay still including anything. What the benefits include has no
// side, and a sentence about anything else becomes unknown words. The package counts as the pay, or
// as the benefits if it's larger than the figure.
pub fn apply_subjects(text: Str, items: [Item], is_package_larger: Bool = false) -> List<Item> {
  claim keeps_bounds(items, result)

  var kept = List<Item>()
  all = items.chunks_by(item => item.meaning is :word(:stop))
  for done, sentence in all {
    spec earlier = all[..done].flat_map(each => each)
    is_about_figure = has_figure(sentence)
    pieces = passages(text, sentence)
    for at, (start, end) in pieces {
      invariant keeps_bounds(earlier + sentence[..end_of_first(pieces, at)], kept)

      passage = sentence[start..end]
      if has_figure(passage) {
        kept.extend(passage)
        continue
      }

      // A line that only carries on the figure's sentence has to name its subject to count.
      stands_alone =
        not is_about_figure or (end == sentence.size and starts_afresh(text, passage[0]))
      said = exclusions.apply(text, passage, stands_alone)
      kept.append(rewrite(text, said, stands_alone, is_package_larger))
    }
  }

  kept
}

fn has_figure(items: [Item]) -> Bool { items.any(item => item.meaning is :money(_)) }

fn starts_afresh(text: Str, item: Item) -> Bool {
  text[item.start] is 'A'..='Z' and item.meaning is not :word(:plus_sign)
}

// The figure's own sentence, and the figure's position.
pub data Sentence { start: Size, figure: Size, end: Size }

pub fn around_figure(text: Str, items: [Item]) -> Sentence? {
  figure = try items.find_where(item => item.meaning is :money(_))

  // The figure doesn't start a sentence by its own capital, as in "Up to $90k".
  var start = max(figure - 1, 0), end = figure + 1
  while start > 0 and not starts_sentence(text, items, start) { start -= 1 }
  while end < items.size and not starts_sentence(text, items, end) { end += 1 }
  Sentence { start, figure, end }
}

// "Including" carries on from the line above, unlike "Includes".
fn starts_sentence(text: Str, items: [Item], at: Size) -> Bool {
  items[at].meaning is :word(:stop)
    or (starts_line(text, items, at)
      and starts_afresh(text, items[at])
      and spelling(text, items, at) != "including")
}

// Words such as "max" and "plus" join lines into one sentence. This parts them again beside the
// figure's own line, and before a line that adds something.
fn passages(text: Str, sentence: [Item]) -> List<(Size, Size)> {
  claim are_in_a_row(result, sentence.size)

  var bounds = List<(Size, Size)>(), start = 0, follows_figure = false
  for end in 1..sentence.size + 1 {
    invariant 0 <= start < end
      and are_in_a_row(bounds, start)
      and (end <= sentence.size or start == sentence.size)

    if end < sentence.size and not starts_line(text, sentence, end) { continue }
    is_figure = has_figure(sentence[start..end])
    if start == 0 or is_figure or follows_figure or sentence[start].meaning is :word(:plus_sign) {
      bounds.push((start, end))
    } else {
      bounds[bounds.size - 1].1 = end
    }

    (start, follows_figure) = (end, is_figure)
  }

  bounds
}

// One word such as "includes", at `verb`, with the words that belong to it.
type Statement { start: Size, verb: Size, end: Size, subject: Subject }

spec fn covers(all: [Statement], size: Int) -> Bool {
  (all.is_empty() or start_of(all, all.size) == size) and every i, each in all {
    each.start == start_of(all, i) and each.start <= each.verb < each.end <= size
  }
}

spec fn start_of(all: [Statement], at: Int) -> Int {
  if 1 <= at <= all.size { all[at - 1].end } else { 0 }
}

// The statements cover the whole passage, unless it has none.
fn statements(text: Str, passage: [Item], is_package_larger: Bool) -> List<Statement> {
  claim covers(result, passage.size)

  var found = List<Statement>()
  for verb, item in passage {
    invariant covers(found, passage.size) and every each in found { each.verb < verb }

    if not item.meaning.says_included() { continue }
    from = (found.last()?.verb else -1) + 1
    var subject = subject_of(text, passage[from..], verb - from)
    if subject is some(:package) {
      subject = if is_package_larger { :benefits } else { :pay }
    }

    var start = 0
    if edit found.last() is some(earlier) {
      separator = passage[from..verb].find_last_where(
        each => each.meaning is :word(:comma | :conjunction | :dash)
      )
      start = if separator is some(at) { from + at + 1 } else { verb }
      earlier.end = start
      if not subjects.is_main_verb(text, passage, verb) {
        subject = nested(earlier.subject, subject else earlier.subject)
      }
    }

    found.push(Statement { start, verb, end: passage.size, subject: subject else :pay })
  }

  found
}

// "Includes super" on a line of its own isn't about whatever the line above mentions.
pub fn subject_of(text: Str, items: [Item], verb: Size) -> Subject? {
  subject = try subjects.find(text, items, verb)
  first = if meaning_at(items, verb - 1) is :word(:open) { verb - 1 } else { verb }
  if subject is :other and starts_line(text, items, first) { none } else { subject }
}

// Says what the second word goes by in "Duties include wages, including super".
table nested(outer: Subject, inner: Subject) -> Subject {
  :duties or :leave | _      => outer
  :benefits         | :pay   => :pay
  :benefits         | _      => :benefits
  :pay              | :other => :pay
  _                 | _      => inner
}

pub fn rewrite(
  text: Str,
  passage: [Item],
  stands_alone: Bool,
  is_package_larger: Bool,
) -> List<Item> {
  claim keeps_bounds(passage, result)

  all = statements(text, passage, is_package_larger)
  if all.is_empty() { return passage.list() }

  var rewritten = List<Item>()
  for at, statement in all {
    invariant keeps_bounds(passage[..start_of(all, at)], rewritten)

    items = passage[statement.start..statement.end]
    rewritten.append(match statement.subject {
      :pay => items.list()
      :benefits => without_sides(text, passage, statement)
      :other if not stands_alone => items.list()
      _ if includes_a_part(text, passage, statement) => items.map(pass_over)
      else => items.list()
    })
  }

  rewritten
}

// "Leave (including study leave) and 17% super" doesn't, and nor does "... plus 17% super". But in
// a list of duties, "plus" only means "and".
fn includes_a_part(text: Str, passage: [Item], statement: Statement) -> Bool {
  if subjects.is_after_its_parts(text, passage, statement.verb) { return true }

  var depth = 0
  for item in passage[statement.verb..statement.end] {
    match item.meaning {
      :part(_, _) => return true
      :word(:open) => depth += 1
      :word(:close) => if depth == 0 { return false } else { depth -= 1 }
      :word(:plus_sign) if statement.subject is not :duties => return false
      else => {}
    }
  }

  false
}

// An "up to" is kept, so that a figure on the next line can't lose it.
fn pass_over(item: Item) -> Item {
  if item.meaning is :word(:up_to | :open | :close) { return item }

  // The mark before a list has no text, so it can't be an unknown word.
  Item { ..item, meaning: :word(if item.start == item.end { :filler } else { :unknown }) }
}

// Among the benefits, only a word that follows its part gives a side, as in "17% super on top".
fn without_sides(text: Str, passage: [Item], statement: Statement) -> List<Item> {
  claim if statement.start <= statement.end <= passage.size {
    keeps_bounds(passage[statement.start..statement.end], result)
  }

  is_list_first = subjects.is_after_its_parts(text, passage, statement.verb)
  list_start = if is_list_first { statement.start } else { statement.verb }

  var kept = List<Item>()
  for at in statement.start..statement.end {
    item = passage[at]
    if at == list_start {
      kept.push(Item { meaning: :word(:benefits_include), start: item.start, end: item.start })
    }

    is_dropped = match item.meaning {
      :part(_, _) => subjects.is_name_for_benefits(text, item)
      // "The benefits package" isn't a name for the figure.
      :word(:package) => true
      :word(:on_target) => at < list_start or is_list_first
      _ if at < list_start => false
      :word(:marker(:added)) => not treatments.trails_a_part(passage, at, :added)
      :word(word) if word.gives_side() => true
      :word(:base | :pay(_)) => true
      // This comma would part the two in "17% super, which is included in your salary".
      :word(:comma) => spelling(text, passage, at + 1) == "which"
      else => false
    }

    kept.push(if is_dropped { Item { ..item, meaning: :word(:filler) } } else { item })
  }

  kept
}
