// Finds where one figure's words end and the next one's start, in a sentence that has several.

import ../reading/items { Item, Meaning, meaning_at }
import ../reading/spellings { is_hyphen, spelling, starts_line }
import ../reading/treatments
import ./figure_sums
import ./overtime
import ./penalties
import ./rises

// These go with the figure before them, unless they're in the next one's clause.
fn is_detail(meaning: Meaning) -> Bool {
  meaning is :part(_, _) | :workload(_) | :vague_workload
    or meaning is :word(:pro_rata | :fte | :part_time | :up_to | :marker(_) | :per(_))
}

// `labels_trail` is true of "$35 weekdays $49 Sat", and false of "Weekdays $35 Sat $49".
pub type Cutter {
  text: Str,
  items: [Item],
  is_first_bracketed: Bool,
  is_hourly: Bool,
  labels_trail: Bool = false,
}

// `sums` has the position of each figure among the items.
pub fn Cutter.new(text: Str, items: [Item], sums: [Size]) -> Cutter {
  var cutter = Cutter {
    text,
    items,
    is_first_bracketed: open_brackets(items[..sums[0]]) > 0,
    is_hourly: figure_sums.money_at(items, sums[0]).period is some(:hour),
  }

  after = sums[sums.size - 1] + 1
  cutter.labels_trail = cutter.is_label(after + Int(spelling(text, items, after) is "on" | "for"))
  cutter
}

fn open_brackets(items: [Item]) -> Int {
  items.count(item => item.meaning is :word(:open))
    - items.count(item => item.meaning is :word(:close))
}

fn Cutter.is_label(self, at: Int) -> Bool { meaning_at(@items, at).names_pay() or @names_time(at) }

// Overtime that labels no sum is still a part.
fn Cutter.names_time(self, at: Int) -> Bool {
  match overtime.name_at(@text, @items, at) {
    some(:in_full) => @items[at].meaning is :word(_)
    some(:initials) => @is_hourly
    none => penalties.names_time(@text, @items, at)
  }
}

// Returns the position at which the words of the sum at `next` start.
pub fn Cutter.find_cut(self, last: Size, next: Size) -> Size {
  var strong = List<Size>(), weak = List<Size>(), open: Size? = none, depth = 0, from = last + 1

  // A bracket that's closed again holds no cut, and nor does the rest of the last figure's.
  for at in reverse last + 1..next + 1 {
    if @items[at].meaning is :word(:close) {
      if depth == 0 { from = at + 1 }
      depth += 1
    } else if @items[at].meaning is :word(:open) and depth > 0 {
      depth -= 1
      if depth == 0 { from = last + 1 }
      continue
    } else if @items[at].meaning is :word(:open) and strong.is_empty() {
      open = at
    }

    if depth > 0 { continue }
    if @is_strong(at) { strong.push(at) } else if @is_joining(at) { weak.push(at) }
  }

  if from > last + 1 { weak.push(from) }
  separators = (if strong.is_empty() { weak } else { strong }).reversed()
  if open is some(at) {
    has_label = @is_first_bracketed or @is_label(at - 1) or @items[at - 1].meaning is :count(_)
    if not has_label or not separators.any(each => each < at) { return at }
  }

  if separators.is_empty() { @cut_by_labels(from, next) } else { @choose(separators, from, next) }
}

// The words between two separators go with the later figure, unless they're details of the earlier
// one, or the later starts with its sum, as in "$35, Mon-Fri, $49 Sat".
fn Cutter.choose(self, separators: [Size], from: Size, next: Size) -> Size {
  final = separators[separators.size - 1]
  may_end_label = @items[final].meaning is :word(:dash) or spelling(@text, @items, final) == "="
  starts_with_sum =
    @items[min(final + Int(@is_joining(final)), next)..next].all(item => item.meaning.is_small())
  if starts_with_sum and (@labels_trail or not may_end_label) { return final }

  end = @end_of_details(from, final)
  separators.first_where(at => at >= end) else panic("the details end by the last separator")
}

fn Cutter.end_of_details(self, from: Size, end: Size) -> Size {
  from + (@items[from..end].find_last_where(item => is_detail(item.meaning)) else -1) + 1
}

// With no separator, the figures are taken to have their labels all on the same side.
fn Cutter.cut_by_labels(self, from: Size, next: Size) -> Size {
  if rises.find_start(@text, @items, next) is some(at) and at >= from { return at }
  if @labels_trail {
    return from
      + (@items[from..next].find_last_where(item => not item.meaning.is_small()) else -1)
      + 1
  }

  // The first name is still the earlier figure's in "$100k base salary in a package of $112k".
  start = @end_of_details(from, next)
  end = start + (@items[start..next].find_where(item => not item.meaning.names_pay()) else 0)
  if @items[end..next].all(item => item.meaning.is_small()) { start } else { end }
}

fn Cutter.is_strong(self, at: Size) -> Bool {
  if starts_line(@text, @items, at) {
    return not @items[at - 1].meaning.is_small() and not @leads_to_part(at)
  }

  // "And up to" is read with its number.
  if @items[at].meaning is :money(_) { return spelling(@text, @items, at).starts_with("and ") }
  @is_joining(at) and @items[at].meaning is :word(:comma | :unknown | :per_other)
}

// Such a word only joins two figures, and is left out of the words of both.
pub fn Cutter.is_joining(self, at: Size) -> Bool {
  joins = match @items[at].meaning {
    :word(:comma | :conjunction | :plus_sign | :leading(:included)) => true
    :word(:marker(:included)) => not treatments.trails_a_part(@items, at, :included)
    :word(:dash) => not is_hyphen(@items, at) and not @ends_label(at)
    // Not so in "Sat/Sun".
    :word(:per_other) => spelling(@text, @items, at) == "/"
      and (not is_hyphen(@items, at)
        or meaning_at(@items, at - 1) is :money(_)
        or meaning_at(@items, at + 1) is :money(_))
    :word(:unknown) => spelling(@text, @items, at) is "or" | "vs" | "but"
    else => false
  }

  joins and not @leads_to_part(at)
}

// The dash at `at` does in "Sat - $49".
fn Cutter.ends_label(self, at: Size) -> Bool {
  not @labels_trail and meaning_at(@items, at + 1) is :money(_) and @names_time(at - 1)
}

// The words at `at` carry on the earlier figure's list, as ", plus super" does.
fn Cutter.leads_to_part(self, at: Size) -> Bool {
  // More than a few words would be another clause.
  next = @items[at..].first_items(5).first_where(item => {
    not item.meaning.is_small()
      and not item.meaning.gives_side()
      and item.meaning is not :word(:comma | :conjunction | :dash)
  })

  next?.meaning is some(:part(_, _))
}
