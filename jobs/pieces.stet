// Parts a sentence that has several figures, so that each has its own words.

import ../phrase { Figure }
import ../pricing/terms { Terms }
import ../reading/items { Item, Meaning }
import ../reading/spellings { spelling }
import ../reading/tokens { Token }
import ./cuts { Cutter }
import ./figure_sums
import ./strays

pub data Piece {
  words: Text,
  sums: Figure?,
  // Where its sum is in the text.
  start: Size,
  // The position of the bracket that it's in, or of the "=" that it follows.
  bracket: Size? = none,
  // "Including" or the like joins it to the figure before it.
  follows_including: Bool = false,
  is_stray: Bool = false,
}

// Returns a piece for each figure, or none if there aren't several.
pub fn split(text: Str, sentence: [Token], terms: Terms) -> List<Piece>? {
  (items, sums) = figure_sums.find(text, sentence, terms) catch _ { return none }
  if sums.size < 2 { return none }

  cutter = Cutter(text, items, sums)
  starts =
    List.filled_by(sums.size, i => if i == 0 { 0 } else { cutter.find_cut(sums[i - 1], sums[i]) })
  plan = Plan { text, items, sums, starts, are_strays: strays.find(text, items, sums, terms) }

  are_left_out = plan.find_left_out(cutter)
  words = plan.share_out(plan.find_owners(), are_left_out)
  brackets = plan.find_brackets()
  List.filled_by(sums.size, i => Piece {
    words: words[i],
    sums: figure_sums.money_at(items, sums[i]).figure,
    start: items[sums[i]].start,
    bracket: plan.find_equals_sign(i) else brackets[i],
    follows_including: plan.follows_including(i, are_left_out),
    is_stray: plan.are_strays[i],
  })
}

// A sentence, and where it's to be cut. The last three have an entry for each figure.
type Plan {
  text: Str,
  items: [Item],
  // The positions of its sum, and of the cut where its words start.
  sums: [Size],
  starts: [Size],
  are_strays: List<Bool>,
}

// Says which items only join two figures. Those are any joining words straight after a cut, and a
// pair of brackets that opens at one.
fn Plan.find_left_out(self, cutter: Cutter) -> List<Bool> {
  var found = List<Bool>(), open_at_cut = List<Bool>(), next = 1, follows_cut = false
  for at, item in @items {
    is_cut = @starts.get(next) == at
    if is_cut { (next, follows_cut) = (next + 1, true) }

    is_left_out = match item.meaning {
      :word(:open) => {
        open_at_cut.push(is_cut)
        is_cut
      }
      :word(:close) => open_at_cut.pop() else false
      else => follows_cut and cutter.is_joining(at)
    }

    found.push(is_left_out)
    follows_cut = follows_cut and is_left_out
  }

  found
}

// Returns the figure that each item goes with. What follows a bracket goes back to the figure that
// came before it, and so do the parts after a stray sum.
fn Plan.find_owners(self) -> List<Size> {
  var owners = List<Size>(), before_brackets = List<Size>(), next = 1
  var owner = 0, last_figure: Size? = none
  for at, item in @items {
    if item.meaning is :word(:open) { before_brackets.push(owner) }
    if @starts.get(next) == at { (owner, next) = (next, next + 1) }
    if item.meaning is :word(:close) { owner = before_brackets.pop() else owner }

    if not @are_strays[owner] {
      last_figure = owner
    } else if at > @sums[owner] and not describes(item.meaning) {
      owner = last_figure else owner
    }

    owners.push(owner)
  }

  owners
}

fn describes(meaning: Meaning) -> Bool {
  meaning.is_small() or meaning is :word(:unknown | :for_hours | :per_other)
}

// Returns each figure's words. Items that follow one another keep the text that's between them.
fn Plan.share_out(self, owners: [Size], are_left_out: [Bool]) -> List<Text> {
  var runs = List.filled(@sums.size, List<(Size, Size)>())
  for at, item in @items {
    if are_left_out[at] { continue }

    goes_on = at > 0 and not are_left_out[at - 1] and owners[at - 1] == owners[at]
    if goes_on and edit runs[owners[at]].last() is some(run) {
      run = (min(run.0, item.start), max(run.1, item.end))
    } else {
      runs[owners[at]].push((item.start, item.end))
    }
  }

  runs.map(own => {
    words = own.map(((start, end)) => copy @text[start..end].trim_end_chars(ascii_set(", ")))
    words.filter(each => not each.is_empty()).join(" ")
  })
}

// Returns the position of the innermost bracket around each figure.
fn Plan.find_brackets(self) -> List<Size?> {
  var found = List<Size?>(), open = List<Size>()
  for at, item in @items {
    if item.meaning is :word(:open) { open.push(at) }
    if item.meaning is :word(:close) { _ = open.pop() }
    if @sums.get(found.size) == at { found.push(open.last()) }
  }

  found
}

// The first figure follows no other, so an "=" before it doesn't count.
fn Plan.find_equals_sign(self, figure: Size) -> Size? {
  if figure == 0 { return none }
  for at in reverse @starts[figure]..@sums[figure] {
    if spelling(@text, @items, at) == "=" { return at }
  }

  none
}

fn Plan.follows_including(self, figure: Size, are_left_out: [Bool]) -> Bool {
  for at in @starts[figure]..@sums[figure] {
    if are_left_out[at] and @items[at].meaning.says_included() { return true }
  }

  false
}
