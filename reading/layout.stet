// Joins lines that are laid out under a heading, such as "Salary package" or "$112,000 including:".

import ./items { as_words }
import ./links
import ./tokens { Token }
import ./words { Word }

// Returns the tokens with each heading and what's under it as one sentence. A bulleted list of the
// pay's contents gets commas between its entries. `text` is the lower-case form of `original`.
pub fn join(original: Str, text: [u8], all: [Token]) -> List<Token> {
  var joined = List<Token>(), is_in_list = false, at = 0
  while at < all.size {
    is_first = ends_with_including(text, joined)
    if (is_first or is_in_list) and find_bullet(text, all, at) is some(bullet) {
      is_in_list = names_content(text, all[bullet + 1..])
      if is_in_list {
        joined.push(Token { ..all[bullet], word: if is_first { :filler } else { :comma } })
        at = bullet + 1
        continue
      }
    }

    if all[at].word is :stop { is_in_list = false }
    if not parts_figure_from_name(original, all, at) { joined.push(all[at]) }
    at += 1
  }

  joined
}

// The token at `at` is a line break between a figure and a line that only names it. "Weekly pay"
// says when the money arrives.
fn parts_figure_from_name(text: Str, all: [Token], at: Size) -> Bool {
  if at == 0 or all[at].word is not :stop or text[all[at].start] != '\n' { return false }
  next = all.get(at + 1)?.word else return false
  if next is not (:number(_) | :up_to | :from | :between) { return false }

  line = all[(all[..at].find_last_where(token => token.word is :stop) else -1) + 1..at]
  words = as_words(line)
  line.any(token => token.word.names_pay())
    and line[..links.find_package(text, words) else line.size].all(
      token => may_be_in_heading(token.word)
    )
    and line is not [Token { word: :periodic(_), .. }, Token { word: :pay(:pay), .. }]
    and not text[all[at - 1].end..all[at].start].has('.')
}

fn may_be_in_heading(word: Word) -> Bool {
  word.names_pay() or word is :per(_) | :periodic(_) | :filler | :open | :close
}

// The figure, a name for pay or "this" has to come just before the word for "including".
fn ends_with_including(text: [u8], all: [Token]) -> Bool {
  last = all.last() else return false
  has_colon = text[last.start..last.end] == ":"
  [.., verb] = all[..all.size - Int(has_colon)] else return false
  if verb.word is not :leading(:included) and not (has_colon and verb.word is :marker(:included)) {
    return false
  }

  subject = all[..all.size - Int(has_colon) - 1].last_where(token => token.word is not :comma)
    else return false
  subject.word is :number(_) | :per(_)
    or subject.word.names_pay()
    or text[subject.start..subject.end] == "this"
}

// Returns the position of a bullet that comes next, after any end of a sentence.
fn find_bullet(text: [u8], all: [Token], from: Size) -> Size? {
  for at in from..all.size {
    if is_bullet(text, all[at]) { return at }
    if all[at].word is not :stop { break }
  }

  none
}

fn is_bullet(text: [u8], token: Token) -> Bool {
  (token.word is :dash or text[token.start..token.end] is "•" | "·" | "*")
    and text[..token.start].last_where(byte => byte is not (' ' | '\t')) == '\n'
}

// The entry that these tokens begin with is a part, or is just "base salary" or the like.
fn names_content(text: [u8], all: [Token]) -> Bool {
  size = all.find_where(token => token.word is :stop or is_bullet(text, token)) else all.size
  name = all[..size].first_where(token => {
    token.word is not (:number(_) | :percent(_) | :per(_) | :periodic(_) | :unknown | :link)
  })

  name?.word is some(:kind(_))
    or (size > 0 and all[..size].all(token => token.word is :base | :pay(_)))
}
