// Finds what only looks like a period, a sum or a currency, as in "a day off", "Job ID 58231" and
// "CAD drafter".

import ./characters { blank, digits, letters }
import ./takings
import ./tokens { Token }
import ./words { Word }

// `text` is the lower-case form of `original`, and `earlier` has the tokens before this one.
pub fn is_one(original: Str, text: [u8], earlier: [Token], token: Token) -> Bool {
  previous: Token? = earlier.last()
  match token.word {
    :per(_) => is_false_period(original, text, previous, token)
    :number(_) => is_reference(text, token) or counts_figures(text, earlier, token)
    :currency => is_software(text, previous, token)
    :after_tax => is_net_takings(text, earlier, token)
    else => false
  }
}

// "CAD" is in "CAD drafter", but not in "$90k CAD approved" or "CAD 90k".
fn is_software(text: [u8], previous: Token?, token: Token) -> Bool {
  text[token.start..token.end] == "cad"
    and previous?.word is not some(:number(_) | :per(_) | :periodic(_))
    and word_after(text, token.end) is :unknown
    and text[text.skip(token.end, blank)].is_letter()
}

// "Net" isn't about the pay in "10% bonus on net profit".
fn is_net_takings(text: [u8], earlier: [Token], token: Token) -> Bool {
  start = text.skip(token.end, blank)
  text[token.start..token.end] == "net"
    and earlier.last_items(6).any(each => each.word is :percent(_) | :kind(:commission | :bonus))
    and takings.is_word_for_takings(text[start..text.skip(start, letters)])
}

// The full stop at `at` begins a word in ".NET developer", but not in "$900 p.w.net".
pub fn starts_dot_net(text: [u8], previous: Token?, at: Size) -> Bool {
  ends_figure = previous is some(token) and token.end == at and token.word is :number(_) | :per(_)
  words.end_of(".net", text, at) is not none and not ends_figure
}

fn is_false_period(original: Str, text: [u8], previous: Token?, token: Token) -> Bool {
  spelling = text[token.start..token.end]
  if spelling.starts_with("per") or spelling.has('/') { return false }
  if labels_phone_number(original, token.end) { return true }

  // In lower case, "pd" and the like stand for nothing else.
  if original[token.start] == 'p' { return false }

  next = word_after(text, token.end)

  // That's for professional development.
  if original.slice(token.start, token.end) == "PD" and next is :kind(:allowance) { return true }

  starts_entry(text, previous, token) and not may_follow_period(next)
}

// Says whether the word that ends at `end` is "Ph", on its own and before such a number. In lower
// case the number has to start with a zero, unlike in "$35 ph. 2027 start".
pub fn labels_phone_number(original: [u8], end: Size) -> Bool {
  is_ph = original[..end] is ['P' | 'p', 'H' | 'h'] | [.., ' ' | '\n' | '(', 'P' | 'p', 'H' | 'h']
  if not is_ph { return false }

  start = original.skip(end, ascii_set(" .:("))
  size = original.skip(start, digits) - start
  (size >= 2 and original[start] == '0') or (size >= 4 and original[end - 2] == 'P')
}

// The end of a line counts as the end of a sentence, and "'s" as a word that isn't known.
fn word_after(text: [u8], end: Size) -> Word {
  at = text.skip(end, blank)
  if text[at..] is [] | ['.' | '\n', ..] { return :stop }
  if text[at] == '\'' { :unknown } else { words.find(text, at)?.0 else :unknown }
}

// Nothing ties such a word to what's before it. The plus sign in "$45+ an hour" is the number's.
fn starts_entry(text: [u8], previous: Token?, token: Token) -> Bool {
  before = previous else return true
  gap = text[before.end..token.start]
  gap.has('\n') or gap.has('.') or match before.word {
    :plus_sign => text.get(before.start - 1) is not some('0'..='9' | 'k')
    other => other is :comma | :dash | :open | :stop | :conjunction | :up_to
  }
}

fn may_follow_period(word: Word) -> Bool {
  word is :stop | :comma | :dash | :open | :close | :conjunction | :filler
    or word.gives_side()
    or word is :base | :package | :pro_rata | :fte
}

// A long run of digits is a reference or a phone number if it has a label, or starts with a zero.
fn is_reference(text: [u8], token: Token) -> Bool {
  if token.end - token.start < 5 or text.skip(token.start, digits) < token.end { return false }
  if text[token.start] == '0' { return true }

  before = text[..token.start].trim_end_chars(ascii_set(" .:#"))
  label = before[(before.find_last_where(byte => not byte.is_letter()) else -1) + 1..]
  label is "id" | "ref" | "reference" | "no" | "number" | "code" | "call" | "phone" | "abn"
}

// The number in "up to 6 figures $100k" only describes the sentence's first sum, so it mustn't take
// that sum's "up to".
fn counts_figures(text: [u8], earlier: [Token], token: Token) -> Bool {
  var at = words.end_of(" figures", text, token.end)
    else words.end_of(" figure", text, token.end)
    else return false

  loop {
    (word, end) = words.find(text, text.skip(at, words.gap)) else return false
    if word is :dollar_sign { break }
    if word is not (:link | :filler | :open | :pay(_) | :package) { return false }
    at = end
  }

  previous = earlier.last_where(each => each.word is :stop or each.word.has_dollar_sign())
  not token.word.has_dollar_sign() and previous?.word is none | some(:stop)
}
