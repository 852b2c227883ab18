// Splits text into words, numbers and punctuation.

import ./characters { blank, letters }
import ./denials
import ./layout
import ./lookalikes
import ./numbers
import ./words { Word }

// `start` and `end` count bytes of the original text.
pub data Token { word: Word, start: Size, end: Size }

pub fn split(original: Str) -> List<Token> {
  text = simplify(original)
  var tokens = List<Token>(), start = text.skip(0, blank)

  // A full stop or a line break only counts once the words on both sides of it are known.
  var pause: Token? = none
  var awaits_ceiling = false
  while start < text.size {
    if text[start] is '.' | '\n'
        and not starts_number(text, start)
        and not lookalikes.starts_dot_net(text, tokens.last(), start) {
      if may_end_sentence(original, start, awaits_ceiling) {
        pause = Token { word: :stop, start, end: start + 1 }
      }

      start = text.skip(start + 1, blank)
      continue
    }

    var (word, end) = read_word(text, start)
    previous = tokens.last()?.word else :stop
    if word is :maximum_term and not is_one_name(original[start..end], previous) {
      (word, end) = (:up_to, text.skip(start, alphanumeric))
    }

    if lookalikes.is_one(original, text, tokens, Token { word, start, end }) { word = :unknown }

    if pause.take() is some(stop)
        and not leads_on(previous)
        and not carries_on(word)
        and not lookalikes.labels_phone_number(original, stop.start)
        and not only_shortens(text, stop.start, Token { word, start, end })
        and not ends_period_before_fte(text, previous, stop.start, Token { word, start, end }) {
      tokens.push(stop)
      awaits_ceiling = false
    }

    // A bullet doesn't end "Earn up to:" either.
    if word is :stop and awaits_ceiling and leads_on(previous) { word = :link }

    if word is :number(_) | :percent(_) | :stop { awaits_ceiling = false }
    if word is :up_to and previous is not (:number(_) | :per(_)) { awaits_ceiling = true }
    tokens.push(Token { word, start, end: end_of_character(original, end) })
    start = text.skip(end, blank)
  }

  layout.join(original, text, tokens)
}

// Returns lower-case text with plain spaces, dashes and apostrophes, and every byte in its place.
fn simplify(text: Str) -> List<u8> {
  var simple = List<u8>()
  for c in text.chars {
    plain: Char = match c {
      '\u{2010}'..='\u{2015}' | '\u{2212}' => '-'
      '\u{2018}' | '\u{2019}' => '\''
      '|' => ';'
      '\u{a0}' | '\u{ad}' | '\u{2000}'..='\u{200d}' | '\u{202f}' | '\u{feff}' => ' '
      else => c.lower_ascii()
    }

    simple.extend("{plain}")
    simple.grow_by(c.utf8_size() - plain.utf8_size(), ' ')
  }

  simple
}

// A simplified dash or apostrophe is one byte long, where the original had several.
fn end_of_character(text: Str, end: Size) -> Size {
  var at = end
  while text.get(at) is some(0x80..=0xbf) { at += 1 }
  at
}

const alphanumeric = ascii_set_where(c => c is 'a'..='z' | '0'..='9')

fn read_word(text: [u8], start: Size) -> (Word, Size) {
  if starts_number(text, start) { return numbers.read(text, start, false) }

  known = words.find(text, start)
  if denials.read(text, start) is some((word, end)) and end > (known?.1 else start) {
    return (word, end)
  }

  if known is some((word, end)) {
    if word is not :dollar_sign { return (word, end) }
    at = text.skip(end, blank)
    return if starts_number(text, at) { numbers.read(text, at, true) } else { (:filler, end) }
  }

  if text[start].is_letter() { return (:unknown, text.skip(start, alphanumeric)) }
  (_, size) = text.decode_char(start) else panic("a word starts at a character")
  (:unknown, start + size)
}

// "Max" is still a ceiling in "$90k max - term contract", or with "Term: 1 year" on the next line.
// But "a 12 month maximum" may be wrapped before "term", or shortened with a full stop.
fn is_one_name(words: Str, previous: Word) -> Bool {
  gap = words[..words.size - "term".size].trim_chars(letters)
  gap is "-" | "\u{2010}" | "\u{2011}" | "\u{2013}"
    or gap.chars.all(c => c is ' ' | '\t' | '\u{a0}')
    or (previous is :unknown | :link and words.ends_with("term") and gap.trim() is "" | ".")
}

// The full stop in "pro rata .6" begins a number, and the one in "incl.12% super" doesn't.
fn starts_number(text: [u8], at: Size) -> Bool {
  follows_word = text.get(at - 1) is some(before) and alphanumeric.has(before)
  text[at..] is ['0'..='9', ..] or (text[at..] is ['.', '0'..='9', ..] and not follows_word)
}

// Lower case after a full stop or a line break means an abbreviation or a wrapped line. A line that
// has said "up to" always goes on, so that its figure can't be cut off from those words.
fn may_end_sentence(text: Str, at: Size, awaits_ceiling: Bool) -> Bool {
  next = text.bytes.skip(at + 1, blank)
  if text.get(next) is some('a'..='z') { return false }
  if text[at] == '\n' { not awaits_ceiling } else { next > at + 1 or text.get(next) == '\n' }
}

// The full stop at `at` does in "Sup. 17%", "Sup. Incl." and "sup. & loading". It ends the sentence
// too before "20% travel" or "Inclusive, friendly team".
fn only_shortens(text: [u8], at: Size, next: Token) -> Bool {
  if not text[..=at].ends_with("sup.") { return false }

  spelling = text[next.start..next.end]
  if spelling is "&" | "and" | "," | "@" { return true }
  if next.word is not (:percent(_) | :marker(_)) { return false }

  after = text.skip(next.end, blank)
  match text.get(after) {
    some('a'..='z') => words.find(text, after) is some((:marker(_), _))
    some(',' | '&') => spelling is not "inclusive"
    else => true
  }
}

// The full stop at `at` does in "$80-90k p.a. FTE + super". It ends the sentence too where "FTE"
// labels a share, as in "FTE 0.6".
fn ends_period_before_fte(text: [u8], previous: Word, at: Size, next: Token) -> Bool {
  previous is :per(_)
    and text[at] == '.'
    and next.word is :fte
    and text[text.skip(next.end, blank)..] is not ([':' | '0', ..] | ['.', '0'..='9', ..])
}

fn leads_on(word: Word) -> Bool {
  word is :up_to
    | :under
    | :from
    | :between
    | :to
    | :dash
    | :plus_sign
    | :leading(_)
    | :conjunction
    | :comma
    | :open
    | :link
    | :stop
}

fn carries_on(word: Word) -> Bool { word is :plus_sign | :leading(_) | :per(_) | :open | :close }

// Returns the tokens that start in this stretch of the text.
pub fn between(all: [Token], start: Size, end: Size) -> [Token] {
  first = all.partition_point(token => token.start < start)
  all[first..all.partition_point(token => token.start < end)]
}

// Returns the text from the first of these tokens to the last.
pub fn text_of(text: Str, all: [Token]) -> Str { text[all[0].start..all[all.size - 1].end] }
