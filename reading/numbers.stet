// Reads numbers such as "80,000", "90k" and "17.5%".

import ../phrase { Percent, QuotedDollars, Sum }
import ./characters
import ./words { Number, Scale, Word }

// Reads the number that begins at `start` in lower-case text, and returns it with where it ends.
pub fn read(text: [u8], start: Size, has_dollar_sign: Bool) -> (Word, Size) {
  end = end_of_digits(text, start, has_dollar_sign)
  unreadable: Word = if has_dollar_sign { :bad_number } else { :unknown }
  value = value_of(text[start..end]) else return (unreadable, end)

  if not has_dollar_sign and suffix_end(text, end, "%|percent|per cent") is some(after) {
    percent = Percent.from_decimal(value, :down) else panic("a Sum fits in a Percent")
    is_exact = QuotedDollars.from_decimal(percent, :down) == value
    return (if is_exact { :percent(percent) } else { :bad_number }, after)
  }

  for (scale, suffixes) in scales {
    if suffix_end(text, end, suffixes) is some(after) {
      return (:number(Number { value, scale, has_dollar_sign }), after)
    }
  }

  // "$90.000" may be ninety thousand, as it's written in Europe, but "0.750" is only a fraction.
  digits = text[start..end]
  if value >= 1 and digits.cut('.').1 is some([_, _, '0']) { return (unreadable, end) }
  (:number(Number { value, has_dollar_sign }), end)
}

const scales: List<(Scale, Text)> = [
  (1_000, "k|thousand|grand"),
  (1_000_000, "m|mil|million"),
  (1_000_000_000, "b|bn|billion"),
]

// Government advertisements group dollars with spaces, as in "$90 000".
fn end_of_digits(text: [u8], start: Size, allows_spaces: Bool) -> Size {
  var end = text.skip(start, characters.digits)
  loop {
    next = if text.get(end) is some(',' | '.') { end + 1 } else { text.skip(end, " ") }
    after = text.skip(next, characters.digits)
    if after == next { return end }

    is_spaced = text[end] == ' '
    is_group = allows_spaces and after - next == 3 and text.get(after) != '%'
    if is_spaced and not is_group { return end }
    end = after
  }
}

const group_separator = ascii_set(", ")

// Separators have to fall between thousands, since "45,50" may be a decimal.
fn value_of(digits: [u8]) -> Sum? {
  (whole, decimals) = (try digits.utf8()).cut('.')
  groups = whole.split_in(group_separator).filter(group => not group.is_empty())
  if groups.size > 1 and (groups[0].size > 3 or groups[1..].any(group => group.size != 3)) {
    return none
  }

  Sum.of(try QuotedDollars.read("0{groups.join("")}.{decimals else "0"}"))
}

// Returns where one of the suffixes ends, if it comes next. Only a known word can follow it with no
// space, so "90kpa" has a suffix and "5km" doesn't. An "m" has to touch its number, since
// "$45 M-F" means Monday to Friday.
fn suffix_end(text: [u8], start: Size, suffixes: Str) -> Size? {
  at = text.skip(start, " ")
  for suffix in suffixes.split('|') {
    if not text[at..].starts_with(suffix) { continue }
    if at > start and suffix is "m" | "b" { continue }
    end = at + suffix.size
    runs_on = suffix != "%" and text.get(end) is some(next) and next.is_letter()
    if not runs_on or (suffix == "k" and words.find(text, end) is not none) { return end }
  }

  none
}
