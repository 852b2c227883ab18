// Shows the text of each token, with "/" for the end of a sentence.
fn pieces(text: Str) -> Text {
  split(text)
    .map(token => if token.word is :stop { "/" } else { text[token.start..token.end] })
    .join("|")
}

test pieces {
  "$80-90k + super, pro rata 0.6"  => "$80|-|90k|+|super|,|pro rata|0.6"
  "$45ph incl. loading"            => "$45|ph|incl.|loading"
  "AUD 90,000 P.A. + 12% Super"    => "AUD 90,000|P.A|+|12%|Super"
  "Up\u{a0}to $90\u{a0}000 – café" => "Up\u{a0}to|$90\u{a0}000|–|caf|é"
  "pro rata .6, approx.90k"        => "pro rata|.6|,|approx|90k"
  "HEW6 doesn’t include super"     => "HEW6|doesn’t include|super"
  ""                               => ""
}

test "a sentence ends at a full stop or a line break" {
  expect pieces(each("$90k. Apply", "$90k\r\n\r\nApply", "$90k.\nApply", "$90k | Apply"))
    == "$90k|/|Apply"
}

test "a sentence goes on past a break that its words bridge" {
  expect pieces("Up to\n$90k") == "Up to|$90k"
  expect pieces("Up to a tidy\n$90k") == "Up to|a|tidy|$90k"
  expect pieces("Approx. $90k\nPlus super") == "Approx|$90k|Plus|super"
  expect pieces("$90k\nsuper included") == "$90k|super|included"
}

test "tokens are whole characters, in order" (text: Text) {
  var end = 0
  for token in split(text) {
    expect end <= token.start < token.end
    expect text.slice(token.start, token.end) is not none
    end = token.end
  }
}
