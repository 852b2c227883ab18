// Describes the dollar amount at the start of the text, and shows the text that's left.
fn dollars(text: Str) -> Text {
  (word, end) = read(text, 0, true)
  :number(number) = word else return "{word}"
  "{number.value.text().without_trailing_zeros()} x {number.scale}|{text[end..]}"
}

test dollars {
  "45ph"           => "45 x 1|ph"
  "32.4567 ph"     => "32.4567 x 1| ph"
  "80,000, plus"   => "80000 x 1|, plus"
  "90 000 pa"      => "90000 x 1| pa"
  "45 100% remote" => "45 x 1| 100% remote"
  "92.5k."         => "92.5 x 1000|."
  "90 k"           => "90 x 1000|"
  "90kpa"          => "90 x 1000|pa"
  "1.2 million"    => "1.2 x 1000000|"
  ".5"             => "0.5 x 1|"
  "45 m-f"         => "45 x 1| m-f"
  "45 base"        => "45 x 1| base"
  "90 max"         => "90 x 1| max"
}

test "a number that could be misread is marked as bad" {
  text = each("45,50", "1,00,000", "90.000", "1.2.3", "1.23456", "99999999999999999999")
  expect dollars(text) == "bad_number"
}

test "a percentage has up to two decimal places" {
  expect read(each("17.5%", "17.50 %", "17.5 per cent"), 0, false).0 == :percent(17.5)
  expect read("17.125%", 0, false).0 == :bad_number
}

test "an unreadable number with no dollar sign is just an unknown word" {
  expect read("1.2.2027", 0, false) == (:unknown, 8)
}
