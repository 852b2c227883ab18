import ./tokens

// Describes each sum of money in the text.
fn sums(text: Str) -> Text {
  gather(tokens.split(text))
    .filter_map(item => {
      :money(money) = item.meaning else return none
      period = if money.period is some(period) { " per {period}" } else { "" }
      other = if money.has_other_period { " per other" } else { "" }
      some("{money.figure}{period}{other}".replace(".0000", ""))
    })
    .join("; ")
}

test "a range can be written in many ways" {
  text = each(
    "$80-90k",
    "$80k-90",
    "80k - 90k",
    "$80,000 to $90,000",
    "$80 – $90,000",
    "80000-90000",
    "between $80k and $90k",
    "from $80k up to $90k",
    "min $80k, up to a max of $90k",
  )
  expect sums(text) == "between(80000, 90000)"
}

test "a ceiling has no lower end" {
  text =
    each("up to $90k", "To $90k", "under 90k", "maximum of $90k", "up to $80-90k", "upto $90k+")
  expect sums(text) == "up_to(90000)"
}

test "a floor has no upper end" {
  text = each(
    "from $80k",
    "$80k+",
    "$80k+ + super",
    "$80k or more",
    "$80k or higher",
    "no lower than $80k",
    "$80k minimum",
    "$80k+ DOE",
  )
  expect sums(text) == "from(80000)"
}

test sums {
  "$900-1.2k a week"            => "between(900, 1200) per week"
  "$45ph - $55ph"               => "between(45, 55) per hour"
  "45-55/hr"                    => "between(45, 55) per hour"
  "$45-50 casual"               => "between(45, 50)"
  "$80k+super"                  => "exactly(80000)"
  "$80k from March"             => "exactly(80000)"
  "$80k - 120 staff"            => "exactly(80000)"
  "$90k - 12 month contract"    => "exactly(90000)"
  "$30 - 38 hours per week"     => "exactly(30)"
  "Level 5 - $90k"              => "exactly(90000)"
  "Grade 3 up to 90k"           => "up_to(90000)"
  "$45ph - $90k"                => "exactly(45) per hour; exactly(90000)"
  "$45ph - $500 bonus"          => "exactly(45) per hour; exactly(500)"
  "$300 per shift"              => "exactly(300) per other"
  "$90k / Sydney"               => "exactly(90000)"
  "$90k, RDOs 2 per month"      => "exactly(90000)"
  "0.6 ph up to $45ph"          => "up_to(45) per hour"
  "$90k, call 0412345678"       => "exactly(90000)"
  "12,000 staff, 10k users"     => ""
  "$50m projects, $200k budget" => ""
}

test "a sum of over a trillion dollars is refused" {
  expect sums(each("$1,001 billion", "$1,000,000,000,000bn")) fails :too_large
}

test "a range that runs backward is refused" {
  expect sums(
    each("$90k - $80k", "$90-80k", "$90 - 80,000", "$90k-80 + super")
  ) fails :reversed_range
}
