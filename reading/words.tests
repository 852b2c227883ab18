// Returns the word at the start of the text, and the text that's left.
fn first_word(text: Str) -> (Word, Text)? {
  (word, end) = try find(text, 0)
  (word, text[end..])
}

test first_word {
  "pro-rata 0.6"         => some((:pro_rata, " 0.6"))
  "prorata"              => some((:pro_rata, ""))
  "p/h+super"            => some((:per(:hour), "+super"))
  "an hour"              => some((:per(:hour), ""))
  "hrs p/w"              => some((:hours_per(:week), ""))
  "annual leave loading" => some((:kind(:leave_loading), ""))
  "annual leave"         => some((:unknown, ""))
  "annual salary"        => some((:periodic(:year), " salary"))
  "up\n to$90k"          => some((:up_to, "$90k"))
  "salary packaging"     => some((:kind(:other), ""))
  "supervisor"           => none
  ""                     => none
}

test "every spelling is read as its own word" {
  for each in all_spellings() { expect first_word(each.text) == (each.word, "") }
}
