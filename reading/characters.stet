// The sets of characters that words and numbers are read by.

// A line break isn't one of these, since it may end a sentence.
pub const blank = ascii_set(" \t\r")

pub const digits = ascii_set("0123456789")
pub const letters = ascii_set_where(c => c is 'a'..='z' | 'A'..='Z')
