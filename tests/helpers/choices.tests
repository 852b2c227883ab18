// Turns a generated byte into one of some wordings, which have bars between them.

pub fn pick(choices: Str, choice: u8) -> Text {
  all = choices.split('|').list()
  all[choice % all.size]
}
