// Chooses among wordings.

// Returns the wording that a generated byte stands for. They have bars between them.
pub fn pick(choices: Str, choice: u8) -> Text {
  all = choices.split('|').list()
  all[choice % all.size]
}

// The test runs once with each way to say that the subject includes the parts.
pub fn any_way_to_include(subject: Str, parts: Str) -> Text {
  each(
    "SUBJECT includes PARTS.",
    "SUBJECT will also include PARTS",
    "SUBJECT, including PARTS",
    "SUBJECT (incl. PARTS)",
    "SUBJECT is inclusive of PARTS.",
    "SUBJECT includes:\nPARTS",
    "SUBJECT with PARTS included",
    "SUBJECT has PARTS built in",
    "Note that PARTS is included in SUBJECT.",
  )
    .replace("SUBJECT", subject)
    .replace("PARTS", parts)
}
