// Reads the description back, since the proofs stop at the data that it's written from.

import ./phrase { Phrase }
import ./pricing/breakdown { Breakdown }
import ./pricing/money { Dollars }
import ./pricing/pay
import ./pricing/terms { Terms }

// Returns the name, the bound and the two ends of a term such as "super up to $1,200.00".
fn read_term(term: Str) -> (Text, Text, Dollars, Dollars) {
  pieces = term.split('$').list()
  sums = pieces[1..].map(sum => {
    Dollars.read(sum.trim_suffix(" to ").replace(",", "")) else panic("it's a sum")
  })

  name = pieces[0].trim_suffix(" up to ").trim_suffix(" from ").trim()
  (name, pieces[0][name.size..].trim(), sums[0], sums[sums.size - 1])
}

fn terms_of(end: Breakdown) -> List<(Text, Dollars)> {
  var terms: List<(Text, Dollars)> = [("base", end.base)]
  for each in end.components { terms.push((each.kind.label, each.amount)) }
  terms.push(("package", end.package))
  terms
}

fn check_sum(text: Str, range: PayRange) {
  (bound, low, high) = match range {
    :exactly(end) => ("", end, end)
    :between(low, high) => ("", low, high)
    :up_to(end) => ("up to", end, end)
    :from(end) => ("from", end, end)
  }

  terms = text.replace(" = ", " + ").split_text(" + ").map(read_term)
  expect terms.all(term => term.1 == bound)
  expect terms.map(term => (term.0, term.2)) == terms_of(low)
  expect terms.map(term => (term.0, term.3)) == terms_of(high)
}

// Returns the text between `start` and `end`.
fn between(text: Str, start: Str, end: Str) -> Text? {
  (try text.cut_text(start).1).cut_text(end).0
}

test "the description has every amount, bound, assumption and unpriced part" (
  generated: Phrase,
  basis: Period,
) {
  parts = generated.parts.map(part => Part { ..part, words: "<{part.kind}>" })
  terms = Terms { super_rate: 12, loading_rate: 25, hours_per_week: 38, basis }
  result = pay.restate(Phrase { ..generated, parts, unread: [] }, terms) catch _ { return }
  line = write(result) + " "

  check_sum(between(line, "Full-time: ", " per {basis}. ") else "", result.full_time)
  own = between(line, " FTE: ", " per {basis}. ")
  expect (own is none) == (result.part_time is none)
  if result.part_time is some(job) { check_sum(own else "", job.pay) }

  expect (between(line, "Assumed: ", ". ") else "") == result.assumptions.map(explain).join("; ")
  for (title, side) in [("Inside base pay", Treatment.included), ("On top", Treatment.added)] {
    names = result.unpriced.filter(part => part.treatment == side).map(part => part.words)
    expect (between(line, "{title}, not priced: ", ". ") else "") == names.join("; ")
  }
}

test "no two assumptions are put in the same words" (a: Assumption, b: Assumption) {
  expect (explain(a) == explain(b)) == (a == b)
}
