// Writes the standard description of a job's pay.

import ./jobs/job_pay { JobPay }
import ./phrase { Kind, Part, Period, Treatment }
import ./pricing/assumption { Assumption }
import ./pricing/breakdown { Breakdown }
import ./pricing/money { Amount, Dollars }
import ./pricing/pay { PartTime, Pay, PayRange }

// Returns one line. Its sentences always come in this order, and an empty one is left out.
pub fn write(pay: Pay) -> Text {
  (
    ranges(pay.full_time, pay.part_time, pay.basis)
      + lists(pay.unpriced, pay.assumptions, pay.phrase.unread)
  ).join(" ")
}

// Does the same for a whole advertisement's pay.
pub fn write_job(pay: JobPay) -> Text {
  var sentences = ranges(pay.full_time, pay.part_time, pay.basis)
  excesses = pay.unexplained.map(each => "{dollars(each.amount)} of \"{one_line(each.words)}\"")
  add_list(edit sentences, "Unexplained", excesses)
  (sentences + lists(pay.unpriced, pay.assumptions, pay.unread)).join(" ")
}

fn ranges(full_time: PayRange, part_time: PartTime?, basis: Period) -> List<Text> {
  var sentences: List<Text> = ["Full-time: {summary(full_time)} per {basis}."]
  if part_time is some(job) {
    sentences.push("At {plain(job.share.text())} FTE: {summary(job.pay)} per {basis}.")
  }

  sentences
}

fn lists(parts: [Part], assumptions: [Assumption], unread: [Text]) -> List<Text> {
  var sentences = List<Text>()
  add_list(edit sentences, "Inside base pay, not priced", unpriced(parts, :included))
  add_list(edit sentences, "On top, not priced", unpriced(parts, :added))
  add_list(edit sentences, "Assumed", assumptions.map(explain))
  add_list(edit sentences, "Not read", unread.map(words => "\"{one_line(words)}\""))
  sentences
}

fn add_list(edit sentences: List<Text>, title: Str, entries: [Text]) {
  if not entries.is_empty() { sentences.push("{title}: {entries.join("; ")}.") }
}

// Every amount carries its range's "up to" or "from", so none can be quoted alone as a promise.
fn summary(range: PayRange) -> Text {
  match range {
    :exactly(end) => addition("", end, end)
    :up_to(end) => addition("up to ", end, end)
    :from(end) => addition("from ", end, end)
    :between(low, high) if kinds(low) == kinds(high) => addition("", low, high)
    // The ends come from two figures with different components.
    :between(low, high) => "{addition("", low, low)} to {addition("", high, high)}"
  }
}

fn kinds(end: Breakdown) -> List<Kind> { end.components.map(component => component.kind) }

fn addition(bound: Str, low: Breakdown, high: Breakdown) -> Text {
  var text = "base {bound}{span(low.base, high.base)}"
  for i, component in low.components {
    text.add(" + {component.kind.label} {bound}{span(component.amount, high.components[i].amount)}")
  }

  "{text} = package {bound}{span(low.package, high.package)}"
}

fn span(low: Amount, high: Amount) -> Text {
  if low == high { dollars(low) } else { "{dollars(low)} to {dollars(high)}" }
}

fn dollars(amount: Dollars) -> Text { "${amount.text().with_commas()}" }

fn plain(number: Str) -> Text { number.without_trailing_zeros() }

fn one_line(words: Str) -> Text { words.words().list().join(" ") }

fn unpriced(parts: [Part], treatment: Treatment) -> List<Text> {
  parts.filter(part => part.treatment == treatment).map(part => one_line(part.words))
}

fn explain(assumption: Assumption) -> Text {
  match assumption {
    :period(period) => "the figure is per {period}"
    :part_period(kind, period) => "{kind.label} is per {period}"
    :treatment(kind, :included) => "{kind.label} is included"
    :treatment(kind, :added) => "{kind.label} is on top"
    :rate(kind, rate) => "{kind.label} at {plain(rate.text())}%"
    :sums_are_full_time => "the advertised sums are for full-time hours"
    :sums_are_part_time => "the advertised sums are for the job's own hours"
    :hours_per_week(hours) => "{plain(hours.text())} hours in a full-time week"
    :days_per_week(days) => "{plain(days.text())} days in a full-time week"
    :weeks_per_year(weeks) => "{plain(weeks.text())} weeks in a year"
    :leave_weeks(weeks) => "{plain(weeks.text())} weeks of leave"
    :penalty_rate => "a penalty rate was taken for the pay"
    :super_cap(cap) => "super capped at {dollars(cap)} a year"
  }
}
