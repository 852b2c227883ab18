// Reads the pay in Australian job advertisements, and restates it on a comparable basis.

import ./advertisement
import ./description
import ./jobs/figures
import ./jobs/job_pay { JobPay }
import ./jobs/roles { Role }
import ./phrase { Phrase, has_each_kind_once }
import ./pricing/pay { Pay }
import ./pricing/terms { Terms }
import ./reading/reader
import ./reading/tokens
import ./refusal { Refusal }
import ./rules
import ./rules/amounts
import ./rules/ceilings
import ./rules/jobs
import ./rules/listing
import ./rules/rounding
import ./rules/unlisted
import ./salaries

pub data Standardised {
  pay: Pay,
  // The pay on one line, with everything that was assumed or passed over.
  description: Text,
}

// A figure that was found in an advertisement.
pub data Listed { words: Text, role: Role }

pub data Advertised {
  // It's none if the advertisement has no figure for pay.
  pay: JobPay?,
  // The pay on one line, with everything that was assumed or passed over.
  description: Text,
  // Every figure that was found, in order.
  figures: List<Listed>,
}

// Gives the plain text of an advertisement one pay, on the basis that `terms` gives.
export fn standardise_advertisement(text: Str, terms: Terms) -> Advertised fails Refusal {
  claim if succeeds and result.pay is some(job) { jobs.are_kept_by(job, terms) }
  claim if succeeds and result.pay is some(job) { jobs.does_no_harm(job) }
  claim if succeeds and figures.find(text, terms) returns all {
    result.figures.size == all.figures.size
      and every at, figure in all.figures { result.figures[at].words == figure.words }
  }

  findings = figures.find(text, terms)
  found = findings.figures
  outcome = roles.assign(findings, terms)
  Advertised {
    pay: outcome.pay,
    description: if outcome.pay is some(job) {
      description.write_job(job)
    } else {
      "No pay found."
    },
    figures: List.filled_by(found.size, at => Listed {
      words: found[at].words,
      role: outcome.roles[at],
    }),
  }
}

// Returns the pay phrases in the plain text of an advertisement, each ready for `standardise`.
export fn find_phrases(text: Str, terms: Terms) -> List<Text> {
  advertisement.find_phrases(text, terms)
}

// Returns what a pay phrase says, with no rates or hours applied.
export fn read(text: Str) -> Phrase fails Refusal { reader.read(text) }

// Reads a pay phrase, and restates it on the basis that `terms` gives.
export fn standardise(text: Str, terms: Terms) -> Standardised fails Refusal {
  claim if succeeds and reader.read(text) returns phrase {
    rules.is_settled_from(result.pay.phrase, phrase, terms)
  }

  claim if succeeds and tokens.split(text) returns all {
    ceilings.are_kept_by(result.pay.phrase.figure, all)
  }

  claim if succeeds { has_each_kind_once(result.pay.phrase.parts) }
  claim if succeeds { rules.are_kept_by(result.pay) }
  claim if succeeds { rules.accounts_for_each_part(result.pay) }
  claim if succeeds { rules.prices_all_it_can(result.pay, terms) }
  claim if succeeds { rules.lists_its_guesses(result.pay, terms) }
  claim if succeeds { rules.keeps_salary_yearly(result.pay, terms) }
  claim if succeeds { amounts.are_right(result.pay, terms) }
  claim if succeeds { listing.is_all_true(result.pay, terms) }
  claim if succeeds { listing.has_the_calendar(result.pay, terms) }
  claim if succeeds { listing.has_the_cap(result.pay, terms) }
  claim if succeeds { rules.keeps_within_the_cap(result.pay, terms) }

  restated = pay.restate(salaries.settle(reader.read_in_full(text), terms), terms)
  Standardised { pay: restated, description: description.write(restated) }
}

// No amount depends on a term that isn't listed with it.
pub proof fn only_listed_terms_matter(text: Str, first: Terms, second: Terms) {
  require first.basis == second.basis
  claim if standardise(text, first) returns a
      and standardise(text, second) returns b
      and a.pay.assumptions == b.pay.assumptions {
    a.pay.full_time == b.pay.full_time and a.pay.part_time == b.pay.part_time
  }

  if standardise(text, first) returns a
      and standardise(text, second) returns b
      and a.pay.assumptions == b.pay.assumptions
      and reader.read(text) returns said {
    unlisted.both_turn_down(a.pay, b.pay, said, first, second)
    unlisted.both_turn_down(b.pay, a.pay, said, second, first)
    unlisted.same_list_same_amounts(a.pay, b.pay, first, second)
  }
}

// A cap that isn't listed has changed no amount.
pub proof fn only_a_listed_cap_matters(text: Str, terms: Terms) {
  spec uncapped = Terms { ..terms, super_cap: none }

  claim if standardise(text, terms) returns a
      and standardise(text, uncapped) returns b
      and a.pay.assumptions.all(each => each is not :super_cap(_)) {
    a.pay.full_time == b.pay.full_time and a.pay.part_time == b.pay.part_time
  }

  if standardise(text, terms) returns a
      and standardise(text, uncapped) returns b
      and a.pay.assumptions.all(each => each is not :super_cap(_)) {
    unlisted.no_cap_same_amounts(a.pay, b.pay, terms)
  }
}

// A year's super is never more than the cap itself, whatever the job's period and hours.
pub proof fn yearly_super_is_within_the_cap(text: Str, terms: Terms) {
  require terms.basis is :year
  claim if terms.super_cap is some(cap)
      and standardise(text, terms) returns a
      and not a.pay.phrase.parts.any(
        part => part.kind is :superannuation and part.worth is not :unstated
      ) {
    every end in rules.ends_of(a.pay) {
      every each in end.components { each.kind is not :superannuation or each.amount <= cap }
    }
  }

  if terms.super_cap is some(cap) { rounding.nearest_of_whole(cap.units, 10_000) }
}
