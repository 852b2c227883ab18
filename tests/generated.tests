// Tries the rules on text, which is the part that the proofs don't reach.

import ../payphrase { find_phrases, read, standardise, standardise_advertisement }
import ../phrase { Kind, Treatment }
import ../pricing/pay { PayRange }
import ../pricing/terms { Terms }
import ./helpers/choices { pick }
import ./helpers/usual_terms { usual }

// What an advertiser means. The other fields choose among ways to write it.
data Offer {
  dollars_an_hour: Int where 25 <= it <= 200,
  is_ceiling: Bool,
  loading: Treatment?,
  superannuation: Treatment,
  tenths_of_fte: Int where 1 <= it <= 10,
  style: [u8; 6],
}

fn write_part(treatment: Treatment, name: Str, style: u8) -> Text {
  patterns = match treatment {
    :included => "incl. X|(inc X)|inclusive of X|including X|(X included)|. This includes X"
    :added => "+ X|plus X|(excl. X)|(X on top)|not including X|\nPlus X"
  }

  pick(patterns, style).replace("X", name)
}

fn write(offer: Offer) -> Text {
  var text = if offer.is_ceiling {
    pick("up to |Up to |UPTO|Pay: up-to |max |to ", offer.style[0])
  } else {
    ""
  }

  text.add(
    "${offer.dollars_an_hour}{pick("ph| p/h|/hr| per hour|.00 an hour| p.h.", offer.style[1])}"
  )
  if offer.loading is some(treatment) {
    text.add(
      " {write_part(treatment, pick("loading|25% casual loading", offer.style[2]), offer.style[3])}"
    )
  }

  text.add(
    " {write_part(offer.superannuation, pick("super|12% superannuation", offer.style[2]), offer.style[4])}"
  )
  share = "{offer.tenths_of_fte / 10}.{offer.tenths_of_fte % 10}"
  text + pick(", pro rata X| (X FTE)", offer.style[5]).replace("X", share)
}

// Says whether base pay and the package are within two cents of what the offer comes to in a year.
fn agrees(range: PayRange, offer: Offer, share: F64) -> Bool {
  end = match range {
    :up_to(end) if offer.is_ceiling => end
    :exactly(end) if not offer.is_ceiling => end
    else => return false
  }

  figure = F64(offer.dollars_an_hour * 38 * 52) * share
  wage = if offer.superannuation is :included { figure / 1.12 } else { figure }
  base = if offer.loading is some(:included) { wage / 1.25 } else { wage }
  loading_on_top = if offer.loading is some(:added) { base * 0.25 } else { 0.0 }
  super_on_top = if offer.superannuation is :added { (figure + loading_on_top) * 0.12 } else { 0.0 }
  (F64(end.base) - base).abs() <= 0.02
    and (F64(end.package) - (figure + loading_on_top + super_on_top)).abs() <= 0.02
}

test "an offer comes to the same amounts however it's written" (offer: Offer) {
  text = write(offer)
  pay = standardise(text, usual).pay
  expect agrees(pay.full_time, offer, 1.0)
  expect (pay.part_time is none) == (offer.tenths_of_fte == 10)
  if pay.part_time is some(job) {
    expect agrees(job.pay, offer, F64(offer.tenths_of_fte) / 10.0)
  }

  [found] = find_phrases("Join our team of 40.\n{text}\nApply today.", usual)
    else panic("there's one figure")
  expect standardise(found, usual).pay.full_time == pay.full_time
}

const fragments_without_money = "+|plus|incl.|included|on top|super|loading|bonus|car|package|base"
  + "|OTE|(|)|,|-|–|.|\n|•|and|of|for|from|or more|to|between|no|not|pro rata|FTE|part-time|per|pa|ph"
  + "|weekly|hours a week|days a week|salary|Level|café|0.6|3|12%|150%"
  + "|includes|benefits|Duties|leave|This|in|with|:|of which|built in|max term"
  + "|including|extras|incentives|total|remuneration"
  + "|per month|quarterly|half-yearly|a|every|shift|/|paid|sup.|allowance"

const fragments = fragments_without_money + "|up to|$45|$90k|80|$1,000,000,000,000|$0|$0.0001|$1.2m"

fn jumble(choices: Str, picks: [u8]) -> Text {
  picks.map(choice => pick(choices, choice)).join(" ")
}

test "no words around a ceiling give it a lower bound" (
  before: List<u8>,
  after: List<u8>,
  is_hourly: Bool,
) {
  figure = if is_hourly { "$45ph" } else { "$90k" }
  text = "{jumble(fragments_without_money, before)} up to {figure} {jumble(fragments_without_money, after)}"
  for phrase in find_phrases(text, usual) + [text] {
    if not phrase.contains(figure) { continue }
    result = standardise(phrase, usual) catch _ { continue }
    expect result.pay.full_time is :up_to(_)
  }
}

test "any jumble of pay words gets a one-line result or a refusal" (picks: List<u8>, terms: Terms) {
  text = jumble(fragments, picks)
  for phrase in find_phrases(text, terms) + [text] {
    line = standardise(phrase, terms).description catch refusal { "{refusal}" }
    expect not line.is_empty() and not line.contains("\n")
  }
}

const ways_to_include = "incl.|incl|inc|inc.|INCL|including|includes|inclusive of|inclusive"
  + "|comprising|made up of|(incl.|, including|less"

const repeats = "|allowance|$5k tool allowance|the allowance|$5k allowance|17% super|25% loading"
  + "|$15k car per shift|$15k car monthly"

test "no words around an included part add it again" (before: List<u8>, after: List<u8>, way: u8) {
  (words, kind) = each(
    ("super", Kind.superannuation),
    ("loading", Kind.loading),
    ("10% bonus", Kind.bonus),
    ("$15k car allowance", Kind.car),
  )
  said = "$90k {pick(ways_to_include, way)} {words}"
  around = fragments_without_money + repeats
  text = "{jumble(around, before)} {said} {jumble(around, after)}"
  expect read(said).parts.map(part => (part.kind, part.treatment)) == [(kind, :included)]

  for phrase in find_phrases(text, usual) + [text] {
    if not phrase.contains("$90k") { continue }
    parts = read(phrase).parts catch _ { continue }
    expect parts.filter(part => part.kind == kind).map(part => part.treatment) == [:included]
  }
}

test "a word that isn't understood is always listed" (before: List<u8>, after: List<u8>) {
  text = "{jumble(fragments, before)} zebra{each(",", "")} {jumble(fragments, after)}"

  // There it's the allowance's name.
  if text.contains("zebra allowance") { return }

  result = standardise(each(text, "$90k {text}", "{text} $90k"), usual) catch _ { return }

  // In "$45 bonus per zebra" it's the part's period, and is listed with the part.
  is_period = result.pay.unpriced.any(part => {
    part.words.contains("per zebra")
      or (part.words.contains("per") and part.words.ends_with("zebra"))
  })

  if is_period { return }

  expect result.description.cut_text(" Not read: ").1 is some(listed) and listed.contains("zebra")
}

type Picks = List<u8> where it.size <= 40

const job_fragments = fragments
  + "|Sunday|nights|weekdays|Level 1:|or|=|refer a friend|referral|balance|portfolio|$112k|$63ph"
  + "|$500|Super is included|All rates include super|at least|minimum|\n|\n|,"
  + "|$80 billion|overtime|OT|time and a half|rising to|increasing to|\nIncluding super"
  + "|total fixed remuneration|valued at|for this role is|$80-90k FTE|17.5% loading|on annual leave"
  + "|salary sacrifice|into super|take-home"

test "any jumble of an advertisement's words gets a one-line result or a refusal" (
  picks: Picks,
  terms: Terms,
) {
  result = standardise_advertisement(jumble(job_fragments, picks), each(terms, usual)) catch _ {
    return
  }

  expect not result.description.contains("\n")
  expect result.figures.count(figure => figure.role is :used) == (result.pay?.used.size else 0)
  expect result.figures.all(figure => not figure.words.is_blank())
}

test "a lone figure among any words has the amounts that its phrase does" (
  before: Picks,
  after: Picks,
) {
  around = fragments_without_money + "|up to|Sunday|Super is included|All rates include super"
  text = "{jumble(around, before)} {each("$90k", "$45ph")} {jumble(around, after)}"
  [phrase] = find_phrases(text, usual) else return
  alone = standardise(phrase, usual).pay catch _ {
    expect standardise_advertisement(text, usual) fails _
    return
  }

  job = standardise_advertisement(text, usual).pay else panic("it has the phrase's pay")
  expect (job.full_time, job.part_time) == (alone.full_time, alone.part_time)
}

test "no words around a used ceiling or its repeat give the pay a lower bound" (
  before: Picks,
  after: Picks,
) {
  // Straight after another sum, it would be the top of a range, as in "$45 up to $77k". With no
  // comma after it, it could be something else's, as in "up to $77k allowance".
  ceiling = "salary up to $77k"
  first = each("", "Salary $77k\n")
  text = "{first}{jumble(job_fragments, before)} {ceiling}, {jumble(job_fragments, after)}"
  result = standardise_advertisement(text, usual) catch _ { return }
  figure = result.figures.first_where(each => each.words.contains(ceiling)) else return

  // Even past the comma, a single phrase may read it as the start of something else's range, as in
  // "up to $77k, - $90k benefits". It's then listed, and is no figure. If the top of that range is
  // a business's sum, it's left out of the listed words, and the comma goes with it.
  if result.pay is some(job) {
    listed = job.unpriced.map(part => part.words) + job.unread
    if listed.any(words => words.contains("up to $77k,")) { return }

    has_business_top = ["-", "–", "to", "up to", "rising to"].any(link => {
      ["$1.2m", "$80 billion"].any(sum => text.contains("{ceiling}, {link} {sum}"))
    })

    if has_business_top and job.unpriced.any(part => part.words.starts_with("up to $77k ")) {
      return
    }
  }

  is_repeat = figure.role is :repeated and not first.is_empty() and result.figures[0].role is :used
  if figure.role is :used or is_repeat { expect result.pay?.full_time is some(:up_to(_)) }
}

// The test above found the second of these. The first figure is the only one that's read as pay.
test "a ceiling that's read as the start of a bonus's range is listed, and bounds no pay" {
  (top, words) =
    each(("$80k", "up to $77k, - $80k extras bonus"), ("$80 billion", "up to $77k  extras bonus"))
  text = "Salary $77k\n salary up to $77k, - {top} extras bonus"
  job = standardise_advertisement(text, usual).pay else panic("it has pay")
  expect job.full_time == standardise("$77k", usual).pay.full_time
  expect job.unpriced.map(part => part.words) == [words]
}
