// Writes out generated offers of every shape, and compares each result with a plain calculation.
// That starts from what the advertiser meant, and shares no code with the library.

import ../payphrase { find_phrases, standardise, standardise_advertisement }
import ../phrase { Kind, Percent, Period, Quantity, Treatment }
import ../pricing/assumption { Assumption }
import ../pricing/breakdown { Breakdown }
import ../pricing/money { Dollars }
import ../pricing/pay { Pay, PayRange }
import ../pricing/terms { Terms }
import ./helpers/choices { pick }

type Shape = exact | range | ceiling | floor
type Percentage = Int where 1 <= it <= 30
type Worth = unstated | variable | percent(Percentage) | sum(Percentage, Period?)
type Tenths = Int where 1 <= it <= 10
type WeeklyHours = Int where 5 <= it <= 45
type WeeklyDays = Int where 1 <= it <= 6
type Workload = share(Tenths) | hours(WeeklyHours) | days(WeeklyDays)

// Where a sum's period is written.
type Place = after_sum | after_name | between_name_and_sum | before_name

table Extra      | kind: Kind      | words: Str {
  loading        | :loading        | "casual loading"
  superannuation | :superannuation | "super"
  leave_loading  | :leave_loading  | "leave loading"
  shift_loading  | :shift_loading  | "shift loading"
  bonus          | :bonus          | "bonus"
  commission     | :commission     | "commission"
  car            | :car            | "car allowance"
  tools          | :allowance      | "tool allowance"
  meals          | :allowance      | "meal allowance"
  relocation     | :other          | "relocation bonus"
}

data Offered {
  extra: Extra,
  treatment: Treatment,
  worth: Worth,
  place: Place = :after_sum,
  has_own_sentence: Bool = false,
  style: u8 = 0,
}

// What an advertiser means. `style` chooses among ways to write it.
data Offer {
  shape: Shape,
  dollars_an_hour: Int where 32 <= it <= 90,
  period: Period,
  states_period: Bool,
  is_package: Bool,
  parts: List<Offered>,
  workload: Workload?,
  is_pro_rata: Bool,
  style: [u8; 2],
}

// Terms that an analyst might supply.
data Supplied {
  rates: [Percentage; 3],
  hours: Int where 30 <= it <= 42,
  days: Int where 4 <= it <= 6,
  weeks: Int where 44 <= it <= 53,
  leave_weeks: Int where 1 <= it <= 6,
  basis: Period,
  cap: Thousands?,
}

// An offer's super is on either side of a cap of this size.
type Thousands = Int where 1 <= it <= 30

fn Supplied.terms(self) -> Terms {
  Terms {
    super_rate: Percent(@rates[0]),
    loading_rate: Percent(@rates[1]),
    leave_loading_rate: Percent(@rates[2]),
    hours_per_week: Quantity(@hours),
    days_per_week: Quantity(@days),
    weeks_per_year: Quantity(@weeks),
    leave_weeks: Quantity(@leave_weeks),
    basis: @basis,
    super_cap: if @cap is some(thousands) { Dollars(thousands * 1_000) } else { none },
  }
}

// Rough sizes, which only make an offer's numbers realistic.
table usual_hours(period: Period) -> Int {
  :hour      => 1
  :day       => 8
  :week      => 40
  :fortnight => 80
  :month     => 170
  :year      => 2_000
}

fn Offer.low(self) -> Int { @dollars_an_hour * usual_hours(@period) }
fn Offer.high(self) -> Int { (@dollars_an_hour + 10) * usual_hours(@period) }

// A part's sum is at most $3 an hour. It's for the figure's period or a shorter one, since a larger
// sum beside super would be taken for a second figure.
fn Offer.sum_of(self, tenths: Percentage, period: Period?) -> (F64, Period) {
  own = if period is some(stated) and Int(stated) < Int(@period) { stated } else { @period }
  (F64(tenths * usual_hours(own)) / 10.0, own)
}

// Each extra is offered once at most. These are in the order that they're written in.
fn Offer.distinct_parts(self) -> List<Offered> {
  var parts = List<Offered>()
  for part in @parts {
    if not parts.any(each => each.extra == part.extra) { parts.push(part) }
  }

  parts.sorted_by(part => part.has_own_sentence)
}

// Writing an offer.

table period_words(period: Period) -> Str {
  :hour      => "ph| p/h|/hr| per hour| an hour"
  :day       => " pd|/day| per day| a day| daily"
  :week      => " pw|/wk| per week| a week| weekly"
  :fortnight => " pf|/fn| per fortnight| fortnightly"
  :month     => " pcm|/mth| per month| monthly"
  :year      => " pa|/yr| per annum| a year| annually"
}

fn Offer.write_figure(self) -> Text {
  pattern = pick(
    match @shape {
      :exact => "LOW|Salary LOW|Pay: LOW"
      :range => "LOW - HIGH|LOW to HIGH|Between LOW and HIGH|LOW\u{2013}HIGH"
      :ceiling => "Up to LOW|max LOW|Earn up-to LOW|No more than LOW"
      :floor => "From LOW|At least LOW|Starting at LOW"
    },
    @style[0],
  )
  sums = pattern.replace("LOW", "${@low().with_commas()}").replace("HIGH", "${@high()}")
  period = if @states_period { pick(period_words(@period), @style[1]) } else { "" }
  "{sums}{period}{if @is_package { " package" } else { "" }}"
}

table adjective(period: Period) -> Str {
  :hour      => "hourly"
  :day       => "daily"
  :week      => "weekly"
  :fortnight => "fortnightly"
  :month     => "monthly"
  :year      => "yearly"
}

fn Offer.write_worth_and_name(self, part: Offered) -> Text {
  name = part.extra.words
  (dollars, period) = match part.worth {
    :unstated => return name
    :variable => return "up to 20% {name}"
    :percent(percent) => return "{percent}% {name}"
    :sum(tenths, none) => return "${@sum_of(tenths, none).0.to_fixed(2)} {name}"
    :sum(tenths, period) => @sum_of(tenths, period)
  }

  sum = "${dollars.to_fixed(2)}"
  per = pick(period_words(period), part.style).trim()

  // A figure would share a period that follows its super or loading. periods.tests tries those.
  goes_with_pay = part.extra is :superannuation or is_loading(part.extra)
  may_be_shared = goes_with_pay and not @states_period
  match part.place {
    :after_name if not may_be_shared => "{sum} {name} {per}"
    :between_name_and_sum => "{name} {per} of {sum}"
    :before_name => "{adjective(period)} {name} of {sum}"
    else => "{sum}{pick(period_words(period), part.style)} {name}"
  }
}

fn Offer.write_part(self, part: Offered) -> Text {
  patterns = match (part.treatment, part.has_own_sentence) {
    (:included, false) => " incl. X| (inc X)| inclusive of X|, including X| (X included)"
    (:added, false) => " + X| plus X| (excl. X)| (X on top)|, not including X"
    (:included, true) => ". This includes X|; X is included|. The rate is inclusive of X"
    (:added, true) => "; X is paid on top|. This excludes X"
  }

  pick(patterns, part.style).replace("X", @write_worth_and_name(part))
}

fn Offer.write(self) -> Text {
  workload = match @workload {
    none => ""
    some(:share(tenths)) => ", {tenths / 10}.{tenths % 10} FTE"
    some(:hours(hours)) => ", part-time {hours} hours a week"
    some(:days(days)) => ", part-time {days} days per week"
  }

  var text = @write_figure(), later = ""
  for part in @distinct_parts() {
    if part.has_own_sentence { later.add(@write_part(part)) } else { text.add(@write_part(part)) }
  }

  "{text}{workload}{if @is_pro_rata { ", pro rata" } else { "" }}{later}"
}

// Working out what an offer comes to.

data Job { offer: Offer, supplied: Supplied }

// Returns the hours and the days in the job's full-time week, and the share of it that's worked.
fn Job.week(self) -> (F64, F64, F64) {
  (hours, days) = (F64(@supplied.hours), F64(@supplied.days))
  match @offer.workload {
    none => (hours, days, 1.0)
    some(:share(tenths)) => (hours, days, F64(tenths) / 10.0)
    some(:hours(own)) if own >= 35 or own >= @supplied.hours => (F64(own), days, 1.0)
    some(:hours(own)) => (hours, days, F64(own) / hours)
    some(:days(own)) => (hours, max(days, F64(own)), min(1.0, F64(own) / days))
  }
}

// Returns how many times a year someone who works `share` of full time is paid for the period.
fn Job.times_paid(self, period: Period, share: F64) -> F64 {
  (hours, days, _) = @week()
  weeks = F64(@supplied.weeks)
  match period {
    :hour => weeks * hours * share
    :day => weeks * days * share
    :week => weeks
    :fortnight => weeks / 2.0
    :month => 12.0
    :year => 1.0
  }
}

fn Job.restated(self, dollars: F64, period: Period, share: F64) -> F64 {
  is_own_pay = @offer.period is :week | :fortnight | :month and not @offer.is_pro_rata
  quoted_share = if is_own_pay { @week().2 } else { 1.0 }
  full_time_year = dollars * @times_paid(period, quoted_share) / quoted_share
  full_time_year * share / @times_paid(@supplied.basis, share)
}

// The offer's parts, and the super that every job has.
fn Job.parts(self) -> List<Offered> {
  parts = @offer.distinct_parts()
  if parts.any(part => part.extra is :superannuation) { return parts }

  treatment = if @offer.is_package { Treatment.included } else { :added }
  parts + [Offered { extra: :superannuation, treatment, worth: :unstated }]
}

fn Job.supplied_rate(self, extra: Extra) -> Percentage? {
  match extra {
    :superannuation => @supplied.rates[0]
    :loading => @supplied.rates[1]
    :leave_loading => @supplied.rates[2]
    else => none
  }
}

fn is_loading(extra: Extra) -> Bool { extra is :loading | :leave_loading | :shift_loading }

// The whole cap is shared among the times that the job is paid in a year.
fn Job.cap_on(self, part: Offered, share: F64) -> F64? {
  if part.extra is not :superannuation or part.worth is not :unstated { return none }
  F64((try @supplied.cap) * 1_000) / @times_paid(@supplied.basis, share)
}

// Returns what a part comes to on this base pay, or none if it has no price.
fn Job.cost(self, part: Offered, base: F64, share: F64) -> F64? {
  if part.extra is :relocation { return none }
  percent = match part.worth {
    :variable if part.extra is :superannuation => min(@supplied.rates[0], 20)
    :variable => return none
    :unstated => try @supplied_rate(part.extra)
    :percent(percent) => percent
    :sum(tenths, period) => {
      goes_with_pay = part.extra is :superannuation or is_loading(part.extra)
      if period is none and @offer.period is not :year and not goes_with_pay { return none }
      (dollars, own) = @offer.sum_of(tenths, period)
      return @restated(dollars, own, share)
    }
  }

  var paid_on = base
  if part.extra is :leave_loading { paid_on *= F64(@supplied.leave_weeks) / F64(@supplied.weeks) }
  if part.extra is :superannuation {
    for other in @parts() {
      if is_loading(other.extra) and (part.treatment is :added or other.treatment is :included) {
        paid_on += @cost(other, base, share) else 0.0
      }
    }
  }

  at_rate = paid_on * F64(percent) / 100.0
  min(at_rate, @cap_on(part, share) else at_rate)
}

// Searches for the base pay that makes up the figure with its included parts.
fn Job.base(self, figure: F64, share: F64) -> F64 {
  inside = @parts().filter(part => part.treatment is :included)
  var low = 0.0, high = figure
  for _ in 0..40 {
    middle = (low + high) / 2.0
    var total = middle
    for part in inside { total += @cost(part, middle, share) else 0.0 }
    if total > figure { high = middle } else { low = middle }
  }

  low
}

fn Job.check_end(self, end: Breakdown, dollars: Int, share: F64) {
  figure = @restated(F64(dollars), @offer.period, share)
  base = @base(figure, share)
  priced = @parts()
    .sorted_by(part => part.treatment is :added)
    .filter(part => @cost(part, base, share) is not none)
  expect end.components.map(each => (each.kind, each.treatment))
    == priced.map(part => (part.extra.kind, part.treatment))

  // The library rounds the figure and each part, by up to half a cent each time.
  tolerance = 0.01 * F64(priced.size + 1)
  expect (F64(end.advertised) - figure).abs() <= 0.0051
  expect (F64(end.base) - base).abs() <= tolerance
  for at, part in priced {
    cost = @cost(part, base, share) else panic("it's priced")
    expect (F64(end.components[at].amount) - cost).abs() <= tolerance
  }
}

fn Job.check_range(self, range: PayRange, share: F64) {
  (shape, low) = match range {
    :exactly(end) => (Shape.exact, end)
    :between(low, _) => (Shape.range, low)
    :up_to(end) => (Shape.ceiling, end)
    :from(end) => (Shape.floor, end)
  }

  expect shape == @offer.shape
  @check_end(low, @offer.low(), share)
  if range is :between(_, high) { @check_end(high, @offer.high(), share) }
}

// The periods, rates and sides that the offer leaves unsaid.
fn Job.guesses(self) -> List<Assumption> {
  var guesses = List<Assumption>()
  if not @offer.states_period { guesses.push(:period(@offer.period)) }
  for part in @parts() {
    if part.worth is :unstated and @supplied_rate(part.extra) is some(rate) {
      guesses.push(:rate(part.extra.kind, Percent(rate)))
    } else if part.worth is :variable and part.extra is :superannuation {
      guesses.push(:rate(:superannuation, Percent(min(@supplied.rates[0], 20))))
    } else if part.worth is :sum(_, none) and @cost(part, 0.0, 1.0) is not none {
      guesses.push(:part_period(part.extra.kind, @offer.period))
    }
  }

  if not @offer.parts.any(part => part.extra is :superannuation) {
    guesses.push(:treatment(:superannuation, if @offer.is_package { :included } else { :added }))
  }

  guesses
}

fn Job.check(self) {
  phrase = @offer.write()
  if not @offer.states_period and @offer.period is :week | :fortnight | :month {
    expect standardise(phrase, @supplied.terms()) fails :unclear_period
    return
  }

  pay = standardise(phrase, @supplied.terms()).pay
  @check_range(pay.full_time, 1.0)

  share = @week().2
  expect (pay.part_time is none) == (share == 1.0)
  if pay.part_time is some(job) { @check_range(job.pay, share) }

  unpriced = @parts().filter(part => @cost(part, 0.0, 1.0) is none)
  expect pay.unpriced.map(part => (part.kind, part.treatment))
    == unpriced.map(part => (part.extra.kind, part.treatment))
  expect pay.assumptions.filter(
    each => each is :period(_) | :part_period(_, _) | :rate(_, _) | :treatment(_, _)
  ) == @guesses()
}

test "any offer comes to what was meant, on any terms" (job: Job) { job.check() }

fn ends(range: PayRange) -> List<Breakdown> {
  match range {
    :exactly(end) | :up_to(end) | :from(end) => [end]
    :between(low, high) => [low, high]
  }
}

fn supers(pay: Pay) -> List<Dollars> {
  all = ends(pay.full_time) + (pay.part_time.map(job => ends(job.pay)) else [])
  all
    .flat_map(end => end.components.filter(each => each.kind is :superannuation))
    .map(each => each.amount)
}

test "the cap is listed once if it lowers any super, and otherwise changes nothing" (job: Job) {
  (text, terms) = (job.offer.write(), job.supplied.terms())
  cap = terms.super_cap else return
  before = standardise(text, Terms { ..terms, super_cap: none }) catch :unclear_period { return }
  after = standardise(text, terms)

  (was, now) = (supers(before.pay), supers(after.pay))
  for at, amount in now { expect amount <= was[at] }
  expect after.pay.assumptions.count(each => each == :super_cap(cap)) == Int(now != was)
  if now == was { expect after == before }
}

// A sentence that only names an extra may be left out, so the unpriced parts aren't compared.
test "an offer has the same amounts when it's found in an advertisement" (job: Job) {
  (text, terms) = (job.offer.write(), job.supplied.terms())
  alone = standardise(text, terms).pay catch :unclear_period { return }

  [phrase] = find_phrases("Join our team of 40.\nSalary {text}\nApply today.", terms)
    else panic("there's one figure")
  found = standardise(phrase, terms).pay
  expect found.full_time == alone.full_time and found.part_time == alone.part_time
  expect found.assumptions == alone.assumptions
}

test "an offer is its advertisement's one pay, however often it's repeated" (job: Job) {
  (text, terms) = ("Salary {job.offer.write()}", job.supplied.terms())
  [phrase] = find_phrases(text, terms) else panic("there's one figure")
  alone = standardise(phrase, terms).pay catch :unclear_period { return }

  times = each(1, 2)
  result = standardise_advertisement("{text}\n".repeat(times), terms)
  found = result.pay else panic("it has pay")
  expect found.full_time == alone.full_time and found.part_time == alone.part_time
  expect Set.of(found.assumptions) == Set.of(alone.assumptions) and result.figures.size == times
}
