// Converts sums between periods, and between full-time and part-time hours.

import ../phrase { DaysPerWeek, Fte, Hours, HoursPerWeek, Period, Phrase, Sum, Workload }
import ../refusal { Refusal }
import ../rules/conversion { Calendar }
import ../rules/listing
import ../rules/parts
import ../rules/rounding { Ratio }
import ./assumption { Assumption }
import ./money { Amount, Fraction }
import ./terms { SuperCap, Terms, WeeksPerYear }

// How a job's year is made up.
pub type Schedule {
  // These three are for full-time work.
  hours: HoursPerWeek,
  days: DaysPerWeek,
  weeks: WeeksPerYear,
  workload: Workload?,
  // The share of full time that's worked, if it's known to be less than the whole.
  share: Fraction? = none,
  quoted_for: Hours,
  is_quoted_for_stated: Bool,
}
  claim if @share is some(share) { 1 <= share.numerator < share.denominator }

pub spec fn Schedule.calendar(self) -> Calendar {
  Calendar {
    hours: @hours.units,
    days: @days.units,
    weeks: @weeks.units,
    share: Ratio { top: @share?.numerator else 1, bottom: @share?.denominator else 1 },
    quotes_own_pay: @quoted_for is :part_time,
  }
}

pub spec fn Schedule.is_for(self, phrase: Phrase, terms: Terms) -> Bool {
  @calendar() == conversion.calendar_of(phrase, terms)
    and @workload == phrase.workload
    and @is_quoted_for_stated == (phrase.quoted_for is not none)
}

// `period` is that of the phrase's figure.
pub fn Schedule.new(phrase: Phrase, period: Period, terms: Terms) -> Schedule {
  claim if succeeds and period == parts.period_of(phrase, terms) { result.is_for(phrase, terms) }

  is_for_unknown_hours =
    phrase.workload is some(:part_time) and phrase.quoted_for is some(:part_time)
  if is_for_unknown_hours and not is_rate(period) { fail Refusal.unclear_hours }

  var schedule = Schedule {
    hours: terms.hours_per_week,
    days: terms.days_per_week,
    weeks: terms.weeks_per_year,
    workload: phrase.workload,
    quoted_for: phrase.quoted_for else :full_time,
    is_quoted_for_stated: phrase.quoted_for is not none,
  }

  match phrase.workload {
    some(:share(share)) => if share < 1 { schedule.share = fraction(share.units, Fte(1).units) }
    some(:hours(hours)) if hours >= min(terms.hours_per_week, terms.full_time_from) =>
      schedule.hours = hours
    some(:hours(hours)) => schedule.share = fraction(hours.units, terms.hours_per_week.units)
    some(:days(days)) if days >= terms.days_per_week => schedule.days = days
    some(:days(days)) => schedule.share = fraction(days.units, terms.days_per_week.units)
    some(:part_time) | none => {}
  }

  // By custom a part-time job advertises the full-time salary, but its own weekly pay.
  is_own_pay = period is :week | :fortnight | :month and phrase.quoted_for is none
  if schedule.share is not none and is_own_pay { schedule.quoted_for = :part_time }
  schedule
}

fn fraction(numerator: Int, denominator: Int) -> Fraction { Fraction { numerator, denominator } }

// Returns the share of full time that a part-time job takes, if the phrase gives its hours.
pub fn Schedule.rounded_share(self) -> Fte? {
  spec exact = @calendar().share
  claim (result is none) == (exact.top == exact.bottom)
  claim if result is some(share) {
    share.units == rounding.nearest(10_000 * exact.top, exact.bottom)
  } by {
    rounding.nearest_is(result?.units else 0, 10_000 * exact.top, exact.bottom)
  }

  share = try @share
  Fte.from_ratio(share.numerator, share.denominator, :half_up) else panic("a share is at most 1")
}

// Returns how many of a period there are in a full-time year, in ten-thousandths.
fn Schedule.in_a_year(self, period: Period) -> Int {
  match period {
    :hour => @weeks.units * @hours.units
    :day => @weeks.units * @days.units
    :week => @weeks.units * 100
    :fortnight => @weeks.units * 50
    :month => 120_000
    :year => 10_000
  }
}

// An hour or a day pays the same however many of them are worked.
fn is_rate(period: Period) -> Bool { period is :hour | :day }

const quoted_units_per_cent = 100

// Restates a quoted sum for another period and for `hours`. It's rounded once, to the nearest cent.
pub fn Schedule.convert(self, sum: Sum, from: Period, to: Period, hours: Hours) -> Amount {
  claim if succeeds {
    result.units == conversion.converted(sum, from, to, hours, @calendar())
  }

  share = @share else fraction(1, 1)
  is_from_part_time = @quoted_for is :part_time and not is_rate(from)
  is_to_part_time = hours is :part_time and not is_rate(to)
  (up, down) = match (is_from_part_time, is_to_part_time) {
    (false, true) => (share.numerator, share.denominator)
    (true, false) => (share.denominator, share.numerator)
    else => (1, 1)
  }

  proof rounding.common_factor_cancels(
    sum.units * @in_a_year(from),
    100 * @in_a_year(to),
    share.numerator * share.denominator,
  )
  money.scale(sum.units, @in_a_year(from) * up, @in_a_year(to) * down * quoted_units_per_cent)
}

// Restates a yearly cap for another period, to the nearest cent. A part-time job has the whole of
// it, over fewer hours or days. Returns none if it's too large for any amount to reach.
pub fn Schedule.convert_cap(self, cap: SuperCap, to: Period, hours: Hours) -> Amount? {
  spec cents = conversion.converted_cap(cap, to, hours, @calendar())
  claim if result is some(most) { most.units == cents } else { cents > money.most_cents }

  whole = fraction(1, 1)
  worked = if hours is :part_time and is_rate(to) { @share else whole } else { whole }
  (up, down) = (@in_a_year(:year) * worked.denominator, @in_a_year(to) * worked.numerator)
  money.scale(cap.units, up, down) catch _ { return none }
}

// Returns what a conversion depends on, beyond the phrase.
pub fn Schedule.assumptions(self, from: Period, to: Period) -> List<Assumption> {
  claim every phrase: Phrase, terms: Terms {
    if @is_for(phrase, terms) and terms.basis == to {
      listing.covers_sum(result, from, phrase, terms)
        and every each in result { listing.is_true(each, phrase, terms) }
    }
  }

  var used = List<Assumption>()
  is_part_time = @share is not none or @workload is some(:part_time)
  if is_part_time and not @is_quoted_for_stated and not is_rate(from) {
    used.push(if @quoted_for is :part_time { :sums_are_part_time } else { :sums_are_full_time })
  }

  used + @calendar_used(from, to)
}

// Returns the hours, days and weeks among those.
pub fn Schedule.calendar_used(self, from: Period, to: Period) -> List<Assumption> {
  claim every phrase: Phrase, terms: Terms {
    if @is_for(phrase, terms) and terms.basis == to {
      listing.covers_calendar(result, from, phrase, terms)
        and every each in result { listing.is_true(each, phrase, terms) }
    }
  }

  var used = List<Assumption>()
  if (from is :hour) != (to is :hour) or @workload is some(:hours(_)) {
    used.push(:hours_per_week(@hours))
  }

  if (from is :day) != (to is :day) or @workload is some(:days(_)) {
    used.push(:days_per_week(@days))
  }

  if (from is :month | :year) != (to is :month | :year) { used.push(:weeks_per_year(@weeks)) }
  used
}
