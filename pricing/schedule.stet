// Converts sums between periods.

import ../phrase { Period, Sum }
import ./assumption { Assumption }
import ./money { Amount }
import ./terms { DaysPerWeek, HoursPerWeek, Terms, WeeksPerYear }

// How a job's year is made up.
pub type Schedule { hours: HoursPerWeek, days: DaysPerWeek, weeks: WeeksPerYear }

pub fn Schedule.new(terms: Terms) -> Schedule {
  Schedule { hours: terms.hours_per_week, days: terms.days_per_week, weeks: terms.weeks_per_year }
}

// Returns how many of a period there are in a full-time year, in ten-thousandths.
fn Schedule.in_a_year(self, period: Period) -> Int {
  match period {
    :hour => @weeks.units * @hours.units
    :day => @weeks.units * @days.units
    :week => @weeks.units * 100
    :fortnight => @weeks.units * 50
    :month => 120_000
    :year => 10_000
  }
}

const quoted_units_per_cent = 100

// This rounds only once, to the nearest cent.
pub fn Schedule.convert(self, sum: Sum, from: Period, to: Period) -> Amount {
  money.scale(sum.units, @in_a_year(from), @in_a_year(to) * quoted_units_per_cent)
}

// Returns the supplied terms that a conversion depends on.
pub fn Schedule.assumptions(self, from: Period, to: Period) -> List<Assumption> {
  var used = List<Assumption>()
  if (from is :hour) != (to is :hour) { used.push(:hours_per_week(@hours)) }
  if (from is :day) != (to is :day) { used.push(:days_per_week(@days)) }
  if (from is :month | :year) != (to is :month | :year) { used.push(:weeks_per_year(@weeks)) }
  used
}
