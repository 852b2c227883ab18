// The rates and hours that the caller supplies.

import ../phrase { DaysPerWeek, HoursPerWeek, Period, Quantity, Rate, Sum }
import ./money { Dollars }

pub type WeeksPerYear = Quantity where 0 < it <= 53
pub type SuperCap = Dollars where it > 0

// What to use where a phrase is silent, and the basis to restate it on.
pub data Terms {
  super_rate: Rate,
  // The rate of a casual loading. One that's just called "loading" has it too, unless it's read as
  // leave loading, as it is in "annual leave plus loading".
  loading_rate: Rate,
  // The hours in a full-time week.
  hours_per_week: HoursPerWeek,
  // The period that results are given for.
  basis: Period = :year,
  days_per_week: DaysPerWeek = 5,
  weeks_per_year: WeeksPerYear = 52,
  // An advertised week of at least this many hours is that job's own full-time week.
  full_time_from: HoursPerWeek = 35,
  leave_loading_rate: Rate = 17.5,
  // The weeks in a year on which leave loading is paid.
  leave_weeks: WeeksPerYear = 4,
  // A figure with no period is hourly if it's below this.
  hourly_below: Sum = 250,
  // Otherwise it's daily if it's below this.
  daily_below: Sum = 900,
  // Otherwise it's yearly if it's at least this. Anything in between is refused.
  yearly_from: Sum = 20_000,
  // The most super for a year, where an advertisement gives super no number of its own.
  super_cap: SuperCap? = none,
}
