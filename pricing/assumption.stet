// What a result relies on that its phrase didn't say.

import ./terms { DaysPerWeek, HoursPerWeek, WeeksPerYear }

pub type Assumption =
  | hours_per_week(HoursPerWeek)
  | days_per_week(DaysPerWeek)
  | weeks_per_year(WeeksPerYear)
