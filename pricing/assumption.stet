// What a result relies on that its phrase didn't say.

import ../phrase { DaysPerWeek, HoursPerWeek, Kind, Period, Rate, Treatment }
import ./terms { SuperCap, WeeksPerYear }

pub type Assumption =
  // The figure's period was inferred from its size.
  | period(Period)
  // A part's sum was taken to be for the same period as the figure.
  | part_period(Kind, Period)
  // A part was taken to be included, or added.
  | treatment(Kind, Treatment)
  // A part was priced at the supplied rate, or at the nearest one that the phrase allows.
  | rate(Kind, Rate)
  // A part-time job's sums were taken to be for full-time hours, though it doesn't say "pro rata".
  | sums_are_full_time
  // A part-time job's sums were taken to be for its own hours.
  | sums_are_part_time
  // A full-time week was taken to have this many hours.
  | hours_per_week(HoursPerWeek)
  | days_per_week(DaysPerWeek)
  | weeks_per_year(WeeksPerYear)
  // Leave loading was paid on this many weeks of the year.
  | leave_weeks(WeeksPerYear)
  // An advertisement has only penalty rates, so the lowest was taken for its pay.
  | penalty_rate
  // Super that has no number of its own was lowered to this much a year.
  | super_cap(SuperCap)
