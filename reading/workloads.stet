// Reads how much of the week a job takes.

import ../phrase { DaysPerWeek, Fte, Hours, HoursPerWeek, Period, Quantity, Share, Sum, Workload }
import ./items { Item, Meaning, joins_no_bound, keeps_bounds, meaning_at }
import ./spellings { spelling, starts_line }

// Returns the items with a workload in place of each number that gives one.
pub fn join(text: Str, items: [Item]) -> List<Item> {
  claim keeps_bounds(items, result)

  speaks_of_share = items.any(item => names_share(item.meaning))
  var joined = List<Item>(), at = 0
  while at < items.size {
    (meaning, last) = read_workload(text, items, at, speaks_of_share) else (items[at].meaning, at)
    joined.push(Item { ..items[at], meaning, end: items[last].end })
    at = last + 1
  }

  joined
}

fn names_share(meaning: Meaning) -> Bool { meaning is :word(:pro_rata | :fte | :part_time) }

// Returns the workload that begins at `at`, and the position of its last item.
fn read_workload(text: Str, items: [Item], at: Size, speaks_of_share: Bool) -> (Meaning, Size)? {
  claim if result is some((meaning, last)) { joins_no_bound(items, at, last, meaning) }

  next = meaning_at(items, at + 1)
  match (items[at].meaning, next) {
    // The number is the days' in "$80-90k FTE 1 day per week".
    (:word(:fte), :count(count))
      if meaning_at(items, at + 2) is not :word(:days_per(_) | :hours_per(_) | :fte) =>
        (:workload(try share(count)), at + 1)
    (:count(count), :word(:fte)) => (:workload(try share(count)), at + 1)
    (:count(count), :word(:hours_per(period))) if is_the_jobs(text, items, at) =>
      (:workload(:hours(try HoursPerWeek.of(per_week(count, period)))), at + 1)
    (:count(count), :word(:days_per(period))) if is_the_jobs(text, items, at) =>
      (:workload(:days(try DaysPerWeek.of(per_week(count, period)))), at + 1)
    (:counts, :word(:fte | :hours_per(_) | :days_per(_))) if is_the_jobs(text, items, at) =>
      (:vague_workload, at + 1)
    (:count(count), _) if count < 1 and speaks_of_share => (:workload(try share(count)), at)
    (:percent(:percent(rate)), _) if is_beside_share_word(items, at) => (
      :workload(:share(try Share.of(Fte.units(rate.units)))),
      if next is :word(:fte) { at + 1 } else { at },
    )
    else => none
  }
}

fn share(count: Sum) -> Workload? { :share(try Share.of(Fte.units(count.units))) }

fn per_week(count: Sum, period: Period) -> Quantity {
  weeks = if period is :fortnight { 2 } else { 1 }
  Quantity.from_decimal(count.div(weeks, :half_up), :half_up) else panic("a Sum fits in a Quantity")
}

// As in "60% FTE" or "pro rata (60%)", but not "part-time, 100% remote".
fn is_beside_share_word(items: [Item], at: Size) -> Bool {
  next = meaning_at(items, at + 1)
  previous = items[..at].last_where(item => item.meaning is not :word(:link | :open | :dash))
  names_share(next)
    or (previous is some(item)
      and names_share(item.meaning)
      and next is not :word(:place | :unknown))
}

// Says whether the hours or days at `at` are the job's whole week.
fn is_the_jobs(text: Str, items: [Item], at: Size) -> Bool {
  not is_at_a_place(items, at) and not is_for_something_else(text, items, at)
}

// As in "5 hours a week of paid overtime" and "open 7 days a week".
fn is_for_something_else(text: Str, items: [Item], at: Size) -> Bool {
  before = if meaning_at(items, at - 1) is :word(:link) { at - 2 } else { at - 1 }
  if spelling(text, items, before) is "overtime" | "open" | "operate" | "operates" { return true }

  // More than a few words would be another clause.
  for next in at + 2..min(at + 5, items.size) {
    if starts_line(text, items, next) { break }
    is_other = match spelling(text, items, next) {
      "overtime" | "rdo" => true
      "off" => next == at + 2
      // Not so in "3 days a week parental leave cover".
      "leave" | "annual leave" | "training" => meaning_at(items, next + 1) is not :word(:unknown)
      else => false
    }

    if is_other { return true }
    if items[next].meaning is not :word(:unknown | :link | :for_hours) { break }
  }

  false
}

// "2 days a week from home" and "hybrid (3 days a week)" say where the work is, and not how much.
fn is_at_a_place(items: [Item], at: Size) -> Bool {
  before = items[..at].last_where(item => not may_lead_to_place(item.meaning))
  after = items[at + 2..].first_where(
    item => not may_lead_to_place(item.meaning) or item.meaning is :word(:open)
  )
  before?.meaning is some(:word(:place)) or after?.meaning is some(:word(:place))
}

// These may stand between some days and the place where they're worked.
fn may_lead_to_place(meaning: Meaning) -> Bool {
  meaning is :word(:unknown | :link | :filler | :from | :for_hours | :open | :conjunction)
}

// Returns the first workload that's given. Later ones usually say the same in other units.
pub fn find(items: [Item]) -> Workload? {
  for item in items {
    if item.meaning is :workload(workload) { return workload }
  }

  is_part_time = items.any(item => item.meaning is :word(:part_time | :pro_rata) | :vague_workload)
  if is_part_time { :part_time } else { none }
}

// Returns whose hours the figure is for, if the phrase says. `at` is the figure's position.
pub fn quoted_for(items: [Item], at: Size) -> Hours? {
  if items.any(item => item.meaning is :word(:pro_rata)) { return :full_time }

  next = meaning_at(items, if meaning_at(items, at + 1) is :word(:open) { at + 2 } else { at + 1 })
  if next is :word(:fte) { return :full_time }
  if next is :word(:actual) { return :part_time }

  for later in at + 1..items.size {
    is_workload = items[later].meaning is :workload(_) | :vague_workload
    if is_workload and items[later - 1].meaning is :word(:for_hours) { return :part_time }
  }

  none
}
