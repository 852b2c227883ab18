import ./reader

fn workload_in(text: Str) -> Workload? { reader.read("$90k + super, {text}").workload }

test "a share of full time can be written in many ways" {
  text = each(
    "pro rata 0.6",
    "pro-rata (.6)",
    "0.6 FTE",
    "0.6FTE",
    "FTE 0.6",
    "60% FTE",
    "pro rata at 60%",
    "part-time, 0.6",
    "0.6 FTE (3 days a week)",
  )
  expect workload_in(text) == :share(0.6)
}

test workload_in {
  "22.8 hours per week"     => some(:hours(22.8))
  "45.6 hrs/fortnight"      => some(:hours(22.8))
  "38-hour week"            => some(:hours(38))
  "three days a week"       => some(:days(3))
  "3 days a week, hybrid"   => some(:days(3))
  "pro rata"                => some(:part_time)
  "0.6-0.8 FTE, part-time"  => some(:part_time)
  "part-time 100% remote"   => some(:part_time)
  "20-30 hours per week"    => some(:part_time)
  "up to 0.8 FTE"           => some(:part_time)
  "2 days a week from home" => none
  "hybrid (3 days a week)"  => none
  "team of 12 FTE"          => none
  "200 hours a week"        => none
}

fn hours_quoted(text: Str) -> Hours? { reader.read(text).quoted_for }

test hours_quoted {
  "$90k pro rata, 0.6"               => some(:full_time)
  "$90k FTE, 3 days a week"          => some(:full_time)
  "$54k for 3 days a week"           => some(:part_time)
  "$54k + super for 3-4 days a week" => some(:part_time)
  "$54k (actual), 0.6 FTE"           => some(:part_time)
  "$90k, 0.6 FTE"                    => none
}

test "a workload that isn't used is listed as unread" {
  expect reader.read("$90k, pro rata 0.6").unread == []
  expect reader.read("$90k, 0.6 FTE (4 days a week)").unread == ["4 days a week"]
  expect reader.read("$45ph, 20-30 hours per week").unread == ["20-30 hours per week"]
}

test "any share is read, however many zeros follow it" {
  thousandths = each(1..=999)
  text = "{each("0", "")}.{thousandths.zero_pad(3)}{each("", "0")} FTE"
  expect workload_in(text) == :share(Fte.units(thousandths * 10))
}
