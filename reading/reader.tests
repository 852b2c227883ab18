import ../phrase { Period }

fn period_of(text: Str) -> Period? { read(text).period }

test period_of {
  "$45ph"                     => some(:hour)
  "$90k base per annum"       => some(:year)
  "$90k + bonus per month"    => none
  "$45+ an hour"              => some(:hour)
  "$1,500 gross weekly"       => some(:week)
  "Hourly rate of up to $45"  => some(:hour)
  "Day rate: $800"            => some(:day)
  "Weekly pay: $35/hr"        => some(:hour)
  "$90k"                      => none
  "$35, weekly pay"           => none
  "$90k paid fortnightly"     => none
  "$90k and 2 RDOs per month" => none
}

test "a shorter period that stands apart is left for the terms to decide on" {
  (text, period) = each(("$800 incl. super per day", Period.day), ("$900 weekly pay", Period.week))
  expect read(text).period is none and read(text).shared_period == period
}

test "an 'up to' that stands apart from the figure still makes it a ceiling" {
  text = each("up to a generous $90k", "$90k (max)", "$80-90k or less", "Up to: Level 5, $90k+")
  expect read(text).figure == :up_to(90_000)
}

test "'built in' doesn't take the 'to' of a ceiling" {
  expect read("Loading built in - to $45ph").figure == :up_to(45)
}

test "a stray number doesn't take the place of a ceiling" {
  expect read("up to $90k car 0.6 pa").figure == :up_to(90_000)
}

test "an 'up to' about something else doesn't" {
  text = each("$90k, up to 6 weeks off", "Keep up to date on $90k", "$90k under the award")
  expect read(text).figure == :exactly(90_000)
}

test "'maximum term' is listed as unread, even if it's wrapped or shortened" {
  contract = each("12 month maximum term", "12 month maximum\nterm", "12 month max. term")
  phrase = read("$80-90k, {contract}")
  expect phrase.figure == :between(80_000, 90_000) and phrase.unread == [contract]
}

fn calls_it_a_package(text: Str) -> Bool { read(text).is_package }

test calls_it_a_package {
  "$120k package"                 => true
  "Total remuneration of $120k"   => true
  "$120k p.a. (TRP)"              => true
  "$120k all inclusive"           => true
  "$120k incl. car"               => false
  "$90k + salary packaging"       => false
  "Salary package: $100k base"    => false
  "$100k and a wellbeing package" => false
}

test "words that were passed over are listed" {
  expect read("Salary range: $80k to $90k per annum (negotiable)").unread == []
  expect read("Head of Sales, $90k pa, 2 RDOs per month").unread
    == ["Head of Sales", "2 RDOs per month"]
}

test "a phrase that isn't one sum of Australian dollars is refused" {
  expect read(each("", "Competitive", "$$$", "Level 5")) fails :no_figure
  expect read("$35ph weekdays, $45ph weekends") fails :several_figures
  expect read("$300 per shift") fails :other_period
  expect read("$45,50 ph") fails :bad_number("$45,50")
  expect read("NZ$90k") fails :unsupported("NZ$")
  expect read("$1,200 a week after tax") fails :unsupported("after tax")
}
