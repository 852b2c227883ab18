import ../tests/helpers/usual_terms { usual }

fn inferred(figure: Figure) -> Period { fill(Phrase { figure }, usual).period }

test inferred {
  :exactly(249.99)         => :hour
  :from(250)               => :day
  :between(600, 899)       => :day
  :up_to(20_000)           => :year
  :between(80_000, 90_000) => :year
}

test "a period that the size doesn't settle is refused" {
  expect inferred(each(:exactly(900), :exactly(19_999), :between(200, 300))) fails :unclear_period
}

test "a bare figure lists its period, and the rate and treatment of its super" {
  expect fill(Phrase { figure: :exactly(45) }, usual).assumptions
    == [:period(:hour), :rate(:superannuation, 12), :treatment(:superannuation, :added)]
}

test "a package is taken to include super" {
  filled = fill(Phrase { figure: :exactly(90_000), is_package: true }, usual)
  expect filled.known
    == [Known { kind: :superannuation, treatment: :included, value: :percent(12) }]
  expect filled.assumptions.has(:treatment(:superannuation, :included))
}

// Fills in a phrase that states everything apart from what `part` leaves out.
fn fill_part(period: Period, part: Part) -> Filled {
  stated_super = Part { kind: :superannuation, treatment: :added, worth: :percent(17) }
  fill(Phrase { figure: :exactly(100), period, parts: [stated_super, part] }, usual)
}

test "a stated rate wins over the supplied one" {
  filled = fill_part(:hour, Part { kind: :loading, treatment: :added, worth: :percent(20) })
  expect filled.known.map(each => each.value) == [:percent(17), :percent(20)]
  expect filled.assumptions == []
}

test "an extra with no period is priced only beside a yearly figure" {
  bonus = Part { kind: :bonus, treatment: :added, worth: :sum(500, none) }
  expect fill_part(:year, bonus).known[1].value == :sum(500, :year)
  expect fill_part(:year, bonus).assumptions == [:part_period(:bonus, :year)]
  expect fill_part(:hour, bonus).unpriced == [bonus]
}

test "an extra with no one value is left unpriced" {
  car = Part { kind: :car, treatment: :added, worth: each(:unstated, :variable) }
  expect fill_part(:year, car).unpriced == [car]
}

test "a benefit that isn't regular pay is left unpriced" {
  packaging = Part { kind: :other, treatment: :added, worth: :sum(15_900, :year) }
  expect fill_part(:year, packaging).unpriced == [packaging]
}
