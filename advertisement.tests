import ./reading/reader
import ./tests/helpers/usual_terms { usual }

fn phrases(text: Str) -> List<Text> { find_phrases(text, usual) }

test "the pay is picked out from the other numbers in an advertisement" {
  advertisement = """
    Payroll Officer, part-time (0.6 FTE)
    We're a $50m business with 12,000 staff, and a super friendly team. Ph: 0412345678
    • Work from home 2 days per week
    • Salary: $80-90k p.a.
    • Gym pass worth $500 a year, and parking is $10 a day
    • Super is included
    • $2k phone allowance
    You'll approve invoices of $50k. Apply by 1.2.2027!
    """
  expect phrases(advertisement) == [
    "Salary: $80-90k p.a; Payroll Officer, part-time (0.6 FTE); Super is included; $2k phone allowance",
  ]
}

test "each figure gets a phrase of its own" {
  expect phrases("Permanent: $90k\n+ super\nCasuals get $45ph. Loading is included.")
    == ["Permanent: $90k\n+ super", "Casuals get $45ph; Loading is included"]
}

test "a figure needs no pay word if it stands alone, or suits its period" {
  text = each(
    "Project Manager - $120k",
    "Forklift driver $35ph",
    "Java developer $1,100 per day",
    "$72k for 0.8 FTE",
  )
  expect phrases(text) == [text]
}

test "an advertisement with no figure has no phrases" {
  expect phrases(each("", "Competitive salary + super. Apply now!", "Car allowance of $20k")) == []
}

test "a figure that can't be read is still found" {
  text = each("Salary $90-80k", "Pay: $45,50 ph", "NZ$90k + super")
  expect phrases(text) == [text]
}

test "a figure is never cut off from its 'up to'" {
  text = each(
    "Earn up to\n$90k",
    "Earn up to:\n• $90k",
    "Up to a tidy\n$90k pa",
    "Up to... $90k",
    "Up to approx. $90k",
  )
  [phrase] = phrases(text) else panic("there's one figure")
  expect reader.read(phrase).figure == :up_to(90_000)
}

test "a sentence that includes a part in something else is left out" {
  expect phrases("Duties include super up to month end.\nApply now.\n$80-90k\nLeave includes super")
    == ["$80-90k"]
}

test "extras with no number are taken from a list of benefits by name" {
  expect phrases(
    "$80-90k\nPerks include a company car, up to a week off and bonuses.\nPerks include tea"
  ) == ["$80-90k; Benefits include company car, bonuses"]
}

test "so are a package's, but only if it's larger than its own figure" {
  expect phrases(
    "The package includes a car.\nSalary $90k\nSuper is on top.\nSalary $70k\nThe package includes shares."
  ) == ["Salary $90k; Super is on top; The package includes car", "Salary $70k"]
}

test "a sentence that calls the figure a maximum isn't left out" {
  [phrase] = phrases("$90k\nThis is the maximum for the role, including super")
    else panic("there's one figure")
  expect reader.read(phrase).figure == :up_to(90_000)
}

test "a sentence that gives a part's sum goes with the figure before it" {
  sentence = each(
    "This includes $12,000 super",
    "This includes super of $12,000 and a $5k bonus",
    "The $12,000 super is included",
    "Super of $12,000 is included",
    "The salary includes a $50k bonus",
    "This excludes $2 an hour shift loading",
    "This excludes a meal allowance per day of $20",
    "The salary includes a travel allowance of $5,000",
  )
  expect find_phrases("Salary $112,000. {sentence}.", usual) == ["Salary $112,000; {sentence}"]
}

test "a smaller figure that's beside a part is still a figure of its own" {
  sentence = each(
    "$45ph super included",
    "Juniors $55k super is included",
    "Junior salary including super $55k",
    "Rate incl. super: $55k",
    "Junior rate includes super: $35ph",
    "The salary includes a car: $150k",
    "Senior salary $150k car included",
  )
  expect find_phrases("Salary $112,000. {sentence}.", usual) == ["Salary $112,000", sentence]
}

test "a sentence that puts an extra inside is kept if the extra would be assumed on top" {
  (inside, worth) = each(
    ("This includes a car", "The car is worth $15k"),
    ("The package includes a bonus", "Benefits include a 10% bonus"),
    ("A tool allowance is included", "The allowance is $2k"),
  )
  [phrase] = phrases("Salary $100k\n{inside}\n{worth}") else panic("there's one figure")
  expect phrase == "Salary $100k; {worth}; {inside}"
  expect reader.read(phrase).parts.map(part => part.treatment) == [:included]
}

test "but not if the extra is said to be on top" {
  expect phrases("$80k + $15k car\nCompany car included") == ["$80k + $15k car"]
}
