// Checks the one pay that a whole advertisement is given, and the role of each of its figures.

import ../payphrase { find_phrases, standardise, standardise_advertisement }
import ../pricing/terms { Terms }
import ./helpers/calls { advertised, listed, one_pay, roles, unexplained, words_of_figures }
import ./helpers/results { job_amounts, job_package, phrase_amounts }
import ./helpers/usual_terms { usual }

test "a lone figure is described as its phrase is" {
  text = each(
    "$80-90k + super, pro rata 0.6",
    "We pay up to $45ph incl. loading + car",
    "The package for this role is $90k + tool allowance",
  )
  expect advertised(text) == standardise(text, usual).description
  expect listed("Join our team | {text} | Apply today") == [(text, "used")]
}

test "an advertisement with no figure has no pay" {
  result = standardise_advertisement(each("Competitive salary", ""), usual)
  expect result.pay is none and result.figures == [] and result.description == "No pay found."
}

test "a figure that can't be priced is set aside with its reason" {
  text = "Salary $90,000 + super | On-call pay is $300 per shift"
  expect job_package(text) == "$100,800.00" and roles(text) == "used, unreadable"
  expect standardise_advertisement(text.replace(" | ", "\n"), usual).figures[1].role
    == :unreadable(:other_period)
}

test "if that leaves none, the advertisement is refused for the first reason" {
  expect one_pay("Pay is $300 per shift" + each("", " | Salary $90-80k")) fails :other_period
  expect one_pay("Salary $90-80k | Pay is $300 per shift") fails :reversed_range
}

test "each end of the range keeps its own figure's components" {
  text = "Casual rate $55ph incl. loading | Permanent salary $90,000 + super"
  expect advertised(text)
    == "Full-time: base $90,000.00 + super $10,800.00 = package $100,800.00"
      + " to base $86,944.00 + loading $21,736.00 + super $13,041.60 = package $121,721.60 per year."
      + " Assumed: loading at 25%; super at 12%; super is on top; 38 hours in a full-time week;"
      + " 52 weeks in a year; the figure is per year. Not read: \"Casual\"; \"Permanent\"."
}

test "the range runs over the ends of every figure" {
  expect job_amounts("Salary $85k | Salary $80-90k | Salary $88-100k") == phrase_amounts("$80-100k")
}

test "equal ends give an exact pay, and a tie goes to the earlier figure" {
  equal = "$98,800 per year + super | $50 per hour + super"
  expect one_pay(equal).full_time is :exactly(_) and job_package(equal) == "$110,656.00"

  (first, second) =
    each(("$98,800 pa", "$50ph incl. loading"), ("$50ph incl. loading", "$98,800 pa"))
  expect job_amounts("{first} | {second}") == phrase_amounts(first)
  expect job_amounts("{first} | {second} | Salary up to $50k") == phrase_amounts("up to {first}")
  expect job_amounts("{first} | {second} | Salary from $150k") == phrase_amounts("from {first}")
}

test "any ceiling leaves no lower bound, and any floor no upper one" {
  (ceiling, floor) = ("Junior salary up to $80,000 + super", "Senior salary from $100,000 + super")
  expect job_package("{ceiling} | Senior salary $100,000 + super") == "up to $112,000.00"
  expect job_package("Junior salary $80,000 + super | {floor}") == "from $89,600.00"
  expect one_pay("{ceiling} | {floor}") fails :ceiling_and_floor
}

test "a figure between the ends has its assumptions, unpriced parts and unread words listed" {
  result =
    one_pay("Salary $70k + car | Salary $80k + leave loading + shares, zebra | Salary $99k + car")
  expect result.assumptions.has(:rate(:leave_loading, 17.5))
  expect result.unpriced.map(part => part.words) == ["car", "shares"] and result.unread == ["zebra"]
}

test "there's a part-time range only when one figure is used" {
  expect one_pay("Salary $80k, pro rata 0.6 | Pay is $300 per shift").part_time is not none
  expect one_pay("Salary $80k, pro rata 0.6 | Salary $90k, pro rata 0.6").part_time is none
}

test "a figure is found after a level, a grade or the like" {
  label = each("Level N:", "Grade N:", "Band N.5:", "APSN:", "Step N", "Year N apprentice:")
  text = "{label.replace("N", "1")} $80,000 | {label.replace("N", "2")} $90,000"
  expect job_amounts(text)
    == "base $80,000.00 to $90,000.00 + super $9,600.00 to $10,800.00"
      + " = package $89,600.00 to $100,800.00"
  expect roles(text) == "used, used"
}

test "a level may have a letter or a Roman numeral" {
  expect roles(each("Band A: $80,000", "Grade III: up to $80,000", "Level 2a: $35")) == "used"
}

test "no other label makes a figure, and find_phrases goes by none" {
  expect roles(each("Prize 1: $500", "Level of cover: $50,000", "Level 1 staff approve $500")) == ""
  expect find_phrases("Level 1: $80,000", usual) == []
}

test "a sentence may hold several figures, which a single phrase may not" {
  line = "$35 p/h Mon-Fri, $49 Sat, $63 Sun"
  text = "{line} | All rates include loading"
  expect job_amounts(text)
    == "base $55,328.00 + loading $13,832.00 + super $8,299.20 = package $77,459.20"
  expect listed(text)
    == [("$35 p/h Mon-Fri", "used"), ("$49 Sat", "penalty"), ("$63 Sun", "penalty")]
  expect standardise(line, usual) fails :several_figures
}

test "each has its own words, whatever joins them" {
  (first, second) = each(
    ("Weekdays $35ph", "Saturdays and Sundays $49ph"),
    ("$49ph Sat/Sun", "$35ph Mon-Fri"),
    ("Level 1: $80,000 + super and a car", "Level 2: up to $90,000 incl. super"),
    ("Junior salary $80k, plus super, pro rata 0.6", "senior salary $90k (Sydney, CBD)"),
    ("Permanent $90k + super", "Casual $45ph incl. loading"),
    ("Junior salary $80k max", "Senior salary $90k"),
  )
  expect words_of_figures(first + each(", ", " or ", ", or ", " / ", "\n") + second)
    == [first, second]
}

test "a weaker separator will do, or none" {
  (first, second) = each(
    ("Weekdays $35ph", "Sat - $49ph"),
    ("$35ph weekdays", "$49 Sat"),
    ("Level 1: $80,000 + super", "Level 2: $90,000 + super"),
    ("$80k base", "$90k base"),
  )
  expect words_of_figures(first + each(" and ", " ") + second) == [first, second]
}

test words_of_figures {
  "$35ph on weekdays and up to $63ph on Sundays"   => ["$35ph on weekdays", "and up to $63ph on Sundays"]
  "$35ph on weekdays $63ph on Sundays"             => ["$35ph on weekdays", "$63ph on Sundays"]
  "$35ph, Mon-Fri, $49 Sat and Sun"                => ["$35ph, Mon-Fri", "$49 Sat and Sun"]
  "Weekdays $35ph, Sat, Sun $49ph"                 => ["Weekdays $35ph", "Sat, Sun $49ph"]
  "Weekdays = $35ph, Sat = $49ph"                  => ["Weekdays = $35ph", "Sat = $49ph"]
  "Weekdays ($35ph), Sunday ($63ph)"               => ["Weekdays ($35ph)", "Sunday ($63ph)"]
  "Weekdays ($35ph) Sunday ($63ph)"                => ["Weekdays ($35ph)", "Sunday ($63ph)"]
  "$35ph ($49 Sat, $63 Sun) incl. loading"         => ["$35ph incl. loading", "$49 Sat", "$63 Sun"]
  "$112k, negotiable ($56/hr) incl. super"         => ["$112k, negotiable incl. super", "$56/hr"]
  "$100k (max, $112k package)"                     => ["$100k (max )", "$112k package"]
  "$45ph or $90k + $10,800 super"                  => ["$45ph", "$90k + $10,800 super"]
  "$100k base salary in a package of $112k"        => ["$100k base salary", "in a package of $112k"]
  "Package $112k incl. super and base $100k"       => ["Package $112k incl. super", "base $100k"]
  "Salary $90k, package with car and super: $120k" => ["Salary $90k", "package with car and super: $120k"]
}

test "a sum that's too large to be super or a loading is a figure, though it's beside one" {
  second = each(" ($50ph)", " (Sun $400 a day)", " casual $50ph", ", casual $50ph super included")
  expect one_pay("Salary $100k + super{second}").used[0].full_time
    == one_pay("Salary $100k").full_time
  expect words_of_figures("$45ph, $100k + super ($50ph)") == ["$45ph", "$100k + super", "$50ph"]
  expect roles("Salary $100k + super " + each("($6ph)", "($1,000 a month)", "($12k)")) == "used"
}

test "one figure of a sentence may be unreadable, and a later sentence goes with the last" {
  expect roles("Salary $90k + super, or " + each("$300 per shift", "US$60k")) == "used, unreadable"
  expect job_amounts("Permanent salary $90k, casual $55ph | Loading is included")
    == job_amounts("Salary $90k | Casual $55ph incl. loading")
}

test "figures with the same sums and period are one" {
  text = each(
    "Developer - $112,000 | Salary $112,000 including super",
    "Salary $112,000 | Package $112,000",
    "Salary $112,000 | The package on offer is $112k per year",
  )
  expect job_amounts(text) == "base $100,000.00 + super $12,000.00 = package $112,000.00"
  expect roles(text) == "used, repeated"
  expect one_pay(text).assumptions.has(:treatment(:superannuation, :included))
    == text.lower_ascii().contains("package")
  expect roles("Salary $800 per day | Salary $800 per week | Salary $800-900 per day")
    == "used, used, used"
}

test "that figure has what any of them states, each once" {
  (first, second, meant) = each(
    (
      "Developer - $150k + super",
      "Salary of $150k + super + 10% bonus",
      "$150k + super + 10% bonus",
    ),
    ("Developer - $120k", "Salary up to $120k + super", "up to $120k + super"),
    ("Salary $120k", "Salary from $120k pa", "from $120k pa"),
    ("Salary $80-90k incl. super", "Up to $80-90k", "up to $90k incl. super"),
    ("Salary $90k + super", "Salary $90k, 17% super", "$90k + 17% super"),
    ("Salary $90k, 10% bonus", "Package $90k", "$90k package, 10% bonus"),
    ("Base salary $90k + super", "Package $90k", "$90k + super"),
    ("Salary $90k, part-time", "Salary $90k pro rata 0.6", "$90k pro rata 0.6"),
    ("Salary $90k, 0.6 FTE", "Salary $90k, 0.6 FTE", "$90k, 0.6 FTE"),
    ("Salary $90k + $2k allowance", "Salary $90k + $2k allowance", "$90k + $2k allowance"),
    ("$90k + $2k tool allowance", "$90k + tool allowance of $2k", "$90k + $2k allowance"),
    (
      "$90k + meal allowance of $2k",
      "$90k + tool allowance of $2k",
      "$90k + $2k allowance + $2k allowance",
    ),
    ("Salary $90k + shares", "Salary $90k + shares", "$90k + shares"),
  )
  text = each("{first} | {second}", "{second} | {first}", "{first} | {second} | {first}")
  (merged, single) = (one_pay(text), standardise(meant, usual).pay)
  expect (merged.full_time, merged.part_time) == (single.full_time, single.part_time)
  expect merged.unpriced == single.unpriced
  expect Set.of(merged.assumptions) == Set.of(single.assumptions)
}

test "the ticket's repeats come to its amounts" {
  expect job_amounts("Developer - $150k + super | Salary of $150k + super + 10% bonus")
    == "base $150,000.00 + super $18,000.00 + bonus $15,000.00 = package $183,000.00"
  expect job_package("Developer - $120k | We offer up to $120k + super") == "up to $134,400.00"
}

test "a figure and its repeat that contradict each other have the advertisement refused" {
  expect one_pay("Salary $90,000 + super | Salary $90,000 including super") fails :contradictory(
    :superannuation
  )
  expect one_pay("Base salary $90k | Package $90k") fails :contradictory(:superannuation)
  expect one_pay("Salary $90k + 10% bonus | Salary $90k + 5% bonus") fails :contradictory(:bonus)
  expect one_pay("$90k + $2k tool allowance | $90k + $3k tool allowance") fails :contradictory(
    :allowance
  )
  expect one_pay("Salary up to $90k | Salary from $90k") fails :ceiling_and_floor
  expect one_pay(
    "Salary $90k, 0.6 FTE | Salary $90k, " + each("0.8 FTE", "4 days a week")
  ) fails :contradictory_hours
  expect one_pay(
    "Salary $90k, 0.6 FTE | Salary $90k, " + each("3 days a week", "23 hours a week")
  ) succeeds
  expect one_pay("Salary $54k pro rata | Salary $54k for 3 days a week") fails :contradictory_hours
}

test "a package is set aside if another figure remains" {
  (text, meant) = each(
    ("$112k package ($100k base + $12k super)", "restated, used"),
    ("Salary $100,000 | Total package $112,000 | This includes super", "used, restated"),
    ("Salary $100,000 | The total package for this role is $112,000", "used, restated"),
    ("Salary $100,000 (package $112,000) | This includes super", "used, restated"),
    ("Package $112k | Salary $100k | TRP $112k", "restated, used, repeated"),
  )
  expect job_amounts(text) == "base $100,000.00 + super $12,000.00 = package $112,000.00"
  expect roles(text) == meant and unexplained(text) == []
}

test "otherwise it's used, and so is a figure that's only near the word" {
  expect roles("Package $112k | OTE $140k | Sunday $63ph") == "used, used, penalty"
  expect roles("Salary $80k | " + each("Great package on offer - $90k", "$55ph all inclusive"))
    == "used, used"
}

test "a figure in brackets or after an equals sign restates one before it" {
  text = "$36ph + 25% loading = $45ph"
  expect job_amounts(text)
    == "base $71,136.00 + loading $17,784.00 + super $10,670.40 = package $99,590.40"
  expect roles(text) == "used, restated" and unexplained(text) == []
  expect unexplained("$100k + super " + each("= $112k", "($112k)", "($50ph)")) == []
}

test roles {
  "Salary $100k ($50ph, or $400 a day)"      => "used, restated, restated"
  "Developer - $100k | Salary $100k ($50ph)" => "used, repeated, restated"
  "Pay is $300 per shift ($37.50ph)"         => "unreadable, used"
  "Sunday $63ph (weekdays $35ph)"            => "penalty, used"
  "Nurse (Level 1: $80k, Level 2: $90k)"     => "used, used"
  "Salary $100k. Seniors ($120k)"            => "used, used"
}

test "a restated figure's ceiling or floor is its own" {
  text =
    "Salary $100k + super" + each(" | Package up to $140k", " ($140k OTE max)", " | OTE $140k+")
  expect job_package(text) == "$112,000.00"
  expect job_package("Salary $100k (max, $112k package)") == "up to $112,000.00"
}

test "what a restated package includes is read as a larger package's contents are" {
  figure = each("Base salary $80k", "Salary $80k + super", "$40ph base")
  contents =
    each("super", "17% super and a 10% bonus", "a $15k car", "a car", "a $2k tool allowance")
  text = each(
    "{figure} | Package $120k including {contents}",
    "{figure} | Package $120k | This includes {contents}".replace(
      "includes a car",
      "includes super and a car",
    ),
    "{figure} | Package $120k | The package includes {contents}",
    "Package $120k including {contents} | {figure}",
    "{figure} ($120k package including {contents})",
  )
  (result, meant) =
    (one_pay(text), standardise("{figure}. The package includes {contents}", usual).pay)
  expect result.full_time == meant.full_time and result.unpriced == meant.unpriced
  expect Set.of(result.assumptions) == Set.of(meant.assumptions)
}

test "they go with the figure before the package, or with one in its sentence" {
  (text, meant) = each(
    (
      "Salary $80k | Package $99k incl. 10% bonus | Salary $90k",
      "Salary $80k + 10% bonus | Salary $90k",
    ),
    (
      "Salary $80k | Package $110k incl. 10% bonus ($90k base)",
      "Salary $80k | Salary $90k + 10% bonus",
    ),
    ("Salary $80k incl. $5k car | Package $89k incl. $5k car", "Salary $80k incl. $5k car"),
    ("$50ph | Package $112k incl. $12k super", "$50ph"),
  )
  expect job_amounts(text) == job_amounts(meant)
}

test "a part that a bracket shows to be inside the figure isn't added to it again" {
  (text, meant) = each(
    (
      "$112k " + each("($100k base + $12k super)", "($100k + super)", "= $100k + super"),
      "$112k incl. super",
    ),
    ("Salary $112k " + each("($100k base)", "($56.68ph incl. super)"), "$112k incl. super"),
    ("$45ph ($36 + 25% loading + super)", "$45ph incl. loading"),
    ("Salary $100k " + each("($50ph + super)", "(juniors $70k + super)"), "$100k"),
  )
  expect job_amounts(text) == phrase_amounts(meant) and roles(text) == "used, restated"
}

test "a restated figure's excess of over 1% is listed, and never added" {
  text = "Base salary $80k + super | OTE $140k"
  expect job_package(text) == "$89,600.00" and one_pay(text).unpriced == []
  expect advertised(text).contains(" per year. Unexplained: $50,400.00 of \"OTE $140k\". Assumed: ")

  range = "Package up to $140,000, including salary $100,000 - $120,000 and super"
  expect job_amounts(range)
    == "base $100,000.00 to $120,000.00 + super $12,000.00 to $14,400.00"
      + " = package $112,000.00 to $134,400.00"
  expect unexplained(range) == ["5600.00"]

  expect unexplained("Salary $100k | Package " + each("$113,120", "$90k")) == []
  expect unexplained("Salary $100k | Package $113,120.01 | OTE $120-130k")
    == ["1120.01", "18000.00"]
  expect unexplained("Salary $80k | Salary from $100k | Package $112k") == []
}

test "a restated figure leaves the pay its part-time range" {
  text = each(
    "Salary $100,000 + super, pro rata 0.6 | Total package $112,000",
    each("$112k package ($100k + super)", "$100k + super ($112k package)") + " | Pro rata 0.6",
    "Pro rata 0.6 | $112k package ($100k + super)",
  )
  expect job_package(text) == "$112,000.00"
  expect advertised(text)
    .contains("At 0.6 FTE: base $60,000.00 + super $7,200.00 = package $67,200.00")
}

test "a sum that's only in a figure's sentence is set aside, and the figure keeps its parts" {
  sum = each(" + $500 gym pass", " + $10k", " and a $20 meal voucher", ", gym pass worth $500")
  text = "Salary $112k{sum}" + each(", super included", " | Super is included")
  expect job_amounts(text) == phrase_amounts("$112k incl. super")
    and roles(text) == "used, unreadable"
  expect standardise_advertisement("$35ph + $20 per day travel", usual).figures[1].role
    == :unreadable(:stray_sum)
}

test "a sum that could be pay is still a figure" {
  text = each(
    "Permanent $90k, casual $45ph",
    "Salary $90k, casual $45",
    "$35ph junior or $45 senior",
    "Salary $90k or $1,800 per week",
  )
  expect roles(text) == "used, used"
  expect roles("$35ph + $49 Sat") == "used, penalty"
}

test "a level that reads as billions isn't the pay" {
  expect job_amounts("Level 2b: $35ph") == phrase_amounts("$35ph")
}

test "super whose percentage is a floor is priced as it is in a phrase" {
  text =
    each("$90k + at least 15% super", "$90k + minimum 10% super", "$115k incl. at least 15% super")
  expect advertised(text) == standardise(text, usual).description
}

test "the description lists an excess, and what every used figure left unpriced or unread" {
  expect advertised(
    "Salary $80k pa + 12% super + car | Salary $90k pa + 12% super, zebra | OTE $120k"
  )
    == "Full-time: base $80,000.00 to $90,000.00 + super $9,600.00 to $10,800.00"
      + " = package $89,600.00 to $100,800.00 per year. Unexplained: $19,200.00 of \"OTE $120k\"."
      + " On top, not priced: car. Not read: \"zebra\"."
}

test "a bracket adds up to its figure if neither is over 1% more than the other" {
  (figure, meant) = each(
    ("$113,120", "base $101,000.00 + super $12,120.00 = package $113,120.00"),
    ("$110,892", "base $99,010.71 + super $11,881.29 = package $110,892.00"),
    ("$113,121", "base $113,121.00 + super $13,574.52 = package $126,695.52"),
    ("$110,891", "base $110,891.00 + super $13,306.92 = package $124,197.92"),
  )
  text = "Salary {figure} ($100,000 + super)"
  expect job_amounts(text) == meant and roles(text) == "used, restated"
}

test "an excess is given on the result's basis" {
  monthly = Terms { ..usual, basis: :month }
  expect standardise_advertisement("Base salary $80k + super\nOTE $140k", monthly).description
    .starts_with(
      "Full-time: base $6,666.67 + super $800.00 = package $7,466.67 per month."
        + " Unexplained: $4,200.00 of "
    )
}
