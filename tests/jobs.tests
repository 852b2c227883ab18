// Checks the one pay that a whole advertisement is given, and the role of each of its figures.

import ../jobs/job_pay
import ../payphrase { find_phrases, standardise, standardise_advertisement }
import ../pricing/terms { Terms }
import ./helpers/calls { advertised, listed, one_pay, roles, unexplained, words_of_figures }
import ./helpers/results { job_amounts, job_package, phrase_amounts }
import ./helpers/usual_terms { usual }

test "a lone figure is described as its phrase is" {
  text = each(
    "$80-90k + super, pro rata 0.6",
    "We pay up to $45ph incl. loading + car",
    "The package for this role is $90k + tool allowance",
  )
  expect advertised(text) == standardise(text, usual).description
  expect listed("Join our team | {text} | Apply today") == [(text, "used")]
}

test "an advertisement with no figure has no pay" {
  result = standardise_advertisement(each("Competitive salary", ""), usual)
  expect result.pay is none and result.figures == [] and result.description == "No pay found."
}

test "a figure that can't be priced is set aside with its reason" {
  text = "Salary $90,000 + super | On-call pay is $300 per shift"
  expect job_package(text) == "$100,800.00" and roles(text) == "used, unreadable"
  expect standardise_advertisement(text.replace(" | ", "\n"), usual).figures[1].role
    == :unreadable(:other_period)
}

test "if that leaves none, the advertisement is refused for the first reason" {
  expect one_pay("Pay is $300 per shift" + each("", " | Salary $90-80k")) fails :other_period
  expect one_pay("Salary $90-80k | Pay is $300 per shift") fails :reversed_range
}

test "each end of the range keeps its own figure's components" {
  text = "Casual rate $55ph incl. loading | Permanent salary $90,000 + super"
  expect advertised(text)
    == "Full-time: base $90,000.00 + super $10,800.00 = package $100,800.00"
      + " to base $86,944.00 + loading $21,736.00 + super $13,041.60 = package $121,721.60 per year."
      + " Assumed: loading at 25%; super at 12%; super is on top; 38 hours in a full-time week;"
      + " 52 weeks in a year; the figure is per year. Not read: \"Casual\"; \"Permanent\"."
}

test "the range runs over the ends of every figure" {
  expect job_amounts("Salary $85k | Salary $80-90k | Salary $88-100k") == phrase_amounts("$80-100k")
}

test "equal ends give an exact pay, and a tie goes to the earlier figure" {
  equal = "$98,800 per year + super | $50 per hour + super"
  expect one_pay(equal).full_time is :exactly(_) and job_package(equal) == "$110,656.00"

  (first, second) =
    each(("$98,800 pa", "$50ph incl. loading"), ("$50ph incl. loading", "$98,800 pa"))
  expect job_amounts("{first} | {second}") == phrase_amounts(first)
  expect job_amounts("{first} | {second} | Salary up to $50k") == phrase_amounts("up to {first}")
  expect job_amounts("{first} | {second} | Salary from $150k") == phrase_amounts("from {first}")
}

test "any ceiling leaves no lower bound, and any floor no upper one" {
  (ceiling, floor) = ("Junior salary up to $80,000 + super", "Senior salary from $100,000 + super")
  expect job_package("{ceiling} | Senior salary $100,000 + super") == "up to $112,000.00"
  expect job_package("Junior salary $80,000 + super | {floor}") == "from $89,600.00"
  expect one_pay("{ceiling} | {floor}") fails :ceiling_and_floor
}

test "a figure between the ends has its assumptions, unpriced parts and unread words listed" {
  result =
    one_pay("Salary $70k + car | Salary $80k + leave loading + shares, zebra | Salary $99k + car")
  expect result.assumptions.has(:rate(:leave_loading, 17.5))
  expect result.unpriced.map(part => part.words) == ["car", "shares"] and result.unread == ["zebra"]
}

test "there's a part-time range only when one figure is used" {
  expect one_pay("Salary $80k, pro rata 0.6 | Pay is $300 per shift").part_time is not none
  expect one_pay("Salary $80k, pro rata 0.6 | Salary $90k, pro rata 0.6").part_time is none
}

test "a figure is found after a level, a grade or the like" {
  label = each("Level N:", "Grade N:", "Band N.5:", "APSN:", "Step N", "Year N apprentice:")
  text = "{label.replace("N", "1")} $80,000 | {label.replace("N", "2")} $90,000"
  expect job_amounts(text)
    == "base $80,000.00 to $90,000.00 + super $9,600.00 to $10,800.00"
      + " = package $89,600.00 to $100,800.00"
  expect roles(text) == "used, used"
}

test "a level may have a letter or a Roman numeral" {
  expect roles(each("Band A: $80,000", "Grade III: up to $80,000", "Level 2a: $35")) == "used"
}

test "no other label makes a figure, and find_phrases goes by none" {
  expect roles(each("Prize 1: $500", "Level of cover: $50,000", "Level 1 staff approve $500")) == ""
  expect find_phrases("Level 1: $80,000", usual) == []
}

test "a sentence may hold several figures, which a single phrase may not" {
  line = "$35 p/h Mon-Fri, $49 Sat, $63 Sun"
  text = "{line} | All rates include loading"
  expect job_amounts(text)
    == "base $55,328.00 + loading $13,832.00 + super $8,299.20 = package $77,459.20"
  expect listed(text)
    == [("$35 p/h Mon-Fri", "used"), ("$49 Sat", "penalty"), ("$63 Sun", "penalty")]
  expect standardise(line, usual) fails :several_figures
}

test "each has its own words, whatever joins them" {
  (first, second) = each(
    ("Weekdays $35ph", "Saturdays and Sundays $49ph"),
    ("$49ph Sat/Sun", "$35ph Mon-Fri"),
    ("Level 1: $80,000 + super and a car", "Level 2: up to $90,000 incl. super"),
    ("Junior salary $80k, plus super, pro rata 0.6", "senior salary $90k (Sydney, CBD)"),
    ("Permanent $90k + super", "Casual $45ph incl. loading"),
    ("Junior salary $80k max", "Senior salary $90k"),
  )
  expect words_of_figures(first + each(", ", " or ", ", or ", " / ", "\n") + second)
    == [first, second]
}

test "a weaker separator will do, or none" {
  (first, second) = each(
    ("Weekdays $35ph", "Sat - $49ph"),
    ("$35ph weekdays", "$49 Sat"),
    ("Level 1: $80,000 + super", "Level 2: $90,000 + super"),
    ("$80k base", "$90k base"),
  )
  expect words_of_figures(first + each(" and ", " ") + second) == [first, second]
}

test words_of_figures {
  "$35ph on weekdays and up to $63ph on Sundays"   => ["$35ph on weekdays", "and up to $63ph on Sundays"]
  "$35ph on weekdays $63ph on Sundays"             => ["$35ph on weekdays", "$63ph on Sundays"]
  "$35ph, Mon-Fri, $49 Sat and Sun"                => ["$35ph, Mon-Fri", "$49 Sat and Sun"]
  "Weekdays $35ph, Sat, Sun $49ph"                 => ["Weekdays $35ph", "Sat, Sun $49ph"]
  "Weekdays = $35ph, Sat = $49ph"                  => ["Weekdays = $35ph", "Sat = $49ph"]
  "Weekdays ($35ph), Sunday ($63ph)"               => ["Weekdays ($35ph)", "Sunday ($63ph)"]
  "Weekdays ($35ph) Sunday ($63ph)"                => ["Weekdays ($35ph)", "Sunday ($63ph)"]
  "$35ph ($49 Sat, $63 Sun) incl. loading"         => ["$35ph incl. loading", "$49 Sat", "$63 Sun"]
  "$112k, negotiable ($56/hr) incl. super"         => ["$112k, negotiable incl. super", "$56/hr"]
  "$100k (max, $112k package)"                     => ["$100k (max )", "$112k package"]
  "$45ph or $90k + $10,800 super"                  => ["$45ph", "$90k + $10,800 super"]
  "$100k base salary in a package of $112k"        => ["$100k base salary", "in a package of $112k"]
  "Package $112k incl. super and base $100k"       => ["Package $112k incl. super", "base $100k"]
  "Salary $90k, package with car and super: $120k" => ["Salary $90k", "package with car and super: $120k"]
}

test "a sum that's too large to be super or a loading is a figure, though it's beside one" {
  second = each(" ($50ph)", " (Sun $400 a day)", " casual $50ph", ", casual $50ph super included")
  expect one_pay("Salary $100k + super{second}").used[0].full_time
    == one_pay("Salary $100k").full_time
  expect words_of_figures("$45ph, $100k + super ($50ph)") == ["$45ph", "$100k + super", "$50ph"]
  expect roles("Salary $100k + super " + each("($6ph)", "($1,000 a month)", "($12k)")) == "used"
}

test "one figure of a sentence may be unreadable, and a later sentence goes with the last" {
  expect roles("Salary $90k + super, or " + each("$300 per shift", "US$60k")) == "used, unreadable"
  expect job_amounts("Permanent salary $90k, casual $55ph | Loading is included")
    == job_amounts("Salary $90k | Casual $55ph incl. loading")
}

test "figures with the same sums and period are one" {
  text = each(
    "Developer - $112,000 | Salary $112,000 including super",
    "Salary $112,000 | Package $112,000",
    "Salary $112,000 | The package on offer is $112k per year",
  )
  expect job_amounts(text) == "base $100,000.00 + super $12,000.00 = package $112,000.00"
  expect roles(text) == "used, repeated"
  expect one_pay(text).assumptions.has(:treatment(:superannuation, :included))
    == text.lower_ascii().contains("package")
  expect roles("Salary $800 per day | Salary $800 per week | Salary $800-900 per day")
    == "used, used, used"
}

test "that figure has what any of them states, each once" {
  (first, second, meant) = each(
    (
      "Developer - $150k + super",
      "Salary of $150k + super + 10% bonus",
      "$150k + super + 10% bonus",
    ),
    ("Developer - $120k", "Salary up to $120k + super", "up to $120k + super"),
    ("Salary $120k", "Salary from $120k pa", "from $120k pa"),
    ("Salary $80-90k incl. super", "Up to $80-90k", "up to $90k incl. super"),
    ("Salary $90k + super", "Salary $90k, 17% super", "$90k + 17% super"),
    ("Salary $90k, 10% bonus", "Package $90k", "$90k package, 10% bonus"),
    ("Base salary $90k + super", "Package $90k", "$90k + super"),
    ("Salary $90k, part-time", "Salary $90k pro rata 0.6", "$90k pro rata 0.6"),
    ("Salary $90k, 0.6 FTE", "Salary $90k, 0.6 FTE", "$90k, 0.6 FTE"),
    ("Salary $90k + $2k allowance", "Salary $90k + $2k allowance", "$90k + $2k allowance"),
    ("$90k + $2k tool allowance", "$90k + tool allowance of $2k", "$90k + $2k allowance"),
    (
      "$90k + meal allowance of $2k",
      "$90k + tool allowance of $2k",
      "$90k + $2k allowance + $2k allowance",
    ),
    ("Salary $90k + shares", "Salary $90k + shares", "$90k + shares"),
  )
  text = each("{first} | {second}", "{second} | {first}", "{first} | {second} | {first}")
  (merged, single) = (one_pay(text), standardise(meant, usual).pay)
  expect (merged.full_time, merged.part_time) == (single.full_time, single.part_time)
  expect merged.unpriced == single.unpriced
  expect Set.of(merged.assumptions) == Set.of(single.assumptions)
}

test "the ticket's repeats come to its amounts" {
  expect job_amounts("Developer - $150k + super | Salary of $150k + super + 10% bonus")
    == "base $150,000.00 + super $18,000.00 + bonus $15,000.00 = package $183,000.00"
  expect job_package("Developer - $120k | We offer up to $120k + super") == "up to $134,400.00"
}

test "a figure and its repeat that contradict each other have the advertisement refused" {
  expect one_pay("Salary $90,000 + super | Salary $90,000 including super") fails :contradictory(
    :superannuation
  )
  expect one_pay("Base salary $90k | Package $90k") fails :contradictory(:superannuation)
  expect one_pay("Salary $90k + 10% bonus | Salary $90k + 5% bonus") fails :contradictory(:bonus)
  expect one_pay("$90k + $2k tool allowance | $90k + $3k tool allowance") fails :contradictory(
    :allowance
  )
  expect one_pay("Salary up to $90k | Salary from $90k") fails :ceiling_and_floor
  expect one_pay(
    "Salary $90k, 0.6 FTE | Salary $90k, " + each("0.8 FTE", "4 days a week")
  ) fails :contradictory_hours
  expect one_pay(
    "Salary $90k, 0.6 FTE | Salary $90k, " + each("3 days a week", "23 hours a week")
  ) succeeds
  expect one_pay("Salary $54k pro rata | Salary $54k for 3 days a week") fails :contradictory_hours
}

test "a package is set aside if another figure remains" {
  (text, meant) = each(
    ("$112k package ($100k base + $12k super)", "restated, used"),
    ("Salary $100,000 | Total package $112,000 | This includes super", "used, restated"),
    ("Salary $100,000 | The total package for this role is $112,000", "used, restated"),
    ("Salary $100,000 (package $112,000) | This includes super", "used, restated"),
    ("Package $112k | Salary $100k | TRP $112k", "restated, used, repeated"),
  )
  expect job_amounts(text) == "base $100,000.00 + super $12,000.00 = package $112,000.00"
  expect roles(text) == meant and unexplained(text) == []
}

test "otherwise it's used, and so is a figure that's only near the word" {
  expect roles("Package $112k | OTE $140k | Sunday $63ph") == "used, used, penalty"
  expect roles("Salary $80k | " + each("Great package on offer - $90k", "$55ph all inclusive"))
    == "used, used"
}

test "a figure in brackets or after an equals sign restates one before it" {
  text = "$36ph + 25% loading = $45ph"
  expect job_amounts(text)
    == "base $71,136.00 + loading $17,784.00 + super $10,670.40 = package $99,590.40"
  expect roles(text) == "used, restated" and unexplained(text) == []
  expect unexplained("$100k + super " + each("= $112k", "($112k)", "($50ph)")) == []
}

test roles {
  "Salary $100k ($50ph, or $400 a day)"      => "used, restated, restated"
  "Developer - $100k | Salary $100k ($50ph)" => "used, repeated, restated"
  "Pay is $300 per shift ($37.50ph)"         => "unreadable, used"
  "Sunday $63ph (weekdays $35ph)"            => "penalty, used"
  "Nurse (Level 1: $80k, Level 2: $90k)"     => "used, used"
  "Salary $100k. Seniors ($120k)"            => "used, used"
}

test "a restated figure's ceiling or floor is its own" {
  text =
    "Salary $100k + super" + each(" | Package up to $140k", " ($140k OTE max)", " | OTE $140k+")
  expect job_package(text) == "$112,000.00"
  expect job_package("Salary $100k (max, $112k package)") == "up to $112,000.00"
}

test "what a restated package includes is read as a larger package's contents are" {
  figure = each("Base salary $80k", "Salary $80k + super", "$40ph base")
  contents =
    each("super", "17% super and a 10% bonus", "a $15k car", "a car", "a $2k tool allowance")
  text = each(
    "{figure} | Package $120k including {contents}",
    "{figure} | Package $120k | This includes {contents}".replace(
      "includes a car",
      "includes super and a car",
    ),
    "{figure} | Package $120k | The package includes {contents}",
    "Package $120k including {contents} | {figure}",
    "{figure} ($120k package including {contents})",
  )
  (result, meant) =
    (one_pay(text), standardise("{figure}. The package includes {contents}", usual).pay)
  expect result.full_time == meant.full_time and result.unpriced == meant.unpriced
  expect Set.of(result.assumptions) == Set.of(meant.assumptions)
}

test "they go with the figure before the package, or with one in its sentence" {
  (text, meant) = each(
    (
      "Salary $80k | Package $99k incl. 10% bonus | Salary $90k",
      "Salary $80k + 10% bonus | Salary $90k",
    ),
    (
      "Salary $80k | Package $110k incl. 10% bonus ($90k base)",
      "Salary $80k | Salary $90k + 10% bonus",
    ),
    ("Salary $80k incl. $5k car | Package $89k incl. $5k car", "Salary $80k incl. $5k car"),
    ("$50ph | Package $112k incl. $12k super", "$50ph"),
  )
  expect job_amounts(text) == job_amounts(meant)
}

test "a part that a bracket shows to be inside the figure isn't added to it again" {
  (text, meant) = each(
    (
      "$112k " + each("($100k base + $12k super)", "($100k + super)", "= $100k + super"),
      "$112k incl. super",
    ),
    ("Salary $112k " + each("($100k base)", "($56.68ph incl. super)"), "$112k incl. super"),
    ("$45ph ($36 + 25% loading + super)", "$45ph incl. loading"),
    ("Salary $100k " + each("($50ph + super)", "(juniors $70k + super)"), "$100k"),
  )
  expect job_amounts(text) == phrase_amounts(meant) and roles(text) == "used, restated"
}

test "a restated figure's excess of over 1% is listed, and never added" {
  text = "Base salary $80k + super | OTE $140k"
  expect job_package(text) == "$89,600.00" and one_pay(text).unpriced == []
  expect advertised(text).contains(" per year. Unexplained: $50,400.00 of \"OTE $140k\". Assumed: ")

  range = "Package up to $140,000, including salary $100,000 - $120,000 and super"
  expect job_amounts(range)
    == "base $100,000.00 to $120,000.00 + super $12,000.00 to $14,400.00"
      + " = package $112,000.00 to $134,400.00"
  expect unexplained(range) == ["5600.00"]

  expect unexplained("Salary $100k | Package " + each("$113,120", "$90k")) == []
  expect unexplained("Salary $100k | Package $113,120.01 | OTE $120-130k")
    == ["1120.01", "18000.00"]
  expect unexplained("Salary $80k | Salary from $100k | Package $112k") == []
}

test "a restated figure leaves the pay its part-time range" {
  text = each(
    "Salary $100,000 + super, pro rata 0.6 | Total package $112,000",
    each("$112k package ($100k + super)", "$100k + super ($112k package)") + " | Pro rata 0.6",
    "Pro rata 0.6 | $112k package ($100k + super)",
  )
  expect job_package(text) == "$112,000.00"
  expect advertised(text)
    .contains("At 0.6 FTE: base $60,000.00 + super $7,200.00 = package $67,200.00")
}

test "a sentence that gives super's side reaches every used figure that states none" {
  expect job_amounts("Weekdays $56ph | Sunday $84ph | Super is included")
    == "base $98,800.00 + super $11,856.00 = package $110,656.00"

  var lines: List<Text> = ["Level 1: $89,600", "Level 2: $112,000", "Pay is $300 per shift"]
  lines.insert(each(0..=3), each("Super is included", "The salary is inclusive of 12% super."))
  expect job_amounts(lines.join(" | ")).starts_with("base $80,000.00 to $100,000.00 + super")
}

test "it does from a line that carries on the last figure's, and gives the others no sum" {
  sentence = each("Includes super", "Inclusive of super", "This includes $12,000 super")
  expect job_amounts("Level 1: $89,600 | $50ph | Level 2: $112,000 | {sentence}")
    == phrase_amounts("$89,600 - $112,000 incl. super")
}

test "a figure that states a side keeps it" {
  lines: List<Text> = ["Level 1: $80,000 + super", "Level 2: $112,000"]
  text = each(lines, lines.reversed()).join(" | ") + " | Super is included"
  expect job_amounts(text) == phrase_amounts("$80-100k + super") and roles(text) == "used, used"
  expect job_amounts("Level 1: $80,000 | Super is on top | Level 2: $112,000 | Super is included")
    == phrase_amounts("$80-100k + super")
}

test "unless it's the only one that's used, or two such sentences disagree" {
  text = each(
    "Salary $90k + super | Super is included",
    "Sunday $63ph | Salary $90k + super | Super is included",
    "Level 1: $70k | Level 2: $80k | Super is on top | Level 3: $112k | Super is included",
  )
  expect one_pay(text) fails :contradictory(:superannuation)
}

test "it reaches none if it follows a restated figure" {
  text = "Package $112k | Salary $80k | Salary $100k | " + each("OTE $140k", "Package $112k")
  expect job_amounts("{text} | Super is included") == phrase_amounts("$80-100k + super")
}

test "a sentence that gives no side for super reaches one figure" {
  sentence = each("Our benefits include 17% super", "Loading is included", "No super")
  expect one_pay("Salary $80k | Salary $100k | {sentence}").used[0]
    == standardise("Salary $80k", usual).pay
}

test "a sum that's only in a figure's sentence is set aside, and the figure keeps its parts" {
  sum = each(" + $500 gym pass", " + $10k", " and a $20 meal voucher", ", gym pass worth $500")
  text = "Salary $112k{sum}" + each(", super included", " | Super is included")
  expect job_amounts(text) == phrase_amounts("$112k incl. super")
    and roles(text) == "used, unreadable"
  expect standardise_advertisement("$35ph + $20 per day travel", usual).figures[1].role
    == :unreadable(:stray_sum)
}

test "a sum that could be pay is still a figure" {
  text = each(
    "Permanent $90k, casual $45ph",
    "Salary $90k, casual $45",
    "$35ph junior or $45 senior",
    "Salary $90k or $1,800 per week",
  )
  expect roles(text) == "used, used"
  expect roles("$35ph + $49 Sat") == "used, penalty"
}

test "a level that reads as billions isn't the pay" {
  expect job_amounts("Level 2b: $35ph") == phrase_amounts("$35ph")
}

test "the ticket's levels take the side from their last line" {
  expect job_amounts("Level 1: $89,600 | Level 2: $112,000 | Super is included")
    .starts_with("base $80,000.00 to $100,000.00 + super")
}

test "super whose percentage is a floor is priced as it is in a phrase" {
  text =
    each("$90k + at least 15% super", "$90k + minimum 10% super", "$115k incl. at least 15% super")
  expect advertised(text) == standardise(text, usual).description
}

test "the description lists an excess, and what every used figure left unpriced or unread" {
  expect advertised(
    "Salary $80k pa + 12% super + car | Salary $90k pa + 12% super, zebra | OTE $120k"
  )
    == "Full-time: base $80,000.00 to $90,000.00 + super $9,600.00 to $10,800.00"
      + " = package $89,600.00 to $100,800.00 per year. Unexplained: $19,200.00 of \"OTE $120k\"."
      + " On top, not priced: car. Not read: \"zebra\"."
}

test "a tax perk doesn't spoil the salary" {
  (line, perk) = each(
    (
      "Increase your take-home pay with salary packaging of up to $15,900",
      "salary packaging of up to $15,900",
    ),
    (
      "Salary packaging of up to $15,900 to boost your after-tax income",
      "Salary packaging of up to $15,900",
    ),
    ("Salary sacrifice up to $30,000 into super", "Salary sacrifice up to $30,000 into super"),
  )
  text = "Salary $90,000 + super | {line}"
  expect job_amounts(text) == "base $90,000.00 + super $10,800.00 = package $100,800.00"
  expect one_pay(text).unpriced.map(part => part.words) == [perk] and roles(text) == "used"
}

test "nor does it in the salary's own sentence" {
  text = "Salary $90,000 + super + salary packaging to increase your take-home pay"
  expect phrase_amounts(text) == "base $90,000.00 + super $10,800.00 = package $100,800.00"
  expect advertised(text) == standardise(text, usual).description
  expect one_pay(text).unpriced.map(part => part.words) == ["salary packaging"]
}

test "pay after tax is still refused" {
  text = each("Take-home pay of $70,000 with salary packaging", "$1,200 per week take-home")
  expect one_pay(text) fails :unsupported(_)
  expect phrase_amounts(text) fails :unsupported(_)
}

test "a word for after tax has a figure refused from beside it or its name, or with no perk named" {
  text = each(
    each("After-tax income of $70,000", "$70,000 (net of tax)", "$70k pa, after tax,")
      + " + salary packaging",
    "Take-home pay "
      + each("with salary packaging is $70,000", "of $1,200 pw after salary sacrifice"),
    "Salary $70,000. This salary is after tax, with salary packaging",
    "Salary $70,000 + salary packaging. Boost your take-home pay",
    "Salary $70,000 + "
      + each("packaging", "no sacrifice", "perks")
      + " to boost your take-home pay",
    "Salary US$70,000 + salary packaging to boost your take-home pay",
  )
  expect phrase_amounts(text) fails :unsupported(_)
}

test "from anywhere else in the perk's sentence, it's only listed as unread" {
  text = each(
    "Salary $90,000"
      + each(", take home more", " - take-home pay is higher")
      + " with salary packaging",
    "Increase your take-home pay with salary packaging on a $90,000 salary",
    "Salary packaging on top of $90,000 to boost take-home pay",
    "Salary $90,000 + salary packaging of $15,900 pa plus $2,650 pa for meals, to boost take-home pay",
    "Salary $90,000 + salary sacrificing to boost your take-home pay",
  )
  expect phrase_amounts(text) == phrase_amounts("$90,000")
    and job_amounts(text) == phrase_amounts(text)
  expect one_pay(text).unread.any(words => words.contains("home"))
}

test "a sum is sacrificed into super in any order of words" {
  perk = each(
    each("Salary sacrifice super up to $30,000", "$30,000 salary sacrifice into super"),
    each(
      "Up to $30,000 can be salary sacrificed into super",
      "Salary packaging $60,000 into super",
    ),
    each("Put $30,000 into super", "Boost your super by $30,000") + " with salary sacrifice",
  )
  text = "Salary $112,000 including super | {perk}"
  expect job_amounts(text) == phrase_amounts("$112,000 including super") and roles(text) == "used"
  expect one_pay(text).unpriced.map(part => (part.kind, part.words.contains("0,000")))
    == [(:other, true)]
}

test "the employer's super is still its own beside such a perk" {
  (text, meant) = each(
    ("$90k + salary sacrifice " + each("+", "and") + " $15,300 into super", "$90k + $15,300 super"),
    ("$90k + $15,300 into super with salary sacrifice available", "$90k + $15,300 super"),
    ("$90k + salary packaging " + each("- 17% paid into super", "17% super"), "$90k + 17% super"),
    ("$90k + salary sacrifice 17% employer contribution to super", "$90k + 17% super"),
    ("Salary sacrifice into super - $90k + 17% super", "$90k + 17% super"),
  )
  expect phrase_amounts(text) == phrase_amounts(meant)
}

test "a pay rise keeps the starting pay" {
  text = "$89,600 including super, rising to $112,000 after a year"
  expect job_amounts(text)
    == "base $80,000.00 to $100,000.00 + super $9,600.00 to $12,000.00"
      + " = package $89,600.00 to $112,000.00"
  expect roles(text) == "used, used"
  expect job_package("$32 per hour increasing to $34 after probation") == "$70,819.84 to $75,246.08"
}

test "a rise from a ceiling, or from no figure, has no lower bound" {
  expect job_package("Up to $80,000 + super, rising to $90,000") == "up to $100,800.00"
  expect job_package("Salary rising to $95,000") == "up to $106,400.00"
}

test "the later figure keeps what it states, and has the rest from the earlier" {
  (start, later, meant) = each(
    ("$80k + 17% super", "$117k including super", "$117k including 17% super"),
    ("$80k + 17% super + 10% bonus", "$90k + super + 5% bonus", "$90k + 17% super + 5% bonus"),
    ("$80k + super", "$112k package", "$112k package"),
    ("Package $89,600 incl. super", "$100k base", "$100k"),
    ("$80k + $2k tool allowance", "$90k + $3k tool allowance", "$90k + $3k allowance"),
    ("$80k + $2k tool allowance", "$90k + $3k meal allowance", "$90k + $5k allowance"),
    ("$45ph incl. loading", "$95,000", "$95,000 incl. loading"),
    ("$1,500 pw + $180 super", "$90,000 pa", "$90,000 + $9,360 super"),
    ("$240 + super", "$260", "$260ph"),
    ("$54k for 3 days a week", "$57k", "$95k"),
    ("$89,600 package", "$112k", "$112k package"),
  )
  text = "Salary {start} increasing to {later}".replace("Salary Package", "Package")
  expect roles(text) == "used, used"
  (found, alone) =
    (job_pay.highest(one_pay(text).used), job_pay.highest([standardise(meant, usual).pay]))
  expect (found.base, found.package) == (alone.base, alone.package)
}

test "the earlier figure's parts may come from its repeat, a bracket or another rise" {
  text = each(
    "Developer - $89,600 including super | Salary $89,600 to start, rising to $112,000",
    "Salary $89,600 ($80,000 + super), rising to $112,000",
    "$89,600 including super, rising to $100,000, then increasing to $112,000",
    "$89,600 to start, rising to $112,000 | Super is included",
  )
  expect job_amounts(text) == phrase_amounts("$89,600 - $112,000 including super")
}

test "a rise that says 'up to' is still a ceiling, and has the earlier figure's parts" {
  rise = each(
    each("rising up to", "increasing to up to", "rising to a maximum of") + " $112,000",
    "rising to $112,000" + each(" max", " | Salary up to $112,000"),
  )
  expect job_package("$89,600 including super, {rise}") == "up to $112,000.00"
}

test "it's no rise without a lower figure in its sentence" {
  text = each("Salary $90k + super, rising to $80k", "Salary $80k + super. Salary rising to $90k")
  expect job_package(text) == "up to $100,800.00"
  expect job_package("$35ph + $5k bonus, rising to $10k") == "$77,459.20"
}

test "a rise is set aside with the figure that it starts from" {
  expect roles("Sunday $60ph + super, rising to $65 | Weekdays $35ph") == "penalty, penalty, used"
  expect job_amounts("$35ph, $49 Sat, rising to $37 after probation") == phrase_amounts("$35-37ph")
  expect one_pay("Pay is $300 per shift + super, rising to $350") fails :other_period
  expect one_pay("Salary $70,000 net, increasing to $80,000") fails :unsupported("net")
}

test "a line about super reaches every level" {
  levels = "Level 1: $89,600 | Level 2: $112,000"
  expect job_amounts("{levels} | " + each("Including super", "(super included)"))
    .starts_with("base $80,000.00 to $100,000.00 + super")
  expect job_amounts(
    "Level B: $118,000 - $139,000 | Level C: $144,000 - $166,000 | Plus 17% superannuation"
  ).ends_with("+ super $20,060.00 to $28,220.00 = package $138,060.00 to $194,220.00")
}

test "words on a figure's own line stay that figure's" {
  expect job_package(
    "Level 1: $89,600 | Level 2: $112,000" + each(" including super", ". Including super")
  ) == "$100,352.00 to $112,000.00"
}

test "such a line may stand among others, and have a few words that describe super" {
  (lines, meant) = each(
    (
      each("Including super | Plus car", "Plus car | including super", "super included"),
      "incl. super",
    ),
    (
      each("Plus generous 17% super", "Plus 17% employer superannuation contribution"),
      "+ 17% super",
    ),
    (each("Plus super (17%)", "(plus at least 17% super)"), "+ 17% super"),
  )
  expect job_amounts("Level 1: $89,600 | Level 2: $112,000 | {lines}")
    == phrase_amounts("$89,600 - $112,000 {meant}")
}

test "a figure that states the other side keeps it" {
  expect job_amounts("Level 1: $89,600 | Level 2: $100,000 + super | Including super")
    == phrase_amounts("$80-100k + super")
  expect one_pay("Salary $100,000 + super | Including super") fails :contradictory(:superannuation)
}

test "a line that says more, or carries on the line above, reaches no other figure" {
  ending = each(
    " | " + each("Including super and a car", "Including $12,000 super"),
    each(" + benefits", " | plus paid parental leave", " base, and a great package")
      + " | Including 17% super",
    " including | super",
  )
  expect one_pay("Salary $89,600 | Salary $112,000{ending}").used[0]
    == standardise("Salary $89,600", usual).pay
}

test "a figure that's only found by such a line is still found" {
  expect job_amounts("Developer $90k | Plus 17% super") == phrase_amounts("$90k + 17% super")
}

test "a line that only contradicts a side with no part is refused, as its phrase is" {
  figure = each("$90k + up to on top", "$90k super built in up to on top")
  expect one_pay("{figure} | Super is included") fails :contradictory(:superannuation)
}

test "'Super is included' reaches every level of an advertisement, but only one of its phrases" {
  text = "Level 1 salary: $89,600\nLevel 2 salary: $112,000\nSuper is included"
  expect job_package(text) == "$89,600.00 to $112,000.00"

  phrases = find_phrases(text, usual)
  expect phrases == ["Level 1 salary: $89,600", "Level 2 salary: $112,000; Super is included"]
  expect phrase_amounts(phrases[0]).ends_with("= package $100,352.00")
  expect phrase_amounts(phrases[1]).ends_with("= package $112,000.00")
}

test "a bracket adds up to its figure if neither is over 1% more than the other" {
  (figure, meant) = each(
    ("$113,120", "base $101,000.00 + super $12,120.00 = package $113,120.00"),
    ("$110,892", "base $99,010.71 + super $11,881.29 = package $110,892.00"),
    ("$113,121", "base $113,121.00 + super $13,574.52 = package $126,695.52"),
    ("$110,891", "base $110,891.00 + super $13,306.92 = package $124,197.92"),
  )
  text = "Salary {figure} ($100,000 + super)"
  expect job_amounts(text) == meant and roles(text) == "used, restated"
}

test "a sum of super doesn't grow with a rise" {
  text = "$80k + $9,600 super, rising to $90k"
  expect job_amounts(text)
    == "base $80,000.00 to $90,000.00 + super $9,600.00 = package $89,600.00 to $99,600.00"
  expect roles(text) == "used, used"
}

test "an excess is given on the result's basis" {
  monthly = Terms { ..usual, basis: :month }
  expect standardise_advertisement("Base salary $80k + super\nOTE $140k", monthly).description
    .starts_with(
      "Full-time: base $6,666.67 + super $800.00 = package $7,466.67 per month."
        + " Unexplained: $4,200.00 of "
    )
}
