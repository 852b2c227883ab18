// Checks that each figure in a sentence has its own words, and that a stray sum is no figure.

import ../payphrase { standardise, standardise_advertisement }
import ./helpers/calls { listed, one_pay, roles, words_of_figures }
import ./helpers/results { job_amounts, phrase_amounts }
import ./helpers/usual_terms { usual }

test "a sentence may hold several figures, which a single phrase may not" {
  line = "$35 p/h Mon-Fri, $49 Sat, $63 Sun"
  text = "{line} | All rates include loading"
  expect job_amounts(text)
    == "base $55,328.00 + loading $13,832.00 + super $8,299.20 = package $77,459.20"
  expect listed(text)
    == [("$35 p/h Mon-Fri", "used"), ("$49 Sat", "penalty"), ("$63 Sun", "penalty")]
  expect standardise(line, usual) fails :several_figures
}

test "each has its own words, whatever joins them" {
  (first, second) = each(
    ("Weekdays $35ph", "Saturdays and Sundays $49ph"),
    ("$49ph Sat/Sun", "$35ph Mon-Fri"),
    ("Level 1: $80,000 + super and a car", "Level 2: up to $90,000 incl. super"),
    ("Junior salary $80k, plus super, pro rata 0.6", "senior salary $90k (Sydney, CBD)"),
    ("Permanent $90k + super", "Casual $45ph incl. loading"),
    ("Junior salary $80k max", "Senior salary $90k"),
  )
  expect words_of_figures(first + each(", ", " or ", ", or ", " / ", "\n") + second)
    == [first, second]
}

test "a weaker separator will do, or none" {
  (first, second) = each(
    ("Weekdays $35ph", "Sat - $49ph"),
    ("$35ph weekdays", "$49 Sat"),
    ("Level 1: $80,000 + super", "Level 2: $90,000 + super"),
    ("$80k base", "$90k base"),
  )
  expect words_of_figures(first + each(" and ", " ") + second) == [first, second]
}

test words_of_figures {
  "$35ph on weekdays and up to $63ph on Sundays"   => ["$35ph on weekdays", "and up to $63ph on Sundays"]
  "$35ph on weekdays $63ph on Sundays"             => ["$35ph on weekdays", "$63ph on Sundays"]
  "$35ph, Mon-Fri, $49 Sat and Sun"                => ["$35ph, Mon-Fri", "$49 Sat and Sun"]
  "Weekdays $35ph, Sat, Sun $49ph"                 => ["Weekdays $35ph", "Sat, Sun $49ph"]
  "Weekdays = $35ph, Sat = $49ph"                  => ["Weekdays = $35ph", "Sat = $49ph"]
  "Weekdays ($35ph), Sunday ($63ph)"               => ["Weekdays ($35ph)", "Sunday ($63ph)"]
  "Weekdays ($35ph) Sunday ($63ph)"                => ["Weekdays ($35ph)", "Sunday ($63ph)"]
  "$35ph ($49 Sat, $63 Sun) incl. loading"         => ["$35ph incl. loading", "$49 Sat", "$63 Sun"]
  "$112k, negotiable ($56/hr) incl. super"         => ["$112k, negotiable incl. super", "$56/hr"]
  "$100k (max, $112k package)"                     => ["$100k (max )", "$112k package"]
  "$45ph or $90k + $10,800 super"                  => ["$45ph", "$90k + $10,800 super"]
  "$100k base salary in a package of $112k"        => ["$100k base salary", "in a package of $112k"]
  "Package $112k incl. super and base $100k"       => ["Package $112k incl. super", "base $100k"]
  "Salary $90k, package with car and super: $120k" => ["Salary $90k", "package with car and super: $120k"]
}

test "a sum that's too large to be super or a loading is a figure, though it's beside one" {
  second = each(" ($50ph)", " (Sun $400 a day)", " casual $50ph", ", casual $50ph super included")
  expect one_pay("Salary $100k + super{second}").used[0].full_time
    == one_pay("Salary $100k").full_time
  expect words_of_figures("$45ph, $100k + super ($50ph)") == ["$45ph", "$100k + super", "$50ph"]
  expect roles("Salary $100k + super " + each("($6ph)", "($1,000 a month)", "($12k)")) == "used"
}

test "one figure of a sentence may be unreadable, and a later sentence goes with the last" {
  expect roles("Salary $90k + super, or " + each("$300 per shift", "US$60k")) == "used, unreadable"
  expect job_amounts("Permanent salary $90k, casual $55ph | Loading is included")
    == job_amounts("Salary $90k | Casual $55ph incl. loading")
}

test "a sum that's only in a figure's sentence is set aside, and the figure keeps its parts" {
  sum = each(" + $500 gym pass", " + $10k", " and a $20 meal voucher", ", gym pass worth $500")
  text = "Salary $112k{sum}" + each(", super included", " | Super is included")
  expect job_amounts(text) == phrase_amounts("$112k incl. super")
    and roles(text) == "used, unreadable"
  expect standardise_advertisement("$35ph + $20 per day travel", usual).figures[1].role
    == :unreadable(:stray_sum)
}

test "a sum that could be pay is still a figure" {
  text = each(
    "Permanent $90k, casual $45ph",
    "Salary $90k, casual $45",
    "$35ph junior or $45 senior",
    "Salary $90k or $1,800 per week",
  )
  expect roles(text) == "used, used"
  expect roles("$35ph + $49 Sat") == "used, penalty"
}
