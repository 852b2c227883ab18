// Checks that a referral fee, a balance or a business's sum is never taken for pay.

import ../payphrase { standardise_advertisement }
import ./helpers/calls { advertised, listed, one_pay, roles, unexplained, words_of_figures }
import ./helpers/choices { pick }
import ./helpers/offers { Offer, layouts, range_of, range_of_phrase, roles_of }
import ./helpers/results { job_amounts, job_package, phrase_amounts }
import ./helpers/usual_terms { usual }

test "a referral fee or a balance isn't pay, and other sentences pass over it" {
  text = "Salary $112,000 | We pay a $500 referral fee. | Super is included."
  expect job_amounts(text) == "base $100,000.00 + super $12,000.00 = package $112,000.00"
  expect listed(text) == [("Salary $112,000", "used"), ("We pay a $500 referral fee", "not_pay")]

  advice = "Advise clients on super balances over $500,000"
  result = standardise_advertisement("Financial adviser\n{advice}", usual)
  expect result.pay is none and listed("Financial adviser | {advice}") == [(advice, "not_pay")]
}

test "nor is it a part, in the figure's sentence or in another" {
  sum = each(
    each("Refer a friend and earn a $500 bonus", "Refer a mate, earn up to $500"),
    each("$500 referral bonus", "Referral bonus of $500", "Earn a $500 refer-a-friend bonus"),
    "Earn $500 " + each("per referral", "for referring a friend", "when you refer someone"),
    "A bonus of $500 for " + each("each successful referral", "every friend you refer"),
    each("Advise on $500,000 super balances", "Portfolio ($500,000)", "Annual turnover - $5m"),
    each("Pay depends on $200k in annual revenue", "We pay $500 to anyone who refers a friend"),
    each("Our super balances exceed $500,000", "Pay reflects revenue last year of $20m"),
  )
  figure = "Salary $90,000 + super"
  text = each("{figure} | {sum}", "{figure}, {sum}", "{figure} + {sum}", "{figure} ({sum})")
  expect advertised(text) == advertised(figure)
  expect listed(text).map(each => each.1) == ["used", "not_pay"]
    and words_of_figures(text)[1] == sum
  expect advertised("{sum}. {figure}") == advertised(figure)
}

test "the rest of its sentence still counts" {
  (text, meant) = each(
    ("$90k + $500 referral bonus", "$90k"),
    ("$112k incl. a $500 referral bonus and super", "$112k incl. super"),
    ("Salary $90k | Benefits include a $500 referral bonus and 17% super", "$90k + 17% super"),
    ("Salary $112k | Super is included, and we pay a $500 referral fee", "$112k incl. super"),
    ("Salary $90k max managing a portfolio of $5m", "up to $90k"),
    ("Manage a portfolio of $5m for a salary of $90k", "$90k"),
    ("Salary $90k + 2% commission on revenue over $1m", "$90k"),
    ("Earn a $500 referral fee on deals of $50k | Salary $90k", "$90k"),
  )
  expect job_amounts(text) == phrase_amounts(meant)
}

test "sums that aren't pay are listed in order among the figures" {
  expect roles("$500 referral fee, salary $80k or $90k, portfolio of $5m")
    == "not_pay, used, used, not_pay"
}

test "a salary that's only near such a word is pay" {
  text = each(
    each("Portfolio Manager", "Head of Revenue", "Referral Coordinator", "Work-life balance")
      + " - $90k",
    each("Revenue: $90k + super", "Refer a friend, salary $90k", "Refer to the award - $90k"),
    "Earn $90k " + each("managing portfolios", "with a portfolio", "and a referral bonus"),
    "Earn $90k " + each("(refer to the award)", "referring clients", "for triaging referrals"),
  )
  expect roles(text) == "used"
}

test "a business's sum isn't the salary" {
  text = "Salary $160,000 + super | We are a super fund with $80 billion under management"
  expect job_package(text) == "$179,200.00" and roles(text) == "used, not_pay"

  line = each(
    "Sales target of $1.2m per year",
    "Commercial projects ($5m - $20m)",
    "Projects - up to $20m",
  )
  expect job_package("Salary $90,000 + super | {line}") == "$100,800.00"

  budget = "Manage a budget of $2m per annum"
  expect job_amounts("Salary $112,000 | {budget} | Super is included")
    == "base $100,000.00 + super $12,000.00 = package $112,000.00"
  expect advertised("Competitive salary | {budget}") == "No pay found."
  expect listed("Competitive salary | {budget}") == [(budget, "not_pay")]
}

test "a salary of a million dollars or more is still pay" {
  expect job_package(each("Chief Executive - $1.2m + super", "Salary $1,200,000"))
    == "$1,344,000.00"
  expect job_package("Earn $800k - $1.2m per year") == "$896,000.00 to $1,344,000.00"
}

test "a million is pay only beside its name, or before super's side" {
  text = each(
    each("Salary: X", "Remuneration of up to X", "OTE - X", "Salary (X)", "Salary | X"),
    each("X salary", "X per year OTE", "X (salary)", "Base salary from X"),
    "CEO - X " + each("+ 17% super", "pa including super", "(incl. super)", "super included"),
    "CEO - X " + each("(per annum) plus super", "+ $30k super", "excl. superannuation"),
  ).replace("X", "$1.2m")
  expect job_amounts(text) == phrase_amounts(text.replace(" | ", "\n")) and roles(text) == "used"
}

test "any other million isn't, even if it was meant as pay" {
  text = each(
    each("CEO - X", "Earn X", "Package X", "Base X", "Wages of X", "Salary package X"),
    "CEO - X" + each(" + bonus", " base + super", ", plus super", " super fund"),
  ).replace("X", each("$1m", "$1,000,000", "$1,000k", "$1-2m"))
  expect roles(text) == "not_pay"
}

test "a lower end under a million, or a part's sum, doesn't go by size" {
  text = each("Earn $999,999", "Earn up to $800k - $1.2m", "Salary $2m + super + $1m bonus")
  expect job_amounts(text) == phrase_amounts(text) and roles(text) == "used"
  expect job_amounts("Salary $3m | This includes $1m super")
    == phrase_amounts("$3m incl. $1m super")
}

test "a business's sum takes its own words, and leaves the figure's" {
  (text, meant) = each(
    ("Salary $90k" + each(" (total revenue $5m)", ", referral fee $500 max"), "$90k"),
    ("Salary $90k, " + each("projects of $5m (max)", "maximum project value ($5m)"), "$90k"),
    ("Salary $90k managing projects of $5m-$20m" + each("+", " or more"), "$90k"),
    (each("$90k salary ($5m per year territory)", "Projects $5m salary $90k"), "$90k"),
    ("Salary $90k | Our $80bn super fund is an inclusive workplace", "$90k"),
    ("Salary $90k | Our super fund has $1.5 trillion under management", "$90k"),
    ("Salary $90k + 5% commission on sales over $1m", "$90k"),
    ("Salary $90k max managing projects of $5m", "up to $90k"),
    ("Maximum salary for projects of $5m - Sydney, $90k", "up to $90k"),
    (
      "Salary $112k" + each(", projects $5m,", " for projects ($5m)") + " incl. super",
      "$112k incl. super",
    ),
  )
  expect job_amounts(text) == phrase_amounts(meant) and unexplained(text) == []
}

test "a business's sum isn't taken for the extra that it's the target of" {
  extra =
    each("commission (sales target $1.2m)", "bonus on sales of $1.2m", "car for projects of $5m")
  text = "Salary $90k + super + {extra}"
  expect job_amounts(text) == phrase_amounts("$90k") and roles(text) == "used, not_pay"
  expect one_pay(text).unpriced.size == 1
}

test "a business's sum doesn't take the salary with it as the top of a range" {
  figure = each("Salary $150k", "Package: $150,000", "Salary up to $150k")
  text = figure
    + each(" - $20m projects", ", up to $20m projects", " - $2m budget", ", - $80 billion fund")
  expect job_amounts(text) == phrase_amounts(figure) and roles(text) == "used, not_pay"
  expect roles(each("Projects: $500k - $20m builds", "Salary $5-20m projects")) == ""
}

type Millions = Int where 1 <= it <= 900

test "no sum of a business moves an end of the pay or takes one away" (
  offer: Offer,
  millions: Millions,
  style: [u8; 3],
) {
  sum = pick("$Nm|$N million|$N,000,000|$Nbn|$N.5 trillion|$Nm - $950m|$Nm+|US$N billion", style[0])
  bounded = pick("X|X|up to X|over X|X max|X per year|X per month", style[1])
  wording = pick(
    "Projects - X|Sales target of X|Total contract value: X|Maximum deal size X|Net sales of X"
      + "|Our zebras are worth X|Our super fund has X under management|We pay out X"
      + "|Process wages of X including tax and super",
    style[2],
  )
  other = wording.replace("X", bounded.replace("X", sum.replace("N", "{millions}")))
  for text in layouts(offer, other) {
    expect range_of(text) == range_of_phrase(offer.write())
    expect roles_of(text).filter(role => role is not :not_pay) == [:used]
  }

  expect range_of("Competitive salary\n{other}") is none
}
