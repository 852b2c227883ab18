// Checks that what a group of extras includes is on that group's side.

import ../payphrase { standardise }
import ./helpers/calls { read_either_way }
import ./helpers/results { phrase_amounts, summary }
import ./helpers/usual_terms { usual }

test "what benefits on top of the figure include is on top too" {
  text = each(
    "$70k + benefits including 17% super",
    "$70k plus benefits, including 17% super",
    "$70k + perks (incl. 17% super)",
  )
  expect phrase_amounts(text) == "base $70,000.00 + super $11,900.00 = package $81,900.00"
  expect phrase_amounts("Up to {text}")
    == "base up to $70,000.00 + super up to $11,900.00 = package up to $81,900.00"
}

test "benefits that include a loading leave base pay whole" {
  expect phrase_amounts("$90,000 + super, plus benefits including 17.5% leave loading")
    == "base $90,000.00 + super $10,945.38 + leave loading $1,211.54 = package $102,156.92"
  expect phrase_amounts("$45ph incl. loading + benefits including 12% super")
    == "base $71,136.00 + loading $17,784.00 + super $10,670.40 = package $99,590.40"
}

test "extras and incentives are groups, as benefits are" {
  expect phrase_amounts("$90k + super + extras incl. $15k car allowance")
    == "base $90,000.00 + super $10,800.00 + car $15,000.00 = package $115,800.00"
  expect phrase_amounts("$90k + super + incentives including 10% bonus")
    == "base $90,000.00 + super $10,800.00 + bonus $9,000.00 = package $109,800.00"
}

test "after anything but a group's name, the figure does the including" {
  expect phrase_amounts("$45ph + super incl. loading")
    == "base $71,136.00 + loading $17,784.00 + super $10,670.40 = package $99,590.40"

  text = each("$112k + benefits (salary includes super)", "$112k including benefits and super")
  expect phrase_amounts(text) == "base $100,000.00 + super $12,000.00 = package $112,000.00"
}

test "what a group includes is priced as if it stood in the group's place" {
  place = each(
    "$100k + X",
    "Up to $100k plus great X",
    "$100k package + X",
    "$100k incl. X",
    "$100k package including X",
    "$100k incl. loading, X",
    "$100k + commission, X",
    "$100k with X",
    "$100k package with X",
    "$100k (plus X)",
    "X and a salary of $100k",
  )
  group =
    each("benefits", "Perks", "extras", "entitlements", "incentives", "allowances", "penalties")
  wording = each(" including PART", ", inclusive of PART", " (incl. PART)", " inc PART")
  part = each("17% super", "$15k car allowance", "gym and 10% bonus")

  text = place.replace("X", group + wording.replace("PART", part))
  expect summary(read_either_way(text).pay)
    == summary(standardise(place.replace("X", part), usual).pay)
}

test "a group that's on top takes nothing out of base pay, however it's laid out" {
  text = each("$100k", "$100k package + super")
    + each(
      " + GROUP (incl. PART + 5% commission)",
      " + GROUP, including gym, PART and leave loading",
      " + GROUP (including 5% commission on base and PART)",
      " + GROUP\nincluding PART",
      " + GROUP\nIncluding PART",
      " + GROUP\n(incl. PART)",
      " +\ngreat GROUP including PART",
      "\nPlus GROUP including PART",
      ", GROUP including PART on top",
      ", GROUP (including PART and gym) on top",
      ", GROUP, including PART, are on top",
    )
      .replace("GROUP", each("benefits", "extras"))
      .replace("PART", each("$15k car allowance", "10% bonus"))

  :exactly(end) = read_either_way(text).pay.full_time else panic("it's one figure")
  expect end.base == 100_000
  expect end.components.any(part => part.kind is :car | :bonus)
}

test "what the figure includes isn't added again because a group is near" {
  text = each(
    "$112k + GROUP (salary includes super)",
    "$112k + GROUP, rate incl. super",
    "$112k + GROUP, super included",
    "$112k + GROUP, built-in super",
    "$112k + GROUP, included in the salary is super",
    "$112k + GROUP. Includes super.",
    "$112k + GROUP. includes super.",
    "$112k + GROUP. Including super.",
    "$112k + GROUP\nIncludes super",
    "$112k + GROUP (incl. gym), including super",
    "$112k with GROUP including gym (base + super)",
    "$112k incl. super + GROUP including gym",
    "$112k (incl. super) with GROUP including 12% super",
    "$112k including\nall GROUP, including super",
    "$112k including GROUP (incl. gym + super)",
    "$112k, all GROUP (including super) are included",
    "$112k, GROUP and super included as standard",
  ).replace("GROUP", each("benefits", "extras", "allowances"))

  :exactly(end) = read_either_way(text).pay.full_time else panic("it's one figure")
  expect end.base == 100_000 and end.package == 112_000
}

test "'which include' after a group means 'including'" {
  expect phrase_amounts("$70k + benefits which include 17% super")
    == "base $70,000.00 + super $11,900.00 = package $81,900.00"
}

test "a group comes to the same with 'which include' or 'that include' as with 'including'" {
  text = each(
    "$100k + GROUP VERB PART",
    "Up to $100k plus great GROUP, VERB PART",
    "$100k package + GROUP (VERB PART)",
    "$100k + $5k in allowances VERB PART",
    "$100k incl. GROUP VERB PART",
    "$100k with GROUP VERB an additional PART",
    "$100k package, GROUP (VERB PART) on top",
    "$100k + GROUP\nVERB PART",
    "$100k\nPlus GROUP VERB PART",
  )
    .replace("GROUP", each("benefits", "Perks", "extras", "incentives", "allowances"))
    .replace("PART", each("17% super", "$15k car allowance and 10% bonus"))
  verb = each("which include", "that include")
  expect read_either_way(text.replace("VERB", verb)).pay.full_time
    == standardise(text.replace("VERB", "including"), usual).pay.full_time
  expect standardise(text.replace("VERB", verb), usual).description
    == standardise(text.replace("VERB", "including"), usual).description
}

test "the figure still does the including where 'which' may mean the figure" {
  text = each("$112k, which includes super", "$112k + benefits, which includes super")
  :exactly(end) = read_either_way(text).pay.full_time else panic("it's one figure")
  expect end.base == 100_000 and end.package == 112_000
}
