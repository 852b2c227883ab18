// Checks the short names for super.

import ../payphrase { find_phrases, standardise }
import ./helpers/calls { read_either_way }
import ./helpers/results { phrase_amounts }
import ./helpers/usual_terms { usual }

test "'sup' means super" {
  expect phrase_amounts(each("$112k inc sup", "$112k incl. sup."))
    == "base $100,000.00 + super $12,000.00 = package $112,000.00"
  expect phrase_amounts("$100k + 17% sup")
    == "base $100,000.00 + super $17,000.00 = package $117,000.00"
}

test "super comes to the same pay by any of its names" {
  wording = each(
    "$112k inc NAME",
    "$112k (incl. 17% NAME)",
    "$112k NAME included",
    "$112k NAME Incl.",
    "$112k, NAME 17% Included",
    "$100k+NAME",
    "$100k + NAME 17%",
    "$100k + NAME of $900 a month + 10% bonus",
    "$100k + $900 NAME per month",
    "$45ph inc NAME & loading",
    "Salary $112k\nThis includes NAME\nApply now",
    "Salary $100k\nDuties include processing NAME",
  )
  name = each("superannuation", "SG", "sup", "sup.", "Sup.", "SUP", "sup. contribution")
  found = read_either_way(wording.replace("NAME", name)).pay
  meant = standardise(wording.replace("NAME", "super"), usual).pay
  expect found.full_time == meant.full_time and found.assumptions == meant.assumptions
}

test "the full stop after 'sup' can still end a sentence" {
  text = "$100k + NAME. " + each(
    "Duties include leave loading",
    "Inclusive workplace",
    "Inclusive, friendly team",
    "20% of your time is travel",
    "Casuals get $45ph",
    "$45ph for casuals",
  )
  expect find_phrases(text.replace("NAME", "sup"), usual)
    == find_phrases(text.replace("NAME", "super"), usual).map(each => each.replace("super", "sup"))
}
