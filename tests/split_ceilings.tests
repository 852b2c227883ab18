// Checks that a ceiling stays one when an advertisement splits it into its parts.

import ../payphrase { standardise, standardise_advertisement }
import ../pricing/pay { PayRange }
import ./helpers/calls { advertised }
import ./helpers/choices { pick }
import ./helpers/results { amounts, package }
import ./helpers/usual_terms { capped }

test "a bracket that only splits up a package's ceiling gives no lower bound" {
  text = each("Up to $112,000 package ($100,000 + super)", "Package up to $112,000 (base $100,000)")
  expect amounts(advertised(text, capped))
    == "base up to $100,000.00 + super up to $12,000.00 = package up to $112,000.00"
}

test "a range, a bracket that falls short and a base that's given first keep their lower bounds" {
  expect package(advertised("Up to $112,000 package ($90,000 - $100,000 + super)", capped))
    == "$100,800.00 to $112,000.00"
  expect advertised("Up to $150,000 OTE ($100,000 base + super)", capped)
    .contains("= package $112,000.00 per year. Unexplained: $38,000.00 of ")
  expect package(advertised("$100,000 + super (up to $112,000 package)", capped)) == "$112,000.00"
}

fn capped_range(text: Str) -> PayRange {
  standardise_advertisement(text, capped).pay?.full_time else panic("it has pay")
}

// A base and its parts. Its super is under the cap, so it adds up in one way.
data Offer { thousands: Int where 60 <= it <= 240, style: [u8; 4] }

// Returns its words, and its package in dollars.
fn Offer.parts(self) -> (Text, Int) {
  base = @thousands * 1_000
  (words, extra) = match @style[0] % 5 {
    0 => ("$N + super", 0)
    1 => ("base $N", 0)
    2 => ("$N base + 17% super", base * 5 / 100)
    3 => ("$N base + super + 10% bonus", base / 10)
    else => ("$N p.a. + super + $9,000 car allowance", 9_000)
  }

  (words.replace("N", base.with_commas()), base * 112 / 100 + extra)
}

// Returns it after a ceiling that's this many thousandths of its package.
fn Offer.under_ceiling(self, thousandths: Int) -> Text {
  (parts, total) = @parts()
  ceiling = pick(
    "Up to $N package|Package up to $N|Total remuneration of up to $N|OTE up to $N|$N package max"
      + "|The package for this role is up to $N incl. super|Maximum TRP: $N",
    @style[1],
  ).replace("N", (total * thousandths / 1_000).with_commas())
  ceiling + pick(" (X)| [X]|\n(X)| = X|, comprising X| made up of X", @style[2]).replace("X", parts)
}

test "no ceiling becomes an exact pay by being split into its parts" (offer: Offer) {
  text = offer.under_ceiling(each(991, 1_000, 1_010))
  expect capped_range(text) == standardise("Up to {offer.parts().0}", capped).pay.full_time

  around = pick(
    "Analyst\nX\nApply now|X\nPlus a $6,000 meal allowance|X\nX|Junior: $50k pa\nX",
    offer.style[3],
  )
  expect capped_range(around.replace("X", text)) is :up_to(_)
}

test "parts that come to another sum, or that are given first, are the pay" (offer: Offer) {
  parts = offer.parts().0
  meant = standardise(parts, capped).pay.full_time
  expect capped_range(offer.under_ceiling(each(989, 1_011, 1_500))) == meant
  expect capped_range("{parts}\n{offer.under_ceiling(1_000)}") == meant
}

test "a ceiling may have been added up with the cap or without it" {
  text = "Up to {each("$380k", "$392k")} package ({each("$350k + super", "$350k")})"
  expect capped_range(text) is :up_to(_)
}

test "the cap is listed if only it makes the parts add up" {
  description = advertised("Up to $380k package ($350k + super)\nSuper is 12%", capped)
  expect package(description) == "up to $392,000.00" and description.contains("super capped")
}

test "two amounts in the bracket, a floor there, or a package with no ceiling keep their bounds" {
  expect package(advertised("Up to $112,000 package ($100,000 + super or $90,000 + super)", capped))
    == "$100,800.00 to $112,000.00"
  expect package(advertised("Up to $112,000 package (from $100,000 + super)", capped))
    == "from $112,000.00"
  expect package(advertised("$112,000 package ($100,000 + super)", capped)) == "$112,000.00"
}

test "1% is measured from the ceiling" {
  expect capped_range("Up to $100,000 package ({each("$99,000", "$101,000")} incl. super)")
    is :up_to(_)
  expect capped_range("Up to $100,000 package ({each("$98,999", "$101,001")} incl. super)")
    is :exactly(_)
}

test "a ceiling that leaves super out is split up too" {
  text = "Up to $150,000 OTE ($100,000 base + $50,000 commission){each("", " + super")}"
  expect package(advertised(text, capped)) == "up to $162,000.00"
}
