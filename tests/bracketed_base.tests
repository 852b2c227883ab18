// Checks that base pay in brackets isn't cut by what's added to it.

import ../payphrase { standardise }
import ./helpers/calls { advertised, agreed, in_each_call }
import ./helpers/choices { pick }
import ./helpers/results { amounts, base_of_100k, package }
import ./helpers/usual_terms { capped }

test "super is on top of a base that's in brackets" {
  text = each("Senior Analyst ($100k base + super)", "Salary ($100,000 base + $12,000 super)")
  expect amounts(agreed(text)) == base_of_100k
}

test "so are its other parts" {
  expect package(agreed("Senior Analyst ($90-100k base + super + 10% bonus)"))
    == "$109,800.00 to $122,000.00"
  expect amounts(agreed("Forklift Driver ($36ph base + loading + super)"))
    == "base $71,136.00 + loading $17,784.00 + super $10,670.40 = package $99,590.40"
}

test "a bracket that only lists the figure's contents has them inside" {
  expect amounts(agreed("$112k (base + super)")) == base_of_100k
}

// A base and its parts. The bytes choose among ways to write them.
data Offer { dollars_an_hour: Int where 25 <= it <= 200, sides: [u8?; 4], style: [u8; 2] }

fn Offer.figure(self) -> Text {
  sums = pick("$Nph|$Yk|$Y,000 p.a.|up to $Yk|from $Yk|$40-Yk|$Yk+", @style[0])
    .replace("N", "{@dollars_an_hour}")
    .replace("Y", "{@dollars_an_hour * 2}")
  "{sums} {pick("base|base|base salary|Base Pay|gross base|FTE base", @style[1])}"
}

fn Offer.write(self, wordings: Str) -> Text {
  var text = @figure()
  for at, part in ["loading", "super", "10% bonus", "$2k pa car allowance"] {
    if @sides[at] is some(side) { text.add(pick(wordings, side).replace("X", part)) }
  }

  text
}

const added = " + X| plus X|, X| and X| with X| excl. X| (+ X)"

test "any base has the same parts in brackets as it has without them" (offer: Offer) {
  text = offer.write("{added}| incl. X|, including X| (X included)")
  (before, inside) = each(("Analyst", ""), ("Package", ""), ("Salary", "circa "))
  meant = in_each_call("{before} {inside}{text}")
  expect in_each_call("{before} ({inside}{text})") == meant
  expect in_each_call("{before} [{inside}{text}]") == meant

  // A new sentence starts at "p.a. Base", and an advertisement may leave that one out.
  if not text.contains("p.a. Base") { expect meant.all(each => each == meant[0]) }
}

test "nothing that's added to a base in brackets lowers it" (offer: Offer) {
  text = "Analyst ({offer.write(added)})"
  match standardise(text, capped).pay.full_time {
    :exactly(end) | :up_to(end) | :from(end) => expect end.base == end.advertised
    :between(low, high) => expect low.base == low.advertised and high.base == high.advertised
  }
}

test "each of several bases in brackets keeps its own" {
  expect package(advertised("Junior ($80k base + super)\nSenior ($100k base + super)", capped))
    == "$89,600.00 to $112,000.00"
}
