// Checks that "FTE" after a range leaves it one range.

import ./helpers/calls { agreed, outcomes }
import ./helpers/choices { pick }
import ./helpers/results { amounts, package }

test "a range that's followed by 'FTE' has both its ends" {
  text = each("$80-90k FTE + super", "$80-90k EFT + super", "Salary $80k to $90k FTE")
  expect amounts(agreed(text))
    == "base $80,000.00 to $90,000.00 + super $9,600.00 to $10,800.00"
      + " = package $89,600.00 to $100,800.00"
}

test "what's said of that range is said of both ends" {
  expect package(agreed("$80,000 - $90,000 FTE incl. super")) == "$80,000.00 to $90,000.00"
  expect agreed("$80-90k FTE + super, 3 days per week")
    .contains("= package $53,760.00 to $60,480.00 per year. Assumed")
  expect package(agreed("Up to $80-90k FTE + super")) == "up to $100,800.00"
}

test "a share after a dash isn't the top of a range" {
  description = agreed("$90k - 0.6 FTE")
  expect package(description) == "$100,800.00"
  expect description.contains("At 0.6 FTE: base $54,000.00 + super $6,480.00 = package $60,480.00")
}

// A range of money. `style` chooses among ways to write it, and the words around it.
data Range { low: Int where 30 <= it <= 120, width: Int where 1 <= it <= 60, style: [u8; 4] }

// It has MARK where "FTE" goes.
fn Range.write(self) -> Text {
  sums = pick(
    "$L-Hk|$Lk-H|$Lk-$Hk|$Lk - Hk|$L,000 - $H,000|$Lk to $Hk|between $Lk and $Hk|L,000 - H,000"
      + "|$L-Hk p.a.|$Lk pa - $Hk pa|$L-H|$L - H|$L-Hph|$L.50 to $H per hour|$Lk, up to $Hk",
    @style[0],
  )
    .replace("L", "{@low}")
    .replace("H", "{@low + @width}")
  before = pick("Salary|Package|Base pay|Salary up to|Part-time analyst -", @style[1])
  parts = pick("| + super| incl. super| plus 17% super + 10% bonus| dependent on skill", @style[2])
  hours =
    pick("|, 0.6 FTE|, pro rata|, 3 days per week| 1 day per week| 20 hours a week", @style[3])
  "{before} {sums} MARK{parts}{hours}"
}

test "any range gives the same answer before 'FTE' as before '(FTE)'" (range: Range) {
  (text, word) = (range.write(), each("FTE", "EFT", "fte"))
  expect outcomes(text.replace("MARK", word)) == outcomes(text.replace("MARK", "({word})"))
}

test "no share or count of staff moves an end of the pay" {
  figure = each("$90k", "$90,000", "$45", "$45ph", "$80-90k", "Up to $90k")
  count = each("0.6 FTE", ".5 EFT", "1.0 FTE", "1 FTE", "0.6-0.8 FTE", "12 FTE team")
  expect amounts(agreed("Salary {figure} - {count}")) == amounts(agreed("Salary {figure}"))
  expect amounts(agreed("$90k - 120 FTE staff")) == amounts(agreed("$90k"))
}

test "a full stop after the range's period doesn't part it from 'FTE', unless that labels a share" {
  expect agreed("$80-90k p.a. FTE + super") == agreed("$80-90k p.a. (FTE) + super")
  expect agreed("$1,500-1,800 p.w. FTE 0.6") == agreed("$1,500-1,800 p.w., 0.6 FTE")
}

test "'FTE' leaves a later share to its own 'FTE'" {
  expect agreed("$1,500-1,800 pw FTE 0.6 FTE") == agreed("$1,500-1,800 pw (FTE) 0.6 FTE")
}
