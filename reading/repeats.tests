import ../tests/helpers/signs { sides }
import ./reader

test sides {
  "$90k + $5k tool allowance. The $5k tool allowance"  => "+$5k tool allowance"
  "$90k incl. $5k tool allowance + $5k meal allowance" => "=$5k tool allowance, +$5k meal allowance"
  "$90k incl. $5k tool allowance. $5k meal allowance"  => "=$5k tool allowance, +$5k meal allowance?"
  "$90k incl. $5k tool allowance. $2k tool allowance"  => "=$5k tool allowance, +$2k tool allowance?"
  "$90k incl. $5k car. $5k meal allowance"             => "=$5k car, +$5k meal allowance?"
  "$90k incl. $50 pw allowance. $50 pd allowance"      => "=$50 pw allowance, +$50 pd allowance?"
  "$90k incl. $5k allowance + $5k allowance"           => "=$5k allowance, +$5k allowance"
  "$90k + $5k allowance. $5k allowance"                => "+$5k allowance, +$5k allowance?"
  "$90k incl. allowances. $5k meal allowance"          => "=allowances, +$5k meal allowance?"
}

test "another part with the same sum keeps its price" {
  parts = reader.read(
    "$90k + $100 meal allowance per shift. " + each("$100 tool allowance", "$100 bonus")
  ).parts
  expect parts.map(part => part.worth) == [:variable, :sum(100, none)]
}

test "one allowance that's said to be on both sides is refused" {
  expect sides("$90k incl. $5k tool allowance + $5k tool allowance") fails :contradictory(
    :allowance
  )
}
