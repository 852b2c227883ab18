import ../tests/helpers/signs { sides }

test sides {
  "$90k + extras incl. a car"                       => "+extras, +car"
  "$90k + extras"                                   => ""
  "$90k + $5k in allowances including a car"        => "+$5k in allowances, +car"
  "$90k + perks including car, super"               => "+perks, +car, +super?"
  "$90k with perks (incl. car + super)"             => "+perks?, +car?, +super?"
  "$90k + perks (incl. car) incl. loading"          => "+perks, =loading, +car"
  "$90k incl. perks including car + super"          => "=perks, =car, +super"
  "$90k package, perks (including car) on top"      => "+perks, +car"
  "$90k incl. perks (including car) on top of that" => "=perks, =car"
  "$90k package\nPlus perks including a car"        => "+car?"
  "$90k package\nPerks include a car"               => "=car?"
  "$90k, super and perks incl."                     => "=super, =perks"
  "$90k, super and perks incl. in the rate"         => "=super, =perks"
  "$90k + penalty rates including loading"          => "+penalty rates, =loading"
  "$90k + benefits which include super"             => "+benefits, +super"
}

test "a part that's in the figure and in a group on top of it is refused" {
  expect sides("$70k incl. super + benefits including 17% super") fails :contradictory(
    :superannuation
  )
}
