import ../tests/helpers/signs { sides_by_kind }

test "super can be said to be included in many ways" {
  text = each(
    "$90k incl. super",
    "$90k (inc super)",
    "$90k inclusive of 12% super",
    "$90k, super included",
    "$90k super-inclusive",
    "$90k less super",
    "$90k, super is already included",
    "$90k, super is included in the rate",
    "Including super: $90k",
    "$90k, super (included)",
    "$90k incl. super. Super friendly team",
    "$90k. This includes super",
  )
  expect sides_by_kind(text) == "=super"
}

test "super can be said to be on top in many ways" {
  text = each(
    "$90k+super",
    "$90k plus super",
    "$90k excl. super",
    "$90k, not including super",
    "$90k, super on top",
    "$90k (super not included)",
    "$90k package + super",
    "Package: $90k base + super",
    "$90k (base) + super",
    "$90k + super (super is 12%)",
    "$90k package, super on top of base",
  )
  expect sides_by_kind(text) == "+super"
}

test sides_by_kind {
  "$45ph incl. loading + super"                => "=loading +super"
  "$45ph incl. loading and super"              => "=loading =super"
  "$45ph, loading & super included"            => "=loading =super"
  "$45ph incl. loading, super on top"          => "=loading +super"
  "$45ph incl. loading, 12% super"             => "=loading =super?"
  "$45ph (incl. loading, plus super)"          => "=loading +super"
  "$45ph (incl. loading + super)"              => "=loading =super?"
  "$45ph incl. loading (casuals) and super"    => "=loading =super"
  "$90k, 12% super"                            => "+super?"
  "$90k, super, bonus and car included"        => "=super =bonus =car"
  "$90k + bonus and super included"            => "+bonus =super"
  "$90k (incl. super) and bonus"               => "=super +bonus?"
  "$90k + super incl. generous bonus"          => "+super =bonus"
  "$120k package (base + super + car)"         => "=super? =car?"
  "$120k incl. base plus super"                => "=super?"
  "$120k package (base + super) + car"         => "=super? +car"
  "$45ph includes loading but not super"       => "=loading +super"
  "$90k with less travel and 12% super"        => "+super?"
  "Package up to $120k - base + super + car"   => "=super? =car?"
  "Package includes salary ($110k), and super" => "+super?"
  "$30ph + 25% loading + 50% Sunday loading"   => "+loading +other benefit"
  "$120k OTE + super"                          => "+super =commission"
  "$120k package: salary + super + car"        => "=super? =car?"
  "$120k package (cash salary + super) + car"  => "=super? +car"
  "$120k including your salary plus super"     => "=super?"
  "$45ph with 25% built-in loading + super"    => "=loading +super"
  "$45ph, loading built in, super on top"      => "=loading +super"
  "$90k + car built in 2024"                   => "+car"
  "$90k + bonus, of which $5k is commission"   => "+bonus +commission?"
  "$90k + super of which 12% is guaranteed"    => "+super"
  "$800 a day, no super"                       => "+super"
}

test "a part that's both included and added, or has two rates, is refused" {
  text =
    each("$90k incl. super + super", "$90k + super included", "$90k + 12% super (super is 17%)")
  expect sides_by_kind(text) fails :contradictory(:superannuation)
}
