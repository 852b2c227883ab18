import ../tests/helpers/signs { sides }
import ./reader

test sides {
  "$80k base. The TRP includes a car"                        => "+car?"
  "$80k base. Total fixed remuneration includes a car"       => "+car?"
  "$80k base. The package value includes a car"              => "+car?"
  "$80k base. Salary package: gym, car included"             => "+car?"
  "$80k base. A great salary with a package including a car" => "+car?"
  "$80k base. Package (base + super + car)"                  => "+super?, +car?"
  "$80k base. The total includes a car"                      => "+car?"
  "$80k base. The OTE includes a car"                        => "+car?"
  "$80k base. The total amount includes a car"               => "=car"
  "Remuneration $80k + super. The package includes a car"    => "+super, +car?"
  "$80k. Package (base + super + car)"                       => "=super?, =car?"
  "$80k + benefits including super. Package includes a car"  => "+benefits, +super, +car?"
  "$80k + super and car included in the package"             => "+super, +car?"
  "$80k base incl. super and car included in the package"    => "=super, +car?"
  "$80k base (package includes a car) + super"               => "+super, +car?"
  "$80k base + perks, package includes a car"                => "+perks, +car?"
  "$80k base, package includes a car and rate incl. loading" => "=loading, +car?"
  "Package including a car: $80k base"                       => "+car?"
  "Package including a car: $80k + super"                    => "=car, +super"
}

test "a larger package doesn't take the figure's period away" {
  expect reader.read("$1,500 + super package including loading per week").shared_period == :week
}

test "a larger package doesn't take an 'up to' away" {
  text = each(
    "Package includes super and a base salary of up to $90k",
    "Package includes up to a generous $90k + super",
    "$90k base, package includes super, max",
    "$90k base. This is the maximum, and the package includes super",
  )
  expect reader.read(text).figure == :up_to(90_000)
}

test "a package's list may be in a line that's passed over" {
  phrase =
    reader.read("Parental leave package (base pay including super)\nincl. salary $80k + super")
  expect phrase.figure == :exactly(80_000)
  expect phrase.parts.map(part => (part.kind, part.treatment)) == [(:superannuation, :added)]
}
