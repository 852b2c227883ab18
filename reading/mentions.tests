import ./quantities
import ./tokens

// Describes each part in the text, and writes "$" for money that no part claimed.
fn found(text: Str) -> Text {
  described = join(text, quantities.gather(tokens.split(text)))
    .filter_map(item => match item.meaning {
      :part(kind, worth) => some("{kind.label} {worth}".replace(".0000", ""))
      :money(_) => some("$")
      else => none
    })

  described.join("; ")
}

test "a rate can come before or after its part" {
  text = each(
    "17% super",
    "17% employer contribution to superannuation",
    "super at 17%",
    "super (17%)",
    "super (currently 17%)",
    "Level 5 - 17% super",
  )
  expect found(text) == "super percent(17.00)"
}

test "a ceiling or a range makes a part variable" {
  text = each(
    "up to 20% bonus",
    "bonus up to $10k",
    "10-15% bonus",
    "10% to 15% bonus",
    "$5-10k bonus",
    "bonus (up to 20%)",
    "$50 per sale bonus",
    "150% bonus",
  )
  expect found(text) == "bonus variable"
}

test found {
  "$90k + $2k phone allowance"     => "$; allowance sum(2000, none)"
  "$90k + car of $300 a week"      => "$; car sum(300, some(week))"
  "$5k sign-on bonus, $90k"        => "other benefit sum(5000, none); $"
  "$36ph + $9 loading"             => "$; loading sum(9, none)"
  "up to $90k uncapped commission" => "$; commission unstated"
  "$90k super included"            => "$; super unstated"
  "$100k + super ($112k)"          => "$; super unstated; $"
  "$100k + car ($120k package)"    => "$; car unstated; $"
  "salary including car $120k"     => "car unstated; $"
  "+ super 10% bonus"              => "super unstated; bonus percent(10.00)"
  "super 12%, up to 10% bonus"     => "super percent(12.00); bonus variable"
  "+ super 100% remote"            => "super unstated"
  "no super, no overtime"          => "super percent(0.00)"
}
