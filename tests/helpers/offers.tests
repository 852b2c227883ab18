// Generates a job's pay, for tests that put other words beside it and check that it stays the same.

import ../../jobs/roles { Role }
import ../../payphrase { standardise, standardise_advertisement }
import ../../pricing/pay { PayRange }
import ./choices { pick }
import ./usual_terms { usual }

// A job's pay. `style` chooses among its bounds and parts.
pub data Offer { dollars_an_hour: Int where 25 <= it <= 120, is_hourly: Bool, style: [u8; 2] }

pub fn Offer.sum(self) -> Text {
  if @is_hourly { "${@dollars_an_hour}ph" } else { "${@dollars_an_hour * 2},000" }
}

pub fn Offer.parts(self) -> Text {
  pick(
    "| + super| including super| + 17% super| incl. loading + super| + super + 10% bonus",
    @style[1],
  )
}

pub fn Offer.write(self) -> Text {
  "Salary {pick("|||up to |from ", @style[0])}{@sum()}{@parts()}"
}

pub fn range_of_phrase(text: Str) -> PayRange { standardise(text, usual).pay.full_time }

pub fn range_of(text: Str) -> PayRange? { standardise_advertisement(text, usual).pay?.full_time }

pub fn roles_of(text: Str) -> List<Role> {
  standardise_advertisement(text, usual).figures.map(figure => figure.role)
}

// Returns each way to lay the other words out beside the offer.
pub fn layouts(offer: Offer, other: Str) -> List<Text> {
  pay = offer.write()
  ["{pay}\n{other}", "{other}\n{pay}", "{pay}. {other}.", "{pay}, {other}", "{pay} ({other})"]
}

// Returns none if the advertisement is refused.
pub fn range_and_roles(text: Str) -> (PayRange?, List<Role>)? {
  result = standardise_advertisement(text, usual) catch _ { return none }
  (result.pay?.full_time, result.figures.map(figure => figure.role))
}
