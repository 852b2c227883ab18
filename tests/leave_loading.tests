// Checks that a loading for leave is paid only on the weeks of leave.

import ../payphrase { read }
import ../phrase { Kind }
import ./helpers/calls { advertised, agreed, outcomes }
import ./helpers/choices { pick }
import ./helpers/results { amounts, package, without_unread }
import ./helpers/usual_terms { capped }

fn is_on_leave(description: Str) -> Bool {
  amounts(description).starts_with("base $90,000.00 +")
    and description.contains("+ leave loading $1,211.54")
    and description.contains("+ super $10,945.38")
    and package(description) == "$102,156.92"
    and description.contains("4 weeks of leave")
}

test "a loading that's on leave, that follows it, or that's 17.5% is leave loading" {
  text = each(
    "$90k + super + 17.5% loading on annual leave",
    "$90k + super + 5 weeks annual leave plus loading",
    "$90k + 17.5% loading",
  )
  expect is_on_leave(agreed(text))
  expect is_on_leave(
    advertised("Salary $90k + super\n4 weeks annual leave plus 17.5% loading", capped)
  )
}

test "it keeps its own rate" {
  description = agreed("$90k + super + 20% loading on annual leave")
  expect description.contains("+ leave loading $1,384.62") and package(description) == "$102,350.77"
}

test "a loading that's in lieu of leave is paid on every hour" {
  description = agreed(
    each(
      "$36ph + 25% loading in lieu of annual leave",
      "$36ph + super, no annual leave + 25% loading",
    )
  )
  expect description.contains("+ loading $17,784.00") and package(description) == "$99,590.40"
}

test "so is one of 17.5% that's for something else" {
  description =
    agreed("$36ph + super + 17.5% {each("casual loading", "loading on afternoon shift")}")
  expect description.contains("+ loading $12,448.80") and package(description) == "$93,614.98"
}

// An offer with a loading. `style` chooses its figure, its other parts and the loading's place.
data Offer { rate: Int where 1 <= it <= 50, style: [u8; 4] }

fn Offer.write(self, loading: Str) -> Text {
  figure = pick("Salary $90k|Pay $36ph|Salary up to $80-90k|Package $112,000", @style[0])
  parts = pick("| + super| incl. 17% super| + super + 10% bonus", @style[1])
  layout = pick(
    " + X| plus X|, including X| (+ X)| (X included)|\nPlus X|. Our benefits include X| + X, 0.6 FTE",
    @style[2],
  )
  figure + parts + layout.replace("X", loading.replace("RATE", "{@rate}%"))
}

const for_leave = "RATE NAME on annual leave|NAME on leave|RATE NAME during annual leave"
  + "|RATE NAME paid on all annual leave|NAME of RATE on annual leave|RATE NAME (on Annual Leave)"
  + "|RATE NAME on 4 weeks of paid leave|RATE NAME while on leave|$2 NAME on your leave"
  + "|5 weeks annual leave plus NAME|annual leave + RATE NAME|annual leave with a RATE NAME"
  + "|4 weeks' Annual Leave (plus NAME)|annual leave plus NAME for all staff"
  + "|17.5% NAME|17.50% NAME|NAME of 17.5%|NAME (17.5%)|17.5% NAME for annual leave"
  + "|RATE NAME on parental leave|during annual leave you get RATE NAME|on leave, RATE NAME"

test "any loading that's for leave is read as 'leave loading' is" (offer: Offer) {
  text = offer.write(pick(for_leave, offer.style[3]))
  expect outcomes(text.replace("NAME", "loading"))
    == outcomes(text.replace("NAME", "leave loading"))
}

const for_work = "RATE NAME|NAME|17.49% NAME|RATE NAME in lieu of leave|17.5% NAME in lieu of leave"
  + "|17.5% NAME (in lieu of annual leave)|17.5% NAME, instead of leave|17.5% NAME paid in lieu"
  + "|17.5% NAME to cover leave|RATE NAME for annual leave|RATE NAME on top of annual leave"
  + "|no annual leave plus RATE NAME|no annual leave + 17.5% NAME|no paid annual leave + NAME"
  + "|no sick or annual leave with RATE NAME|in lieu of annual leave, 17.5% NAME"
  + "|annual leave + RATE NAME in lieu of sick leave|annual leave + RATE NAME on night shift"
  + "|17.5% NAME on afternoon shift|17.5% NAME for casuals|17.5% NAME (nights)|17.5% site NAME"
  + "|17.5% NAME when travelling|17.5% NAME after 6pm|night shifts attract a 17.5% NAME"
  + "|on-call NAME of 17.5%|annual leave and RATE NAME|RATE NAME, 4 weeks annual leave"
  + "|17.5% NAME in place of leave|17.5% NAME (no annual leave)|17.5% NAME (public holidays)"
  + "|17.5% NAME in remote areas"

test "any other is read as 'casual loading' is" (offer: Offer) {
  text = offer.write(pick(for_work, offer.style[3]))
  expect outcomes(text.replace("NAME", "loading"))
    == outcomes(text.replace("NAME", "casual loading"))
}

test "a loading that's called casual is one, whatever is beside it" (offer: Offer) {
  text = offer.write(pick(for_leave, offer.style[3])).replace("NAME", "casual loading")
  expect not outcomes(text).0.contains("leave loading")
}

fn loadings(text: Str) -> List<Kind> {
  read(text).parts.map(part => part.kind).filter(kind => kind.is_loading)
}

test "a loading that's mentioned twice is still one loading" {
  (first, later, kind) = each(
    ("loading", "The loading is 17.5%", Kind.leave_loading),
    ("loading", "Loading: 17.5%", :leave_loading),
    ("20% loading", "The loading is paid on annual leave", :leave_loading),
    ("20% loading", "Our benefits include 20% loading on annual leave", :leave_loading),
    ("17.5% loading", "Our benefits include loading", :leave_loading),
    ("20% loading on annual leave", "Our benefits include loading", :leave_loading),
    ("casual loading", "The loading is 17.5%", :loading),
    ("17.5% loading", "This loading is in lieu of leave", :loading),
  )
  expect loadings("$90k {each("+", "incl.")} {first}. {later}") == [kind]
}

test "a job may have both loadings" {
  casual = each("loading", "25% loading", "casual loading", "17.5% casual loading")
  leave = each("17.5% loading on annual leave", "annual leave plus loading")
  expect loadings("$36ph + {casual} + {leave}") == [:loading, :leave_loading]
}

test "a rate that follows the name is the loading's" {
  expect without_unread(agreed("$90k + super + loading of 20% on annual leave"))
    == without_unread(agreed("$90k + super + 20% leave loading"))
}

test "a sentence about every figure gives its loading the same kind where it contradicts one" {
  (loading, name) = each(
    ("20% NAME on annual leave", "leave loading"),
    ("17.5% NAME on night shift", "casual loading"),
  )
  text =
    "Level 1: $80k + super\nLevel 2: $90k incl. super\nAll salaries exclude super and {loading}"
  expect advertised(text.replace("NAME", "loading"), capped)
    == advertised(text.replace("NAME", name), capped)
}
