// Why a phrase has no result.

import ./phrase { Kind }

pub type Refusal =
  | no_figure
  // There's more than one sum that could be the pay.
  | several_figures
  | reversed_range
  // This number could be misread, as "$45,50" could, or it's too long.
  | bad_number(Text)
  // These words make the figure something other than Australian dollars before tax.
  | unsupported(Text)
  // The figure is per shift, per visit or the like.
  | other_period
  // This part is said to be both included and added, or is given two values.
  | contradictory(Kind)
  // The phrase gives no period, and the size of its figure doesn't point to just one. Or it only
  // says "weekly pay" or "fortnightly pay", beside a figure of hourly size.
  | unclear_period
  // The figure is for part-time hours, and the phrase doesn't say just how many.
  | unclear_hours
  // The parts that the figure is said to include come to more than the figure.
  | parts_exceed_figure
  // An amount came to more than a trillion dollars.
  | too_large
  // One of an advertisement's figures says "up to", and another has no upper bound.
  | ceiling_and_floor
  // A figure and its repeat give the job different hours.
  | contradictory_hours
  // The sum is in a figure's sentence, and seems to be neither pay nor a part that's known.
  | stray_sum

pub Refusal is Shown {
  fn text(self) -> Text {
    match self {
      :no_figure => "there's no pay figure"
      :several_figures => "more than one figure could be the pay"
      :reversed_range => "the range runs backward"
      :bad_number(number) => "can't read the number '{number}'"
      :unsupported(words) => "'{words}' isn't Australian dollars before tax"
      :other_period => "the figure isn't for an hour, a day, a week, a fortnight, a month or a year"
      :contradictory(kind) => "the phrase contradicts itself about {kind.label}"
      :unclear_period => "the figure has no period, and its size doesn't settle one"
      :unclear_hours => "the figure is for part-time hours that aren't given exactly"
      :parts_exceed_figure => "the included parts come to more than the figure"
      :too_large => "an amount comes to more than a trillion dollars"
      :ceiling_and_floor => "one figure is a ceiling and another is a floor, so there's no bound"
      :contradictory_hours => "the advertisement contradicts itself about hours"
      :stray_sum => "the sum seems to be neither pay nor a part that's known"
    }
  }
}
