// Why a phrase has no result.

pub type Refusal =
  // The phrase gives no period, and the size of its figure doesn't point to just one.
  | unclear_period
  // The parts that the figure is said to include come to more than the figure.
  | parts_exceed_figure
  // An amount came to more than a trillion dollars.
  | too_large

pub Refusal is Shown {
  fn text(self) -> Text {
    match self {
      :unclear_period => "the figure has no period, and its size doesn't settle one"
      :parts_exceed_figure => "the included parts come to more than the figure"
      :too_large => "an amount comes to more than a trillion dollars"
    }
  }
}
