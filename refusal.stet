// Why a phrase has no result.

pub type Refusal =
  // The parts that the figure is said to include come to more than the figure.
  | parts_exceed_figure
  // An amount came to more than a trillion dollars.
  | too_large

pub Refusal is Shown {
  fn text(self) -> Text {
    match self {
      :parts_exceed_figure => "the included parts come to more than the figure"
      :too_large => "an amount comes to more than a trillion dollars"
    }
  }
}
