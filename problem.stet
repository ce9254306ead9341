// The reasons why a run's records don't add up to one position.

pub type Problem =
  // With this record, the total no longer fits in an Int.
  | too_many_samples(record: Text)

pub Problem is Shown {
  fn text(self) -> Text {
    match self {
      :too_many_samples(record) => "{record} takes the total past {Int.max_value()} samples"
    }
  }
}

pub data BadHistory { problems: List<Problem> }

pub BadHistory is Shown {
  fn text(self) -> Text { @problems.map(problem => "{problem}").join("; ") }
}
