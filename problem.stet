// The reasons why a run's records don't add up to one position.

import ./segment { Count }

pub type Problem =
  // The file doesn't hold a valid segment.
  | malformed(record: Text, reason: Text)
  // No record covers the steps from first_step up to, but not including, end_step.
  | gap(first_step: Count, end_step: Count)
  // The later record starts before the earlier one ends.
  | overlap(earlier: Text, later: Text)
  // The record's samples_seen isn't what the steps add up to.
  | wrong_total(record: Text, recorded: Count, expected: Count)
  // With this record, the total no longer fits in an Int.
  | too_many_samples(record: Text)
  // The record ends after the step that the caller resumes from.
  | ends_after_step(record: Text, resume_step: Count)

pub Problem is Shown {
  fn text(self) -> Text {
    match self {
      :malformed(record, reason) => "{record} isn't a valid record: {reason}"
      :gap(first_step, end_step) => "no record covers steps {first_step} to {end_step - 1}"
      :overlap(earlier, later) => "{later} starts before {earlier} ends"
      :wrong_total(record, recorded, expected) =>
        "{record} says {recorded} samples were seen, but its steps make it {expected}"
      :too_many_samples(record) => "{record} takes the total past {Int.max_value()} samples"
      :ends_after_step(record, resume_step) =>
        "{record} ends after step {resume_step}, where the run is to resume"
    }
  }
}

pub data BadHistory { problems: List<Problem> }

pub BadHistory is Shown {
  fn text(self) -> Text { @problems.map(problem => "{problem}").join("; ") }
}
