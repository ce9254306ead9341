// The reasons why a run's records don't add up to one position.

import ./segment { Count, Record }

pub type Problem =
  // No record covers the steps from first_step up to, but not including, end_step.
  | gap(first_step: Count, end_step: Count)
  // The later record starts before the earlier one ends.
  | overlap(earlier: Text, later: Text)
  // With this record, the total no longer fits in an Int.
  | too_many_samples(record: Text)

pub Problem is Shown {
  fn text(self) -> Text {
    match self {
      :gap(first_step, end_step) => "no record covers steps {first_step} to {end_step - 1}"
      :overlap(earlier, later) => "{later} starts before {earlier} ends"
      :too_many_samples(record) => "{record} takes the total past {Int.max_value()} samples"
    }
  }
}

pub data BadHistory { problems: List<Problem> }

pub BadHistory is Shown {
  fn text(self) -> Text { @problems.map(problem => "{problem}").join("; ") }
}

// Lists the gaps and overlaps in records that are in training order.
pub fn step_problems(records: [Record]) -> List<Problem> {
  claim result.is_empty() == follow_on(records)

  // One long record can overlap several, so each is compared with the one that reaches furthest.
  var problems = List<Problem>(), covered: Count = 0, furthest = ""
  for at, record in records {
    invariant problems.is_empty() == follow_on(records[..at])
    invariant if problems.is_empty() { covered == start_due(records, at) }

    first_step = record.segment.first_step
    if first_step > covered { problems.push(:gap(covered, first_step)) }
    if first_step < covered { problems.push(:overlap(furthest, record.name)) }
    if record.segment.end_step() > covered {
      covered = record.segment.end_step()
      furthest = record.name
    }
  }

  problems
}

// The first record starts at step 0, and each of the others starts where the one before it ends.
pub spec fn follow_on(records: [Record]) -> Bool {
  every at, record in records { record.segment.first_step == start_due(records, at) }
}

spec fn start_due(records: [Record], at: Int) -> Int {
  if 0 < at <= records.size {
    records[at - 1].segment.first_step + records[at - 1].segment.steps
  } else {
    0
  }
}
