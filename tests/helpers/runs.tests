// Made-up runs, for the tests of positions and plans.

import resumepos { Count, History, LastBatch, Positive, Record, Segment }

import ./ranges { SmallFactor, UpToSeven }

// Returns a segment that's yet to be given its first step.
pub fn steps_of(
  steps: Count,
  batch: Positive,
  dataset_size: Positive? = none,
  last_batch: LastBatch? = none,
) -> Segment {
  Segment {
    first_step: 0,
    steps,
    micro_batch: batch,
    accumulation: 1,
    workers: 1,
    dataset_size,
    last_batch,
  }
}

// Starts each segment where the one before it ends.
pub fn history_of(segments: [Segment]) -> History {
  var records = List<Record>(), first_step = 0
  for at, segment in segments {
    records.push(Record { name: "r{at}", segment: Segment { ..segment, first_step } })
    first_step += segment.steps
  }

  History(records)
}

// There are few sizes, so that one record often has the same as the next.
pub table Dataset | size: Positive {
  tiny            | 1
  small           | 12
  odd             | 29
}

pub data LoadingSketch {
  steps: UpToSeven,
  batch: (SmallFactor, SmallFactor, SmallFactor),
  dataset: Dataset?,
  ending: LastBatch?,
}

// A sketch that would be malformed with its ending is given none.
pub fn LoadingSketch.segment(self) -> Segment {
  (micro_batch, accumulation, workers) = @batch
  dataset_size = @dataset?.size
  is_valid = match dataset_size {
    some(size) => @ending != :drop or micro_batch * accumulation * workers <= size
    none => @ending == :carry
  }

  last_batch = if is_valid { @ending } else { none }
  Segment {
    first_step: 0,
    steps: @steps,
    micro_batch,
    accumulation,
    workers,
    dataset_size,
    last_batch,
  }
}
