// Made-up runs, and a plain model of a loader, for the tests of positions and plans.

import resumepos { Count, History, LastBatch, Positive, Record, Segment }

// Returns a segment that's yet to be given its first step.
pub fn steps_of(
  steps: Count,
  batch: Positive,
  dataset_size: Positive? = none,
  last_batch: LastBatch? = none,
) -> Segment {
  Segment {
    first_step: 0,
    steps,
    micro_batch: batch,
    accumulation: 1,
    workers: 1,
    dataset_size,
    last_batch,
  }
}

// Starts each segment where the one before it ends.
pub fn history_of(segments: [Segment]) -> History {
  var records = List<Record>(), first_step = 0
  for at, segment in segments {
    records.push(Record { name: "r{at}", segment: Segment { ..segment, first_step } })
    first_step += segment.steps
  }

  History(records)
}

// A plain model of README.md's rules, which loads one sample at a time.
pub data Model { epoch: Int = 0, offset: Int = 0 }

pub fn Model.begin_epoch(edit self) {
  @epoch += 1
  @offset = 0
}

pub fn Model.step(edit self, batch: Int, size: Int, ending: LastBatch) {
  if ending == :drop and size - @offset < batch { @begin_epoch() }
  for _ in 0..batch {
    @offset += 1
    if @offset < size { continue }

    @begin_epoch()
    if ending == :pad { break }
  }

  if ending == :drop and size - @offset < batch { @begin_epoch() }
}

pub fn model_of(segments: [Segment], callers_size: Positive) -> Model {
  trained = segments.filter(segment => segment.steps > 0)
  sizes = List.filled_by(trained.size + 1, at => {
    trained[at..].filter_map(later => later.dataset_size).first() else callers_size
  })

  var model = Model {}
  for at, segment in trained {
    batch = segment.micro_batch * segment.accumulation * segment.workers
    for _ in 0..segment.steps { model.step(batch, sizes[at], segment.last_batch else :carry) }
    if sizes[at + 1] != sizes[at] and model.offset != 0 { model.begin_epoch() }
  }

  model
}

// There are few sizes, so that one record often has the same as the next.
pub table Dataset | size: Positive {
  tiny            | 1
  small           | 12
  odd             | 29
}

pub type Few = Int where 0 <= it <= 7
pub type Factor = Int where 1 <= it <= 3

pub data Sketch {
  steps: Few,
  batch: (Factor, Factor, Factor),
  dataset: Dataset?,
  ending: LastBatch?,
}

// A sketch that would be malformed with its ending is given none.
pub fn Sketch.segment(self) -> Segment {
  (micro_batch, accumulation, workers) = @batch
  dataset_size = @dataset?.size
  is_valid = match dataset_size {
    some(size) => @ending != :drop or micro_batch * accumulation * workers <= size
    none => @ending == :carry
  }

  last_batch = if is_valid { @ending } else { none }
  Segment {
    first_step: 0,
    steps: @steps,
    micro_batch,
    accumulation,
    workers,
    dataset_size,
    last_batch,
  }
}
