// What one checkpoint record says: a stretch of steps that all had the same batch size.

import json { Json }

pub type Count = Int where it >= 0
pub type Positive = Int where it >= 1

pub data Segment {
  first_step: Count,  // how many optimizer steps came before this segment
  steps: Count,
  micro_batch: Positive,
  accumulation: Positive,
  workers: Positive,
  samples_seen: Count? = none,  // the trainer's own total for the run, at the end of this segment
} where steps <= Int.max_value() - first_step, "ends past the largest step"

pub Segment is Json

// A segment, and the name that problems call it by.
pub data Record { name: Text, segment: Segment }

// Returns the first step that isn't part of the segment.
pub fn Segment.end_step(self) -> Count { @first_step + @steps }

// Adds the segment's samples to the total before it. Returns none if that doesn't fit in an Int.
pub fn Segment.total_after(self, before: Count) -> Count? {
  claim (result is none) == (before + @exact_samples() > Int.max_value())
  claim if result is some(total) { total == before + @exact_samples() }

  micro_batches = try @steps.checked_mul(@accumulation)
  samples_per_worker = try micro_batches.checked_mul(@micro_batch)
  before.checked_add(try samples_per_worker.checked_mul(@workers))
}

pub spec fn Segment.exact_samples(self) -> Int {
  claim result >= @steps

  @steps * @micro_batch * @accumulation * @workers
}

pub spec fn samples_in(records: [Record]) -> Int {
  records.sum(record => record.segment.exact_samples())
}

pub spec fn steps_in(records: [Record]) -> Int { records.sum(record => record.segment.steps) }
