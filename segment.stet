// What one checkpoint record says: a stretch of steps that all had the same batch size.

pub type Count = Int where it >= 0
pub type Positive = Int where it >= 1

pub data Segment {
  first_step: Count,  // how many optimizer steps came before this segment
  steps: Count,
  micro_batch: Positive,
  accumulation: Positive,
  workers: Positive,
} where steps <= Int.max_value() - first_step, "ends past the largest step"

// A segment, and the name that problems call it by.
pub data Record { name: Text, segment: Segment }

// Returns the first step that isn't part of the segment.
pub fn Segment.end_step(self) -> Count { @first_step + @steps }

// Returns how many samples the segment trained on, or none if that doesn't fit in an Int.
pub fn Segment.samples(self) -> Count? {
  claim (result is none) == (@exact_samples() > Int.max_value())
  claim if result is some(samples) { samples == @exact_samples() }

  micro_batches = try @steps.checked_mul(@accumulation)
  samples_per_worker = try micro_batches.checked_mul(@micro_batch)
  samples_per_worker.checked_mul(@workers)
}

pub spec fn Segment.exact_samples(self) -> Int {
  claim result >= @steps

  @steps * @micro_batch * @accumulation * @workers
}

pub spec fn samples_in(records: [Record]) -> Int {
  records.sum(record => record.segment.exact_samples())
}

pub spec fn steps_in(records: [Record]) -> Int { records.sum(record => record.segment.steps) }
