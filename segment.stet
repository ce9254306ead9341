// What one checkpoint record says: a stretch of steps that all had the same batch size.

import json { Json }

pub type Count = Int where it >= 0
pub type Positive = Int where it >= 1

// What a loader does when less than a batch is left of an epoch.
pub type LastBatch =
  // The batch runs on into the next epoch.
  | carry
  // The rest is skipped, before a step or after one, and the next epoch begins.
  | drop
  // The batch is filled with repeats, and the next epoch begins at offset 0.
  | pad

pub data Segment {
  first_step: Count,  // how many optimizer steps came before this segment
  steps: Count,
  micro_batch: Positive,
  accumulation: Positive,
  workers: Positive,
  samples_seen: Count? = none,  // the trainer's own total for the run, at the end of this segment
  dataset_size: Positive? = none,  // none means the next size that's stated, or else the caller's
  last_batch: LastBatch? = none,  // none means carry
}
  where steps <= Int.max_value() - first_step, "ends past the largest step",
    dataset_size is not none or (last_batch else :carry) == :carry,
    "drops or pads, but has no dataset_size",
    last_batch != :drop
      or holds_a_batch(dataset_size, batch_of(micro_batch, accumulation, workers)),
    "drops, but its batch is larger than its dataset"

pub Segment is Json

// A segment, and the name that problems call it by.
pub data Record { name: Text, segment: Segment }

// Returns the first step that isn't part of the segment.
pub fn Segment.end_step(self) -> Count { @first_step + @steps }

// Returns the samples in one step, or none if that doesn't fit in an Int.
pub fn batch_of(micro_batch: Positive, accumulation: Positive, workers: Positive) -> Positive? {
  claim (result is none) == (micro_batch * accumulation * workers > Int.max_value())
  claim if result is some(batch) { batch == micro_batch * accumulation * workers }

  samples_per_worker = try micro_batch.checked_mul(accumulation)
  try samples_per_worker.checked_mul(workers)
}

// A batch that's too large to count is larger than any dataset.
pub fn holds_a_batch(dataset_size: Positive?, batch: Positive?) -> Bool {
  dataset_size is some(size) and batch is some(samples) and samples <= size
}

// Adds the segment's samples to the total before it. Returns none if that doesn't fit in an Int.
pub fn Segment.total_after(self, before: Count) -> Count? {
  claim (result is none) == (before + @exact_samples() > Int.max_value())
  claim if result is some(total) { total == before + @exact_samples() }

  micro_batches = try @steps.checked_mul(@accumulation)
  samples_per_worker = try micro_batches.checked_mul(@micro_batch)
  before.checked_add(try samples_per_worker.checked_mul(@workers))
}

pub spec fn Segment.exact_samples(self) -> Int {
  claim result >= @steps

  @steps * @micro_batch * @accumulation * @workers
}

pub spec fn samples_in(records: [Record]) -> Int {
  records.sum(record => record.segment.exact_samples())
}

pub spec fn steps_in(records: [Record]) -> Int { records.sum(record => record.segment.steps) }

// No record drops, pads or states a size other than this one.
pub spec fn all_carry(records: [Record], dataset_size: Int) -> Bool {
  every record in records {
    record.segment.last_batch is none | some(:carry)
      and if record.segment.dataset_size is some(stated) { stated == dataset_size }
  }
}
