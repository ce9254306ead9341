// Where a run stands: in its schedule, and in its data.

import ./schedule { Fraction, Phase, Schedule }
import ./segment { Count, Positive }

pub data Position {
  samples_seen: Count,
  phase: Phase,
  multiplier: Fraction,
  epoch: Count,   // how many whole passes over the data are done
  offset: Count,  // how many samples of the next pass to skip
}

// Returns the position after this many samples. It takes a total and not a history, so it can't
// depend on how the training was split.
pub fn position_at(samples_seen: Count, schedule: Schedule, dataset_size: Positive) -> Position {
  claim result.samples_seen == samples_seen
  claim result.offset < dataset_size

  // Resuming here neither repeats a sample nor skips one.
  claim result.epoch * dataset_size + result.offset == samples_seen

  Position {
    samples_seen,
    phase: schedule.phase_at(samples_seen),
    multiplier: schedule.multiplier_at(samples_seen),
    epoch: samples_seen / dataset_size,
    offset: samples_seen % dataset_size,
  }
}
