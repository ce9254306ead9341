import ./history { History }
import ./segment { Positive, Record, Segment }

const linear = Schedule { warmup_samples: 100, total_samples: 500, decay: :linear }

fn position_after(seen: Count, schedule: Schedule, dataset_size: Positive) -> Position {
  segment = Segment { first_step: 0, steps: seen, micro_batch: 1, accumulation: 1, workers: 1 }
  History([Record { name: "a", segment }]).position(schedule, dataset_size)
}

test "the offset starts again with each epoch" {
  positions = [0, 99, 100, 250].map(seen => position_after(seen, linear, 100))
  expect positions.map(position => (position.epoch, position.offset))
    == [(0, 0), (0, 99), (1, 0), (2, 50)]
}

fn phase_and_multiplier(seen: Count, schedule: Schedule) -> (Phase, F64) {
  position = position_after(seen, schedule, 80)
  (position.phase, position.multiplier)
}

test "a run's phase changes on the very sample that the schedule says" {
  short = Schedule { warmup_samples: 4, total_samples: 8, decay: :linear }
  expect phase_and_multiplier(3, short) == (:warmup, 0.75)
  expect phase_and_multiplier(4, short) == (:decay, 1.0)
  expect phase_and_multiplier(7, short) == (:decay, 0.25)
  expect phase_and_multiplier(8, short) == (:finished, 0.0)
}

test "a run is never in a phase that has no samples" {
  expect phase_and_multiplier(0, Schedule { ..linear, warmup_samples: 0 }) == (:decay, 1.0)
  expect phase_and_multiplier(100, Schedule { ..linear, total_samples: 100 }) == (:finished, 0.0)
}

test "a dataset of one sample always resumes at its start" {
  position = position_after(Int.max_value(), linear, 1)
  expect position.epoch == Int.max_value() and position.offset == 0
}

test "a resized run stands where an unbroken run with the same total does" {
  whole = Segment { first_step: 0, steps: 50, micro_batch: 4, accumulation: 1, workers: 1 }
  before = Segment { ..whole, steps: 20 }
  after = Segment { first_step: 20, steps: 4, micro_batch: 2, accumulation: 3, workers: 5 }
  unbroken = History([Record { name: "whole", segment: whole }])
  resized = History([Record { name: "a", segment: before }, Record { name: "b", segment: after }])

  expected = Position { samples_seen: 200, phase: :decay, multiplier: 0.75, epoch: 2, offset: 40 }
  expect unbroken.position(linear, 80) == expected
  expect resized.position(linear, 80) == expected
}
