// The run that the tests of the latest file start from.

import resumepos { Record, Schedule, Segment }

import ./folder { read_run }

pub const latest = "latest.checkpoint.json"

pub const first = Record {
  name: "1.checkpoint.json",
  segment: Segment { first_step: 0, steps: 100, micro_batch: 32, accumulation: 1, workers: 1 },
}

pub const second = Record {
  name: "2.checkpoint.json",
  segment: Segment { first_step: 100, steps: 50, micro_batch: 64, accumulation: 1, workers: 1 },
}

// A file that isn't JSON, and the reason that it's given.
pub const broken = `{"loss": NaN, "steps": ?}`
pub const why_broken = "must be JSON, but has a syntax error at byte 23"

pub fn as_latest(segment: Segment) -> Record { Record { name: latest, segment } }

pub fn expect_both_records_alone() {
  history = read_run(each(some(150), none))
  expect history.records == [first, second]
  expect history.totals == [3200, 6400] and history.steps_done() == 150

  schedule = Schedule { warmup_samples: 8000, total_samples: 100_000, decay: :linear }
  position = history.position(schedule, 1000)
  expect position.epoch == 6 and position.offset == 400
}
