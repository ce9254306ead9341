import ./history { History }
import ./segment { Record, Segment }

const plan = Schedule { warmup_samples: 100, total_samples: 500, decay: :linear }

test "the offset starts again with each epoch" {
  places = [0, 99, 100, 250].map(seen => position_at(seen, plan, 100))
  expect places.map(place => (place.epoch, place.offset)) == [(0, 0), (0, 99), (1, 0), (2, 50)]
}

test "a dataset of one sample always resumes at its start" {
  place = position_at(Int.max_value(), plan, 1)
  expect place.epoch == Int.max_value() and place.offset == 0
}

test "a resized run stands where an unbroken run with the same total does" {
  whole = Segment { first_step: 0, steps: 50, micro_batch: 4, accumulation: 1, workers: 1 }
  before = Segment { ..whole, steps: 20 }
  after = Segment { first_step: 20, steps: 4, micro_batch: 2, accumulation: 3, workers: 5 }
  unbroken = History([Record { name: "whole", segment: whole }])
  resized = History([Record { name: "a", segment: before }, Record { name: "b", segment: after }])

  expected = Position { samples_seen: 200, phase: :decay, multiplier: 0.75, epoch: 2, offset: 40 }
  expect unbroken.position(plan, 80) == expected
  expect resized.position(plan, 80) == expected
}
