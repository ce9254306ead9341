// Tests the epoch and offset, through the package's public names.

import resumepos { LastBatch, Positive, Schedule, Segment }

import ./helpers/loader_model { model_of }
import ./helpers/runs { Dataset, LoadingSketch, history_of, steps_of }

const schedule = Schedule { warmup_samples: 80, total_samples: 1000, decay: :linear }

fn epoch_and_offset(segments: [Segment], dataset_size: Positive) -> (Int, Int) {
  position = history_of(segments).position(schedule, dataset_size)
  (position.epoch, position.offset)
}

test "the same steps end at different places, by the epoch's ending" {
  expect epoch_and_offset([steps_of(1200, 4096, 50_000, :drop)], 50_000) == (100, 0)
  expect epoch_and_offset([steps_of(1200, 4096, 50_000, :pad)], 50_000) == (92, 16_384)
  expect epoch_and_offset([steps_of(1200, 4096, 50_000, :carry)], 50_000) == (98, 15_200)
  expect epoch_and_offset([steps_of(1200, 4096)], 50_000) == (98, 15_200)
}

test "repeats count as samples seen, and skipped samples don't" {
  segment = each(steps_of(1200, 4096), steps_of(1200, 4096, 50_000, each(LastBatch.all)))
  expect history_of([segment]).position(schedule, 50_000).samples_seen == 4_915_200
}

test "each record goes on with its own batch and ending" {
  first = steps_of(2, 30, 100, :drop)
  expect epoch_and_offset([first], 100) == (0, 60)
  expect epoch_and_offset([first, steps_of(1, 45, 100, :drop)], 100) == (1, 45)
  expect history_of([first, steps_of(1, 45, 100, :drop)]).samples_seen() == 105
  expect epoch_and_offset([first, steps_of(2, 45, 100, :drop)], 100) == (2, 0)
  expect epoch_and_offset([first, steps_of(1, 45, 100, :pad)], 100) == (1, 0)
  expect epoch_and_offset([first, steps_of(1, 45, 100, :carry)], 100) == (1, 5)
  expect epoch_and_offset([first, steps_of(1, 45, each(some(100), none))], 100) == (1, 5)
}

test "a new size begins a new epoch, unless one has just begun" {
  first = steps_of(5, 30, 100, :carry)
  expect epoch_and_offset([first], 100) == (1, 50)
  expect epoch_and_offset([first], each(40, 200)) == (2, 0)
  expect epoch_and_offset([first, steps_of(3, 30, 40)], 40) == (4, 10)
  expect epoch_and_offset([steps_of(10, 30, 100, :carry)], 40) == (3, 0)
}

test "a record with no size has the next one that's stated by a record with steps" {
  var segments: List<Segment> = [steps_of(5, 30), steps_of(1, 30, 100)]
  if each(false, true) { segments.insert(1, steps_of(0, 30, 7)) }
  expect epoch_and_offset(segments, 100) == (1, 80)
  expect epoch_and_offset(segments, 200) == (2, 0)
}

test "a record with no steps drops nothing" {
  expect epoch_and_offset([steps_of(2, 30, 100), steps_of(0, 45, 100, :drop)], 100) == (0, 60)
}

test "a batch can be as large as the dataset, or larger if it isn't dropped" {
  expect epoch_and_offset([steps_of(3, 30, 30, :drop)], 30) == (3, 0)
  expect epoch_and_offset([steps_of(3, 30, 7, :pad)], 7) == (3, 0)
  expect epoch_and_offset([steps_of(3, 30, 7, :carry)], 7) == (12, 6)
}

test "a trillion steps are answered at once" {
  expect epoch_and_offset([steps_of(1_000_000_000_000, 3, 10, :drop)], 10) == (333_333_333_333, 3)
  expect epoch_and_offset([steps_of(1_000_000_000_000, 3, 10, :pad)], 10) == (250_000_000_000, 0)
}

test "steps, batches and datasets can be as large as an Int" {
  (most, ending) = (Int.max_value(), each(LastBatch.all))
  expect epoch_and_offset([steps_of(most, 1, 1, ending)], each(1, most)) == (most, 0)
  expect epoch_and_offset([steps_of(1, most, most, ending)], most) == (1, 0)
  expect epoch_and_offset([steps_of(most - 1, 1, most, ending)], most) == (0, most - 1)
  expect epoch_and_offset([steps_of(most - 1, 1, most, ending), steps_of(1, 1)], 1) == (2, 0)
  expect epoch_and_offset([steps_of(1, 1, most), steps_of(1, most - 1, most, ending)], most)
    == (1, 0)
}

test "the epoch and offset are those of a loader that takes one sample at a time" (
  sketches: List<LoadingSketch>,
) {
  segments = sketches.map(sketch => sketch.segment())
  for dataset in Dataset.all {
    model = model_of(segments, dataset.size)
    expect epoch_and_offset(segments, dataset.size) == (model.epoch, model.offset)
  }
}

test "a size and an ending change no total, phase or multiplier" (
  sketches: List<LoadingSketch>,
  asked: Dataset,
) {
  segments = sketches.map(sketch => sketch.segment())
  stated = history_of(segments)
  plain =
    history_of(segments.map(segment => Segment { ..segment, dataset_size: none, last_batch: none }))
  expect stated.totals == plain.totals

  (found, due) = (stated.position(schedule, asked.size), plain.position(schedule, asked.size))
  expect found.samples_seen == due.samples_seen
  expect found.phase == due.phase and found.multiplier == due.multiplier
}

test "two histories of the same records are equal" {
  segments = [steps_of(2, 30, 100, :drop), steps_of(1, 45)]
  expect history_of(segments) == history_of(segments)
}
