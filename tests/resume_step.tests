// Tests the step that a caller says it resumes from, through the package's public names.

import resumepos { BadHistory, Count, FakeRun, History, Problem, Record, Schedule, Segment }

import ./helpers/folder { problems_of, put, read_run, run_folder, save }
import ./helpers/ranges { UpToThree }

with resumepos

const a = Record {
  name: "a.checkpoint.json",
  segment: Segment { first_step: 0, steps: 100, micro_batch: 8, accumulation: 1, workers: 4 },
}

const b = Record {
  name: "b.checkpoint.json",
  segment: Segment { first_step: 100, steps: 50, micro_batch: 8, accumulation: 2, workers: 4 },
}

// Every case is tried both ways: from a folder that holds the records, and from a list of them.
fn resume(records: [Record], step: Count?) -> History {
  if each(true, false) { return History(records, step) }

  save(records)
  read_run(step)
}

fn refusal(records: [Record], step: Count) -> List<Problem> {
  problems_of(() => resume(records, step))
}

test "records that end at the step give the same position as with no step" {
  schedule = Schedule { warmup_samples: 8000, total_samples: 100_000, decay: :linear }
  position = resume([a, b], each(some(150), none)).position(schedule, 5000)
  expect position.samples_seen == 6400 and position.multiplier == 0.8
  expect position.epoch == 1 and position.offset == 1400
}

test "a lost newest record is a gap up to the step" { expect refusal([a], 150) == [:gap(100, 150)] }

test "with no step, a lost newest record can't be noticed" {
  expect resume([a], none).samples_seen() == 3200
}

test "a folder with no records isn't a new run if the weights have been trained" {
  expect refusal([], 150) == [:gap(0, 150)]
}

test "no records and step 0 is a new run" { expect resume([], 0).samples_seen() == 0 }

test "going back to older weights lists the record to move away" {
  step = each(100, 120)
  expect refusal([a, b], step) == [:ends_after_step(b.name, step)]
}

test "every record that ends after the step is listed, in training order" {
  step = each(99, 0)
  expect refusal(each([a, b], [b, a]), step)
    == [:ends_after_step(a.name, step), :ends_after_step(b.name, step)]
}

test "a wrong total comes after the gap up to the step, and before a record that ends after it" {
  records = [a, Record { ..b, segment: Segment { ..b.segment, samples_seen: 6000 } }]
  wrong_total = Problem.wrong_total(b.name, 6000, 6400)
  expect refusal(records, 200) == [:gap(150, 200), wrong_total]
  expect refusal(records, 100) == [wrong_total, :ends_after_step(b.name, 100)]
  expect refusal(records, 150) == [wrong_total]
}

test "the gap up to the step comes after the earlier gaps" {
  expect refusal([b], 200) == [:gap(0, 100), :gap(150, 200)]
}

test "a malformed record is listed alone, whatever the step" {
  save([b])
  put(a.name, `{"first_step":0,`)
  expect read_run(each(200, 150, 100)) fails BadHistory {
    problems: [:malformed("a.checkpoint.json", _)],
  }
}

test "a record that ends after the step is named in the failure's text" {
  expect "{BadHistory { problems: refusal([a, b], 120) }}"
    == "b.checkpoint.json ends after step 120, where the run is to resume"
}

data LosableStretch { steps: UpToThree, extra_workers: UpToThree, is_recorded: Bool }

test "whichever records are lost, a run resumes where its weights are or not at all" (
  stretches: List<LosableStretch>,
) {
  var run = FakeRun(run_folder), weights: List<(Count, Count)> = [(0, 0)]
  for stretch in stretches {
    run.resize(micro_batch: 1, accumulation: 1, workers: 1 + stretch.extra_workers)
    if stretch.is_recorded { run.train(stretch.steps) } else { run.train_unrecorded(stretch.steps) }
    weights.push((run.steps_done, run.samples_seen))
  }

  is_complete = stretches.all(stretch => stretch.is_recorded or stretch.steps == 0)
  for (step, samples_seen) in weights {
    history = read_run(step) catch BadHistory(_) {
      expect not (is_complete and step == run.steps_done)
      continue
    }

    expect history.samples_seen() == samples_seen
  }
}
