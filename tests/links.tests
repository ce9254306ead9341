// Tests where a link in the folder may lead, through the package's public names.

import file_details
import grants
import io
import resumepos { BadHistory, Count, FakeRun, History, Record, Schedule, Segment }
import system

import ./latest { first, latest, second }

with resumepos

// Saves the records in runs/a, which is also scratch/a. Another run would follow on from them.
fn save(records: [Record]) {
  run = FakeRun("runs/a")
  for record in records { run.save(record.name, record.segment) }
  FakeRun("runs/b")
    .save("3.checkpoint.json", Segment { ..second.segment, first_step: 150, steps: 10 })
  link("scratch", to: "runs")
}

fn link(path: Str, to: Str) {
  file_details.make_symlink(system.any_path(to), system.any_path(path))
}

fn read_run(step: Count? = none) -> History {
  resumepos.read_history(grants.readable("runs/a"), step)
}

test "a latest link whose path goes outside the folder is left out" {
  save([first, second])
  to = each("../a/2.checkpoint.json", "/here/scratch/a/2.checkpoint.json", "../b/3.checkpoint.json")
  link("runs/a/{latest}", to)

  history = read_run(each(some(150), none))
  expect history.records == [first, second] and history.totals == [3200, 6400]

  schedule = Schedule { warmup_samples: 8000, total_samples: 100_000, decay: :linear }
  place = history.position(schedule, 1000)
  expect place.epoch == 6 and place.offset == 400
}

test "a lost record is a gap if the latest link to it goes outside" {
  save([first])
  link("runs/a/{latest}", to: "../a/2.checkpoint.json")
  expect read_run(150) fails BadHistory { problems: [:gap(100, 150)] }
}

test "a lost record is an error if the latest link to it stays inside" {
  save([first])
  link("runs/a/{latest}", to: "2.checkpoint.json")
  expect read_run(150) fails io.Error { path: "latest.checkpoint.json", reason: :missing, .. }
}

test "a link that goes outside is an error under any other name" {
  save([first, second])
  link("runs/a/best.checkpoint.json", to: "../a/2.checkpoint.json")
  expect read_run(150) fails io.Error { path: "best.checkpoint.json", reason: :denied, .. }
}
