// Tests a folder's latest.checkpoint.json, through the package's public names.

import grants
import io
import json
import resumepos { BadHistory, FakeRun, History, Loader, Record, Schedule, Segment }

import ./helpers/folder { answer, link, problems, put, read_run, run_folder, save }
import ./helpers/ranges { UpToThree }
import ./helpers/two_records {
  as_latest, broken, expect_both_records_alone, first, latest, second, why_broken,
}

with resumepos

test "a copy of the newest record or of an older one is left out" {
  save([first, second, as_latest(each(second, first).segment)])
  expect_both_records_alone()
}

test "a link to a record is left out" {
  save([first, second])
  link("runs/a/{latest}", to: "2.checkpoint.json")
  expect_both_records_alone()
}

test "spacing, the order of fields, nulls and a trainer's own fields make no difference" {
  save([first, second])
  contents = """
    \{
      "saved_at": "09:30",
      "workers": 1, "accumulation": 1, "micro_batch": 64,{each("", ` "samples_seen": null,`)}
      "steps": 50,
      "first_step": 100
    }
    """
  put(latest, contents)
  expect_both_records_alone()
}

test "a repeat isn't named when the records miss the step" {
  save([first, second, as_latest(second.segment)])
  expect problems(170) == [:gap(150, 170)]
  expect problems(100) == [:ends_after_step(second.name, 100)]
}

test "a repeat isn't named after a gap" {
  save([second, as_latest(second.segment)])
  expect problems() == [:gap(0, 100)]
}

test "a repeat isn't named in a wrong total" {
  wrong = Segment { ..second.segment, samples_seen: 6000 }
  save([first, Record { ..second, segment: wrong }, as_latest(wrong)])
  expect problems() == [:wrong_total(second.name, 6000, 6400)]
}

test "a copy under any other name is an overlap" {
  stem = each("best", "Latest", "my-latest", ".latest", "latest.1", "latest.checkpoint.json")
  name = "{stem}.checkpoint.json"
  save([first, second, as_latest(second.segment), Record { ..second, name }])
  expect problems()
    == [if name < second.name { :overlap(name, second.name) } else { :overlap(second.name, name) }]
}

test "a latest file that isn't a valid record is malformed" {
  save([first, second])
  put(latest, `{"first_step": 100,`)
  expect problems() is [:malformed("latest.checkpoint.json", _)]
}

test "a latest file that can't be read is an error" {
  save([first, second, as_latest(second.segment)])
  Fs.denied.push("runs/a/{latest}")
  expect read_run() fails io.Error { path: "latest.checkpoint.json", reason: :denied, .. }
}

test "a folder that can't be read isn't blamed on the latest file" {
  save([first, second, as_latest(second.segment)])
  Fs.denied.push(run_folder)
  expect read_run() fails io.Error { path: ".", reason: :denied, .. }
}

test "a handle needn't cover the latest file" {
  save([first, second, as_latest(second.segment)])
  handle = grants.readable_files(run_folder, [first.name, second.name], max_file_bytes: 1000)
  expect resumepos.read_history(handle).records == [first, second]
}

test "nothing is left out of a list that's handed over" {
  expect History([first, second, as_latest(second.segment)]) fails BadHistory {
    problems: [:overlap("2.checkpoint.json", "latest.checkpoint.json")],
  }
}

test "a latest file that differs from its record in any field is an overlap" {
  stated = Segment { ..second.segment, dataset_size: 1000 }
  other = each(
    Segment { ..stated, first_step: 101 },
    Segment { ..stated, steps: 51 },
    Segment { ..stated, micro_batch: 32 },
    Segment { ..stated, accumulation: 2 },
    Segment { ..stated, workers: 2 },
    Segment { ..stated, samples_seen: 6400 },
    Segment { ..stated, dataset_size: each(some(2000), none) },
    Segment { ..stated, last_batch: each(:drop, :carry) },
  )

  save([first, Record { ..second, segment: stated }, as_latest(other)])
  expect problems() == [:overlap(second.name, latest)]
}

test "steps that only the latest file records aren't lost" {
  save([first, as_latest(second.segment)])
  history = read_run(each(some(150), none))
  expect history.records == [first, as_latest(second.segment)] and history.totals == [3200, 6400]
}

test "a folder with only a latest file isn't taken for a new run" {
  save([as_latest(second.segment)])
  expect problems() == [:gap(0, 100)]
}

test "a copy of a malformed record is malformed too" {
  save([first])
  for name in [second.name[..], latest] { put(name, broken) }
  expect problems() == [:malformed(second.name, why_broken), :malformed(latest, why_broken)]
}

test "a latest file that repeats no record has its total and its end checked" {
  save([
    Record { ..first, segment: Segment { ..first.segment, samples_seen: 3000 } },
    as_latest(Segment { ..second.segment, samples_seen: 6000 }),
  ])

  expect problems(100) == [
    :wrong_total(first.name, 3000, 3200),
    :wrong_total(latest, 6000, 6400),
    :ends_after_step(latest, 100),
  ]
}

test "a run that drops is planned from its records, and not from a repeat" {
  records = [first, second].map(record => Record {
    ..record,
    segment: Segment { ..record.segment, dataset_size: 1000, last_batch: :drop },
  })

  save(records + [as_latest(records[1].segment)])
  schedule = Schedule { warmup_samples: 8000, total_samples: 100_000, decay: :linear }
  loader = Loader {
    dataset_size: 1000,
    last_batch: :drop,
    micro_batch: 16,
    accumulation: 2,
    workers: 3,
  }

  plan = read_run(150).plan(schedule, loader)
  expect plan.position.epoch == 6
    and plan.position.offset == 512
    and plan.position.multiplier == 0.8
  expect [0, 1, 2].map(worker => plan.skip_for(worker)) == [171, 171, 170]
  expect plan.steps_in_epoch == 5
  expect plan.steps_to_finish_warmup == 17 and plan.steps_to_finish_schedule == 975
}

test "the latest file takes its place by name among files that are at fault in the same way" {
  other = each("a.checkpoint.json", "z.checkpoint.json")
  (earlier, later) = (min(other, latest), max(other, latest))
  save([Record { ..first, name: other }, as_latest(Segment { ..first.segment, workers: 2 })])
  expect problems() == [:overlap(earlier, later)]

  for name in [other, latest] { put(name, broken) }
  expect problems() == [:malformed(earlier, why_broken), :malformed(later, why_broken)]

  for name in [other, latest] { Fs.denied.push("runs/a/{name}") }
  expect read_run() fails io.Error(e) and e.path == earlier
}

type Mishap = no_mishap | lost | copied | cut_short | wrong_total
data UnluckyStretch { steps: UpToThree, extra_workers: UpToThree, mishap: Mishap }

test "a copy of any valid record changes no answer, whatever else is in the folder" (
  stretches: List<UnluckyStretch>,
  step: UpToThree?,
) {
  var run = FakeRun(run_folder), valid = List<Segment>(), first_step = 0
  for at, stretch in stretches {
    // Some names sort before the latest file's, and some after it.
    name = "{if at % 2 == 0 { "a" } else { "z" }}{at}.checkpoint.json"
    segment = Segment {
      first_step,
      steps: stretch.steps,
      micro_batch: 1,
      accumulation: 1,
      workers: 1 + stretch.extra_workers,
      samples_seen: if stretch.mishap == :wrong_total { 9999 } else { none },
    }

    first_step += stretch.steps
    match stretch.mishap {
      :lost => {}
      :cut_short => run.write(name, json.encode(segment)[..20])
      :no_mishap | :copied | :wrong_total => {
        run.save(name, segment)
        valid.push(segment)
      }
    }

    if stretch.mishap == :copied { run.save("copy-{name}", segment) }
  }

  before = answer(step)
  for segment in valid {
    run.save(latest, segment)
    expect answer(step) == before
  }
}
