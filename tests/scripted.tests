// Tests the package and its fake folder as a user would, through their public names.

import io
import json
import resumepos { FakeRun, LastBatch, Positive, Schedule, Segment }
import system

import ./helpers/folder { problems, read_run, run_folder }
import ./helpers/ranges { LargeFactor }

with resumepos

// Returns what's on the fake disk in the order that it was saved, even if it isn't one history.
fn saved_segments() -> List<Segment> {
  Fs.files.values().map(contents => json.decode<Segment>(contents))
}

test "a new run starts at the beginning" {
  _ = FakeRun(run_folder)
  schedule = Schedule { warmup_samples: 10, total_samples: 100, decay: :cosine }
  position = read_run().position(schedule, 7)
  expect position.phase == :warmup and position.multiplier == 0.0 and position.offset == 0
}

test "a resize sets the batch size, down as well as up" {
  var run = FakeRun(run_folder)
  run.resize(micro_batch: 8, accumulation: 2, workers: 4)
  run.train(10)
  run.resize(micro_batch: 4, accumulation: 1, workers: 2)
  run.train(10)
  expect read_run().totals == [640, 720]
}

test "a trained record states the run's total, lost segments included" {
  var run = FakeRun(run_folder)
  run.train(100)
  run.train_unrecorded(20)
  run.train(10)
  expect saved_segments().map(segment => segment.samples_seen) == [some(100), some(130)]
}

test "a run's records state its size and ending from when it's given them" {
  var run = FakeRun(run_folder)
  run.resize(micro_batch: 30, accumulation: 1, workers: 1)
  run.train(2)
  run.use_dataset(100, :drop)
  run.train(2)
  run.resize(micro_batch: 20, accumulation: 1, workers: 1)
  run.train(1)

  files = Fs.files.values()
  expect files.map(file => file.contains(`"dataset_size"`)) == [false, true, true]
  expect files.map(file => file.contains(`"last_batch"`)) == [false, true, true]

  schedule = Schedule { warmup_samples: 10, total_samples: 1000, decay: :linear }
  position = read_run().position(schedule, 100)
  expect position.epoch == 1 and position.offset == 50 and position.samples_seen == 140
}

test "a size and an ending stay until others are given, even through a lost record" (
  changes: List<((Positive, LastBatch)?, Bool)>,
) {
  var run = FakeRun(run_folder), expected = List<(Positive?, LastBatch?)>()
  var last_given: (Positive?, LastBatch?) = (none, none)
  for (change, is_recorded) in changes {
    if change is some((dataset_size, last_batch)) {
      run.use_dataset(dataset_size, last_batch)
      last_given = (dataset_size, last_batch)
    }

    if is_recorded {
      run.train(1)
      expected.push(last_given)
    } else {
      run.train_unrecorded(1)
    }
  }

  expect saved_segments().map(segment => (segment.dataset_size, segment.last_batch)) == expected
}

test "a lost record is a gap" {
  var run = FakeRun(run_folder)
  run.train(100)
  run.train_unrecorded(20)
  run.resize(micro_batch: 8, accumulation: 2, workers: 4)
  run.train(50)
  expect problems() == [:gap(100, 120)]
}

test "a lost record takes its number with it" {
  var run = FakeRun(run_folder)
  run.train(1)
  run.train_unrecorded(1)
  run.train(1)
  expect io.list_names(run_folder) == ["1.checkpoint.json", "3.checkpoint.json"]
}

test "a run that went back to an older checkpoint overlaps itself" {
  var run = FakeRun(run_folder)
  run.train(100)
  run.train(100)
  again = Segment { first_step: 100, steps: 150, micro_batch: 2, accumulation: 1, workers: 1 }
  run.save("again.checkpoint.json", again)
  expect problems() == [:overlap("2.checkpoint.json", "again.checkpoint.json")]
}

test "a second run in the same folder overlaps the first, and doesn't replace it" {
  var first = FakeRun(run_folder)
  first.train(100)
  var second = FakeRun(run_folder)
  second.resize(micro_batch: 2, accumulation: 1, workers: 1)
  second.train(100)
  expect problems() is [:overlap(_, _)]
}

test "a second run overlaps the first if its folder is spelled another way" {
  var first = FakeRun(run_folder)
  first.train(100)
  var second = FakeRun(each("runs/a/", "./runs/a"))
  second.train(7)
  expect problems() == [:overlap("2.checkpoint.json", "1.checkpoint.json")]
}

test "a record that the user's own code saves survives the training that follows" {
  var run = FakeRun("./runs/a")
  run.train(100)
  own = Segment { first_step: 100, steps: 5, micro_batch: 1, accumulation: 1, workers: 1 }
  io.save("./runs/a/2.checkpoint.json", json.encode(own))
  run.train(7)
  expect problems() == [:overlap("2.checkpoint.json", "3.checkpoint.json")]
}

test "a scripted record survives the training that follows" {
  var run = FakeRun(run_folder)
  run.write("1.checkpoint.json", `{"first_step":0,`)
  run.train(100)
  expect problems() is [:malformed("1.checkpoint.json", _)]
}

test "a record that was cut short is malformed" {
  FakeRun(run_folder).write("1.checkpoint.json", `{"first_step":0,`)
  expect problems() is [:malformed("1.checkpoint.json", _)]
}

test "a long run is quick to script" {
  var run = FakeRun(run_folder)
  for _ in 0..50_000 { run.train(1) }
  expect Fs.files.size == 50_000
}

type Action = train(u16) | resize(LargeFactor, LargeFactor, LargeFactor)

test "any run of segments and resizes reads back as it was trained" (actions: List<Action>) {
  var run = FakeRun(run_folder), totals = List<Int>()
  for action in actions {
    match action {
      :train(steps) => {
        run.train(steps)
        totals.push(run.samples_seen)
      }
      :resize(micro_batch, accumulation, workers) => run.resize(micro_batch, accumulation, workers)
    }
  }

  history = read_run()
  expect history.totals.map(total => Int(total)) == totals
  expect history.steps_done() == run.steps_done
}

data ScriptedStretch {
  steps: u16,
  batch: (LargeFactor, LargeFactor, LargeFactor),
  is_recorded: Bool,
}

// This keeps its own count, since the fake's would agree with the fake's mistakes.
test "each trained record holds just what was scripted" (stretches: List<ScriptedStretch>) {
  var run = FakeRun(run_folder), expected = List<Segment>(), first_step = 0, samples_seen = 0
  for stretch in stretches {
    steps: Int = stretch.steps
    (micro_batch, accumulation, workers) = stretch.batch
    samples_seen += steps * micro_batch * accumulation * workers
    run.resize(micro_batch, accumulation, workers)
    if stretch.is_recorded {
      run.train(steps)
      expected.push(Segment { first_step, steps, micro_batch, accumulation, workers, samples_seen })
    } else {
      run.train_unrecorded(steps)
    }

    first_step += steps
  }

  expect saved_segments() == expected
  expect run.steps_done == first_step and run.samples_seen == samples_seen
}

type Number = Int where 1 <= it <= 4
type Event = train | lose_record | start_again | write(Number)

test "training adds one record, and leaves every other file as it was" (events: List<Event>) {
  var run = FakeRun(run_folder)
  for event in events {
    match event {
      :train => {
        before = Fs.files
        run.train(1)
        after = Fs.files
        expect after.size == before.size + 1
        expect before.all((path, contents) => after.get(path) == contents)
      }
      :lose_record => run.train_unrecorded(1)
      :start_again => run = FakeRun(run_folder)
      :write(number) => run.write("{number}.checkpoint.json", "scripted")
    }
  }
}

// The fake disk's working folder is /here.
table Spelling | folder: Str {
  plain        | "run"
  dotted       | "./run"
  slashed      | "run/"
  doubled      | ".//run/.//"
  absolute     | "/here/run"
  by_sibling   | "other/../run"
  by_parent    | "../here/run"
}

type Writing =
  | train
  | start_again(Spelling)
  | by_fake(Number)
  | by_io(Spelling, Number)
  | by_hand(Number)

// This asks the disk itself, since its map of files can hold one file under two keys.
fn on_disk() -> List<(Text, List<u8>)> {
  io.list_names("run").map(name => (name, io.read("run/{name}")))
}

test "training adds one record and loses none, whoever saved them and however they spelled it" (
  first: Spelling,
  writings: List<Writing>,
) {
  io.make_folders("other")
  var run = FakeRun(first.folder)
  for writing in writings {
    match writing {
      :train => {
        before = on_disk()
        run.train(1)
        after = on_disk()
        expect after.size == before.size + 1 and before.all(file => after.has(file))
      }
      :start_again(spelling) => run = FakeRun(spelling.folder)
      :by_fake(number) => run.write("{number}.checkpoint.json", "scripted")
      :by_io(spelling, number) =>
        io.save(system.any_path("{spelling.folder}/{number}.checkpoint.json"), "saved")
      :by_hand(number) => Fs.files["run/{number}.checkpoint.json"] = copy "put".bytes
    }
  }
}

test "a file that's put on the disk by hand, under the run's own spelling, isn't overwritten" {
  io.make_folders("other")
  folder = each(Spelling.all).folder
  var run = FakeRun(folder)
  Fs.files["{folder}/1.checkpoint.json"] = []
  run.train(1)
  expect problems(folder: "run") is [:malformed("1.checkpoint.json", _)]
}
