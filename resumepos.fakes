// A made-up checkpoint folder, for testing resume logic. A test that says `with resumepos` gets an
// in-memory disk, and a FakeRun writes records there as a trainer would.

import json
import system { FakeDisk }

with Fs, Disk, FileInfo, FileControl = replaceable(FakeDisk.new())

// A trainer that takes one sample a step until it's resized. Its records state no dataset size or
// ending until it's given them.
pub type FakeRun {
  folder: Text,
  micro_batch: Positive = 1,
  accumulation: Positive = 1,
  workers: Positive = 1,
  dataset_size: Positive? = none,
  last_batch: LastBatch? = none,
  record_number: Count = 0,
  pub readonly steps_done: Count = 0,
  pub readonly samples_seen: Count = 0,  // includes the segments whose records were lost
}

// Starts a run at step 0, and creates its folder. Any files that are already there stay.
pub fn FakeRun.new(folder: Str) -> FakeRun {
  Fs.folders[folder] = true
  FakeRun { folder }
}

// Sets the batch size for the steps that follow.
pub fn FakeRun.resize(edit self, micro_batch: Positive, accumulation: Positive, workers: Positive) {
  @micro_batch = micro_batch
  @accumulation = accumulation
  @workers = workers
}

// Sets the dataset's size and the epoch's ending, which every record states from now on.
pub fn FakeRun.use_dataset(edit self, dataset_size: Positive, last_batch: LastBatch) {
  @dataset_size = dataset_size
  @last_batch = last_batch
}

// Trains a segment and saves its record. The first is 1.checkpoint.json, and so on. A name that's
// taken is skipped, so that no scripted record is lost.
pub fn FakeRun.train(edit self, steps: Count) {
  trained = @advance(steps)
  @record_number += 1
  while @has("{@record_number}{record_suffix}") { @record_number += 1 }
  @save("{@record_number}{record_suffix}", trained)
}

// Trains a segment whose record is lost, along with its number. That leaves a gap, once a later one
// is saved.
pub fn FakeRun.train_unrecorded(edit self, steps: Count) {
  _ = @advance(steps)
  @record_number += 1
}

// Saves any record, such as one that overlaps another or has a wrong total.
pub fn FakeRun.save(self, name: Str, recorded: Segment) { @write(name, json.encode(recorded)) }

// Writes any file, such as a record that was cut short.
pub fn FakeRun.write(self, name: Str, contents: [u8]) {
  Fs.files[key_of("{@folder}/{name}")] = copy contents
}

// Asking the disk by io.exists would take longer with each file that it holds. A test may also have
// put the file in the map itself, with the folder spelled as it gave it here.
fn FakeRun.has(self, name: Str) -> Bool {
  path = "{@folder}/{name}"
  edit files = Fs.files  // A plain read would copy the whole disk for each record.
  files.has(key_of(path)) or files.has(path)
}

// Spells a path as the fake disk does when it saves a file. Its working folder is /here.
fn key_of(path: Str) -> Text {
  var names: List<Str> = if path.starts_with("/") { [] } else { ["here"] }
  for name in path.split('/') {
    match name {
      "" | "." => {}
      ".." => _ = names.pop()
      else => names.push(name)
    }
  }

  "/{names.join("/")}".trim_prefix("/here/")
}

// Adds a segment's steps and samples to the run's, and returns that segment. This counts by itself,
// and not with the package's code, so that a test can compare the two.
fn FakeRun.advance(edit self, steps: Count) -> Segment {
  @steps_done += steps
  @samples_seen += steps * @micro_batch * @accumulation * @workers

  Segment {
    first_step: @steps_done - steps,
    steps,
    micro_batch: @micro_batch,
    accumulation: @accumulation,
    workers: @workers,
    samples_seen: @samples_seen,
    dataset_size: @dataset_size,
    last_batch: @last_batch,
  }
}
