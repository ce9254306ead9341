# resumepos

A Stet package that works out where a training run should resume. It reads the run's checkpoint
records, and counts warmup and decay in samples seen rather than optimizer steps, so the batch size,
accumulation and worker count can change between restarts. Records that contradict each other are
listed, not guessed at.

## Using it

    stet add PATH/TO/THIS/FOLDER ml/resumepos

Then write `may use files.read` below the package's entry in your package.stet, and `may read runs`
in your program's limits. The package can read only the folder that you hand it.

```stet
import grants
import ml/resumepos { BadHistory, Count, History, Schedule }

const schedule = Schedule { warmup_samples: 100_000, total_samples: 1_000_000, decay: :cosine }

fn load_run(resume_step: Count) -> History {
  resumepos.read_history(grants.readable("runs/a"), resume_step)
}

fn main() -> u8 {
  weights_step = 1500  // Take this from the weights that you load, and not from the records.
  history = load_run(weights_step) catch BadHistory(bad) {
    for problem in bad.problems { Console.print("can't resume: {problem}") }
    return 1
  }

  position = history.position(schedule, dataset_size: 50_000)
  Console.print("multiplier {position.multiplier}, epoch {position.epoch}, skip {position.offset}")
  0
}
```

`resume_step` is the number of optimizer steps that your weights have had, and the records have to
end exactly there. It's optional, but without it a lost newest record or a wrong folder can't be
noticed. Even with it, two runs that are equally long can't be told apart.

demo/main.stet is a whole program, with a small run in demo/run. To try it from this folder:

    stet build demo/main.stet -o tmp/demo && tmp/demo

| Call | What it gives |
|-|-|
| `read_history(folder, resume_step)` | The folder's `History`. It fails with `BadHistory`, or with `io.Error` if the folder or a record can't be read. |
| `History(records, resume_step)` | The same, from a list of `Record { name, segment }` that you already have, whatever their names. |
| `history.position(schedule, dataset_size)` | `samples_seen`, `phase`, `multiplier`, `epoch` and `offset`. The last two count from 0. |
| `history.plan(schedule, loader)` | A `Plan` for resuming with that loader. See below. |
| `history.samples_seen()`, `history.steps_done()` | The totals. The next segment's `first_step` is `steps_done()`. |
| `history.records`, `history.totals` | The records in training order, and the samples seen after each. |
| `schedule.multiplier_at(samples_seen)` | What to multiply the peak learning rate by, as training goes on. |

A `Schedule` rises in a line from 0 to 1 over `warmup_samples`. It then decays, by `:linear` or
`:cosine`, to `final_multiplier` (0 unless you give one) at `total_samples`, and stays there.
`total_samples` includes the warmup, so it can't be less than `warmup_samples`.

The epoch and offset follow the records in training order, each with its own batch, dataset size and
ending. Records with no steps are passed over, sizes included. A new size means a new shuffle, so
when the size changes, between records or from the last record to yours, the next epoch begins at
offset 0. If the offset is already 0, nothing moves. Repeats count as samples seen, and skipped
samples don't.

A loader that trains on a short last batch isn't covered.

## A plan

A plan says how to go on with the loader that you have now, which needn't be the one that you had.

```stet
import grants
import ml/resumepos { Loader, Schedule }

const schedule = Schedule { warmup_samples: 100_000, total_samples: 1_000_000, decay: :cosine }

const loader = Loader {
  dataset_size: 50_000,
  last_batch: :drop,
  micro_batch: 32,
  accumulation: 4,
  workers: 2,
}

fn main() {
  history = resumepos.read_history(grants.readable("runs/a"), resume_step: 1500)
  plan = history.plan(schedule, loader)
  Console.print("epoch {plan.position.epoch} has {plan.steps_in_epoch} steps left")
  for worker in 0..loader.workers { Console.print("worker {worker} skips {plan.skip_for(worker)}") }
  Console.print("the schedule ends in {plan.steps_to_finish_schedule} steps")
}
```

| In a plan | What it gives |
|-|-|
| `position` | The position at your first new step. It differs from `history.position` only if your loader drops and less than its batch is left. |
| `skip_for(worker)` | How many samples of its own share that worker skips, which are those below the offset. Workers are numbered from 0 and are dealt the epoch in turn, so of three, worker 1 has samples 1, 4, 7 and so on. |
| `steps_in_epoch` | How many steps will start in this epoch. |
| `steps_to_finish_warmup`, `steps_to_finish_schedule` | The fewest steps that finish each, or 0 once it's done. |

## Records

A record is a file directly in the folder whose name ends with `.checkpoint.json`. It describes the
steps since the record before it, and `json.encode(segment)` writes one:

    {"first_step": 1000, "steps": 500, "micro_batch": 16, "accumulation": 2, "workers": 8, "samples_seen": 192000}

`first_step` is how many steps came before the segment, so a run starts at 0. `samples_seen` is
optional. It's the trainer's own total for the run at the end of the segment, and is checked against
the package's. Other files are ignored. So are other fields, even if they hold the `NaN` or
`Infinity` that Python writes. A folder with no records is a new run, unless `resume_step` is
above 0.

A trainer can keep `latest.checkpoint.json` in the folder, as a copy of any of its records or a link
to one. That file is left out if it repeats a record, whatever its spacing, the order of its fields
and the trainer's own fields. If it repeats none, it's a record like any other, so its steps aren't
lost and a contradiction is listed. Only that exact name is special, and only in a folder:
`History(records)` leaves nothing out.

**Refresh or remove the latest file when you move records away or add fields to them.** An outdated
copy repeats no record, so it counts as one, and a link to a record that's gone can't be read.

**If the latest file is a link whose path goes outside the folder, it's left out, unread, wherever
it ends.** That includes `../a/2.checkpoint.json` in `runs/a`, and a full path by way of a linked
folder. So steps that only such a link leads to aren't counted, and it isn't noticed if it leads
nowhere. Stet may note on standard error that the link was denied. If the folder has a subfolder
that you may not list, the link can't be told from one that leads in there, and is an `io.Error`.

Any other latest file has to be readable and valid, and a link that goes outside is an `io.Error`
under any other name.

You can read the folder while the trainer saves, as long as it saves each record before it refreshes
the latest file, and renames each into place. The latest file then causes no problem. A file that's
written in place can be found half written, which is malformed.

Two more fields say how the data was loaded, and each can be left out or null. A batch here is one
step's samples: micro-batch × accumulation × workers.

- `dataset_size` is a whole number from 1. A record without one has the size of the next record
  that states one, or else the size that you ask with.
- `last_batch` is the epoch's ending:
  - `"carry"`, the default: the batch runs on into the next epoch.
  - `"drop"`: whenever less than a batch is left of an epoch, before a step or after one, the rest is
    skipped and the next epoch begins.
  - `"pad"`: a short last batch is filled with repeats, and the next epoch begins at offset 0.

A record that drops or pads has to state its size, and one that drops can't have a batch that's
larger than its dataset.

**Older records need both fields added if their loader dropped or padded.** Otherwise they're taken
to have carried, and the position is wrong. They also need `dataset_size` if it has changed since.

| `BadHistory.problems` can hold | When |
|-|-|
| `:gap(first_step, end_step)` | No record covers those steps. `end_step` isn't one of them. Records that stop short of `resume_step` leave a gap up to it. |
| `:overlap(earlier, later)` | A record starts before another ends, as a copy of one does. |
| `:wrong_total(record, recorded, expected)` | A record's `samples_seen` isn't `expected`, the sum of the steps. One that only carries on an earlier record's mistake isn't listed. |
| `:too_many_samples(record)` | The total doesn't fit in an Int. |
| `:ends_after_step(record, resume_step)` | A record ends after `resume_step`. To go back to older weights, move these away, and refresh or remove the latest file. |
| `:malformed(record, reason)` | A file isn't a valid record. |

## Testing your resume logic

A test that says `with resumepos` gets an in-memory disk, where a `FakeRun` makes up a history. This
one tests the program above:

```stet
test "a resize keeps the count, and a lost record is noticed" with resumepos {
  var run = resumepos.FakeRun("runs/a")
  run.train(100)
  run.resize(micro_batch: 8, accumulation: 2, workers: 4)
  run.train(50)
  expect load_run(150).samples_seen() == 3300

  run.train_unrecorded(20)
  expect load_run(170) fails BadHistory { problems: [:gap(150, 170)] }
}
```

`run.use_dataset(100, :drop)` gives the run a dataset size and an ending, which its records state
from then on.

`run.save(name, segment)` adds any record, and `run.write(name, contents)` any file. `run.train` never
overwrites a record that a `FakeRun` or your own code has saved, so a second `FakeRun` in the same
folder overlaps the first. `runs/a`, `runs/a/` and `./runs/a` are the same folder. In `Fs.files`
it's `runs/a`, so spell it that way if you use that map yourself.

## What's proved

Reading a folder:
- A history has one record for each listed name that ends with `.checkpoint.json`, apart from a
  latest file that's left out, and no others. Each holds what the JSON reader found in that whole
  file. No file is opened but those and the latest file, and nothing is written.
- The latest file is read before the folder is listed, and never afterwards. It's left out unread
  only if it wasn't there yet, or was taken for a link that goes outside.
- If `latest.checkpoint.json` repeats a record, the records that are checked and added up are just
  the others, in the same order. No file with another name is left out, and nor is a listed latest
  file that was read and repeats no record.
- The package sets no limit on a record's name or size, or on how many there are. Reading fails
  exactly when the disk refuses the listing or a listed record that isn't left out, the JSON reader
  refuses one, or the records don't agree with each other or with `resume_step`. Unless it was the
  disk, at least one problem is listed.

These proofs take the disk and the JSON reader on trust. Which links can be followed, which are
taken to go outside, and which files are valid records, is only tested.

The records, once they've been read:
- The total is the sum, over all segments, of steps × micro-batch × accumulation × workers.
- The total never goes down from one record to the next.
- Records are accepted exactly when all of these hold. A refusal lists at least one problem.
  - In step order, the first starts at 0 and each of the others starts where the one before it ends.
    A record with no steps goes before another that starts at the same step.
  - Every stated total is right, and the total fits in an Int.
  - Their steps add up to `resume_step`, if you give it.
- If the records follow on from step 0, a total is listed only if it really is wrong or too large,
  and the figure that it's told to expect is the true sum.
- If you give `resume_step` and get a history, from a folder or a list, it has exactly that many
  steps.
- Giving `resume_step` never changes the history, and so never a position. It never lets through
  records that are refused without it.
- Every step below `steps_done()` is in exactly one of a history's records.

The position:
- Two histories with the same total have the same phase and multiplier, however they were split.
  `dataset_size` and `last_batch` never change a total, a phase or a multiplier.
- The epoch and offset are where you'd be after taking the records' steps one at a time, by the
  rules in epochs.stet. The offset is smaller than the dataset.
- If no record drops, pads or states a size other than yours, epoch × dataset size + offset is the
  total, and two such histories with the same total have the same position.
- The phase is `:warmup` while the total is below `warmup_samples`, `:finished` once it has reached
  `total_samples`, and `:decay` in between.
- The multiplier is between 0 and 1, in every phase and for both decays. It's never below
  `final_multiplier` after the warmup, and equals it from `total_samples` on. A cosine is clamped to
  keep it in range. That the multiplier follows the line or the cosine is only tested.

The plan:
- Its position is the history's, or the start of the next epoch if your loader drops and less than
  its batch is left. The offset is smaller than the dataset.
- If you stop at any step and take the rest from the plan with the same loader, you reach the same
  epoch and offset as if you'd never stopped. Once you've recorded those steps, `position` gives
  that epoch and offset too.
- Each worker skips exactly its own samples below the offset, and the skips add up to the offset.
- `steps_in_epoch` counts exactly the steps that start in this epoch, and is at least 1. The other
  two counts are the fewest steps that finish the warmup and the schedule.

All of this is about what the records say, which may not be what your trainer did. The epoch and
offset are your loader's only if the records state any dropping, padding or change of size. And
without `resume_step`, the records can end before your weights do, or after them.

`read_history`, `History(records)`, `position`, `plan`, `skip_for` and `multiplier_at` never panic,
as long as memory lasts, the disk's own code doesn't panic, and you pass values that are allowed
below.

## What's checked at run time

The values that your code passes in have to fit their types, and panic at your call if they don't.
For example, a dataset can't be empty, `resume_step` can't be negative, and a schedule can't end
before its warmup does. A loader can't have a batch that's too large for an Int, or drop a batch
that's larger than its dataset, and `skip_for` takes only a worker that the loader has.

## What's only tested

- Which files count as valid records, such as that a missing batch size is never guessed at, and
  where a syntax error is said to be.
- That a whole folder gives the same history, or the same list of problems, before and after a copy
  of a valid record is added as `latest.checkpoint.json`.
- That a trainer that saves between any two of a read's looks at the disk causes no problem. A
  listing counts as one look.
- Which loaders are refused.
- That the rules in epochs.stet match a loader that takes one sample at a time.
- That the time taken doesn't grow with the number of steps or epochs.
- Which problems a refused history lists, and their order. Gaps, overlaps, wrong totals and records
  that end after `resume_step` are compared with a plain model. In runs that go back to older
  checkpoints, a right total is never blamed. Each new mistake in a total is listed, and one that's
  only carried on isn't.
- The shapes of the curves, at small and large sizes, and that the clamp changes no cosine.
- A failing disk, and a real one with 20,000 records, a record of 20 MB, a link to a record or a
  link out of the folder.
- The fake folder.
- That `may use files.read` is the only grant that the package needs, and that this page's examples
  and the demo work. test/readme.sh adds the package to a new program to try them.
