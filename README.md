# resumepos

This Stet package works out where a training run should resume. Your trainer saves a small record
with each checkpoint, which says how many steps it took and at what batch size. From those records,
the package tells you how many samples the model has seen, what to multiply the peak learning rate
by, and where to go on in the data.

It counts warmup and decay in samples and not in optimizer steps, so you can change the batch size,
the accumulation or the number of workers when you restart. If records contradict each other, it
lists the problems and doesn't guess.

## A first program

Make a program that may read the folder `runs`, add the package, and let it read files. It can read
only the folder that you hand it.

```sh
stet new resume tool empty
cd resume
echo '  may read runs' >> package.stet
stet add PATH/TO/THIS/FOLDER ml/resumepos
echo '  may use files.read' >> package.stet
```

Save two records. This run took 1,000 steps of 64 samples, and then 500 steps of 256.

```sh
mkdir -p runs/a
cat > runs/a/1000.checkpoint.json << 'END'
{"first_step": 0, "steps": 1000, "micro_batch": 8, "accumulation": 4, "workers": 2}
END
cat > runs/a/1500.checkpoint.json << 'END'
{"first_step": 1000, "steps": 500, "micro_batch": 16, "accumulation": 2, "workers": 8}
END
```

Put this in src/main.stet:

```stet
import grants
import ml/resumepos { BadHistory, Count, History, Schedule }

const schedule = Schedule { warmup_samples: 100_000, total_samples: 1_000_000, decay: :cosine }

fn load_run(resume_step: Count) -> History {
  resumepos.read_history(grants.readable("runs/a"), resume_step)
}

fn main() -> u8 {
  weights_step = 1500  // Take this from the weights that you load, and not from the records.
  history = load_run(weights_step) catch BadHistory(bad) {
    for problem in bad.problems { Console.print("can't resume: {problem}") }
    return 1
  }

  position = history.position(schedule, dataset_size: 50_000)
  Console.print("multiplier {position.multiplier}, epoch {position.epoch}, skip {position.offset}")
  0
}
```

`stet run` then prints:

```text
multiplier 0.9744380058222483, epoch 3, skip 42000
```

The model has seen 192,000 samples, so its warmup is over and its rate has begun to fall. It has
been through the data three times, and has seen 42,000 samples of the next pass.

`resume_step` is the number of optimizer steps that your weights have had, and the records have to
end exactly there. It's optional, but without it a lost newest record or a wrong folder can't be
noticed.

This folder also has a demo, with a small run of its own. To try it from here, run
`stet build demo/main.stet -o tmp/demo && tmp/demo`.

## The calls

| Call | What it gives |
|-|-|
| `read_history(folder, resume_step)` | The folder's `History`. It fails with `BadHistory`, or with `io.Error` if the folder or a record can't be read. |
| `History(records, resume_step)` | The same, from a list of `Record { name, segment }` that you already have, whatever their names. |
| `history.position(schedule, dataset_size)` | `samples_seen`, `phase`, `multiplier`, `epoch` and `offset`. The last two count from 0. |
| `history.plan(schedule, loader)` | A `Plan` for resuming with that loader. See below. |
| `history.samples_seen()`, `history.steps_done()` | The totals. The next segment's `first_step` is `steps_done()`. |
| `history.records`, `history.totals` | The records in training order, and the samples seen after each. |
| `schedule.multiplier_at(samples_seen)` | What to multiply the peak learning rate by, as training goes on. |

A `Schedule` rises in a line from 0 to 1 over `warmup_samples`. It then decays, by `:linear` or
`:cosine`, to `final_multiplier` (0 unless you give one) at `total_samples`, and stays there.
`total_samples` includes the warmup. The phase is `:warmup` while the total is below
`warmup_samples`, `:finished` once it has reached `total_samples`, and `:decay` in between.

The epoch and offset follow the records in training order, each with its own batch, dataset size and
ending. Records with no steps are passed over, sizes included. A new size means a new shuffle, so
when the size changes, between records or from the last record to yours, the next epoch begins at
offset 0. If the offset is already 0, nothing moves. Repeats count as samples seen, and skipped
samples don't.

The values that you pass in are checked at run time, and panic at your call if they don't fit their
types. For example, a dataset can't be empty, `resume_step` can't be negative, and a schedule can't
end before its warmup does. A loader can't have a batch that's too large for an Int, or drop a batch
that's larger than its dataset, and `skip_for` takes only a worker that the loader has.

## A plan

A plan says how to go on with the loader that you have now, which needn't be the one that you had.

```stet
import grants
import ml/resumepos { Loader, Schedule }

const schedule = Schedule { warmup_samples: 100_000, total_samples: 1_000_000, decay: :cosine }

const loader = Loader {
  dataset_size: 50_000,
  last_batch: :drop,
  micro_batch: 32,
  accumulation: 4,
  workers: 2,
}

fn main() {
  history = resumepos.read_history(grants.readable("runs/a"), resume_step: 1500)
  plan = history.plan(schedule, loader)
  Console.print("epoch {plan.position.epoch} has {plan.steps_in_epoch} steps left")
  for worker in 0..loader.workers { Console.print("worker {worker} skips {plan.skip_for(worker)}") }
  Console.print("the schedule ends in {plan.steps_to_finish_schedule} steps")
}
```

With the two records above, this prints:

```text
epoch 3 has 31 steps left
worker 0 skips 21000
worker 1 skips 21000
the schedule ends in 3157 steps
```

| In a plan | What it gives |
|-|-|
| `position` | The position at your first new step. It's the history's, or the start of the next epoch if your loader drops and less than its batch is left. |
| `skip_for(worker)` | How many samples of its own share that worker skips, which are those below the offset. Workers are numbered from 0 and are dealt the epoch in turn, so of three, worker 1 has samples 1, 4, 7 and so on. |
| `steps_in_epoch` | How many steps will start in this epoch, which is at least 1. |
| `steps_to_finish_warmup`, `steps_to_finish_schedule` | The fewest steps that finish each, or 0 once it's done. |

## Records

A record is a JSON file directly in the folder whose name ends with `.checkpoint.json`. It describes
a *segment*, which is the steps since the record before it, and `json.encode(segment)` writes one.
Other files are ignored. A folder with no records is a new run, unless `resume_step` is above 0.

| Field | What it says |
|-|-|
| `first_step` | How many steps came before the segment, so a run starts at 0. |
| `steps` | How many steps the segment has, which can be 0. |
| `micro_batch`, `accumulation`, `workers` | Three whole numbers from 1. Their product is a *batch*, which is one step's samples. |
| `samples_seen` (optional) | The trainer's own total for the run at the end of the segment. It's checked against the package's. |
| `dataset_size` (optional) | A whole number from 1. A record without one has the size of the next record that states one, or else the size that you ask with. |
| `last_batch` (optional) | The epoch's ending. A record without one carries, whatever the records around it do. |

An optional field can be left out or null. Other fields are ignored, even if they hold the `NaN` or
`Infinity` that Python writes. There are three endings:

- With `"carry"`, the batch runs on into the next epoch.
- With `"drop"`, whenever less than a batch is left of an epoch, before a step or after one, the
  rest is skipped and the next epoch begins.
- With `"pad"`, a short last batch is filled with repeats, and the next epoch begins at offset 0.

A record that drops or pads has to state its size, and one that drops can't have a batch that's
larger than its dataset.

**Older records need `dataset_size` and `last_batch` added if their loader dropped or padded.**
Otherwise they're taken to have carried, and the position is wrong. They also need `dataset_size` if
it has changed since.

## Problems

| `BadHistory.problems` can hold | When |
|-|-|
| `:gap(first_step, end_step)` | No record covers those steps. `end_step` isn't one of them. Records that stop short of `resume_step` leave a gap up to it. |
| `:overlap(earlier, later)` | A record starts before another ends, as a copy of one does. |
| `:wrong_total(record, recorded, expected)` | A record's `samples_seen` isn't `expected`, the sum of the steps. One that only carries on an earlier record's mistake isn't listed. |
| `:too_many_samples(record)` | The total doesn't fit in an Int. |
| `:ends_after_step(record, resume_step)` | A record ends after `resume_step`. To go back to older weights, move these away, and refresh or remove the latest file. |
| `:malformed(record, reason)` | A file isn't a valid record. |

## The latest file

A trainer can keep `latest.checkpoint.json` in the folder, as a copy of any of its records or a link
to one. Only that exact name is special, and only in a folder, so `History(records)` leaves nothing
out.

| If the latest file | Then |
|-|-|
| repeats a record | It's left out, whatever its spacing, the order of its fields and the trainer's own fields. |
| is valid and repeats no record | It's a record like any other, so its steps aren't lost and a contradiction is listed. |
| is a link whose path goes outside the folder | It's left out, unread, wherever it ends. Under any other name, such a link is an `io.Error`. |
| is otherwise invalid or unreadable | It's malformed or an `io.Error`, as any record would be. |

**Refresh or remove the latest file when you move records away or add fields to them.** An outdated
copy repeats no record, so it counts as one, and a link to a record that's gone can't be read.

**A link goes outside even if it comes back in,** as `../a/2.checkpoint.json` does in `runs/a`, or a
full path by way of a linked folder. Steps that only such a link leads to aren't counted, and it
isn't noticed if it leads nowhere. Stet may note on standard error that the link was denied. If the
folder has a subfolder that you may not list, the link can't be told from one that leads in there,
and is an `io.Error`.

You can read the folder while the trainer saves. The latest file causes no problem as long as the
trainer saves each record before it refreshes that file, and renames each into place. It may also
remove a latest link and link it again. A file that's written in place can be found half written,
which is malformed.

## Testing your resume logic

A test that says `with resumepos` gets an in-memory disk, where a `FakeRun` makes up a history. To
test the first program, put this in src/main.tests and run `stet test`:

```stet
test "a resize keeps the count, and a lost record is noticed" with resumepos {
  var run = resumepos.FakeRun("runs/a")
  run.train(100)
  run.resize(micro_batch: 8, accumulation: 2, workers: 4)
  run.train(50)
  expect load_run(150).samples_seen() == 3300

  run.train_unrecorded(20)
  expect load_run(170) fails BadHistory { problems: [:gap(150, 170)] }
}
```

`run.use_dataset(100, :drop)` gives the run a dataset size and an ending, which its records state
from then on.

`run.save(name, segment)` adds any record, and `run.write(name, contents)` any file. `run.train`
never overwrites a record that a `FakeRun` or your own code has saved, so a second `FakeRun` in the
same folder overlaps the first. `runs/a`, `runs/a/` and `./runs/a` are the same folder. In
`Fs.files` it's `runs/a`, so spell it that way if you use that map yourself.

## Limits

- The package knows only what the records say, which may not be what your trainer did. The epoch and
  offset are your loader's only if the records state any dropping, padding or change of size.
- Without `resume_step`, the records can end before your weights do, or after them. Even with it,
  two runs that are equally long can't be told apart.
- A loader that trains on a short last batch isn't covered.
- A fake folder gets slow to read once it has many thousands of records.
- A syntax error's column is too high after a comment with non-ASCII text on the same line.

## What's proved and what's only tested

`stet prove` checks the proofs, and `stet test --scripts` runs the tests.

### Totals
It's proved that:
- The total is the sum, over all segments, of steps × micro-batch × accumulation × workers, and
  never goes down from one record to the next.
- Records are accepted exactly when they follow on from step 0 with no gap or overlap, every stated
  total is right, the total fits in an Int, and they end at `resume_step` if you give it. So each
  step counts once. A refusal lists at least one problem.
- Giving `resume_step` never changes a history, and never lets refused records through.
- If the records follow on from step 0, only a total that's wrong or too large is listed, and the
  figure that it's told to expect is the true sum.

Beyond that, which problems are listed, and in what order, is only tested. The tests compare them
with a plain model, and try runs that go back to older checkpoints.

### Positions and plans
It's proved that:
- The phase and the multiplier depend only on the schedule and the total, however the run was split
  or its data was loaded. The phase changes where the schedule says.
- The multiplier is between 0 and 1. It's never below `final_multiplier` after the warmup, and
  equals it from `total_samples` on. A cosine is clamped to keep it in range.
- The epoch and offset are where you'd be after taking the records' steps one at a time, by the
  rules in epochs.stet, and the offset is smaller than the dataset. If no record drops, pads or
  states a size other than yours, epoch × dataset size + offset is the total.
- A plan holds what its table above says, and the workers' skips add up to the offset.
- If you stop at any step and resume from the plan with the same loader, you reach the same epoch
  and offset as if you'd never stopped. Once you've recorded those steps, `position` gives them too.

It's only tested that the multiplier follows the line or the cosine, that the clamp changes no
cosine, and that the rules in epochs.stet match a loader that takes one sample at a time. Only tests
show which loaders are refused, and that the time taken doesn't grow with the steps or epochs.

### Reading a folder
These proofs take the disk and the JSON reader on trust. It's proved that:
- Nothing is written, and no file is opened but the listed records and the latest file.
- Each listed record that isn't left out counts once, with what the JSON reader found in its whole
  file. The package sets no limit on their names, their sizes or their number.
- The latest file is read before the folder is listed, and is the only record that's ever left out.
  That happens if it repeats a record, and otherwise only if it wasn't there yet or was taken for a
  link that goes outside.
- Reading fails exactly when the disk refuses the listing or a record that isn't left out, the JSON
  reader refuses a record, or the records aren't accepted. Unless it was the disk, a problem is
  listed.

It's only tested which files are valid records, where a syntax error is said to be, and which links
are followed or taken to go outside. Only tests show that a whole folder gives the same answer once
a copy is added as the latest file, and that a trainer can save between any two of a read's looks at
the disk, where a listing counts as one look. They also try a failing disk, and a real one with
links, 20,000 records or a record of 20 MB.

### The package as a whole
It's proved that `read_history`, `History(records)`, `position`, `plan`, `skip_for` and
`multiplier_at` never panic, as long as memory lasts, the disk's own code doesn't panic, and you
pass values that are allowed.

The fake folder is only tested. So are this page's examples, the demo, and that `may use files.read`
is the only grant that the package needs. test/readme.sh tries those in a new program.
