# Reviews

## 2027-01-07, at 9450bb3

I found three bugs. None gives a wrong position. Below, "latest" is `latest.checkpoint.json`, and
records 1 and 2 are the ticket's: 100 steps of 32 from step 0, and 50 steps of 64 from step 100.

### What I tried
- 6,000 random runs in real folders, against a separate model that takes one sample at a time. They
  mixed batches, sizes, endings, records with no steps, and latest as a copy or a link. Every total,
  multiplier, position and plan agreed.
- README.md's first program, in a project that grants only `files.read`, with links of many kinds.
- Odd names, pipes, files cut short or written twice, other encodings, text that looks like a
  comment or a field, deep nesting, and numbers at the limit of an Int.
- 100,000 records that were valid, tied or malformed, and a record with a million fields. Each took
  under a second.
- The fake folder, with its path spelled in several ways, one run inside another, and long runs.

### Bugs

**1. Some links from latest to a record in the same folder still block every resume.**
- Input: README.md's first program, with demo/run's two records in `runs/a`. Add either link:
  - `ln -s "$PWD/runs/a/1500.checkpoint.json" runs/a/latest.checkpoint.json`, in a shell that came
    to the project through a linked folder, as with a cluster's linked home or scratch folder
  - `ln -s ../a/1500.checkpoint.json runs/a/latest.checkpoint.json`
- Right answer: `multiplier 0.9744380058222483, epoch 3, skip 42000`, as without the link. README.md
  and the ticket's case 2 allow a link to any of the folder's records. NOTES.md refuses a link that
  leads out of the folder, but these end at a record in it, and `cmp` reads that record through them.
- What it did: it exited with 1 and `"latest.checkpoint.json": access is denied`, with a message that
  the link points outside its folder. So the file has to be deleted before each restart, which is
  what the ticket set out to end. A link by the bare name or by the real absolute path works.

**2. A long scripted run takes minutes to read back from the fake folder.** (Minor: tests only.)
- Input: in a test `with resumepos`, call `run.train(1)` 50,000 times, as the package's own "a long
  run is quick to script" does, and then call `read_history`.
- Right answer: the history in seconds. Scripting that run takes about a second, and a built program
  reads 100,000 real records in half a second.
- What it did: it gave the right history after 102 s, where a test's usual limit is 30 s. Twice the
  records take four times as long: 0.9 s for 5,000, 3.6 s for 10,000 and 14 s for 20,000.

**3. A copy of a record with no steps isn't an overlap.** (Minor: no total or position changes.)
- Input: record 1, and this as both `2.checkpoint.json` and `best.checkpoint.json`:
  `{"first_step": 100, "steps": 0, "micro_batch": 64, "accumulation": 1, "workers": 1}`
- Right answer: an overlap. NOTES.md says that a copy of a record is one, and the ticket says "A copy
  under any other name is still an overlap". If these copies are fine, NOTES.md should say so.
- What it did: it gave a history with three records, and no problem.

### For the owner to decide
README.md or NOTES.md allows each of these, but each could hurt a user. The first three give a wrong
position with no warning.

1. **Should a latest file that repeats no record count?** This is NOTES.md's open question. Go back
   to step 100 by moving record 2 away, as README.md says, and leave latest as its copy. With no
   `resume_step`, the answer is 150 steps and 6,400 samples, for weights that have seen 3,200. With
   step 100 it's refused, and names latest. The ticket says that the file "adds no steps or samples".
2. **Should a missing `last_batch` or `dataset_size` be noticed?** A loader that drops takes 100 steps
   of 32 in a dataset of 1,000, and is at epoch 3, offset 224. If its record leaves the ending out, or
   says `"drop_last": true`, the plan has offset 200, though it's given a loader that drops. If only
   the second of two 50-step records leaves it out, the offset is 208. And if record 1 states no size
   and the dataset grows from 1,000 to 1,500, the answer is epoch 2, offset 200, and not epoch 4,
   offset 0.
3. **Should `resume_step` be required?** Without it, losing record 2 gives 3,200 samples and not
   6,400. demo/main.stet, which users may copy, doesn't pass it.
4. **Should an outdated latest block a resume?** Add `dataset_size` and `last_batch` to records 1 and
   2, as README.md says to, while latest is a copy of the old record 2. The ticket's own error comes
   back: "latest.checkpoint.json starts before 2.checkpoint.json ends".
5. **Should hidden files be skipped?** One `._1.checkpoint.json` from macOS blocks the resume.
6. **Should a number with an exponent count as whole?** `640.0` does, but `"dataset_size": 1e3` is
   malformed, and so is `"samples_seen": 6.4e3`, with the reason "must be a whole number".

## 2027-01-07, a second review, at a7a3dae

I found three more bugs. None gives a wrong position from a real folder. The names are as above.

### What I tried
- Reading a folder again and again while a trainer saves, with latest copied in place, renamed into
  place, or linked. Every history that came back had the right total for its steps.
- Going back to older weights, chains and loops of links, links through a subfolder, names that
  aren't UTF-8, and 300,000 other files beside the records.
- Odd values in a trainer's own fields, escaped field names, comments inside numbers, and fractions
  that round to a whole number. None was misread.
- Millions of NaNs, comments and trailing commas, and 60,000 records at steps that are multiples of
  a large power of two. Each took under half a second.
- One wrong total among right ones, and plans for loaders at the edges of what's allowed.
- The fake folder from a user's project, with the user's own code saving, moving and removing
  records between the fake's, and after a restart of the fake disk.

### Bugs

**1. If the trainer saves during a read, latest is taken for a record, and can invent a gap.**
- Input: 20,000 valid records of 10 steps each, and latest for the newest. Reading them takes about
  0.1 s. While `read_history` runs, as in a script that watches the run, the trainer saves the next
  record and then refreshes latest, as a link or a copy. It renames each into place, so the folder
  is valid at every moment, and latest always repeats a record.
- Right answer: what the folder gives before or after a save, as it does with no latest. The ticket
  says that latest "never changes a history, a position, a plan or a list of problems", and that it
  isn't among the records or named as ending after my step.
- What it did, in 20 tries of 20. With no latest, the same saves gave the 20,000 records each time.
  - With one save and step 200,000: "latest.checkpoint.json ends after step 200000".
  - With two saves and no step: "no record covers steps 200000 to 200009". That gap never existed.

**2. `run.train` can overwrite a record if its path has `./` or ends in `/`.** (Tests only.)
- Input, in a test `with resumepos`, either of these:
  - `FakeRun("runs/a")` trains 100 steps, and then `FakeRun("runs/a/")` trains 7. `"./runs/a"` does
    the same.
  - `FakeRun("./runs/a")` trains 100 steps. The code under test then saves its own record, of 5
    steps from step 100, by `io.save("./runs/a/2.checkpoint.json", …)`. The fake then trains 7.
- Right answer: an overlap, as both give when the path is `"runs/a"` throughout. README.md says that
  `run.train` never overwrites a record, so that a second `FakeRun` overlaps the first.
- What it did: it lost a record with no warning, and gave a history. The totals were `[7]` for the
  first, and `[100, 107]` for the second. So a user's test can pass when it should fail.

**3. A syntax error after a `NaN` is reported at the wrong byte.** (Minor: only the message.)
- Input: a record that holds `{"loss": NaN, "steps": ?}`.
- Right answer: "a syntax error at byte 23", which is what it says with `1.0` in place of `NaN`.
- What it did: it said byte 25, which is past the file's last byte. Each NaN adds 2.

### For the owner to decide
NOTES.md or the ticket allows each of these, but each could hurt a user.

1. **Should one mistyped total get the next record blamed too?** Let record 1 say 3,000 samples, and
   record 2 rightly say 6,400. Besides record 1, the list has "2.checkpoint.json says 6400 samples
   were seen, but its steps make it 6200". Its steps make it 6,400, and a user who corrects both as
   told breaks a good record. A wrong total in a record with no steps does the same.
2. **Should going back to older weights fail when latest is a link?** Move record 2 away, as
   README.md says, and resume from step 100. The link now leads nowhere, so it fails with
   `"latest.checkpoint.json": no such file or folder`, about a file that `ls` shows. README.md's
   first program doesn't catch that error, and its advice on going back doesn't mention latest.
