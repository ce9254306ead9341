# Reviews

## 2027-01-07, at 9450bb3

I found three bugs. None gives a wrong position. Below, "latest" is `latest.checkpoint.json`, and
records 1 and 2 are the ticket's: 100 steps of 32 from step 0, and 50 steps of 64 from step 100.

### What I tried
- 6,000 random runs in real folders, against a separate model that takes one sample at a time. They
  mixed batches, sizes, endings, records with no steps, and latest as a copy or a link. Every total,
  multiplier, position and plan agreed.
- README.md's first program, in a project that grants only `files.read`, with links of many kinds.
- Odd names, pipes, files cut short or written twice, other encodings, text that looks like a
  comment or a field, deep nesting, and numbers at the limit of an Int.
- 100,000 records that were valid, tied or malformed, and a record with a million fields. Each took
  under a second.
- The fake folder, with its path spelled in several ways, one run inside another, and long runs.

### Bugs

**1. Some links from latest to a record in the same folder still block every resume.**
- Input: README.md's first program, with demo/run's two records in `runs/a`. Add either link:
  - `ln -s "$PWD/runs/a/1500.checkpoint.json" runs/a/latest.checkpoint.json`, in a shell that came
    to the project through a linked folder, as with a cluster's linked home or scratch folder
  - `ln -s ../a/1500.checkpoint.json runs/a/latest.checkpoint.json`
- Right answer: `multiplier 0.9744380058222483, epoch 3, skip 42000`, as without the link. README.md
  and the ticket's case 2 allow a link to any of the folder's records. NOTES.md refuses a link that
  leads out of the folder, but these end at a record in it, and `cmp` reads that record through them.
- What it did: it exited with 1 and `"latest.checkpoint.json": access is denied`, with a message that
  the link points outside its folder. So the file has to be deleted before each restart, which is
  what the ticket set out to end. A link by the bare name or by the real absolute path works.

**2. A long scripted run takes minutes to read back from the fake folder.** (Minor: tests only.)
- Input: in a test `with resumepos`, call `run.train(1)` 50,000 times, as the package's own "a long
  run is quick to script" does, and then call `read_history`.
- Right answer: the history in seconds. Scripting that run takes about a second, and a built program
  reads 100,000 real records in half a second.
- What it did: it gave the right history after 102 s, where a test's usual limit is 30 s. Twice the
  records take four times as long: 0.9 s for 5,000, 3.6 s for 10,000 and 14 s for 20,000.

**3. A copy of a record with no steps isn't an overlap.** (Minor: no total or position changes.)
- Input: record 1, and this as both `2.checkpoint.json` and `best.checkpoint.json`:
  `{"first_step": 100, "steps": 0, "micro_batch": 64, "accumulation": 1, "workers": 1}`
- Right answer: an overlap. NOTES.md says that a copy of a record is one, and the ticket says "A copy
  under any other name is still an overlap". If these copies are fine, NOTES.md should say so.
- What it did: it gave a history with three records, and no problem.

### For the owner to decide
README.md or NOTES.md allows each of these, but each could hurt a user. The first three give a wrong
position with no warning.

1. **Should a latest file that repeats no record count?** This is NOTES.md's open question. Go back
   to step 100 by moving record 2 away, as README.md says, and leave latest as its copy. With no
   `resume_step`, the answer is 150 steps and 6,400 samples, for weights that have seen 3,200. With
   step 100 it's refused, and names latest. The ticket says that the file "adds no steps or samples".
2. **Should a missing `last_batch` or `dataset_size` be noticed?** A loader that drops takes 100 steps
   of 32 in a dataset of 1,000, and is at epoch 3, offset 224. If its record leaves the ending out, or
   says `"drop_last": true`, the plan has offset 200, though it's given a loader that drops. If only
   the second of two 50-step records leaves it out, the offset is 208. And if record 1 states no size
   and the dataset grows from 1,000 to 1,500, the answer is epoch 2, offset 200, and not epoch 4,
   offset 0.
3. **Should `resume_step` be required?** Without it, losing record 2 gives 3,200 samples and not
   6,400. demo/main.stet, which users may copy, doesn't pass it.
4. **Should an outdated latest block a resume?** Add `dataset_size` and `last_batch` to records 1 and
   2, as README.md says to, while latest is a copy of the old record 2. The ticket's own error comes
   back: "latest.checkpoint.json starts before 2.checkpoint.json ends".
5. **Should hidden files be skipped?** One `._1.checkpoint.json` from macOS blocks the resume.
6. **Should a number with an exponent count as whole?** `640.0` does, but `"dataset_size": 1e3` is
   malformed, and so is `"samples_seen": 6.4e3`, with the reason "must be a whole number".
