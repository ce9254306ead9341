# Notes

## Rules that must always hold
1. My total is the sum, over all segments, of steps × micro-batch × accumulation × workers.
2. My total never goes down from one record to the next.
3. My multiplier is always between zero and one.
4. My multiplier depends only on the total, and not on how I split the training into segments.
   `dataset_size` and `last_batch` never change a total, a phase or a multiplier.
5. My resume offset is always smaller than my dataset.
6. If my records contradict each other, I get a list of the problems and no position.
7. The package reads nothing outside the one folder that I hand it, and changes nothing.
8. If I give my weights' step and get a history, it has exactly that many steps. Giving the step
   never changes a position, and never takes a problem off the list.
9. If I stop at any step and resume from the plan with the same loader, I reach the same epoch and
   offset as if I'd never stopped.
10. The workers' skips add up to the offset.
11. `latest.checkpoint.json` is the only record that's ever left out of my folder. Adding it as a
    copy of a valid record never changes a history, a position, a plan or a list of problems.
    Refreshing it after its record is saved never causes a problem, even during my read, if my
    trainer renames its files into place, or removes a latest link and links it again.
12. If my records follow on from step 0, a total that's right is never blamed, and every figure that
    I'm told to expect is the true sum.

## Other rules

### Files
- A record can have comments and trailing commas. `640.0` counts as a whole number.
- Any of a segment's eight fields makes a record malformed if it's given twice, or holds `NaN` or
  `Infinity`. A trainer's own field can be given twice. Only the three optional fields can be null.
- A syntax error on a file's first line is told by its byte, counting from 0 at the very start of
  the file. One on a later line is told by its line and column.
- Hidden files aren't skipped, so the `._1.checkpoint.json` that macOS leaves on some disks is
  malformed.
- A folder that doesn't exist is an `io.Error`, and not a new run. So is a subfolder that's named
  like a record.
- A link's path goes outside the folder if any link on its way does. A link that stays inside counts
  as a copy of the file that it leads to.
- `latest.checkpoint.json` repeats a record if all eight of a segment's fields are the same. A null
  is the same as a field that's left out, but a stated value isn't, even `"carry"`.

### Problems
- If any record is malformed, only the malformed ones are listed, since their steps would look like
  gaps.
- Gaps and overlaps are listed first, and then totals, each in step order. Records that end after
  the resume step come last, in training order, even those that have no steps.
- If no record reaches the resume step, the gap runs from the furthest end of any record, or from 0
  if there are none.
- Every record that overlaps another is named, but not every pair: each is listed with the earlier
  record that reaches furthest.
- A record with no steps adds nothing, but its size and ending have to be valid. It overlaps a
  record that it's inside, but not a copy of itself, since they share no step.
- A stated total is checked against the sum of the steps, which goes on from the records that end at
  its first step. It's listed unless it equals that sum or only carries on a mistake, which means
  that it's the last total stated plus the steps since. So a mistake that's made again after a
  different total is listed again. There are three exceptions:
  - After a gap, the sum starts again from the first total that's stated, which isn't checked, even
    if it has fallen.
  - The same goes where several records with steps end at one step and aren't known to agree. If
    they differ only in what they state, the next total isn't checked, but the sum goes on.
  - Once the sum is too large for an Int, no total that goes on from it is checked.

### Positions and plans
- With a warmup, the multiplier for the very first step is 0.
- The offset counts samples of the whole dataset, and not of one worker's share.
- A plan's steps in this epoch don't stop at the end of the schedule.

### The fake folder
- The fake trainer panics if it trains while it drops and its batch is larger than its dataset.
