# Notes

## Open questions about the spec
- What if `latest.checkpoint.json` is a link that goes outside, and the folder also has a subfolder
  that I may not list, such as `lost+found`? The disk says only "denied" of that link, as it does of
  one that leads into the subfolder. The first is to be left out, and the second is to be an error.
  Leaving out the second could lose steps that only it records (rule 1), so both are an `io.Error`.
- Should rule 15 cover a trainer that writes over `latest.checkpoint.json` in place, as `cp` does?
  A read can find that file half written, which looks just like one that was cut short for good, and
  is malformed. So the rule holds for a trainer that renames it into place, or removes it and links
  it again.

## Rules that must always hold
1. My total is the sum, over all segments, of steps × micro-batch × accumulation × workers.
2. My total never goes down from one record to the next.
3. My multiplier is always between zero and one.
4. My multiplier depends only on the total, and not on how I split the training into segments.
5. My resume offset is always smaller than my dataset.
6. If my records contradict each other, I get a list of the problems and no position.
7. The package reads nothing outside the one folder that I hand it, and changes nothing.
8. If I give my weights' step and get a history, it has exactly that many steps.
9. Giving the step never changes a position, and never lets through records that are refused without
   it.
10. If I stop at any step and resume from the plan with the same loader, I reach the same epoch and
    offset as if I'd never stopped.
11. The workers' skips add up to the offset.
12. `dataset_size` and `last_batch` never change a total, a phase or a multiplier.
13. Adding `latest.checkpoint.json` as a copy of one of my folder's valid records never changes a
    history, a position, a plan or a list of problems.
14. If my folder has no `latest.checkpoint.json`, none of its records is left out.
15. A `latest.checkpoint.json` that's refreshed after its record is saved never causes a problem,
    even if that happens during my read.
16. If my records follow on from step 0, a total that's right is never blamed, and every figure that
    I'm told to expect is the true sum.

## Other rules
- A record is one JSON file for each segment, in README.md's format. It can have comments and
  trailing commas, and `NaN` or `Infinity` in a trainer's own fields. In one of a segment's eight
  fields, those words make it malformed.
- A segment can have no steps, and adds nothing.
- A copy of a record or a link to one is an overlap, unless it's a folder's
  `latest.checkpoint.json`. So is a record with no steps inside another.
- A copy of a record with no steps shares no step with it, so it isn't an overlap.
- A valid `latest.checkpoint.json` that repeats no record is a record like any other. It counts if
  it fits, and is named in a problem if it doesn't.
- `latest.checkpoint.json` repeats a record if all eight of a segment's fields are the same. A null
  is the same as a field that's left out, but a stated value isn't, even `"carry"`.
- A syntax error on a file's first line is told by its byte, counting from 0 at the very start of
  the file. One on a later line is told by its line and column.
- Hidden files aren't skipped, so the `._1.checkpoint.json` that macOS leaves on some disks is
  malformed.
- A folder that doesn't exist is an `io.Error`, and not a new run.
- If any record is malformed, only the malformed ones are listed, since their steps would look like
  gaps.
- Only `samples_seen`, `dataset_size` and `last_batch` can be left out or null. Any of a segment's
  eight fields makes a record malformed if it's given twice, but a trainer's own field doesn't.
  `640.0` counts as a whole number.
- A record with no steps is passed over for the position, but its size and ending still have to be
  valid.
- Gaps and overlaps are listed first, and then totals, each in step order. Records that end after
  the resume step come last, in training order, even those that have no steps.
- If no record reaches the resume step, the gap runs from the furthest end of any record, or from 0
  if there are none. Giving the step takes no problem off the list.
- Every record that overlaps another is named, but not every pair: each is listed with the earlier
  record that reaches furthest.
- A record's stated total is checked against the sum of the steps, which goes on from the records
  that end at its first step. The sum runs from step 0, or, where it's unknown, from the first total
  that's stated after that. A total that equals the sum is never listed, and a wrong one is told it.
- A total isn't checked after a gap, or if several records with steps end at its first step and
  aren't known to agree. If they agree on the sum and differ only in what they state, the sum goes
  on to be checked in later records.
- A total that only carries on a mistake isn't listed. That's one that's the last total stated plus
  the steps since, so a mistake that's made again after a different total is listed again.
- Once the sum is too large for an Int, no total that goes on from it is checked.
- Where a total falls across a gap, only the gap is listed.
- A folder that's named like a record is an `io.Error`.
- A link's path goes outside the folder if any link on its way does.
- With a warmup, the multiplier for the very first step is 0.
- A record with no `last_batch` carries, whatever the records around it do.
- The offset counts samples of the whole dataset, and not of one worker's share.
- A plan's steps in this epoch don't stop at the end of the schedule.
- The fake trainer panics if it trains while it drops and its batch is larger than its dataset.
