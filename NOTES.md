# Notes

## Open questions about the spec
- **What does a record look like?** SPEC.md gives no format. Here it's one JSON file for each
  segment, which also says at which step the segment starts, so that a missing record can be noticed.
- **Do two records of the same steps contradict each other if their batch sizes agree?** Here they
  do, even if one is a copy of the other. Adding both would count those steps twice, and dropping
  one would be a guess.
- **Is a folder with no records a new run?** Here it is, at sample 0. So a wrong folder that exists
  looks like a new run too. A folder that doesn't exist is an error.
- **Does a run skip the last partial batch of each epoch?** Here it doesn't: batches run on from one
  epoch into the next. A data loader that drops that batch would need a different offset.
- **Should a total that falls across a gap be listed too?** Here only the gap is, so the run is
  refused, but the totals aren't compared until the gap is filled. Listing it needs a new kind of
  problem, since there's no expected total to give.
- **Should a caller be able to say which step it resumes from?** Here it can't. So if the newest
  record is lost, nothing shows it, and the position is that of the record before. A caller can
  compare `steps_done()` with the step of the weights that it loads.
- **Should links and hidden files that are named like records be skipped?** Here they aren't. A
  `latest.checkpoint.json` link is an overlap, and the `._1.checkpoint.json` that macOS leaves on
  some disks is malformed.
- **Does a record with no steps contradict a segment that it lies inside?** Here it's an overlap,
  since the run stood at that step and no record ends there. The total would be the same without it.

## Rules that must always hold
1. My total is the sum, over all segments, of steps × micro-batch × accumulation × workers.
2. My total never goes down from one record to the next.
3. My multiplier is always between zero and one.
4. My multiplier depends only on the total, and not on how I split the training into segments.
5. My resume offset is always smaller than my dataset.
6. If my records contradict each other, I get a list of the problems and no position.
7. The package reads the one folder that I hand it, and changes nothing.

## Other rules
- A segment can have no steps, and adds nothing.
- If any record is malformed, only the malformed ones are listed, since their steps would look like
  gaps.
- Only `samples_seen` can be left out or null. Any of a segment's six fields makes a record malformed
  if it's given twice, but a trainer's own field doesn't. `640.0` counts as a whole number.
- A record can have comments and trailing commas. `NaN` or `Infinity` in one of a segment's six
  fields makes it malformed.
- Gaps and overlaps are listed first, and then totals, each in step order.
- Every record that overlaps another is named, but not every pair: each is listed with the earlier
  record that reaches furthest.
- A record's stated total is checked against the total at its first step, which comes from the
  records that end there. It isn't checked after a gap, or if several records with steps end there
  and aren't known to agree. After a wrong total, checking goes on from the stated one, so that one
  mistake isn't blamed on every later record.
- A link that leads out of the folder, or a folder that's named like a record, is an `io.Error`.
- With a warmup, the multiplier for the very first step is 0.
- The offset counts samples of the whole dataset, and not of one worker's share. It assumes that the
  dataset has had the same size throughout the run.
