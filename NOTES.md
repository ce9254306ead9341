# Notes

## Open questions about the spec
- **What does a record look like?** SPEC.md gives no format. Here it's one JSON file for each
  segment, which also says at which step the segment starts, so that a missing record can be noticed.
- **Do two records of the same steps contradict each other if their batch sizes agree?** Here they
  do, even if one is a copy of the other. Adding both would count those steps twice, and dropping
  one would be a guess.
- **Is a folder with no records a new run?** Here it is, at sample 0. So a wrong folder that exists
  looks like a new run too. A folder that doesn't exist is an error.
- **Does a run skip the last partial batch of each epoch?** Here it doesn't: batches run on from one
  epoch into the next. A data loader that drops that batch would need a different offset.

## Rules that must always hold
1. My total is the sum, over all segments, of steps × micro-batch × accumulation × workers.
2. My total never goes down from one record to the next.
3. My multiplier is always between zero and one.
4. My multiplier depends only on the total, and not on how I split the training into segments.
5. My resume offset is always smaller than my dataset.
6. If my records contradict each other, I get a list of the problems and no position.
7. The package reads the one folder that I hand it, and changes nothing.
