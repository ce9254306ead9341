// Rebuilds a training run's position from its checkpoint records, counting in samples seen rather
// than optimizer steps, so that a run can resume with a different batch size.

pub module

import grants
import io

import ./checkpoints { read_records }
import ./history
import ./loader
import ./plan
import ./position
import ./problem
import ./schedule
import ./segment

pub type Count = segment.Count
pub type Positive = segment.Positive
pub type LastBatch = segment.LastBatch
pub type Segment = segment.Segment
pub type Record = segment.Record
pub type History = history.History
pub type Problem = problem.Problem
pub type BadHistory = problem.BadHistory
pub type Fraction = schedule.Fraction
pub type Decay = schedule.Decay
pub type Phase = schedule.Phase
pub type Schedule = schedule.Schedule
pub type Position = position.Position
pub type Loader = loader.Loader
pub type Plan = plan.Plan

// A file in the folder is a record if its name ends with this. It holds one Segment, as JSON.
pub const record_suffix: Str = checkpoints.record_suffix

// Reads the records that are directly in the folder, and checks them against each other. If they
// don't add up to one history, this fails with a list of the problems. latest.checkpoint.json is
// left out if it repeats another record, or is a link whose path goes outside the folder.
//
// resume_step is how many optimizer steps the caller's weights have had, and the records have to
// end exactly there. Without it, a lost newest record or a wrong folder can't be noticed.
pub fn read_history(folder: grants.Readable, resume_step: Count? = none) -> History
    fails BadHistory | io.Error uses files.read {
  // No file is opened but the latest file and the folder's listed records, by any route.
  claim never uses files except [
    grants.Readable.list_names,
    grants.Readable.read,
    grants.Readable.stat,
    grants.Readable.walk,
  ]

  claim before grants.Readable.read(_, name, _) {
    name == "latest.checkpoint.json"
      or (name.ends_with(".checkpoint.json")
        and any grants.Readable.list_names(_, path) returned names {
          path == "." and names.has(name)
        })
  }

  // The listing is never older than the latest file, so it has every record that was saved first.
  claim before grants.Readable.read(_, name, _) {
    if name == "latest.checkpoint.json" { grants.Readable.list_names(_, ".") never called }
  }

  // A history is never ahead of the caller's weights, or behind them.
  claim if succeeds and resume_step is some(step) { result.steps_done() == step }

  // The history has every record that was read, and no others.
  claim if succeeds {
    any read_records(_) returned records { is_permutation(result.records, records) }
  }

  // The step does for a folder just what it does for a list of those records.
  claim before History.new(given, step) {
    step == resume_step and any read_records(_) returned records { given == records }
  }

  claim if succeeds {
    any History.new(_, _) returned found { identical(result, found) }
  }

  claim never panics
  claim fails == (read_records failed or History.new failed)
  claim if fails BadHistory(bad) { not bad.problems.is_empty() }

  History(read_records(folder), resume_step)
}
