// Rebuilds a training run's position from its checkpoint records, counting in samples seen rather
// than optimizer steps, so that a run can resume with a different batch size.

pub module

import ./history
import ./problem
import ./segment

pub type Count = segment.Count
pub type Positive = segment.Positive
pub type Segment = segment.Segment
pub type Record = segment.Record
pub type History = history.History
pub type Problem = problem.Problem
pub type BadHistory = problem.BadHistory
