// Rebuilds a training run's position from its checkpoint records, counting in samples seen rather
// than optimizer steps, so that a run can resume with a different batch size.

pub module

import ./history
import ./position
import ./problem
import ./schedule
import ./segment

pub type Count = segment.Count
pub type Positive = segment.Positive
pub type Segment = segment.Segment
pub type Record = segment.Record
pub type History = history.History
pub type Problem = problem.Problem
pub type BadHistory = problem.BadHistory
pub type Fraction = schedule.Fraction
pub type Decay = schedule.Decay
pub type Phase = schedule.Phase
pub type Schedule = schedule.Schedule
pub type Position = position.Position
