// Checks that a run's records cover each of its steps once, and end at the resume step.

import ./good_history { follow_on, start_due }
import ./problem { Problem }
import ./segment { Count, Record, steps_in }

// Lists the gaps and overlaps in records that are in training order. The last is a gap up to the
// resume step, if no record reaches it.
pub fn step_problems(records: [Record], resume_step: Count?) -> List<Problem> {
  claim result.is_empty()
    == (follow_on(records) and if resume_step is some(step) { step <= steps_in(records) })
  claim every problem in result { problem is :gap(_, _) | :overlap(_, _) }

  // One long record can overlap several, so each is compared with the one that reaches furthest.
  var problems = List<Problem>(), covered: Count = 0, furthest = ""
  for at, record in records {
    invariant if problems.is_empty() { covered == start_due(records, at) }
    invariant problems.is_empty() == follow_on(records[..at])
    invariant if problems.is_empty() { covered == steps_in(records[..at]) }

    first_step = record.segment.first_step
    if first_step > covered { problems.push(:gap(covered, first_step)) }
    if first_step < covered { problems.push(:overlap(furthest, record.name)) }
    if record.segment.end_step() > covered {
      covered = record.segment.end_step()
      furthest = record.name
    }
  }

  if resume_step is some(step) and step > covered { problems.push(:gap(covered, step)) }
  problems
}

// Lists the records that end after the resume step, in the order that they're given.
pub fn late_problems(records: [Record], resume_step: Count) -> List<Problem> {
  claim result.is_empty() == every record in records { record.segment.end_step() <= resume_step }
  claim every problem in result { problem is :ends_after_step(_, _) }

  late = records.filter(record => record.segment.end_step() > resume_step)
  late.map(record => Problem.ends_after_step(record.name, resume_step))
}
