// Rules about whole histories. This file is only here for its proofs.

import ./history { History, last_step_counts_all }
import ./problem { follow_on }
import ./schedule { Schedule }
import ./segment { Count, Positive, Record, all_carry, samples_in, steps_in }

pub proof fn only_the_total_matters(
  a: History,
  b: History,
  plan: Schedule,
  dataset_size: Positive,
) {
  require samples_in(a.records) == samples_in(b.records)

  claim if a.position(plan, dataset_size) returns first {
    if b.position(plan, dataset_size) returns second {
      first.samples_seen == second.samples_seen
        and first.phase == second.phase
        and identical(first.multiplier, second.multiplier)
        and if all_carry(a.records, dataset_size) and all_carry(b.records, dataset_size) {
          identical(first, second)
        }
    }
  }
}

// Giving the step never changes a position, and never lets through records that are refused
// without it.
pub proof fn the_step_only_refuses(records: [Record], resume_step: Count) {
  claim if History(records) fails { History(records, resume_step) fails }
  claim if History(records, resume_step) returns checked {
    if History(records) returns plain { identical(checked, plain) }
  }
}

// No step is counted twice or left out, and none is counted that the run hasn't reached.
pub proof fn each_step_counts_once(history: History, step: Count) {
  claim records_with(history.records, step) == if step < history.steps_done() { 1 } else { 0 }

  covered_once(history.records, step)
}

spec fn records_with(records: [Record], step: Int) -> Int {
  records.count(record => 0 <= step - record.segment.first_step < record.segment.steps)
}

proof fn covered_once(records: [Record], step: Count) {
  require follow_on(records)
  claim records_with(records, step) == if step < steps_in(records) { 1 } else { 0 }

  last_step_counts_all(records)
  if records.size > 0 { covered_once(records[..records.size - 1], step) }
}
