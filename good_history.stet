// What it takes for records in training order to be one history. This file is only here for the
// proofs, which show that the code refuses just the records that fall short of it.

import ./segment { Record, samples_in }

// Each running total fits in an Int, and is what its record says, if it says.
pub spec fn add_up(records: [Record]) -> Bool {
  every at, record in records {
    samples_in(records[..at + 1]) <= Int.max_value()
      and if record.segment.samples_seen is some(stated) { stated == samples_in(records[..at + 1]) }
  }
}

// The first record starts at step 0, and each of the others starts where the one before it ends.
pub spec fn follow_on(records: [Record]) -> Bool {
  every at, record in records { record.segment.first_step == start_due(records, at) }
}

pub spec fn start_due(records: [Record], at: Int) -> Int {
  if 0 < at <= records.size {
    records[at - 1].segment.first_step + records[at - 1].segment.steps
  } else {
    0
  }
}
