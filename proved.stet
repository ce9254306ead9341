// Rules that compare two histories. This file is only here for its proofs.

import ./history { History }
import ./schedule { Schedule }
import ./segment { Positive, samples_in }

pub proof fn only_the_total_matters(
  a: History,
  b: History,
  plan: Schedule,
  dataset_size: Positive,
) {
  require samples_in(a.records) == samples_in(b.records)

  claim if a.position(plan, dataset_size) returns first {
    if b.position(plan, dataset_size) returns second { identical(first, second) }
  }
}
