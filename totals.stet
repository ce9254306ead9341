// Checks the totals that a run's records state against the sum of their steps.

import ./good_history { add_up, follow_on, start_due }
import ./problem { Problem }
import ./segment { Count, Record, samples_in }

// Lists the totals that are wrong or too large, in records that are in training order.
pub fn total_problems(records: [Record]) -> List<Problem> {
  claim if follow_on(records) { result.is_empty() == add_up(records) }
  claim if follow_on(records) {
    every problem in result { blames_fairly(problem, records) }
  }

  // A record goes on from the total at its first step. That's disputed if several records' steps
  // end there, unless they're known to agree, since nothing says which of them the run went on
  // from.
  var problems = List<Problem>(), total_at = Map<Count, Total>(), disputed = Set<Count>()
  total_at[0] = :known(0, 0)
  for at, record in records {
    invariant if follow_on(records) { problems.is_empty() == add_up(records[..at]) }
    invariant if follow_on(records) {
      every problem in problems { blames_fairly(problem, records) }
    }

    invariant if follow_on(records) {
      match total_at.get(start_due(records, at)) {
        some(:known(sum, some(slip))) =>
          sum == samples_in(records[..at]) and (slip == 0 or not problems.is_empty())
        some(:too_large) => not problems.is_empty()
        else => false
      }
    }

    invariant if follow_on(records) {
      disputed.is_empty() and every step: Count {
        if total_at.has(step) { step <= start_due(records, at) }
      }
    }

    // A record with no steps can't settle a dispute, since it may belong to either side.
    (first_step, end_step) = (record.segment.first_step, record.segment.end_step())
    if end_step == first_step and disputed.has(first_step) { continue }

    var total = total_at.get(first_step) else :unknown
    if total is :known(before, slip) {
      total = if record.segment.total_after(before) is some(sum) {
        :known(sum, slip)
      } else {
        :too_large
      }

      if total is :too_large { problems.push(:too_many_samples(record.name)) }
    }

    // One mistake isn't blamed on the later records that only carry it on.
    if record.segment.samples_seen is some(recorded) {
      if total is :known(sum, some(slip)) and recorded != sum and recorded - sum != slip {
        problems.push(:wrong_total(record.name, recorded, sum))
      }

      total = total.stated_as(recorded)
    }

    if end_step > first_step and total_at.get(end_step) is some(other) {
      total = total.in_common_with(other)
      if total is not :known(_, some(_)) { disputed.add(end_step) }
    }

    total_at[end_step] = total
  }

  problems
}

// What's known of the total at a step.
type Total =
  // After a gap or a dispute, until a record states it again.
  | unknown
  // The steps add up to sum. The last total that was stated was off by slip, unless that's
  // disputed.
  | known(sum: Count, slip: Int?)
  // The sum doesn't fit in an Int, so there's no figure to tell a later record.
  | too_large

// A stated total never replaces a sum.
fn Total.stated_as(self, recorded: Count) -> Total {
  match self {
    :unknown => :known(recorded, 0)
    :known(sum, _) => :known(sum, recorded - sum)
    :too_large => :too_large
  }
}

// Returns what's known whichever of the two the run went on from.
fn Total.in_common_with(self, other: Total) -> Total {
  if self == other { return self }
  if self is :known(sum, _) and other is :known(other_sum, _) and sum == other_sum {
    return :known(sum, none)
  }

  :unknown
}

// A problem with a total names a record whose total really is wrong or too large, and the figure
// that it expects is the sum of the steps.
pub spec fn blames_fairly(problem: Problem, records: [Record]) -> Bool {
  match problem {
    :wrong_total(name, recorded, expected) => recorded != expected and any at, record in records {
      record.name == name
        and record.segment.samples_seen == recorded
        and samples_in(records[..at + 1]) == expected
    }
    :too_many_samples(name) => any at, record in records {
      record.name == name and samples_in(records[..at + 1]) > Int.max_value()
    }
    else => true
  }
}
