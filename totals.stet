// Checks the totals that a run's records state against the sum of their steps.

import ./good_history { add_up, follow_on, start_due }
import ./problem { Problem }
import ./segment { Count, Record, Segment, samples_in }

// Lists the totals that are wrong or too large, in records that are in training order.
pub fn total_problems(records: [Record]) -> List<Problem> {
  claim if follow_on(records) { result.is_empty() == add_up(records) }
  claim if follow_on(records) {
    every problem in result { blames_fairly(problem, records) }
  }

  // A record goes on from the total at its first step.
  var problems = List<Problem>(), total_at = Map<Count, Total>()
  total_at[0] = :known(sum: 0, slip: 0)
  for at, record in records {
    invariant if follow_on(records) { problems.is_empty() == add_up(records[..at]) }

    // Blame is fair because the sum that a record goes on from is true, whatever was stated.
    invariant if follow_on(records) {
      every problem in problems { blames_fairly(problem, records) }
    }

    invariant if follow_on(records) {
      match total_at.get(start_due(records, at)) {
        some(:known(sum, slip)) =>
          sum == samples_in(records[..at]) and (slip == 0 or not problems.is_empty())
        some(:too_large) => not problems.is_empty()
        else => false
      }
    }

    invariant if follow_on(records) {
      every step: Count {
        if total_at.has(step) { step <= start_due(records, at) }
      }
    }

    segment = record.segment
    before = total_at.get(segment.first_step) else :unknown

    // A record with no steps can't settle a dispute, since it may belong to either side.
    if segment.steps == 0 and before.is_disputed_at(segment.first_step) { continue }

    counted = before.plus(segment)
    if problem_with(record, before, counted) is some(problem) { problems.push(problem) }
    note_end(edit total_at, segment, counted.stated_as(segment.samples_seen))
  }

  problems
}

// Takes the totals before and after the record's steps were counted.
fn problem_with(record: Record, before: Total, counted: Total) -> Problem? {
  if counted is :too_large and before is not :too_large { return :too_many_samples(record.name) }

  recorded = try record.segment.samples_seen
  :known(sum, last_slip) = counted else return none
  is_right = recorded == sum
  carries_on_a_mistake = recorded - sum == last_slip
  if is_right or carries_on_a_mistake { none } else { :wrong_total(record.name, recorded, sum) }
}

// A segment with steps is a rival to any other that ends where it does. One with no steps goes on
// from the total that's there, and so replaces it.
fn note_end(edit total_at: Map<Count, Total>, segment: Segment, total: Total) {
  step = segment.end_step()
  total_at[step] = if segment.steps > 0 and total_at.get(step) is some(rival) {
    total.in_common_with(rival, step)
  } else {
    total
  }
}

// What's known of the total at a step.
type Total =
  // The steps add up to sum. The last total that was stated was too high by slip, which is 0 if it
  // was right and negative if it was too low.
  | known(sum: Count, slip: Int)
  // After a gap, until a record states a total.
  | unknown
  // Several records end at that step and aren't known to agree, and nothing says which the run went
  // on from. This too lasts until a record states a total. There's still a sum if they share one.
  | disputed(step: Count, sum: Count?)
  // The sum doesn't fit in an Int, so there's no figure to tell a later record.
  | too_large

fn Total.sum(self) -> Count? {
  match self {
    :known(sum, _) => sum
    :disputed(_, sum) => sum
    :unknown | :too_large => none
  }
}

fn Total.is_disputed_at(self, step: Count) -> Bool { self is :disputed(at, _) and at == step }

// Adds the segment's samples to the sum, if there is one.
fn Total.plus(self, segment: Segment) -> Total {
  before = @sum() else return self
  sum = segment.total_after(before) else return :too_large
  match self {
    :known(_, slip) => :known(sum, slip)
    :disputed(step, _) => :disputed(step, sum)
    :unknown | :too_large => never
  }
}

// A stated total starts a sum if there's none, but never replaces one.
fn Total.stated_as(self, samples_seen: Count?) -> Total {
  recorded = samples_seen else return self
  if self is :too_large { return self }

  sum = @sum() else recorded
  :known(sum, slip: recorded - sum)
}

// Returns what's known at a step, whichever of the two the run went on from.
fn Total.in_common_with(self, rival: Total, step: Count) -> Total {
  if self is :known(_, _) | :too_large and self == rival { return self }

  :disputed(step, sum: if @sum() == rival.sum() { @sum() } else { none })
}

// A problem with a total names a record whose total really is wrong or too large, and the figure
// that it expects is the sum of the steps.
pub spec fn blames_fairly(problem: Problem, records: [Record]) -> Bool {
  match problem {
    :wrong_total(name, recorded, expected) => recorded != expected and any at, record in records {
      record.name == name
        and record.segment.samples_seen == recorded
        and samples_in(records[..at + 1]) == expected
    }
    :too_many_samples(name) => any at, record in records {
      record.name == name and samples_in(records[..at + 1]) > Int.max_value()
    }
    else => true
  }
}
