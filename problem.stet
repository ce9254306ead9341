// The reasons why a run's records don't add up to one position.

import ./segment { Count, Record, samples_in, steps_in }

pub type Problem =
  // The file doesn't hold a valid segment.
  | malformed(record: Text, reason: Text)
  // No record covers the steps from first_step up to, but not including, end_step.
  | gap(first_step: Count, end_step: Count)
  // The later record starts before the earlier one ends.
  | overlap(earlier: Text, later: Text)
  // The record's samples_seen isn't what the steps add up to.
  | wrong_total(record: Text, recorded: Count, expected: Count)
  // With this record, the total no longer fits in an Int.
  | too_many_samples(record: Text)
  // The record ends after the step that the caller resumes from.
  | ends_after_step(record: Text, resume_step: Count)

pub Problem is Shown {
  fn text(self) -> Text {
    match self {
      :malformed(record, reason) => "{record} isn't a valid record: {reason}"
      :gap(first_step, end_step) => "no record covers steps {first_step} to {end_step - 1}"
      :overlap(earlier, later) => "{later} starts before {earlier} ends"
      :wrong_total(record, recorded, expected) =>
        "{record} says {recorded} samples were seen, but its steps make it {expected}"
      :too_many_samples(record) => "{record} takes the total past {Int.max_value()} samples"
      :ends_after_step(record, resume_step) =>
        "{record} ends after step {resume_step}, where the run is to resume"
    }
  }
}

pub data BadHistory { problems: List<Problem> }

pub BadHistory is Shown {
  fn text(self) -> Text { @problems.map(problem => "{problem}").join("; ") }
}

// Lists the gaps and overlaps in records that are in training order. The last is a gap up to the
// resume step, if no record reaches it.
pub fn step_problems(records: [Record], resume_step: Count?) -> List<Problem> {
  claim result.is_empty()
    == (follow_on(records) and if resume_step is some(step) { step <= steps_in(records) })

  // One long record can overlap several, so each is compared with the one that reaches furthest.
  var problems = List<Problem>(), covered: Count = 0, furthest = ""
  for at, record in records {
    invariant if problems.is_empty() { covered == start_due(records, at) }
    invariant problems.is_empty() == follow_on(records[..at])
    invariant if problems.is_empty() { covered == steps_in(records[..at]) }

    first_step = record.segment.first_step
    if first_step > covered { problems.push(:gap(covered, first_step)) }
    if first_step < covered { problems.push(:overlap(furthest, record.name)) }
    if record.segment.end_step() > covered {
      covered = record.segment.end_step()
      furthest = record.name
    }
  }

  if resume_step is some(step) and step > covered { problems.push(:gap(covered, step)) }
  problems
}

// Lists the records that end after the resume step, in the order that they're given.
pub fn late_problems(records: [Record], resume_step: Count) -> List<Problem> {
  claim result.is_empty() == every record in records { record.segment.end_step() <= resume_step }

  late = records.filter(record => record.segment.end_step() > resume_step)
  late.map(record => Problem.ends_after_step(record.name, resume_step))
}

// Lists the totals that are wrong or too large, in records that are in training order.
pub fn total_problems(records: [Record]) -> List<Problem> {
  claim if follow_on(records) { result.is_empty() == add_up(records) }
  claim if follow_on(records) {
    every problem in result { blames_fairly(problem, records) }
  }

  // A record goes on from the total at its first step. That's disputed if several records' steps
  // end there, unless they're known to agree, since nothing says which of them the run went on
  // from.
  var problems = List<Problem>(), total_at = Map<Count, Total>(), disputed = Set<Count>()
  total_at[0] = :known(0, 0)
  for at, record in records {
    invariant if follow_on(records) { problems.is_empty() == add_up(records[..at]) }
    invariant if follow_on(records) {
      every problem in problems { blames_fairly(problem, records) }
    }

    invariant if follow_on(records) {
      match total_at.get(start_due(records, at)) {
        some(:known(sum, some(slip))) =>
          sum == samples_in(records[..at]) and (slip == 0 or not problems.is_empty())
        some(:too_large) => not problems.is_empty()
        else => false
      }
    }

    invariant if follow_on(records) {
      disputed.is_empty() and every step: Count {
        if total_at.has(step) { step <= start_due(records, at) }
      }
    }

    // A record with no steps can't settle a dispute, since it may belong to either side.
    (first_step, end_step) = (record.segment.first_step, record.segment.end_step())
    if end_step == first_step and disputed.has(first_step) { continue }

    var total = total_at.get(first_step) else :unknown
    if total is :known(before, slip) {
      total = if record.segment.total_after(before) is some(sum) {
        :known(sum, slip)
      } else {
        :too_large
      }

      if total is :too_large { problems.push(:too_many_samples(record.name)) }
    }

    // One mistake isn't blamed on the later records that only carry it on.
    if record.segment.samples_seen is some(recorded) {
      if total is :known(sum, some(slip)) and recorded != sum and recorded - sum != slip {
        problems.push(:wrong_total(record.name, recorded, sum))
      }

      total = total.stated_as(recorded)
    }

    if end_step > first_step and total_at.get(end_step) is some(other) {
      total = total.in_common_with(other)
      if total is not :known(_, some(_)) { disputed.add(end_step) }
    }

    total_at[end_step] = total
  }

  problems
}

// What's known of the total at a step.
type Total =
  // After a gap or a dispute, until a record states it again.
  | unknown
  // The steps add up to sum. The last total that was stated was off by slip, unless that's
  // disputed.
  | known(sum: Count, slip: Int?)
  // The sum doesn't fit in an Int, so there's no figure to tell a later record.
  | too_large

// A stated total never replaces a sum.
fn Total.stated_as(self, recorded: Count) -> Total {
  match self {
    :unknown => :known(recorded, 0)
    :known(sum, _) => :known(sum, recorded - sum)
    :too_large => :too_large
  }
}

// Returns what's known whichever of the two the run went on from.
fn Total.in_common_with(self, other: Total) -> Total {
  if self == other { return self }
  if self is :known(sum, _) and other is :known(other_sum, _) and sum == other_sum {
    return :known(sum, none)
  }

  :unknown
}

// A problem with a total names a record whose total really is wrong or too large, and the figure
// that it expects is the sum of the steps.
pub spec fn blames_fairly(problem: Problem, records: [Record]) -> Bool {
  match problem {
    :wrong_total(name, recorded, expected) => recorded != expected and any at, record in records {
      record.name == name
        and record.segment.samples_seen == recorded
        and samples_in(records[..at + 1]) == expected
    }
    :too_many_samples(name) => any at, record in records {
      record.name == name and samples_in(records[..at + 1]) > Int.max_value()
    }
    else => true
  }
}

// Each running total fits in an Int, and is what its record says, if it says.
pub spec fn add_up(records: [Record]) -> Bool {
  every at, record in records {
    samples_in(records[..at + 1]) <= Int.max_value()
      and if record.segment.samples_seen is some(stated) { stated == samples_in(records[..at + 1]) }
  }
}

// The first record starts at step 0, and each of the others starts where the one before it ends.
pub spec fn follow_on(records: [Record]) -> Bool {
  every at, record in records { record.segment.first_step == start_due(records, at) }
}

spec fn start_due(records: [Record], at: Int) -> Int {
  if 0 < at <= records.size {
    records[at - 1].segment.first_step + records[at - 1].segment.steps
  } else {
    0
  }
}
