// A run's records in the order that they were trained, and the samples seen after each.

import ./coverage { late_problems, step_problems }
import ./cursor { Cursor }
import ./epochs { spot_after }
import ./good_history { add_up, follow_on }
import ./loader { Loader }
import ./plan { Plan, is_fewest, plan_at }
import ./position { Position, position_at }
import ./problem { BadHistory }
import ./schedule { Schedule }
import ./segment { Count, Positive, Record, all_carry, samples_in, steps_in }
import ./totals { blames_fairly, total_problems }

pub type History {
  pub readonly records: List<Record>,
  pub readonly totals: List<Count>,  // the samples seen by the end of each record
  cursor: Cursor,
}
  claim follow_on(@records) and add_up(@records)
  claim @totals.size == @records.size
  claim every at, total in @totals { total == samples_in(@records[..at + 1]) }
  claim every at in 1..@totals.size { @totals[at - 1] <= @totals[at] }
  claim @cursor.follows(@records) and @cursor.is_within(samples_in(@records))

// Without this, the private field would stop users from comparing histories.
pub History is Equal

// Puts the records in order and adds them up. They may be given in any order. resume_step is how
// many optimizer steps the caller's weights have had, and the records have to end exactly there.
pub fn History.new(records: [Record], resume_step: Count? = none) -> History fails BadHistory {
  claim never panics
  claim succeeds
    == (follow_on(in_training_order(records))
      and add_up(in_training_order(records))
      and if resume_step is some(step) { steps_in(records) == step })

  claim if succeeds { result.records == in_training_order(records) }
  claim if succeeds { is_permutation(result.records, records) }
  claim if succeeds { result.samples_seen() == samples_in(records) }
  claim if succeeds { result.cursor == Cursor(result.records) }

  // A history is never ahead of the caller's weights, or behind them.
  claim if succeeds and resume_step is some(step) { result.steps_done() == step }

  // A refusal always says why.
  claim if fails BadHistory(bad) { not bad.problems.is_empty() }

  // Correcting the totals as I'm told never breaks a good record.
  claim if fails BadHistory(bad) and follow_on(in_training_order(records)) {
    every problem in bad.problems { blames_fairly(problem, in_training_order(records)) }
  }

  ordered = in_training_order(records)
  var problems = step_problems(ordered, resume_step) + total_problems(ordered)
  if resume_step is some(step) { problems += late_problems(ordered, step) }
  proof if follow_on(ordered) { last_step_counts_all(ordered) }
  if not problems.is_empty() { fail BadHistory { problems } }

  var totals = List<Count>(), total: Count = 0
  for at, record in ordered {
    invariant total == samples_in(ordered[..at])

    total = record.segment.total_after(total) else never
    totals.push(total)
  }

  cursor = Cursor(ordered)
  History { records: ordered, totals, cursor }
}

pub fn History.samples_seen(self) -> Count {
  claim result == samples_in(@records)

  if @totals.last() is some(total) { total } else { 0 }
}

// Returns where to resume, with a dataset of this size.
pub fn History.position(self, schedule: Schedule, dataset_size: Positive) -> Position {
  claim never panics
  claim result.samples_seen == samples_in(@records)
  claim (result.phase == :warmup) == (samples_in(@records) < schedule.warmup_samples)
  claim (result.phase == :finished) == (samples_in(@records) >= schedule.total_samples)
  claim identical(result.multiplier, schedule.multiplier_at(result.samples_seen))
  claim result.offset < dataset_size
  claim result.spot() == spot_after(@records, dataset_size)

  // If batches always ran on through the same data, resuming neither repeats a sample nor skips
  // one.
  claim if all_carry(@records, dataset_size) {
    result.epoch * dataset_size + result.offset == samples_in(@records)
  }

  proof if all_carry(@records, dataset_size) { epochs.carried_records(@records, dataset_size) }
  position_at(@samples_seen(), schedule, @cursor.place_in(dataset_size))
}

// Returns how to resume with this loader.
pub fn History.plan(self, schedule: Schedule, loader: Loader) -> Plan {
  claim never panics

  // The position is the history's own, unless the loader drops what's left of the epoch.
  spec feed = loader.feed()
  spec seen = samples_in(@records)
  claim result.position.spot() == feed.settled(spot_after(@records, loader.dataset_size))
  claim result.position.offset < loader.dataset_size
  claim result.position.samples_seen == seen
  claim result.position.phase == @position(schedule, loader.dataset_size).phase
  claim identical(result.position.multiplier, schedule.multiplier_at(result.position.samples_seen))

  claim result.workers == loader.workers
  claim result.steps_in_epoch >= 1
    and feed.fills_epoch(result.position.offset, result.steps_in_epoch)
  claim is_fewest(result.steps_to_finish_warmup, feed.batch, schedule.warmup_samples - seen)
  claim is_fewest(result.steps_to_finish_schedule, feed.batch, schedule.total_samples - seen)

  plan_at(@samples_seen(), schedule, @cursor.place_in(loader.dataset_size), loader)
}

// Returns the number of optimizer steps so far, which is the first_step of the next segment.
pub fn History.steps_done(self) -> Count {
  claim result == steps_in(@records)

  proof last_step_counts_all(@records)
  if @records.last() is some(last) { last.segment.end_step() } else { 0 }
}

pub proof fn last_step_counts_all(records: [Record]) {
  require follow_on(records)
  claim if records.last() is some(last) {
    last.segment.first_step + last.segment.steps == steps_in(records)
  }

  if records.size > 0 { last_step_counts_all(records[..records.size - 1]) }
}

// A segment with no steps goes before one that starts at the same step.
fn in_training_order(records: [Record]) -> List<Record> {
  claim every at in 1..result.size {
    result[at - 1].segment.first_step <= result[at].segment.first_step
  }

  claim every at in 1..result.size {
    if result[at - 1].segment.first_step == result[at].segment.first_step {
      result[at - 1].segment.steps <= result[at].segment.steps
    }
  }

  claim is_permutation(result, records)

  records.sorted_by(record => (record.segment.first_step, record.segment.steps))
}
