// Rules about whole histories. This file is only here for its proofs.

import ./epochs { feed_of, spot_after }
import ./good_history { follow_on }
import ./history { History, last_step_counts_all }
import ./latest { is_latest, without_left_out }
import ./loader { Loader }
import ./plan { Plan, all_are_dealt, dealt_to }
import ./record_file { RecordFile }
import ./schedule { Schedule }
import ./segment { Count, Positive, Record, Segment, all_carry, samples_in, steps_in }

pub proof fn only_the_total_matters(
  a: History,
  b: History,
  schedule: Schedule,
  dataset_size: Positive,
) {
  require samples_in(a.records) == samples_in(b.records)

  claim if a.position(schedule, dataset_size) returns first {
    if b.position(schedule, dataset_size) returns second {
      first.samples_seen == second.samples_seen
        and first.phase == second.phase
        and identical(first.multiplier, second.multiplier)
        and if all_carry(a.records, dataset_size) and all_carry(b.records, dataset_size) {
          identical(first, second)
        }
    }
  }
}

// A dataset's size and an epoch's ending never change a total, a phase or a multiplier.
pub proof fn loading_never_moves_the_schedule(
  a: History,
  b: History,
  schedule: Schedule,
  dataset_size: Positive,
) {
  require a.records.size == b.records.size
  require every at, record in a.records { same_training(record.segment, b.records[at].segment) }

  claim a.totals == b.totals
  claim if a.position(schedule, dataset_size) returns first {
    if b.position(schedule, dataset_size) returns second {
      first.samples_seen == second.samples_seen
        and first.phase == second.phase
        and identical(first.multiplier, second.multiplier)
    }
  }

  prove every size in 0..=a.records.size {
    samples_in(a.records[..size]) == samples_in(b.records[..size])
  }
}

spec fn same_training(a: Segment, b: Segment) -> Bool {
  (a.steps, a.micro_batch, a.accumulation, a.workers)
    == (b.steps, b.micro_batch, b.accumulation, b.workers)
}

// Two runs are the same up to their last records, which this loader trained. One stopped early. If
// it takes the rest of the steps from its plan, it ends where the other did.
pub proof fn stopping_changes_nothing(
  stopped: History,
  unbroken: History,
  earlier: [Record],
  part: Record,
  whole: Record,
  schedule: Schedule,
  loader: Loader,
) {
  require stopped.records == earlier + [part], unbroken.records == earlier + [whole]
  require was_trained_by(part, loader), was_trained_by(whole, loader)
  require part.segment.steps <= whole.segment.steps, whole.segment.steps > 0

  claim loader.feed().stepped(
    stopped.plan(schedule, loader).position.spot(),
    whole.segment.steps - part.segment.steps,
  ) == unbroken.position(schedule, loader.dataset_size).spot()

  goes_on(earlier, part, loader)
  goes_on(earlier, whole, loader)
  epochs.steps_add(
    loader.feed(),
    spot_after(earlier, loader.dataset_size),
    part.segment.steps,
    whole.segment.steps - part.segment.steps,
  )
}

// The record that it then writes gives the same position too.
pub proof fn resuming_changes_nothing(
  resumed: History,
  unbroken: History,
  earlier: [Record],
  part: Record,
  rest: Record,
  whole: Record,
  schedule: Schedule,
  loader: Loader,
) {
  require resumed.records == earlier + [part] + [rest], unbroken.records == earlier + [whole]
  require was_trained_by(part, loader), was_trained_by(rest, loader), was_trained_by(whole, loader)
  require part.segment.steps + rest.segment.steps == whole.segment.steps

  claim resumed.position(schedule, loader.dataset_size).spot()
    == unbroken.position(schedule, loader.dataset_size).spot()

  goes_on(earlier, part, loader)
  goes_on(earlier + [part], rest, loader)
  goes_on(earlier, whole, loader)
  epochs.steps_add(
    loader.feed(),
    spot_after(earlier, loader.dataset_size),
    part.segment.steps,
    rest.segment.steps,
  )
}

spec fn was_trained_by(record: Record, loader: Loader) -> Bool {
  feed_of(record.segment, record.segment.dataset_size else loader.dataset_size) == loader.feed()
}

proof fn goes_on(earlier: [Record], record: Record, loader: Loader) {
  require was_trained_by(record, loader)

  spec feed = loader.feed()
  spec from = spot_after(earlier, loader.dataset_size)
  claim feed.can_start(from)
  claim spot_after(earlier + [record], loader.dataset_size)
    == if record.segment.steps == 0 { from } else { feed.stepped(from, record.segment.steps) }
  claim feed.settled(spot_after(earlier + [record], loader.dataset_size))
    == feed.stepped(from, record.segment.steps)

  epochs.ends_in_dataset(earlier, loader.dataset_size)
}

// Between them, the workers skip every sample below the offset, and no others.
pub proof fn skips_add_up(plan: Plan, skips: [Count]) {
  require skips.size == plan.workers
  require every worker, skip in skips { skip == plan.skip_for(worker) }
  claim skips.sum() == plan.position.offset

  all_are_dealt(plan.workers, plan.position.offset, plan.workers)
  prove skips == range_list(0, plan.workers)
    .map(worker => dealt_to(worker, plan.workers, plan.position.offset))
}

// A plan counts just the steps that start in its epoch.
pub proof fn steps_start_in_the_epoch(
  history: History,
  schedule: Schedule,
  loader: Loader,
  taken: Count,
) {
  claim if history.plan(schedule, loader) returns plan {
    (loader.feed().stepped(plan.position.spot(), taken).epoch == plan.position.epoch)
      == (taken < plan.steps_in_epoch)
  }

  spec plan = history.plan(schedule, loader)
  spec (feed, from) = (loader.feed(), plan.position.spot())
  if taken < plan.steps_in_epoch {
    epochs.within_epoch(feed, from, taken)
  } else {
    epochs.to_next_epoch(feed, from, plan.steps_in_epoch)
    epochs.steps_add(feed, from, plan.steps_in_epoch, taken - plan.steps_in_epoch)
    epochs.stays_in_range(
      feed,
      feed.stepped(from, plan.steps_in_epoch),
      taken - plan.steps_in_epoch,
    )
  }
}

// Giving the step never changes a position, and never lets through records that are refused
// without it.
pub proof fn the_step_only_refuses(records: [Record], resume_step: Count) {
  claim if History(records) fails { History(records, resume_step) fails }
  claim if History(records, resume_step) returns checked {
    if History(records) returns plain { identical(checked, plain) }
  }
}

// Wherever a copy of a valid record comes in the folder's listing as the latest file, the files
// that count are just those that would without it. So the history or the problems are the same.
pub proof fn a_repeat_changes_nothing(
  listed: [RecordFile],
  before: [RecordFile],
  latest: RecordFile,
  after: [RecordFile],
) {
  require listed == before + [latest] + after, is_latest(latest), latest.contents is :valid(_)
  require every file in before + after { not is_latest(file) }
  require any file in before + after { file.contents == latest.contents }

  claim without_left_out(listed) == before + after
}

// No step is counted twice or left out, and none is counted that the run hasn't reached.
pub proof fn each_step_counts_once(history: History, step: Count) {
  claim records_with(history.records, step) == if step < history.steps_done() { 1 } else { 0 }

  covered_once(history.records, step)
}

spec fn records_with(records: [Record], step: Int) -> Int {
  records.count(record => 0 <= step - record.segment.first_step < record.segment.steps)
}

proof fn covered_once(records: [Record], step: Count) {
  require follow_on(records)
  claim records_with(records, step) == if step < steps_in(records) { 1 } else { 0 }

  last_step_counts_all(records)
  if records.size > 0 { covered_once(records[..records.size - 1], step) }
}
