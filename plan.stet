// What a trainer needs to go on from a position, with the loader that it has now.

import ./loader { Loader, Place }
import ./position { Position, position_at }
import ./schedule { Schedule }
import ./segment { Count, Positive }

pub data Plan {
  position: Position,  // at the first new step
  workers: Positive,
  steps_in_epoch: Count,  // how many steps will start in this epoch
  steps_to_finish_warmup: Count,
  steps_to_finish_schedule: Count,
}

// Returns the plan for a run that has seen this many samples, and stopped at this place.
pub fn plan_at(samples_seen: Count, schedule: Schedule, stopped: Place, loader: Loader) -> Plan {
  require stopped.offset < loader.dataset_size
  proved require stopped.epoch + stopped.offset <= samples_seen
  claim never panics
  claim result.position.spot() == loader.feed().settled(stopped.spot())
  claim loader.feed().fills_epoch(result.position.offset, result.steps_in_epoch)

  // A loader that drops can move on to the next epoch before it takes any step.
  start = loader.advance(stopped, steps: 0)
  Plan {
    position: position_at(samples_seen, schedule, start),
    workers: loader.workers,
    steps_in_epoch: loader.steps_from(start.offset),
    steps_to_finish_warmup: steps_to_reach(schedule.warmup_samples, samples_seen, loader.batch()),
    steps_to_finish_schedule: steps_to_reach(schedule.total_samples, samples_seen, loader.batch()),
  }
}

fn steps_to_reach(goal: Count, samples_seen: Count, batch: Positive) -> Count {
  claim is_fewest(result, batch, goal - samples_seen)

  if samples_seen >= goal { 0 } else { (goal - samples_seen).ceil_div(batch) }
}

// This many steps take in the samples that are needed, and one step fewer wouldn't.
pub spec fn is_fewest(steps: Int, batch: Int, needed: Int) -> Bool {
  if needed <= 0 { steps == 0 } else { (steps - 1) * batch < needed <= steps * batch }
}

// Returns how many samples of its own share a worker skips. Workers are numbered from 0 and are
// dealt the epoch in turn, so of three, worker 1 has samples 1, 4, 7 and so on.
pub fn Plan.skip_for(self, worker: Count) -> Count {
  require worker < @workers, "the loader has no such worker"
  claim never panics
  claim result == dealt_to(worker, @workers, @position.offset)

  proof dealt_in_rounds(worker, @workers, @position.offset)
  (rounds, left_over) = (@position.offset / @workers, @position.offset % @workers)
  if worker < left_over { rounds + 1 } else { rounds }
}

// Counts a worker's samples below the offset.
pub spec fn dealt_to(worker: Int, workers: Positive, offset: Int) -> Int {
  range_list(0, offset).count(sample => sample % workers == worker)
}

proof fn dealt_in_rounds(worker: Int, workers: Positive, offset: Int) {
  require 0 <= worker < workers, offset >= 0
  claim dealt_to(worker, workers, offset)
    == offset / workers + if worker < offset % workers { 1 } else { 0 }

  if offset > 0 { dealt_in_rounds(worker, workers, offset - 1) }
}

// Each sample below the offset is dealt to just one worker.
pub proof fn all_are_dealt(workers: Positive, offset: Count, counted: Int) {
  require 0 <= counted <= workers
  claim range_list(0, counted).sum(worker => dealt_to(worker, workers, offset))
    == offset / workers * counted + min(counted, offset % workers)

  if counted > 0 {
    all_are_dealt(workers, offset, counted - 1)
    dealt_in_rounds(counted - 1, workers, offset)
  }
}
