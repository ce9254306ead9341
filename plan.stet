// What a trainer needs to go on from a position, with the loader that it has now.

import ./loader { Loader, Place }
import ./position { Position, position_at }
import ./schedule { Schedule }
import ./segment { Count, Positive }

pub data Plan {
  position: Position,  // at the first new step
  workers: Positive,
  steps_in_epoch: Count,  // how many steps will start in this epoch
  steps_to_finish_warmup: Count,
  steps_to_finish_schedule: Count,
}

// Returns the plan for a run that has seen this many samples, and stopped at this place.
pub fn plan_at(samples_seen: Count, schedule: Schedule, stopped: Place, loader: Loader) -> Plan {
  require stopped.offset < loader.dataset_size
  proved require stopped.epoch + stopped.offset <= samples_seen

  // A loader that drops can move on to the next epoch before it takes any step.
  start = loader.advance(stopped, steps: 0)
  Plan {
    position: position_at(samples_seen, schedule, start),
    workers: loader.workers,
    steps_in_epoch: loader.steps_from(start.offset),
    steps_to_finish_warmup: steps_to_reach(schedule.warmup_samples, samples_seen, loader.batch()),
    steps_to_finish_schedule: steps_to_reach(schedule.total_samples, samples_seen, loader.batch()),
  }
}

fn steps_to_reach(goal: Count, samples_seen: Count, batch: Positive) -> Count {
  if samples_seen >= goal { 0 } else { (goal - samples_seen).ceil_div(batch) }
}

// Returns how many samples of its own share a worker skips. Workers are numbered from 0 and are
// dealt the epoch in turn, so of three, worker 1 has samples 1, 4, 7 and so on.
pub fn Plan.skip_for(self, worker: Count) -> Count {
  require worker < @workers, "the loader has no such worker"

  (rounds, left_over) = (@position.offset / @workers, @position.offset % @workers)
  if worker < left_over { rounds + 1 } else { rounds }
}
