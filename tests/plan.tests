// Tests the plan, through the package's public names.

import resumepos { Count, LastBatch, Loader, Plan, Position, Positive, Schedule, Segment }
import sim
import tasks

import ./helpers/loader_model { Model, model_of }
import ./helpers/ranges { SmallFactor, UpToSeven }
import ./helpers/runs { Dataset, LoadingSketch, history_of, steps_of }

const schedule = Schedule { warmup_samples: 80, total_samples: 1000, decay: :linear }

// Plans for three workers, after 2 steps of 25 in a dataset of 100.
fn plan_with(micro_batch: Positive, accumulation: Positive, last_batch: LastBatch) -> Plan {
  loader = Loader { dataset_size: 100, last_batch, micro_batch, accumulation, workers: 3 }
  history_of([steps_of(2, 25, 100, :drop)]).plan(schedule, loader)
}

fn in_warmup(epoch: Count, offset: Count) -> Position {
  Position { samples_seen: 50, phase: :warmup, multiplier: 0.625, epoch, offset }
}

fn skips(plan: Plan) -> List<Int> {
  List.filled_by(plan.workers, worker => plan.skip_for(worker))
}

test "a loader whose batch fits goes on from the offset" {
  ending = each(LastBatch.all)
  plan = plan_with(2, 2, ending)
  expect plan.position == in_warmup(0, 50)
  expect skips(plan) == [17, 17, 16]
  expect plan.steps_in_epoch == if ending == :drop { 4 } else { 5 }
  expect plan.steps_to_finish_warmup == 3 and plan.steps_to_finish_schedule == 80
}

test "a loader that drops begins the next epoch if less than its batch is left" {
  plan = plan_with(5, 4, :drop)
  expect plan.position == in_warmup(1, 0)
  expect skips(plan) == [0, 0, 0]
  expect plan.steps_in_epoch == 1
  expect plan.steps_to_finish_warmup == 1 and plan.steps_to_finish_schedule == 16
}

test "a loader can't drop a batch that's larger than its dataset" {
  expect plan_with(33, 1, :drop).steps_in_epoch == 1
  expect plan_with(34, 1, each(LastBatch.carry, :pad)).position == in_warmup(0, 50)
  sim.allow_panics(1)
  expect tasks.isolated(() => plan_with(34, 1, :drop)) fails tasks.StopReport { .. }
}

test "a loader can't have a batch that's too large to count" {
  (most, ending) = (Int.max_value(), each(LastBatch.all))
  expect plan_with(most / 3, 1, :carry).steps_to_finish_schedule == 1
  (micro_batch, accumulation) = each((most / 3 + 1, 1), (1, most / 3 + 1), (most, most))
  sim.allow_panics(1)
  expect tasks.isolated(() => plan_with(micro_batch, accumulation, ending)) fails tasks.StopReport {
    ..,
  }
}

test "a worker that the loader doesn't have is refused" {
  (plan, worker) = (plan_with(2, 2, :drop), each(3, -1, Int.max_value()))
  sim.allow_panics(1)
  expect tasks.isolated(() => plan.skip_for(worker)) fails tasks.StopReport { .. }
}

test "no steps are needed for what's done, though the epoch still has some" {
  loader = Loader {
    dataset_size: 5000,
    last_batch: :carry,
    micro_batch: 10,
    accumulation: 1,
    workers: 1,
  }

  plans =
    [79, 80, 999, 1000, 1001].map(seen => history_of([steps_of(seen, 1)]).plan(schedule, loader))
  expect plans.map(plan => plan.steps_to_finish_warmup) == [1, 0, 0, 0, 0]
  expect plans.map(plan => plan.steps_to_finish_schedule) == [93, 92, 1, 0, 0]
  expect plans.map(plan => plan.steps_in_epoch) == [493, 492, 401, 400, 400]
}

test "a plan can have as many workers, and as many steps, as an Int can count" {
  (most, last_batch) = (Int.max_value(), each(LastBatch.all))
  long = Schedule { warmup_samples: most, total_samples: most, decay: :linear }
  loader = Loader { dataset_size: most, last_batch, micro_batch: 1, accumulation: 1, workers: 1 }
  fresh = history_of([]).plan(long, loader)
  expect fresh.steps_in_epoch == most and fresh.steps_to_finish_schedule == most

  wide = history_of([steps_of(most - 1, 1)]).plan(long, Loader { ..loader, workers: most })
  expect wide.skip_for(most - 2) == if last_batch == :drop { 0 } else { 1 }
  expect wide.skip_for(most - 1) == 0 and wide.steps_in_epoch == 1
}

data Restart { batch: (SmallFactor, SmallFactor, SmallFactor), dataset: Dataset, ending: LastBatch }

// A restart that can't drop pads instead.
fn Restart.loader(self) -> Loader {
  (micro_batch, accumulation, workers) = @batch
  is_valid = @ending != :drop or micro_batch * accumulation * workers <= @dataset.size
  last_batch = if is_valid { @ending } else { :pad }
  Loader { dataset_size: @dataset.size, last_batch, micro_batch, accumulation, workers }
}

fn model_steps_to(goal: Int, seen: Int, batch: Int) -> Int {
  var steps = 0
  while seen + steps * batch < goal { steps += 1 }
  steps
}

test "a plan is what a loader that takes one sample at a time goes on to do" (
  sketches: List<LoadingSketch>,
  restart: Restart,
) {
  (segments, loader) = (sketches.map(sketch => sketch.segment()), restart.loader())
  (size, batch) = (loader.dataset_size, loader.micro_batch * loader.accumulation * loader.workers)
  history = history_of(segments)
  plan = history.plan(schedule, loader)

  var model = model_of(segments, size)
  if loader.last_batch == :drop and size - model.offset < batch { model.begin_epoch() }
  expect plan.position
    == Position { ..history.position(schedule, size), epoch: model.epoch, offset: model.offset }

  var dealt = List.filled(loader.workers, 0)
  for sample in 0..model.offset { dealt[sample % loader.workers] += 1 }
  expect skips(plan) == dealt

  var started = 0
  while model.epoch == plan.position.epoch {
    model.step(batch, size, loader.last_batch)
    started += 1
  }

  expect plan.steps_in_epoch == started
  expect plan.steps_to_finish_warmup == model_steps_to(80, history.samples_seen(), batch)
  expect plan.steps_to_finish_schedule == model_steps_to(1000, history.samples_seen(), batch)
}

fn trained(loader: Loader, steps: Count) -> Segment {
  Loader { dataset_size, last_batch, micro_batch, accumulation, workers } = loader
  Segment { first_step: 0, steps, micro_batch, accumulation, workers, dataset_size, last_batch }
}

test "a run that stops at any step and resumes ends where an unbroken one does" (
  sketches: List<LoadingSketch>,
  restart: Restart,
  extra_steps: UpToSeven,
) {
  (earlier, loader) = (sketches.map(sketch => sketch.segment()), restart.loader())
  (size, batch) = (loader.dataset_size, loader.micro_batch * loader.accumulation * loader.workers)
  steps = 1 + 2 * extra_steps
  unbroken = history_of(earlier + [trained(loader, steps)]).position(schedule, size)
  for stop in 0..=steps {
    stopped = earlier + [trained(loader, stop)]
    start = history_of(stopped).plan(schedule, loader).position
    var model = Model { epoch: start.epoch, offset: start.offset }
    for _ in stop..steps { model.step(batch, size, loader.last_batch) }
    expect model.epoch == unbroken.epoch and model.offset == unbroken.offset
    expect history_of(stopped + [trained(loader, steps - stop)]).position(schedule, size)
      == unbroken
  }
}
