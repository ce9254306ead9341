// README.md's rules for the epoch and offset, one step at a time. This file is only here for the
// proofs, which show that the code gets the same answers without taking the steps.

import ./segment { LastBatch, Positive, Record, Segment, all_carry, samples_in }

pub spec data Spot { epoch: Int, offset: Int }
pub spec data Feed { size: Positive, ending: LastBatch, batch: Int }

// A loader that drops skips the rest of an epoch, if that's less than a batch.
pub spec fn Feed.settled(self, spot: Spot) -> Spot {
  if @ending == :drop and @size - spot.offset < @batch { spot.next_epoch() } else { spot }
}

pub spec fn Feed.one_step(self, spot: Spot) -> Spot {
  moved = Spot { ..spot, offset: spot.offset + @batch }
  match @ending {
    :carry => Spot { epoch: moved.epoch + moved.offset / @size, offset: moved.offset % @size }
    :drop => @settled(moved)
    :pad => if moved.offset >= @size { spot.next_epoch() } else { moved }
  }
}

// Returns where the next step starts, after this many.
pub spec fn Feed.stepped(self, from: Spot, steps: Int) -> Spot {
  if steps <= 0 { @settled(from) } else { @one_step(@stepped(from, steps - 1)) }
}

pub spec fn Spot.next_epoch(self) -> Spot { Spot { epoch: @epoch + 1, offset: 0 } }

// The spot is in the dataset, and the loader isn't one that would be refused.
pub spec fn Feed.can_start(self, from: Spot) -> Bool {
  0 <= from.epoch
    and 0 <= from.offset < @size
    and 1 <= @batch
    and if @ending == :drop { @batch <= @size }
}

// No epoch is empty, so neither number can outgrow the samples seen.
pub proof fn stays_in_range(feed: Feed, from: Spot, steps: Int) {
  require feed.can_start(from), steps >= 0

  spec end = feed.stepped(from, steps)
  claim feed.can_start(end) and feed.settled(end) == end
  claim from.epoch <= end.epoch
  claim end.epoch + end.offset <= from.epoch + from.offset + steps * feed.batch

  if steps > 0 { stays_in_range(feed, from, steps - 1) }
}

pub proof fn steps_add(feed: Feed, from: Spot, first: Int, second: Int) {
  require feed.can_start(from), first >= 0, second >= 0
  claim feed.stepped(feed.stepped(from, first), second) == feed.stepped(from, first + second)

  if second > 0 { steps_add(feed, from, first, second - 1) }
}

pub spec fn Spot.carried(self, samples: Int, size: Positive) -> Spot {
  Spot { epoch: @epoch + (@offset + samples) / size, offset: (@offset + samples) % size }
}

pub proof fn carries_add(from: Spot, first: Int, second: Int, size: Positive) {
  require from.offset >= 0, first >= 0, second >= 0
  claim from.carried(first, size).carried(second, size) == from.carried(first + second, size)

  spec reach = from.offset + first
  spec rest = reach % size + second
  division_is_unique(reach + second, size, reach / size + rest / size, rest % size)
}

pub proof fn carried_steps(feed: Feed, from: Spot, steps: Int) {
  require feed.can_start(from), feed.ending == :carry, steps >= 0
  claim feed.stepped(from, steps) == from.carried(steps * feed.batch, feed.size)

  if steps > 0 {
    carried_steps(feed, from, steps - 1)
    carries_add(from, (steps - 1) * feed.batch, feed.batch, feed.size)
  }
}

// Says whether the step that comes after this many starts in the same epoch.
pub spec fn Feed.has_room(self, offset: Int, steps: Int) -> Bool {
  if @ending == :drop {
    offset + steps * @batch + @batch <= @size
  } else {
    offset + steps * @batch < @size
  }
}

// Exactly this many steps start in an epoch, from this offset on.
pub spec fn Feed.fills_epoch(self, offset: Int, steps: Int) -> Bool {
  steps >= 0 and not @has_room(offset, steps) and (steps == 0 or @has_room(offset, steps - 1))
}

pub proof fn within_epoch(feed: Feed, from: Spot, steps: Int) {
  require feed.can_start(from), steps >= 0, feed.has_room(from.offset, steps)
  claim feed.stepped(from, steps) == Spot { ..from, offset: from.offset + steps * feed.batch }

  if steps > 0 { within_epoch(feed, from, steps - 1) }
}

pub proof fn to_next_epoch(feed: Feed, from: Spot, steps: Int) {
  require feed.can_start(from), feed.fills_epoch(from.offset, steps)
  claim feed.stepped(from, steps).epoch > from.epoch
  claim if feed.ending != :carry { feed.stepped(from, steps) == from.next_epoch() }

  if steps > 0 { within_epoch(feed, from, steps - 1) }
}

pub proof fn whole_epochs(feed: Feed, from: Spot, per_epoch: Int, epochs: Int, rest: Int) {
  require feed.can_start(from), feed.ending != :carry, from.offset == 0
  require feed.fills_epoch(0, per_epoch), epochs >= 0, 0 <= rest < per_epoch
  claim feed.stepped(from, epochs * per_epoch + rest)
    == Spot { epoch: from.epoch + epochs, offset: rest * feed.batch }
  decreases epochs

  if epochs == 0 {
    within_epoch(feed, from, rest)
  } else {
    to_next_epoch(feed, from, per_epoch)  // The first epoch ends, and the others follow it.
    whole_epochs(feed, from.next_epoch(), per_epoch, epochs - 1, rest)
    steps_add(feed, from, per_epoch, (epochs - 1) * per_epoch + rest)
  }
}

// Returns where records in training order leave whoever goes on with a dataset of next_size.
pub spec fn spot_after(records: [Record], next_size: Positive) -> Spot {
  last = records.last() else return Spot { epoch: 0, offset: 0 }
  earlier = records[..records.size - 1]
  if last.segment.steps == 0 { return spot_after(earlier, next_size) }

  size = last.segment.dataset_size else next_size
  end = feed_of(last.segment, size).stepped(spot_after(earlier, size), last.segment.steps)
  end.resized(size, next_size)
}

pub spec fn Spot.resized(self, size: Positive, next_size: Positive) -> Spot {
  if size != next_size and @offset != 0 { @next_epoch() } else { self }
}

pub spec fn feed_of(segment: Segment, size: Positive) -> Feed {
  batch = segment.micro_batch * segment.accumulation * segment.workers
  Feed { size, ending: segment.last_batch else :carry, batch }
}

pub proof fn carried_records(records: [Record], size: Positive) {
  require all_carry(records, size)
  claim samples_in(records) >= 0
  claim spot_after(records, size)
    == Spot { epoch: samples_in(records) / size, offset: samples_in(records) % size }

  if records.last() is some(last) {
    spec earlier = records[..records.size - 1]
    carried_records(earlier, size)
    carried_steps(feed_of(last.segment, size), spot_after(earlier, size), last.segment.steps)
    carries_add(
      Spot { epoch: 0, offset: 0 },
      samples_in(earlier),
      last.segment.exact_samples(),
      size,
    )
  }
}

pub proof fn ends_in_dataset(records: [Record], next_size: Positive) {
  spec end = spot_after(records, next_size)
  claim 0 <= end.epoch and 0 <= end.offset < next_size

  if records.last() is some(last) {
    spec earlier = records[..records.size - 1]
    spec size = last.segment.dataset_size else next_size
    ends_in_dataset(earlier, next_size)
    ends_in_dataset(earlier, size)
    stays_in_range(feed_of(last.segment, size), spot_after(earlier, size), last.segment.steps)
  }
}
