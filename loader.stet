// How a data loader moves through its epochs. No step or epoch is ever counted one at a time.

import ./epochs { Feed, Spot }
import ./segment { Count, LastBatch, Positive, batch_of, holds_a_batch }

pub data Loader {
  dataset_size: Positive,
  last_batch: LastBatch,
  micro_batch: Positive,
  accumulation: Positive,
  workers: Positive,
}
  where batch_of(micro_batch, accumulation, workers) is not none,
    "has a batch that's too large to count",
    last_batch != :drop
      or holds_a_batch(dataset_size, batch_of(micro_batch, accumulation, workers)),
    "drops, but its batch is larger than its dataset"

// The next sample to be loaded.
pub data Place { epoch: Count, offset: Count }

// Returns the samples in one step.
internal fn Loader.batch(self) -> Positive {
  claim never panics
  claim result == @feed().batch

  batch_of(@micro_batch, @accumulation, @workers) else never
}

// Returns how many steps start in an epoch, from this offset on.
internal fn Loader.steps_from(self, offset: Count) -> Count {
  require offset < @dataset_size
  claim never panics
  claim @feed().fills_epoch(offset, result)

  left = @dataset_size - offset
  match @last_batch {
    :drop => left / @batch()
    :carry | :pad => left.ceil_div(@batch())
  }
}

// Returns where the next step starts, after this many.
internal fn Loader.advance(self, from: Place, steps: Count) -> Place {
  require from.offset < @dataset_size
  proved require from.epoch + from.offset + steps * @feed().batch <= Int.max_value()
  claim never panics
  claim result.spot() == @feed().stepped(from.spot(), steps)
  claim result.offset < @dataset_size
  claim result.epoch + result.offset <= from.epoch + from.offset + steps * @feed().batch

  spec feed = @feed()
  proof epochs.stays_in_range(feed, from.spot(), steps)  // This is why nothing below overflows.
  proof if @last_batch == :carry { epochs.carried_steps(feed, from.spot(), steps) }
  if @last_batch == :carry { return from.carried(steps * @batch(), @dataset_size) }

  in_this_epoch = @steps_from(from.offset)
  proof if steps < in_this_epoch { epochs.within_epoch(feed, from.spot(), steps) }
  if steps < in_this_epoch {
    return Place { ..from, offset: from.offset + steps * @batch() }
  }

  // Every later epoch starts at offset 0, and so has the same number of steps.
  (later, per_epoch) = (steps - in_this_epoch, @steps_from(0))
  proof {
    epochs.to_next_epoch(feed, from.spot(), in_this_epoch)
    epochs.steps_add(feed, from.spot(), in_this_epoch, later)
    epochs.whole_epochs(
      feed,
      from.spot().next_epoch(),
      per_epoch,
      later / per_epoch,
      later % per_epoch,
    )
  }

  Place { epoch: from.epoch + 1 + later / per_epoch, offset: later % per_epoch * @batch() }
}

// Returns the place after samples that run on from one epoch into the next.
pub fn Place.carried(self, samples: Count, dataset_size: Positive) -> Place {
  proved require @epoch + @offset + samples <= Int.max_value()
  claim never panics
  claim result.spot() == @spot().carried(samples, dataset_size)
  claim result.offset < dataset_size
  claim result.epoch + result.offset <= @epoch + @offset + samples

  reach = @offset + samples
  Place { epoch: @epoch + reach / dataset_size, offset: reach % dataset_size }
}

pub spec fn Place.spot(self) -> Spot { Spot { epoch: @epoch, offset: @offset } }

internal spec fn Loader.feed(self) -> Feed {
  Feed { size: @dataset_size, ending: @last_batch, batch: @micro_batch * @accumulation * @workers }
}
