// Follows a run's records through the data. A history keeps the result, so that asking for a
// position doesn't go through the records again.

import ./epochs { Spot, feed_of, spot_after }
import ./loader { Loader, Place }
import ./segment { Count, Positive, Record, Segment, samples_in }

pub data Cursor {
  place: Place = Place { epoch: 0, offset: 0 },  // after the last record that stated a size
  dataset_size: Positive = 1,  // that record's. At offset 0, it makes no difference.
  unplaced: Count = 0,  // the samples since then, which all carry, and wait for the next size
}

// Takes records that are in training order.
pub fn Cursor.new(records: [Record]) -> Cursor {
  proved require every at in 0..=records.size { samples_in(records[..at]) <= Int.max_value() }
  claim never panics
  claim result.follows(records) and result.is_within(samples_in(records))

  var cursor = Cursor {}
  for at, record in records {
    invariant cursor.follows(records[..at]) and cursor.is_within(samples_in(records[..at]))

    spec before = cursor
    cursor = cursor.after(record.segment)
    proof keeps_following(records[..at + 1], before, cursor)
  }

  cursor
}

// Returns the cursor after one more segment.
fn Cursor.after(self, segment: Segment) -> Cursor {
  proved require @is_within(Int.max_value() - segment.exact_samples())
  claim never panics
  claim result.is_within(@place.epoch + @place.offset + @unplaced + segment.exact_samples())
  claim @leads_to(segment, result)

  if segment.steps == 0 { return self }

  dataset_size = segment.dataset_size
    else return Cursor { ..self, unplaced: segment.total_after(@unplaced) else never }

  loader = Loader {
    dataset_size,
    last_batch: segment.last_batch else :carry,
    micro_batch: segment.micro_batch,
    accumulation: segment.accumulation,
    workers: segment.workers,
  }

  Cursor { place: loader.advance(@place_in(dataset_size), segment.steps), dataset_size }
}

// Returns the place for whoever goes on with a dataset of this size.
pub fn Cursor.place_in(self, dataset_size: Positive) -> Place {
  proved require @is_within(Int.max_value())
  claim never panics
  claim result.spot() == @spot_in(dataset_size)
  claim result.offset < dataset_size
  claim result.epoch + result.offset <= @place.epoch + @place.offset + @unplaced

  // A new size means a new shuffle, so an epoch that has begun can't be finished.
  is_cut_short = dataset_size != @dataset_size and @place.offset > 0
  start = if is_cut_short { Place { epoch: @place.epoch + 1, offset: 0 } } else { @place }
  start.carried(@unplaced, dataset_size)
}

// Whatever size is asked for, the cursor has the place that the records' steps lead to.
pub spec fn Cursor.follows(self, records: [Record]) -> Bool {
  every size: Positive { @spot_in(size) == spot_after(records, size) }
}

// This is why nothing overflows, as long as the total doesn't.
pub spec fn Cursor.is_within(self, samples_seen: Int) -> Bool {
  @place.offset < @dataset_size and @place.epoch + @place.offset + @unplaced <= samples_seen
}

pub spec fn Cursor.spot_in(self, size: Positive) -> Spot {
  @place.spot().resized(@dataset_size, size).carried(@unplaced, size)
}

spec fn Cursor.leads_to(self, segment: Segment, next: Cursor) -> Bool {
  if segment.steps == 0 {
    next == self
  } else if segment.dataset_size is some(size) {
    next.dataset_size == size
      and next.unplaced == 0
      and next.place.offset < size
      and next.place.spot() == feed_of(segment, size).stepped(@spot_in(size), segment.steps)
  } else {
    next.place == @place
      and next.dataset_size == @dataset_size
      and next.unplaced == @unplaced + segment.exact_samples()
  }
}

proof fn keeps_following(records: [Record], cursor: Cursor, next: Cursor) {
  require records.size > 0, cursor.follows(records[..records.size - 1])
  require cursor.place.offset < cursor.dataset_size
  require cursor.leads_to(records[records.size - 1].segment, next)
  claim next.follows(records)

  spec segment = records[records.size - 1].segment
  prove every size: Positive { next.spot_in(size) == spot_after(records, size) } by {
    if segment.steps > 0 and segment.dataset_size is none {
      spec start = cursor.place.spot().resized(cursor.dataset_size, size)
      epochs.carried_steps(feed_of(segment, size), cursor.spot_in(size), segment.steps)
      epochs.carries_add(start, cursor.unplaced, segment.exact_samples(), size)
    }
  }
}
