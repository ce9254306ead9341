// Follows a run's records through the data. A history keeps the result, so that asking for a
// position doesn't go through the records again.

import ./loader { Loader, Place }
import ./segment { Count, Positive, Segment }

pub data Cursor {
  place: Place = Place { epoch: 0, offset: 0 },  // after the last record that stated a size
  dataset_size: Positive = 1,  // that record's. At offset 0, it makes no difference.
  unplaced: Count = 0,  // the samples since then, which all carry, and wait for the next size
}

// Returns the cursor after one more segment.
pub fn Cursor.after(self, segment: Segment) -> Cursor {
  if segment.steps == 0 { return self }

  dataset_size = segment.dataset_size
    else return Cursor { ..self, unplaced: segment.total_after(@unplaced) else never }

  loader = Loader {
    dataset_size,
    last_batch: segment.last_batch else :carry,
    micro_batch: segment.micro_batch,
    accumulation: segment.accumulation,
    workers: segment.workers,
  }

  Cursor { place: loader.advance(@place_in(dataset_size), segment.steps), dataset_size }
}

// Returns the place for whoever goes on with a dataset of this size.
pub fn Cursor.place_in(self, dataset_size: Positive) -> Place {
  // A new size means a new shuffle, so an epoch that has begun can't be finished.
  is_cut_short = dataset_size != @dataset_size and @place.offset > 0
  start = if is_cut_short { Place { epoch: @place.epoch + 1, offset: 0 } } else { @place }
  start.carried(@unplaced, dataset_size)
}
