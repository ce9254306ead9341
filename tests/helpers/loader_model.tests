// A plain model of README.md's rules for the epoch and offset, which loads one sample at a time.

import resumepos { LastBatch, Positive, Segment }

pub data Model { epoch: Int = 0, offset: Int = 0 }

pub fn Model.begin_epoch(edit self) {
  @epoch += 1
  @offset = 0
}

pub fn Model.step(edit self, batch: Int, size: Int, ending: LastBatch) {
  if ending == :drop and size - @offset < batch { @begin_epoch() }
  for _ in 0..batch {
    @offset += 1
    if @offset < size { continue }

    @begin_epoch()
    if ending == :pad { break }
  }

  if ending == :drop and size - @offset < batch { @begin_epoch() }
}

pub fn model_of(segments: [Segment], callers_size: Positive) -> Model {
  trained = segments.filter(segment => segment.steps > 0)
  sizes = List.filled_by(trained.size + 1, at => {
    trained[at..].filter_map(later => later.dataset_size).first() else callers_size
  })

  var model = Model {}
  for at, segment in trained {
    batch = segment.micro_batch * segment.accumulation * segment.workers
    for _ in 0..segment.steps { model.step(batch, sizes[at], segment.last_batch else :carry) }
    if sizes[at + 1] != sizes[at] and model.offset != 0 { model.begin_epoch() }
  }

  model
}
