// Where a run stands: in its schedule, and in its data.

import ./epochs { Spot }
import ./loader { Place }
import ./schedule { Fraction, Phase, Schedule }
import ./segment { Count }

pub data Position {
  samples_seen: Count,
  phase: Phase,
  multiplier: Fraction,
  epoch: Count,   // how many passes over the data have ended
  offset: Count,  // how many samples of the next pass to skip
}

// Returns the position after this many samples. It takes a total and not a history, so the phase
// and the multiplier can't depend on how the training was split, or on how the data was loaded.
pub fn position_at(samples_seen: Count, schedule: Schedule, place: Place) -> Position {
  claim result.samples_seen == samples_seen
  claim result.epoch == place.epoch and result.offset == place.offset

  Position {
    samples_seen,
    phase: schedule.phase_at(samples_seen),
    multiplier: schedule.multiplier_at(samples_seen),
    epoch: place.epoch,
    offset: place.offset,
  }
}

internal spec fn Position.spot(self) -> Spot { Spot { epoch: @epoch, offset: @offset } }
