// A learning-rate schedule that's measured in samples. It knows nothing of steps or segments.

import math { pi }

import ./segment { Count, Positive }

pub type Fraction = F64 where 0.0 <= it <= 1.0
pub type Decay = linear | cosine
pub type Phase = warmup | decay | finished

// The multiplier rises in a line from 0 to 1 during the warmup, decays to final_multiplier by
// total_samples, and then stays there.
pub data Schedule {
  warmup_samples: Count,
  total_samples: Count,  // includes the warmup
  decay: Decay,
  final_multiplier: Fraction = 0.0,
} where warmup_samples <= total_samples, "can't end before its warmup does"

pub fn Schedule.phase_at(self, samples_seen: Count) -> Phase {
  if samples_seen < @warmup_samples {
    :warmup
  } else if samples_seen < @total_samples {
    :decay
  } else {
    :finished
  }
}

// Returns what to multiply the peak learning rate by, for the step after this many samples.
pub fn Schedule.multiplier_at(self, samples_seen: Count) -> Fraction {
  claim never panics
  claim 0.0 <= result <= 1.0  // Fraction says so too, but this would outlast a change to it.
  claim if samples_seen >= @warmup_samples { result >= @final_multiplier }
  claim if samples_seen == 0 and @warmup_samples > 0 { result == 0.0 }
  claim if samples_seen >= @total_samples { result == @final_multiplier }

  match @phase_at(samples_seen) {
    :warmup => share(samples_seen, @warmup_samples)
    :decay => {
      progress = share(samples_seen - @warmup_samples, @total_samples - @warmup_samples)
      lowered(@final_multiplier, @decay.fallen_at(progress))
    }
    :finished => @final_multiplier
  }
}

// Returns how much of the whole drop has happened, this far through the decay.
fn Decay.fallen_at(self, progress: Fraction) -> Fraction {
  match self {
    :linear => progress
    :cosine => half_cosine(progress)
  }
}

// The prover can show that this cosine isn't NaN, but not that its rounding stays within -1 to 1.
// The clamp settles that, and leaves any value in that range as it is.
fn half_cosine(progress: Fraction) -> Fraction {
  claim never panics

  cosine = (pi * progress).cos().clamp(-1.0, 1.0)
  (1.0 - cosine) / 2.0
}

// Goes part of the way from 1 down to the floor. Without max, rounding could land just below it.
fn lowered(floor: Fraction, fallen: Fraction) -> Fraction {
  whole_drop = 1.0 - floor
  prove 0.0 <= whole_drop <= 1.0
  prove 0.0 <= whole_drop * fallen
  max(floor, 1.0 - whole_drop * fallen)
}

fn share(part: Count, whole: Positive) -> Fraction {
  require part <= whole

  F64(part) / F64(whole)
}
