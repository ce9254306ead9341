const linear = Schedule { warmup_samples: 100, total_samples: 500, decay: :linear }

fn is_near(a: F64, b: F64) -> Bool { (a - b).abs() <= 1e-15 }

test "the phases change exactly at the schedule's bounds" {
  expect [0, 99].all(seen => linear.phase_at(seen) == :warmup)
  expect [100, 499].all(seen => linear.phase_at(seen) == :decay)
  expect [500, Int.max_value()].all(seen => linear.phase_at(seen) == :finished)
}

test "a linear schedule rises to one and falls to zero" {
  multipliers = [0, 25, 100, 200, 300, 500, 900].map(seen => linear.multiplier_at(seen))
  expect multipliers == [0.0, 0.25, 1.0, 0.75, 0.5, 0.0, 0.0]
}

test "a cosine schedule falls to its final multiplier" {
  cosine = Schedule { ..linear, decay: :cosine, final_multiplier: 0.1 }
  expect cosine.multiplier_at(50) == 0.5
  expect cosine.multiplier_at(100) == 1.0
  expect is_near(cosine.multiplier_at(200), 0.1 + 0.9 * (2.0 + 2.0.sqrt()) / 4.0)
  expect is_near(cosine.multiplier_at(300), 0.55)
  expect cosine.multiplier_at(500) == 0.1
}

// Adds up the cosine's power series, so that it shares nothing with the code's cos or its clamp.
fn series_cos(angle: F64) -> F64 {
  var sum = 1.0, term = 1.0
  for n in 1..=20 {
    term *= -angle * angle / F64((2 * n - 1) * 2 * n)
    sum += term
  }

  sum
}

test "each decay follows its formula at every sample" {
  decay = each(Decay.all)
  floor = each(0.0, 0.1, 1.0)
  schedule = Schedule { warmup_samples: 70, total_samples: 1070, decay, final_multiplier: floor }
  for done in 0..=1000 {
    progress = F64(done) / 1000.0
    left = match decay {
      :linear => 1.0 - progress
      :cosine => (1.0 + series_cos(pi * progress)) / 2.0
    }

    expect is_near(schedule.multiplier_at(70 + done), floor + (1.0 - floor) * left)
  }
}

// Scaling by a power of two rounds nothing, so the multipliers are exactly equal.
test "a schedule has the same shape at any size" {
  small = Schedule { warmup_samples: 70, total_samples: 1070, decay: each(Decay.all) }
  scale = 1 << each(1..=52)
  large = Schedule { ..small, warmup_samples: 70 * scale, total_samples: 1070 * scale }
  for seen in 0..=1070 {
    expect large.multiplier_at(seen * scale) == small.multiplier_at(seen)
  }
}

test "the clamp changes no cosine" (progress: Fraction) {
  expect half_cosine(progress) == (1.0 - (pi * progress).cos()) / 2.0
}

test "the warmup, the decay or both can be empty" {
  expect Schedule { ..linear, warmup_samples: 0 }.multiplier_at(0) == 1.0
  expect Schedule { ..linear, total_samples: 100, final_multiplier: 1.0 }.multiplier_at(100) == 1.0
  expect Schedule { warmup_samples: 0, total_samples: 0, decay: :cosine }.multiplier_at(0) == 0.0
}

test "the longest decay stays in range where its counts round to the same float" {
  longest = Schedule { warmup_samples: 0, total_samples: Int.max_value(), decay: each(Decay.all) }
  expect longest.multiplier_at(1) == 1.0
  expect 0.0 <= longest.multiplier_at(Int.max_value() - 1) < 1e-18
}

test "rounding doesn't take the end of a decay below its final multiplier" {
  total_samples = 1_210_739_580_982_312_321
  schedule = Schedule { warmup_samples: 0, total_samples, decay: :linear, final_multiplier: 1e-9 }
  expect schedule.multiplier_at(total_samples - 1) >= 1e-9
}

test "the multiplier rises during the warmup, and never after it" (
  schedule: Schedule,
  a: Count,
  b: Count,
) {
  earlier = schedule.multiplier_at(min(a, b))
  later = schedule.multiplier_at(max(a, b))
  if max(a, b) < schedule.warmup_samples { expect earlier <= later }
  if min(a, b) >= schedule.warmup_samples { expect later <= earlier }
}
