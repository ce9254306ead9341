// Says where the run in demo/run should resume, or what's wrong with its records.

import grants
import resumepos { BadHistory, Schedule }

const dataset_size = 50_000

const schedule = Schedule {
  warmup_samples: 100_000,
  total_samples: 1_000_000,
  decay: :cosine,
  final_multiplier: 0.1,
}

fn main() -> u8 {
  history = resumepos.read_history(grants.readable("demo/run")) catch BadHistory(bad) {
    for problem in bad.problems { Console.print("can't resume: {problem}") }
    return 1
  }

  position = history.position(schedule, dataset_size)
  Console.print("{position.samples_seen} samples seen in {history.steps_done()} steps")
  Console.print("{position.phase.name}, at {position.multiplier.to_fixed(4)} of the peak rate")
  Console.print("resume at sample {position.offset} of epoch {position.epoch}")
  0
}
