import resumepos { FakeRun }
import system { FakeLog, FakeStdout }

with resumepos

fn run_main() -> (u8, Text) {
  var stdout = FakeStdout.new()
  code = with Console = edit stdout, Log = FakeLog.new() { main() }
  (code, stdout.out.utf8_lossy())
}

test "the warmup carries on after the batch grows" {
  var run = FakeRun("demo/run")
  run.resize(micro_batch: 8, accumulation: 4, workers: 2)
  run.train(1000)
  run.resize(micro_batch: 16, accumulation: 2, workers: 8)
  run.train(100)

  (code, output) = run_main()
  expect code == 0
  expect output.lines() == [
    "89600 samples seen in 1100 steps",
    "warmup, at 0.8960 of the peak rate",
    "resume at sample 39600 of epoch 1",
  ]
}

test "a run with a lost record isn't resumed" {
  var run = FakeRun("demo/run")
  run.train_unrecorded(1000)
  run.train(500)
  expect run_main() == (1, "can't resume: no record covers steps 0 to 999\n")
}
