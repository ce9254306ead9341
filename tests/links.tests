// Tests where a link in the folder may lead, through the package's public names.

import file_details
import grants
import io
import resumepos { BadHistory, Count, FakeRun, History, Record, Schedule, Segment }
import system

import ./latest { first, latest, second }

with resumepos

// Saves the records in runs/a, which is also scratch/a. Another run would follow on from them.
fn save(records: [Record]) {
  run = FakeRun("runs/a")
  for record in records { run.save(record.name, record.segment) }
  FakeRun("runs/b")
    .save("3.checkpoint.json", Segment { ..second.segment, first_step: 150, steps: 10 })
  link("scratch", to: "runs")
}

fn link(path: Str, to: Str) {
  file_details.make_symlink(system.any_path(to), system.any_path(path))
}

fn read_run(step: Count? = none) -> History {
  resumepos.read_history(grants.readable("runs/a"), step)
}

test "a latest link whose path goes outside the folder is left out" {
  save([first, second])
  to = each("../a/2.checkpoint.json", "/here/scratch/a/2.checkpoint.json", "../b/3.checkpoint.json")
  link("runs/a/{latest}", to)

  history = read_run(each(some(150), none))
  expect history.records == [first, second] and history.totals == [3200, 6400]

  schedule = Schedule { warmup_samples: 8000, total_samples: 100_000, decay: :linear }
  place = history.position(schedule, 1000)
  expect place.epoch == 6 and place.offset == 400
}

test "a lost record is a gap if the latest link to it goes outside" {
  save([first])
  link("runs/a/{latest}", to: "../a/2.checkpoint.json")
  expect read_run(150) fails BadHistory { problems: [:gap(100, 150)] }
}

test "a lost record is an error if the latest link to it stays inside" {
  save([first])
  link("runs/a/{latest}", to: "2.checkpoint.json")
  expect read_run(150) fails io.Error { path: "latest.checkpoint.json", reason: :missing, .. }
}

test "a link that goes outside is an error under any other name" {
  save([first, second])
  link("runs/a/best.checkpoint.json", to: "../a/2.checkpoint.json")
  expect read_run(150) fails io.Error { path: "best.checkpoint.json", reason: :denied, .. }
}

// The ways for a link in runs/a to come to a name in runs/a.
table Route               | prefix: Str          | goes_outside: Bool {
  bare                    | ""                   | false
  dotted                  | "./"                 | false
  by_subfolder            | "sub/../"            | false
  absolute                | "/here/runs/a/"      | false
  by_parent               | "../a/"              | true
  by_subfolder_and_parent | "sub/../../a/"       | true
  by_other_run            | "/here/runs/b/../a/" | true
  by_scratch              | "/here/scratch/a/"   | true
  by_link_to_parent       | "up/a/"              | true
}

table End         | path: Str                | goes_outside: Bool {
  repeat          | "2.checkpoint.json"      | false
  own_steps       | "sub/next.json"          | false
  nothing         | "gone.json"              | false
  forbidden_file  | "private.json"           | false
  folder          | "sub"                    | false
  link_outside    | "other.json"             | true
  other_run       | "../b/3.checkpoint.json" | true
  nothing_outside | "../b/gone.json"         | true
}

type Outcome = total(Count) | refused | unreadable(Text)

fn outcome() -> Outcome {
  history = read_run() catch e {
    return match e {
      BadHistory(_) => :refused
      io.Error(error) => :unreadable(error.path)
    }
  }

  :total(history.samples_seen())
}

test "a link is left out just when it's the latest file and goes outside, wherever it ends" {
  save([first, second])
  run = FakeRun("runs/a")
  next = Segment { ..second.segment, first_step: 150, steps: 1 }
  for file in ["sub/next.json", "private.json"] { run.save(file, next) }
  file_details.chmod("runs/a/private.json", 0)
  link("runs/a/up", to: "..")
  link("runs/a/other.json", to: "../b/3.checkpoint.json")

  (name, route, end) = (each(latest, "best.checkpoint.json"), each(Route.all), each(End.all))
  link("runs/a/{name}", to: "{route.prefix}{end.path}")
  expected: Outcome = if route.goes_outside or end.goes_outside {
    if name == latest { :total(6400) } else { :unreadable(name) }
  } else {
    match end {
      :repeat => if name == latest { :total(6400) } else { :refused }
      :own_steps => :total(6464)
      else => :unreadable(name)
    }
  }

  expect outcome() == expected
}

// It may be the only record of its steps, so leaving it out could give a wrong position.
test "a latest link to a place inside that can't be reached is an error" {
  save([first])
  FakeRun("runs/a").save("sub/deep/next.json", second.segment)
  link("runs/a/{latest}", to: "sub/deep/next.json")
  closed = "runs/a/{each("sub", "sub/deep", "sub/deep/next.json")}"
  if each(true, false) {
    Fs.denied.push(closed)
  } else {
    file_details.chmod(system.any_path(closed), 0)
  }

  expect outcome() == :unreadable(latest)
}

test "a latest link that can't be looked at is an error" {
  save([first, second])
  link("runs/a/{latest}", to: each("2.checkpoint.json", "../a/2.checkpoint.json"))
  Fs.denied.push("runs/a/{latest}")
  expect outcome() == :unreadable(latest)
}
