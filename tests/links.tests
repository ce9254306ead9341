// Tests where a link in the folder may lead, through the package's public names.

import file_details
import io
import resumepos { BadHistory, FakeRun, Record, Segment }
import system

import ./helpers/folder { link, problems, put, read_run, save }
import ./helpers/two_records {
  broken, expect_both_records_alone, first, latest, second, why_broken,
}

with resumepos

// Saves the records in runs/a, which is also scratch/a. Another run would follow on from them.
fn save_with_neighbors(records: [Record]) {
  save(records)
  FakeRun("runs/b")
    .save("3.checkpoint.json", Segment { ..second.segment, first_step: 150, steps: 10 })
  link("scratch", to: "runs")
}

test "a latest link whose path goes outside the folder is left out" {
  save_with_neighbors([first, second])
  to = each("../a/2.checkpoint.json", "/here/scratch/a/2.checkpoint.json", "../b/3.checkpoint.json")
  link("runs/a/{latest}", to)
  expect_both_records_alone()
}

test "a lost record is a gap if the latest link to it goes outside" {
  save_with_neighbors([first])
  link("runs/a/{latest}", to: "../a/2.checkpoint.json")
  expect read_run(150) fails BadHistory { problems: [:gap(100, 150)] }
}

test "a lost record is an error if the latest link to it stays inside" {
  save_with_neighbors([first])
  link("runs/a/{latest}", to: "2.checkpoint.json")
  step = each(some(150), none)
  expect read_run(step) fails io.Error { path: "latest.checkpoint.json", reason: :missing, .. }
}

test "a link that goes outside is an error under any other name" {
  save_with_neighbors([first, second])
  link("runs/a/best.checkpoint.json", to: "../a/2.checkpoint.json")
  expect read_run(150) fails io.Error { path: "best.checkpoint.json", reason: :denied, .. }
}

// The ways for a link in runs/a to come to a name in runs/a.
table Route               | prefix: Str          | goes_outside: Bool {
  bare                    | ""                   | false
  dotted                  | "./"                 | false
  by_subfolder            | "sub/../"            | false
  absolute                | "/here/runs/a/"      | false
  by_parent               | "../a/"              | true
  by_subfolder_and_parent | "sub/../../a/"       | true
  by_other_run            | "/here/runs/b/../a/" | true
  by_scratch              | "/here/scratch/a/"   | true
  by_link_to_parent       | "up/a/"              | true
}

table End         | path: Str                | goes_outside: Bool {
  repeat          | "2.checkpoint.json"      | false
  own_steps       | "sub/next.json"          | false
  nothing         | "gone.json"              | false
  forbidden_file  | "private.json"           | false
  folder          | "sub"                    | false
  link_outside    | "other.json"             | true
  other_run       | "../b/3.checkpoint.json" | true
  nothing_outside | "../b/gone.json"         | true
}

fn expect_unreadable(name: Str) { expect read_run() fails io.Error(e) and e.path == name }

test "a link is left out just when it's the latest file and goes outside, wherever it ends" {
  save_with_neighbors([first, second])
  run = FakeRun("runs/a")
  next = Segment { ..second.segment, first_step: 150, steps: 1 }
  for file in ["sub/next.json", "private.json"] { run.save(file, next) }
  file_details.chmod("runs/a/private.json", 0)
  link("runs/a/up", to: "..")
  link("runs/a/other.json", to: "../b/3.checkpoint.json")

  (name, route, end) = (each(latest, "best.checkpoint.json"), each(Route.all), each(End.all))
  link("runs/a/{name}", to: "{route.prefix}{end.path}")
  goes_outside = route.goes_outside or end.goes_outside
  if name == latest and (goes_outside or end == :repeat) {
    expect read_run().samples_seen() == 6400
  } else if not goes_outside and end == :repeat {
    expect problems() == [:overlap(second.name, name)]
  } else if not goes_outside and end == :own_steps {
    expect read_run().samples_seen() == 6464
  } else {
    expect_unreadable(name)
  }
}

// It may be the only record of its steps, so leaving it out could give a wrong position.
test "a latest link to a place inside that can't be reached is an error" {
  save_with_neighbors([first])
  FakeRun("runs/a").save("sub/deep/next.json", second.segment)
  link("runs/a/{latest}", to: "sub/deep/next.json")
  closed = "runs/a/{each("sub", "sub/deep", "sub/deep/next.json")}"
  if each(true, false) {
    Fs.denied.push(closed)
  } else {
    file_details.chmod(system.any_path(closed), 0)
  }

  expect_unreadable(latest)
}

test "a latest link that can't be looked at is an error" {
  save_with_neighbors([first, second])
  link("runs/a/{latest}", to: each("2.checkpoint.json", "../a/2.checkpoint.json"))
  Fs.denied.push("runs/a/{latest}")
  expect_unreadable(latest)
}

test "a folder with only a latest link that goes outside has no records" {
  save([])
  link("runs/a/{latest}", to: "../a/2.checkpoint.json")
  expect read_run().records.is_empty()
  expect problems(150) == [:gap(0, 150)]
}

test "a latest link to itself is an error" {
  save([first, second])
  link("runs/a/{latest}", to: latest)
  expect_unreadable(latest)
}

test "a latest link that goes outside isn't listed beside a malformed record" {
  save([second])
  put(first.name, broken)
  link("runs/a/{latest}", to: "../a/2.checkpoint.json")
  expect problems() == [:malformed(first.name, why_broken)]
}

test "a latest link whose record is gone is an error, even beside a malformed record" {
  put(first.name, broken)
  link("runs/a/{latest}", to: "2.checkpoint.json")
  expect_unreadable(latest)
}
