// Reads a long run and a large record from real folders, and checks that a link to a record is an
// overlap unless it's the latest file, and that a link can't lead the package out of its folder.
// A latest link that would is left out.

import file_details
import grants
import io
import json
import resumepos { BadHistory, Segment }

const record_count = 20_000

fn check_long_run(run: Path) {
  var samples_seen = 0
  for at in 0..record_count {
    workers = 1 + at % 64
    samples_seen += 100 * 8 * 4 * workers
    segment = Segment { first_step: 100 * at, steps: 100, micro_batch: 8, accumulation: 4, workers }
    io.save("{run}/{at}.checkpoint.json", json.encode(segment), durable: false)
  }

  history = resumepos.read_history(grants.readable(run))
  if history.samples_seen() != samples_seen { panic("the long run's total is wrong") }

  resumed = resumepos.read_history(grants.readable(run), resume_step: 100 * record_count)
  if resumed.totals != history.totals { panic("the step changed the long run's totals") }

  io.save("{run}/latest.checkpoint.json", io.read("{run}/{record_count - 1}.checkpoint.json"))
  if resumepos.read_history(grants.readable(run)) != history {
    panic("the latest file changed the long run")
  }
}

fn check_large_record(run: Path) {
  notes = "x".repeat(20_000_000)
  fields = `"first_step":0,"steps":10,"micro_batch":8,"accumulation":2,"workers":4`
  io.save("{run}/0000000010.checkpoint.json", "\{\"notes\":\"{notes}\",{fields}}", durable: false)

  history = resumepos.read_history(grants.readable(run))
  if history.samples_seen() != 640 { panic("the large record's total is wrong") }
}

fn check_link_to_record(run: Path) {
  segment = Segment { first_step: 0, steps: 1, micro_batch: 1, accumulation: 1, workers: 1 }
  io.save("{run}/1.checkpoint.json", json.encode(segment))
  history = resumepos.read_history(grants.readable(run))

  file_details.make_symlink("1.checkpoint.json", "{run}/latest.checkpoint.json")
  if resumepos.read_history(grants.readable(run)) != history {
    panic("the latest link changed the history")
  }

  file_details.make_symlink("1.checkpoint.json", "{run}/newest.checkpoint.json")
  _ = resumepos.read_history(grants.readable(run)) catch BadHistory(bad) {
    if bad.problems == [:overlap("1.checkpoint.json", "newest.checkpoint.json")] { return }
    fail bad
  }

  panic("a link to a record wasn't refused")
}

fn check_link_out(run: Path, outside: Path) {
  segment = Segment { first_step: 0, steps: 1, micro_batch: 1, accumulation: 1, workers: 1 }
  io.save(outside, json.encode(segment))
  file_details.make_symlink(outside, "{run}/link.checkpoint.json")
  _ = resumepos.read_history(grants.readable(run)) catch io.Error(e) {
    if e.path.starts_with("link.checkpoint.json") { return }
    fail e
  }

  panic("a record outside the folder was read")
}

fn check_latest_link_out(top: Path) {
  io.make_folders("{top}/runs/a")
  io.make_folders("{top}/runs/b")
  file_details.make_symlink("runs", "{top}/scratch")
  segment = Segment { first_step: 0, steps: 1, micro_batch: 1, accumulation: 1, workers: 1 }
  io.save("{top}/runs/a/1.checkpoint.json", json.encode(segment))
  io.save("{top}/runs/b/2.checkpoint.json", json.encode(Segment { ..segment, first_step: 1 }))
  history = resumepos.read_history(grants.readable("{top}/runs/a"))

  targets: List<Path> = [
    "../a/1.checkpoint.json",
    "{top}/scratch/a/1.checkpoint.json",
    "../b/2.checkpoint.json",
    "../b/gone.checkpoint.json",
  ]

  for target in targets {
    file_details.make_symlink(target, "{top}/runs/a/latest.checkpoint.json")
    if resumepos.read_history(grants.readable("{top}/runs/a")) != history {
      panic("a latest link that goes outside changed the history")
    }

    io.remove("{top}/runs/a/latest.checkpoint.json")
  }
}

fn main() {
  io.with_temp_folder(run => check_long_run(run))
  io.with_temp_folder(run => check_large_record(run))
  io.with_temp_folder(run => check_link_to_record(run))
  io.with_temp_folder(top => check_latest_link_out(top))
  io.with_temp_folder(top => {
    io.make_folders("{top}/run")
    check_link_out("{top}/run", "{top}/outside.json")
  })
}
