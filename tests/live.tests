// Tests a read while the trainer saves, through the package's public names.

import file_details
import grants
import resumepos { BadHistory, Count, FakeRun, Problem, Record, Segment }
import system { At }

import ./latest { first, latest, second }

with resumepos

// One thing that the trainer does, just before one of the reader's looks. Those count from 0.
data Rename { look: Int, from: Path, to: Path }

type LiveDisk { renames: List<Rename>, looks: Int = 0 }

fn LiveDisk.look(edit self) {
  for rename in @renames {
    if rename.look == @looks {
      expect Fs.rename(:path(rename.from), :path(rename.to)) is :done
    }
  }

  @looks += 1
}

LiveDisk is Fs {
  fn read(edit self, at: At, max_bytes: Int) -> Fs.read {
    @look()
    Fs.read(at, max_bytes)
  }

  fn list(edit self, at: At) -> Fs.list {
    @look()
    Fs.list(at)
  }

  fn list_with_stat(edit self, at: At) -> Fs.list_with_stat {
    @look()
    Fs.list_with_stat(at)
  }

  fn stat_path(edit self, at: At) -> Fs.stat_path {
    @look()
    Fs.stat_path(at)
  }

  forward begin, write, prefetch, mkdir, mkdir_above, rename, remove
}

type Refresh = copied | linked | linked_by_parent

fn write_latest(folder: Str, of: Record, refresh: Refresh) {
  path = system.any_path("{folder}/{latest}")
  match refresh {
    :copied => FakeRun(folder).save(latest, of.segment)
    :linked => file_details.make_symlink(system.any_path(of.name), path)
    :linked_by_parent => file_details.make_symlink(system.any_path("../a/{of.name}"), path)
  }
}

fn start(refresh: Refresh?) {
  for record in [first, second] { FakeRun("runs/a").save(record.name, record.segment) }
  if refresh is some(way) { write_latest("runs/a", second, way) }
}

// Records 3, 4 and so on each have 10 steps of 64.
fn later(number: Int) -> Record {
  Record {
    name: "{number}.checkpoint.json",
    segment: Segment { ..second.segment, first_step: 150 + 10 * (number - 3), steps: 10 },
  }
}

// Drafts a record and its latest file, and returns the renames that put each in its place.
fn save_at(look: Int, number: Int, refresh: Refresh) -> List<Rename> {
  record = later(number)
  FakeRun("drafts/{number}").save(record.name, record.segment)
  write_latest("drafts/{number}", record, refresh)
  [record.name[..], latest].map(name => Rename {
    look,
    from: "drafts/{number}/{name}",
    to: "runs/a/{name}",
  })
}

type Answer = accepted(List<Record>) | refused(List<Problem>)

fn read_run(step: Count?) -> Answer {
  history = resumepos.read_history(grants.readable("runs/a"), step) catch BadHistory(bad) {
    return :refused(bad.problems)
  }

  :accepted(history.records)
}

fn read_during(take renames: List<Rename>, step: Count?) -> Answer {
  with Fs = LiveDisk { renames } { read_run(step) }
}

const last_look = 16

// So the next two tests save before each look in turn, and after them all.
test "a read of four records has ended by the last look" {
  refresh = each(Refresh.all)
  start(refresh)
  var disk = LiveDisk { renames: save_at(0, 3, refresh) + save_at(0, 4, refresh) }
  expect (with Fs = edit disk { read_run(none) }) == :accepted([first, second, later(3), later(4)])
  expect disk.looks <= last_look
}

test "one save during a read gives the answer from before it or after it" {
  refresh = each(Refresh.all)
  start(refresh)
  answer = read_during(save_at(each(0..=last_look), 3, refresh), 150)
  expect answer == :accepted([first, second])
    or answer == :refused([:ends_after_step("3.checkpoint.json", 150)])
}

test "two saves during a read don't make a gap" {
  refresh = each(Refresh.all)
  start(refresh)
  look = each(0..=last_look)
  renames = save_at(look, 3, refresh) + save_at(each(look..=last_look), 4, refresh)
  records = [first, second, later(3), later(4)]
  expect read_during(renames, none) is :accepted(found)
    and found.size >= 2
    and found == records[..found.size]
}

// How many of the reader's looks go by before the trainer's next move.
type Pause = Int where 0 <= it <= 2

// Some trainers remove the old latest file before they make the new one.
data Save { before_record: Pause, before_removal: Pause?, before_refresh: Pause, refresh: Refresh }
type Saves = List<Save> where it.size <= 4

test "however a trainer keeps its latest file, a read gives what its records did at some moment" (
  at_first: Refresh?,
  saves: Saves,
) {
  start(at_first)
  var renames = List<Rename>(), look = 0, has_latest = at_first is not none
  var records: List<Record> = [first, second]
  for at, save in saves {
    [saving, refreshing] = save_at(0, 3 + at, save.refresh) else never
    look += save.before_record
    renames.push(Rename { ..saving, look })
    if has_latest and save.before_removal is some(pause) {
      look += pause
      renames.push(Rename { look, from: refreshing.to, to: "drafts/removed" })
    }

    look += save.before_refresh
    renames.push(Rename { ..refreshing, look })
    has_latest = true
    records.push(later(3 + at))
  }

  expect read_during(renames, none) is :accepted(found)
    and found.size >= 2
    and found == records[..found.size]
}
