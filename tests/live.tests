// Tests a read while the trainer saves, through the package's public names.

import resumepos { Count, Record, Segment }
import system { At }

import ./helpers/folder { Answer, answer, link, read_run, run_folder, save }
import ./helpers/two_records { as_latest, first, latest, second }

with resumepos

// One thing that the trainer does, just before one of the reader's looks. Those count from 0.
data Rename { look: Int, from: Path, to: Path }

type LiveDisk { renames: List<Rename>, looks: Int = 0 }

fn LiveDisk.look(edit self) {
  for rename in @renames {
    if rename.look == @looks {
      expect Fs.rename(:path(rename.from), :path(rename.to)) is :done
    }
  }

  @looks += 1
}

LiveDisk is Fs {
  fn read(edit self, at: At, max_bytes: Int) -> Fs.read {
    @look()
    Fs.read(at, max_bytes)
  }

  fn list(edit self, at: At) -> Fs.list {
    @look()
    Fs.list(at)
  }

  fn list_with_stat(edit self, at: At) -> Fs.list_with_stat {
    @look()
    Fs.list_with_stat(at)
  }

  fn stat_path(edit self, at: At) -> Fs.stat_path {
    @look()
    Fs.stat_path(at)
  }

  forward begin, write, prefetch, mkdir, mkdir_above, rename, remove
}

type Refresh = copied | linked | linked_by_parent

fn write_latest(folder: Str, of: Record, refresh: Refresh) {
  match refresh {
    :copied => save([as_latest(of.segment)], folder)
    :linked => link("{folder}/{latest}", to: of.name)
    :linked_by_parent => link("{folder}/{latest}", to: "../a/{of.name}")
  }
}

fn start(refresh: Refresh?) {
  save([first, second])
  if refresh is some(way) { write_latest(run_folder, second, way) }
}

// Records 3, 4 and so on each have 10 steps of 64.
fn later(number: Int) -> Record {
  Record {
    name: "{number}.checkpoint.json",
    segment: Segment { ..second.segment, first_step: 150 + 10 * (number - 3), steps: 10 },
  }
}

// Drafts a record and its latest file, and returns the renames that put each in its place.
fn save_at(look: Int, number: Int, refresh: Refresh) -> List<Rename> {
  record = later(number)
  save([record], "drafts/{number}")
  write_latest("drafts/{number}", record, refresh)
  [record.name[..], latest].map(name => Rename {
    look,
    from: "drafts/{number}/{name}",
    to: "runs/a/{name}",
  })
}

fn read_during(take renames: List<Rename>, step: Count?) -> Answer {
  with Fs = LiveDisk { renames } { answer(step) }
}

const last_look = 16

// So the next two tests save before each look in turn, and after them all.
test "a read of four records has ended by the last look" {
  refresh = each(Refresh.all)
  start(refresh)
  var disk = LiveDisk { renames: save_at(0, 3, refresh) + save_at(0, 4, refresh) }
  history = with Fs = edit disk { read_run() }
  expect history.records == [first, second, later(3), later(4)]
  expect disk.looks <= last_look
}

test "one save during a read gives the answer from before it or after it" {
  refresh = each(Refresh.all)
  start(refresh)
  found = read_during(save_at(each(0..=last_look), 3, refresh), 150)
  expect (found is :accepted(history) and history.records == [first, second])
    or found == :refused([:ends_after_step("3.checkpoint.json", 150)])
}

test "two saves during a read don't make a gap" {
  refresh = each(Refresh.all)
  start(refresh)
  look = each(0..=last_look)
  renames = save_at(look, 3, refresh) + save_at(each(look..=last_look), 4, refresh)
  records = [first, second, later(3), later(4)]
  expect read_during(renames, none) is :accepted(history)
    and history.records.size >= 2
    and history.records == records[..history.records.size]
}

// How many of the reader's looks go by before the trainer's next move.
type Pause = Int where 0 <= it <= 2

// Some trainers remove the old latest file before they make the new one.
data Save { before_record: Pause, before_removal: Pause?, before_refresh: Pause, refresh: Refresh }
type Saves = List<Save> where it.size <= 4

test "however a trainer keeps its latest file, a read gives what its records did at some moment" (
  at_first: Refresh?,
  saves: Saves,
) {
  start(at_first)
  var renames = List<Rename>(), look = 0, has_latest = at_first is not none
  var records: List<Record> = [first, second]
  for at, moves in saves {
    [saving, refreshing] = save_at(0, 3 + at, moves.refresh) else never
    look += moves.before_record
    renames.push(Rename { ..saving, look })
    if has_latest and moves.before_removal is some(pause) {
      look += pause
      renames.push(Rename { look, from: refreshing.to, to: "drafts/removed" })
    }

    look += moves.before_refresh
    renames.push(Rename { ..refreshing, look })
    has_latest = true
    records.push(later(3 + at))
  }

  expect read_during(renames, none) is :accepted(history)
    and history.records.size >= 2
    and history.records == records[..history.records.size]
}
