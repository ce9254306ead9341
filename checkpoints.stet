// Reads a run's records from the one folder that the caller has granted.

import grants
import io
import json
import system

import ./decoding { decode }
import ./problem { BadHistory, Problem }
import ./segment { Record, Segment }

// Other files, such as weights and settings, can share the folder and are never opened.
pub const record_suffix = ".checkpoint.json"

// Trainers refresh this file at each save, as a copy of a record or a link to one.
const latest_name = "latest.checkpoint.json"

// Leaves out the latest file if it repeats another record. If it doesn't, it either contradicts the
// others or is the only record of its steps, and leaving it out would give a wrong position.
pub fn without_repeat(records: [Record]) -> List<Record> {
  // Every segment is still there to be counted, or to be listed in a problem.
  claim every record in records {
    any kept in result { kept.segment == record.segment }
  }

  // No other name is special.
  claim every record in records { is_latest(record) or result.has(record) }
  claim if not records.any(is_latest) { result == records }

  // A latest file that says anything new is a record like the rest.
  spec repeats = any latest in records {
    is_latest(latest)
      and any other in records { not is_latest(other) and other.segment == latest.segment }
  }

  claim if not repeats { result == records }

  records.filter(record => not is_repeat(record, records))
}

fn is_repeat(record: Record, records: [Record]) -> Bool {
  record.name == latest_name
    and records.any(other => other.name != latest_name and other.segment == record.segment)
}

// Malformed records are listed on their own, since the steps that they cover would look like gaps.
pub fn read_records(folder: grants.Readable) -> List<Record> {
  // A trainer's own fields can be of any size.
  claim before grants.Readable.read(_, _, max_bytes) { max_bytes == system.no_limit }

  // No record is skipped or counted twice, whatever its name is and however many there are.
  claim if succeeds {
    any read_latest(_) returned latest {
      any grants.Readable.list_names(_, place) returned names {
        place == "." and result.map(record => record.name) == record_names(names, latest)
      }
    }
  }

  // Each has what the JSON reader found in the whole of its own file.
  claim if succeeds {
    every record in result { was_in_its_file(record) }
  }

  // The folder is refused when the disk or the JSON reader refuses something, and only then.
  claim fails
    == (grants.Readable.list_names(_, ".") failed
      or (any grants.Readable.read(_, name, _) failed { name != "latest.checkpoint.json" })
      or listed_latest_was_unreadable()
      or json.decode_strict<Segment> failed)

  // A refusal always says why.
  claim if fails BadHistory(bad) { not bad.problems.is_empty() }

  // A trainer saves a record before it refreshes the latest file. So as long as that file is read
  // first, the listing has the record that it repeats.
  latest = read_latest(folder)

  var records = List<Record>(), problems = List<Problem>()
  names = folder.list_names(".")
  for at, name in names {
    invariant if problems.is_empty() {
      records.map(record => record.name) == record_names(names[..at], latest)
    }

    if not name.ends_with(record_suffix) { continue }

    written = if name == latest_name { latest.contents() else continue } else { folder.read(name) }
    segment = decode(written) catch e {
      problems.push(:malformed(name, e.reason))
      continue
    }

    records.push(Record { name, segment })
  }

  if not problems.is_empty() { fail BadHistory { problems } }
  records
}

// A failure is kept until the listing shows that it's about the latest file, and not about the
// folder or a name that the handle doesn't cover.
type Latest = left_out | found(List<u8>) | unreadable(io.Error)

fn Latest.contents(self) -> List<u8>? {
  match self {
    :left_out => none
    :found(contents) => contents
    :unreadable(e) => fail e
  }
}

// The latest file is left out if there's none, or if it's a link whose path goes outside.
fn read_latest(folder: grants.Readable) -> Latest {
  claim if result is :left_out {
    last grants.Readable.stat(_, "latest.checkpoint.json") returned none
      or latest_goes_outside returned true
  }

  claim if result is :unreadable(_) { grants.Readable.stat failed or grants.Readable.read failed }

  // What the disk lets it read is never left out, or taken for unreadable.
  claim every grants.Readable.read(_, _, _) returned contents {
    result is :found(found) and found == contents
  }

  loop {
    seen = (folder.stat(latest_name) catch e { return :unreadable(e) }) else return :left_out
    contents = folder.read(latest_name) catch e {
      if e.reason == :denied and latest_goes_outside(folder) { return :left_out }

      // If the trainer has replaced or removed the file meanwhile, that may be why this failed.
      now = folder.stat(latest_name) catch _ { return :unreadable(e) }
      if now == seen { return :unreadable(e) }
      continue
    }

    return :found(contents)
  }
}

// The handle can't show a link's path, and says :denied both of one that goes outside and of one
// that stays inside without the permissions that it needs. So this rules out the second.
fn latest_goes_outside(folder: grants.Readable) -> Bool {
  // A path that comes to a file inside gives :not_folder here, whatever that file's permissions.
  _ = folder.list_names(latest_name) catch e {
    return e.reason == :denied and can_reach_everything(folder)
  }

  false
}

fn can_reach_everything(folder: grants.Readable) -> Bool {
  _ = folder.walk(_ => true) catch _ { return false }
  true
}

// The suffix is spelled out again, so that a change to record_suffix doesn't change the claim too.
spec fn record_names(names: [Text], latest: Latest) -> [Text] {
  names.filter(
    name => name.ends_with(".checkpoint.json")
      and not (name == "latest.checkpoint.json" and latest is :left_out)
  )
}

spec fn listed_latest_was_unreadable() -> Bool {
  read_latest returned :unreadable(_) and any grants.Readable.list_names(_, place) returned names {
    place == "." and names.has("latest.checkpoint.json")
  }
}

spec fn was_in_its_file(record: Record) -> Bool {
  any grants.Readable.read(_, name, _) returned contents {
    name == record.name and any json.decode_strict<Segment>(source, _, _) returned segment {
      source == json.make_strict(contents, :text) and segment == record.segment
    }
  }
}

// This name is spelled out again too.
pub spec fn is_latest(record: Record) -> Bool { record.name == "latest.checkpoint.json" }
