// Reads a run's records from the one folder that the caller has granted.

import grants
import json
import system

import ./decoding { decode }
import ./latest { Latest, latest_name, read_latest }
import ./problem { BadHistory, Problem }
import ./segment { Record, Segment }

// Other files, such as weights and settings, can share the folder and are never opened.
pub const record_suffix = ".checkpoint.json"

// Malformed records are listed on their own, since the steps that they cover would look like gaps.
pub fn read_records(folder: grants.Readable) -> List<Record> {
  // A trainer's own fields can be of any size.
  claim before grants.Readable.read(_, _, max_bytes) { max_bytes == system.no_limit }

  // No record is skipped or counted twice, whatever its name is and however many there are.
  claim if succeeds {
    any read_latest(_) returned latest {
      any grants.Readable.list_names(_, place) returned names {
        place == "." and result.map(record => record.name) == record_names(names, latest)
      }
    }
  }

  // Each has what the JSON reader found in the whole of its own file.
  claim if succeeds {
    every record in result { was_in_its_file(record) }
  }

  // The folder is refused when the disk or the JSON reader refuses something, and only then.
  claim fails
    == (grants.Readable.list_names(_, ".") failed
      or (any grants.Readable.read(_, name, _) failed { name != "latest.checkpoint.json" })
      or listed_latest_was_unreadable()
      or json.decode_strict<Segment> failed)

  // A refusal always says why.
  claim if fails BadHistory(bad) { not bad.problems.is_empty() }

  // A trainer saves a record before it refreshes the latest file. So as long as that file is read
  // first, the listing has the record that it repeats.
  latest = read_latest(folder)

  var records = List<Record>(), problems = List<Problem>()
  names = folder.list_names(".")
  for at, name in names {
    invariant if problems.is_empty() {
      records.map(record => record.name) == record_names(names[..at], latest)
    }

    if not name.ends_with(record_suffix) { continue }

    written = if name == latest_name { latest.contents() else continue } else { folder.read(name) }
    segment = decode(written) catch e {
      problems.push(:malformed(name, e.reason))
      continue
    }

    records.push(Record { name, segment })
  }

  if not problems.is_empty() { fail BadHistory { problems } }
  records
}

// The suffix is spelled out again, so that a change to record_suffix doesn't change the claim too.
spec fn record_names(names: [Text], latest: Latest) -> [Text] {
  names.filter(
    name => name.ends_with(".checkpoint.json")
      and not (name == "latest.checkpoint.json" and latest is :absent | :goes_outside)
  )
}

spec fn listed_latest_was_unreadable() -> Bool {
  read_latest returned :unreadable(_) and any grants.Readable.list_names(_, place) returned names {
    place == "." and names.has("latest.checkpoint.json")
  }
}

spec fn was_in_its_file(record: Record) -> Bool {
  any grants.Readable.read(_, name, _) returned contents {
    name == record.name and any json.decode_strict<Segment>(source, _, _) returned segment {
      source == json.make_strict(contents, :text) and segment == record.segment
    }
  }
}
