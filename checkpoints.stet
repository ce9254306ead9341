// Reads a run's records from the one folder that the caller has granted.

import grants
import json
import system

import ./latest { Latest, is_latest, latest_name, read_latest, without_left_out }
import ./record_file { RecordFile, contents_of, match_up, records_in }
import ./segment { Record, Segment }

// Other files, such as weights and settings, can share the folder and are never opened.
pub const record_suffix = ".checkpoint.json"

pub fn read_records(folder: grants.Readable) -> List<Record> {
  // There's a record for every file but a latest file that's left out, and there are no others.
  claim if succeeds {
    any read_files(_) returned files { match_up(result, without_left_out(files)) }
  }

  // No file's steps are lost, even if only the latest file records them.
  claim if succeeds {
    any read_files(_) returned files {
      every file in files {
        if file.contents is :valid(segment) {
          any record in result { record.segment == segment }
        }
      }
    }
  }

  // The folder is refused when the disk or the JSON reader refuses something, and only then.
  claim fails == (read_files failed or json.decode_strict<Segment> failed)

  records_in(without_left_out(read_files(folder)))
}

fn read_files(folder: grants.Readable) -> List<RecordFile> {
  // A trainer's own fields can be of any size.
  claim before grants.Readable.read(_, _, max_bytes) { max_bytes == system.no_limit }

  // No record is skipped or counted twice, whatever its name is and however many there are.
  claim if succeeds {
    any grants.Readable.list_names(_, path) returned names {
      path == "." and result.map(file => file.name) == record_names(names)
    }
  }

  // Each has what the JSON reader found in the whole of its own file.
  claim if succeeds {
    every file in result {
      if file.contents is :valid(segment) { was_in_file(file.name, segment) }
    }
  }

  // None goes unread but a latest file that wasn't there yet, or goes outside.
  claim if succeeds {
    every file in result {
      if file.contents is :unread {
        is_latest(file) and read_latest returned :absent | :goes_outside
      }
    }
  }

  // The JSON reader decides what's malformed, and the disk decides what's an error.
  claim if succeeds {
    result.any(file => file.contents is :malformed(_)) == (json.decode_strict<Segment> failed)
  }

  claim fails
    == (grants.Readable.list_names(_, ".") failed
      or (any grants.Readable.read(_, name, _) failed { name != "latest.checkpoint.json" })
      or listed_latest_was_unreadable())

  // A trainer saves a record before it refreshes the latest file. So as long as that file is read
  // first, the listing has the record that it repeats.
  latest = read_latest(folder)
  names = list_records(folder)

  var files = List<RecordFile>()
  for at, name in names {
    invariant files.map(file => file.name) == names[..at]

    files.push(read_file(folder, name, latest))
  }

  files
}

fn list_records(folder: grants.Readable) -> List<Text> {
  folder.list_names(".").filter(name => name.ends_with(record_suffix))
}

// The latest file isn't read a second time, since by now it may be newer than the listing.
fn read_file(folder: grants.Readable, name: Str, latest: Latest) -> RecordFile {
  contents = if name == latest_name { latest.contents() } else { contents_of(folder.read(name)) }
  RecordFile { name, contents }
}

// The suffix is spelled out again, so that a change to record_suffix doesn't change the claim too.
spec fn record_names(names: [Text]) -> [Text] {
  names.filter(name => name.ends_with(".checkpoint.json"))
}

spec fn listed_latest_was_unreadable() -> Bool {
  read_latest returned :unreadable(_) and any grants.Readable.list_names(_, path) returned names {
    path == "." and names.has("latest.checkpoint.json")
  }
}

spec fn was_in_file(name: Text, segment: Segment) -> Bool {
  any grants.Readable.read(_, opened, _) returned written {
    opened == name and any json.decode_strict<Segment>(source, _, _) returned decoded {
      source == json.make_strict(written, :text) and decoded == segment
    }
  }
}
