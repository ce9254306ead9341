// Reads latest.checkpoint.json, and says when it's left out of a folder's records.

import grants
import io

import ./record_file { Contents, RecordFile, contents_of }

// Trainers refresh this file at each save, as a copy of a record or a link to one.
pub const latest_name = "latest.checkpoint.json"

// Returns the files that count. This is the only place where one is left out.
pub fn without_left_out(files: [RecordFile]) -> List<RecordFile> {
  // Whatever was read is still there to be counted, or to be listed in a problem.
  claim every file in files {
    file.contents is :unread or any kept in result { kept.contents == file.contents }
  }

  // Nothing is added, and a latest file that wasn't read never counts.
  claim every kept in result {
    files.has(kept) and not (is_latest(kept) and kept.contents is :unread)
  }

  // No other name is special.
  claim every file in files { is_latest(file) or result.has(file) }

  // A latest file that says anything new is a record like the rest.
  spec repeats = any latest in files {
    is_latest(latest)
      and latest.contents is :valid(_)
      and any other in files { not is_latest(other) and other.contents == latest.contents }
  }

  claim if not repeats {
    result == files.filter(file => not (is_latest(file) and file.contents is :unread))
  }

  files.filter(file => not is_left_out(file, files))
}

fn is_left_out(file: RecordFile, files: [RecordFile]) -> Bool {
  if file.name != latest_name { return false }

  match file.contents {
    // It usually repeats a record. If it doesn't, it either contradicts the others or is the only
    // record of its steps, and leaving it out would give a wrong position.
    :valid(_) => files.any(other => other.name != latest_name and other.contents == file.contents)
    // It wasn't there yet, or is a link that goes outside.
    :unread => true
    :malformed(_) => false
  }
}

// The name is spelled out again, so that a change to latest_name doesn't change the claims too.
pub spec fn is_latest(file: RecordFile) -> Bool { file.name == "latest.checkpoint.json" }

// What a look at the latest file found.
pub type Latest =
  | found(List<u8>)
  | absent
  // It's a link whose path goes outside the folder.
  | goes_outside
  // The failure is kept until the listing shows that it's about the latest file, and not about the
  // folder or a name that the handle doesn't cover.
  | unreadable(io.Error)

pub fn Latest.contents(self) -> Contents {
  match self {
    :found(written) => contents_of(written)
    :absent | :goes_outside => :unread
    :unreadable(e) => fail e
  }
}

pub fn read_latest(folder: grants.Readable) -> Latest {
  claim if result is :absent {
    last grants.Readable.stat(_, "latest.checkpoint.json") returned none
  }

  claim if result is :goes_outside { latest_goes_outside returned true }
  claim if result is :unreadable(_) { grants.Readable.stat failed or grants.Readable.read failed }

  // What the disk lets it read is never taken for absent, outside or unreadable.
  claim every grants.Readable.read(_, _, _) returned contents {
    result is :found(found) and found == contents
  }

  // This goes round again only if a read fails and the file has changed meanwhile. So it ends at
  // the first try that the trainer doesn't interrupt. There's no limit, since giving up would blame
  // a file that's fine.
  loop {
    seen = (folder.stat(latest_name) catch e { return :unreadable(e) }) else return :absent
    contents = folder.read(latest_name) catch e {
      if e.reason == :denied and latest_goes_outside(folder) { return :goes_outside }

      // If the trainer has replaced or removed the file meanwhile, that may be why this failed.
      now = folder.stat(latest_name) catch _ { return :unreadable(e) }
      if now == seen { return :unreadable(e) }
      continue
    }

    return :found(contents)
  }
}

// The handle can't show a link's path, and says :denied both of one that goes outside and of one
// that stays inside without the permissions that it needs. So this rules out the second.
fn latest_goes_outside(folder: grants.Readable) -> Bool {
  // A path that comes to a file inside gives :not_folder here, whatever that file's permissions.
  _ = folder.list_names(latest_name) catch e {
    return e.reason == :denied and can_list_every_subfolder(folder)
  }

  false
}

// A link that stays inside is also denied if it leads into a subfolder that may not be listed. The
// walk fails at any such subfolder, so all that matters is whether it gets to the end.
fn can_list_every_subfolder(folder: grants.Readable) -> Bool {
  _ = folder.walk(_ => true) catch _ { return false }
  true
}
