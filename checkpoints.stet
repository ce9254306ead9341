// Reads a run's records from the one folder that the caller has granted.

import grants
import io
import json

import ./history { History }
import ./problem { BadHistory, Problem }
import ./segment { Record, Segment }

// Other files, such as weights and settings, can share the folder and are never opened.
pub const record_suffix = ".checkpoint.json"

port Checkpoints {
  list(folder: grants.Readable) reads folder within forever -> ok(List<Text>) | failed(io.Error)
  read(folder: grants.Readable, name: Str) reads folder within forever
    -> ok(List<u8>) | failed(io.Error)
}

// The package has to provide the port itself. Callers would otherwise have to trust it with every
// file, since only a trusted package may leave an operation with a verb for them to answer.
type GrantedFiles {}

GrantedFiles is Checkpoints {
  fn list(self, folder: grants.Readable) -> Checkpoints.list {
    :ok(folder.list_names(".") catch e { return :failed(e) })
  }

  fn read(self, folder: grants.Readable, name: Str) -> Checkpoints.read {
    :ok(folder.read(name) catch e { return :failed(e) })
  }
}

pub fn read_history(folder: grants.Readable) -> History fails BadHistory | io.Error {
  with Checkpoints = GrantedFiles {} { History(read_records(folder)) }
}

// Malformed records are listed on their own, since the steps that they cover would look like gaps.
fn read_records(folder: grants.Readable) -> List<Record> {
  claim before Checkpoints.read(_, name) { name.ends_with(record_suffix) }

  var records = List<Record>(), problems = List<Problem>()
  for name in file_names(folder) {
    if not name.ends_with(record_suffix) { continue }

    // Trainers may add fields of their own, but a field that's given twice has no one meaning.
    contents = file_contents(folder, name)
    segment = json.decode_strict<Segment>(contents, ignores_unknown_names: true) catch e {
      problems.push(:malformed(name, "{e}"))
      continue
    }

    records.push(Record { name, segment })
  }

  if not problems.is_empty() { fail BadHistory { problems } }
  records
}

fn file_names(folder: grants.Readable) -> List<Text> {
  match Checkpoints.list(folder) {
    :ok(names) => names
    :failed(e) => fail e
    :canceled => fail io.Error { path: ".", reason: :canceled }
    :timed_out => fail io.Error { path: ".", reason: :busy }
    :malformed => fail io.Error { path: ".", reason: :other }
  }
}

fn file_contents(folder: grants.Readable, name: Str) -> List<u8> {
  match Checkpoints.read(folder, name) {
    :ok(contents) => contents
    :failed(e) => fail e
    :canceled => fail io.Error { path: name, reason: :canceled }
    :timed_out => fail io.Error { path: name, reason: :busy }
    :malformed => fail io.Error { path: name, reason: :other }
  }
}
