// Reads a run's records from the one folder that the caller has granted.

import grants
import io
import json

import ./history { History }
import ./problem { BadHistory, Problem }
import ./segment { Record, Segment }

// Other files, such as weights and settings, can share the folder and are never opened.
pub const record_suffix = ".checkpoint.json"

pub fn read_history(folder: grants.Readable) -> History fails BadHistory | io.Error {
  History(read_records(folder))
}

// Malformed records are listed on their own, since the steps that they cover would look like gaps.
fn read_records(folder: grants.Readable) -> List<Record> {
  claim before grants.Readable.read(_, name, _) { name.ends_with(record_suffix) }

  var records = List<Record>(), problems = List<Problem>()
  for name in folder.list_names(".") {
    if not name.ends_with(record_suffix) { continue }

    // Trainers may add fields of their own, but a field that's given twice has no one meaning.
    contents = folder.read(name)
    segment = json.decode_strict<Segment>(contents, ignores_unknown_names: true) catch e {
      problems.push(:malformed(name, "{e}"))
      continue
    }

    records.push(Record { name, segment })
  }

  if not problems.is_empty() { fail BadHistory { problems } }
  records
}
