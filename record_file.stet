// What each of a folder's record files turned out to hold, and the records that they make.

import ./decoding { decode }
import ./problem { BadHistory, Problem }
import ./segment { Record, Segment }

pub data RecordFile { name: Text, contents: Contents }

pub type Contents =
  | valid(Segment)
  | malformed(reason: Text)
  // Only for a latest file that wasn't there yet, or is a link that goes outside the folder.
  | unread

pub fn contents_of(written: [u8]) -> Contents {
  :valid(decode(written) catch e { return :malformed(e.reason) })
}

// Malformed records are listed on their own, since the steps that they cover would look like gaps.
pub fn records_in(take files: List<RecordFile>) -> List<Record> fails BadHistory {
  proved require every file in files { file.contents is not :unread }
  claim if succeeds { match_up(result, old files) }
  claim fails == (old files).any(file => file.contents is :malformed(_))

  // A refusal always says why.
  claim if fails BadHistory(bad) { not bad.problems.is_empty() }

  var records = List<Record>(), problems = List<Problem>()
  for at, file in take files {
    invariant if problems.is_empty() { match_up(records, (old files)[..at]) }

    match file.contents {
      :valid(segment) => records.push(Record { name: take file.name, segment })
      :malformed(reason) => problems.push(:malformed(file.name, reason))
      :unread => never
    }
  }

  if not problems.is_empty() { fail BadHistory { problems } }
  records
}

// There's one record for each file, in the same order, with that file's name and segment.
pub spec fn match_up(records: [Record], files: [RecordFile]) -> Bool {
  records.size == files.size and every at, record in records {
    files[at].name == record.name and files[at].contents == :valid(record.segment)
  }
}
