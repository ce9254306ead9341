// Says where a syntax error is in a record's own file. The JSON reader only sees the strict text,
// which has quotes around each NaN and Infinity, and no byte-order mark.

import json

import ./segment { Segment }

// Returns why the file isn't a valid record, given the error that its strict text had.
pub fn reason_in(written: [u8], error: json.Error) -> Text {
  if error.cause == :not_json {
    _ = json.decode_strict<Segment>(strict_in_place(written), ignores_unknown_names: true) catch e {
      return "{e}"
    }
  }

  "{error}"
}

const words = ["NaN", "Infinity", "-Infinity"]

// Returns strict text that has the file's syntax in the same places, though not all of its values.
fn strict_in_place(written: [u8]) -> List<u8> {
  var text = copy written

  // The mark becomes spaces, unless it's all that there is and the file is to be called empty.
  if written.strip_prefix("\u{feff}") is some(rest) and not rest.is_empty() {
    text = concat(["   ", rest])
  }

  // Once the file's own strings are disguised, each quoted word is one that has just gained its
  // quotes, and loses two letters to make room for them.
  for word in words {
    text = text.replace("\"{word}\"", "\"{word.lower_ascii()}\"")
  }

  text = json.make_strict(text, :text)
  for word in words { text = text.replace("\"{word}\"", "\"{word[2..]}\"") }
  text
}
