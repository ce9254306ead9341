// Turns the bytes of one file into a segment, or says why they aren't one.

import json

import ./segment { Segment }

pub data Malformed { reason: Text }

pub fn decode(written: [u8]) -> Segment fails Malformed {
  parse(to_strict(written)) catch e { fail Malformed { reason: reason_for(e, written) } }
}

// Python writes NaN and Infinity. They become text, since null would pass for no stated total.
fn to_strict(written: [u8]) -> List<u8> { json.make_strict(written, :text) }

// Trainers may add fields of their own, but a field that's given twice has no one meaning.
fn parse(strict: [u8]) -> Segment {
  json.decode_strict<Segment>(strict, ignores_unknown_names: true)
}

// The reader gives a syntax error's place in the strict text, which may not be its place in the
// file. So the error is found again, in text that lines up with the file.
fn reason_for(error: json.Error, written: [u8]) -> Text {
  if error.cause == :not_json {
    _ = parse(to_aligned_strict(written)) catch aligned_error { return "{aligned_error}" }
  }

  "{error}"
}

// to_strict makes each of these words two bytes longer, by putting quotes around it. Its filler is
// a string that's only as long as the bare word. Its disguise is as long as the quoted one.
table Word       | quoted: Str   | filler: Str | disguise: Str {
  nan            | `"NaN"`       | `"x"`       | `"nan"`
  infinity       | `"Infinity"`  | `"xxxxxx"`  | `"infinity"`
  minus_infinity | `"-Infinity"` | `"xxxxxxx"` | `"-infinity"`
}

// Returns strict text that has the file's syntax at the same bytes, though not all of its values.
// Only a bare word should end up as filler, so strings that spell one are disguised first:
//
//   the file    [NaN, "NaN", ?]
//   disguised   [NaN, "nan", ?]
//   strict      ["NaN", "nan", ?]
//   aligned     ["x", "nan", ?]
fn to_aligned_strict(written: [u8]) -> List<u8> {
  var text = with_mark_blanked(written)
  for word in Word.all { text = text.replace(word.quoted, word.disguise) }
  text = to_strict(text)
  for word in Word.all { text = text.replace(word.quoted, word.filler) }
  text
}

// to_strict would drop a byte-order mark, so its three bytes become spaces. A mark that's all of
// the file stays, so that the file is called empty.
fn with_mark_blanked(written: [u8]) -> List<u8> {
  if written.strip_prefix("\u{feff}") is some(rest) and not rest.is_empty() {
    return concat(["   ", rest])
  }

  copy written
}
