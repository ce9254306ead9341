// Tests which files are read as records, and which are valid, through the package's public names.

import io
import resumepos { LastBatch }

import ./helpers/folder { problems, put, read_run }

with resumepos

const first = `{"first_step":0,"steps":10,"micro_batch":8,"accumulation":2,"workers":4}`
const second = `{"first_step":10,"steps":5,"micro_batch":4,"accumulation":1,"workers":2}`

test "only the folder's own records are read, and nothing is changed" {
  put("9.checkpoint.json", first)
  put("15.checkpoint.json", second)
  put("config.json", "not a record")
  put("old/9.checkpoint.json", first)
  expect read_run().totals == [640, 680]
  expect Fs.read.calls.size == 2 and Fs.changes_tried == 0
}

test "a record is found whatever the rest of its name is" {
  name =
    each("0000001000", "", ".hidden", "step 10, époque 1", "a.checkpoint.json", "0".repeat(239))
  put("{name}.checkpoint.json", first)
  expect read_run().records.map(record => record.name) == ["{name}.checkpoint.json"]
}

test "a file whose name is only nearly a record's is left alone" {
  put(each("checkpoint.json", "9.checkpoint.json.tmp", "9.CHECKPOINT.JSON", "9.json"), first)
  expect read_run().records.is_empty() and Fs.read.calls.is_empty()
}

test "a record is read to its end, past a trainer's own large fields" {
  losses = "2.5,".repeat(5000)
  put("a.checkpoint.json", first.replace(`"workers"`, "\"losses\":[{losses}2.5],\"workers\""))
  expect read_run().totals == [640]
}

test "a trainer's own fields are skipped, and its total is checked" {
  put("a.checkpoint.json", first.replace("}", `,"loss":2.5,"samples_seen":600}`))
  expect problems() == [:wrong_total("a.checkpoint.json", 600, 640)]
}

test "a folder with no records is a new run" {
  put("config.json", "")
  expect read_run().samples_seen() == 0
}

test "a missing folder isn't a new run" {
  expect read_run() fails io.Error { reason: :missing, .. }
}

test "a malformed record is listed, and not the gap that it leaves" {
  put(
    "a.checkpoint.json",
    each(
      "",
      "[]",
      first[..30],
      first.replace(`,"workers":4`, ""),
      first.replace(`"workers":4`, `"workers":0`),
      first.replace(`"workers":4`, `"workers":4,"workers":8`),
      first.replace(`"steps":10`, `"steps":-1`),
      first.replace(`"steps":10`, `"steps":1.5`),
      first.replace(`"steps":10`, `"steps":99999999999999999999`),
      first.replace(`"first_step":0`, `"first_step":9223372036854775807`),
    ),
  )
  put("b.checkpoint.json", second)
  expect problems() is [:malformed("a.checkpoint.json", _)]
}

const needed = ["first_step", "steps", "micro_batch", "accumulation", "workers"]

// Returns a record with every needed field but this one, and then the extra text.
fn record_without(field: Str, extra: Str = "") -> Text {
  others = needed.filter(name => name != field).map(name => "\"{name}\":1")
  "\{{others.join(",")}{extra}}"
}

test "a field that's left out is never guessed at" {
  field = each(needed)
  put("a.checkpoint.json", record_without(field))
  expect problems() == [:malformed("a.checkpoint.json", "\"{field}\": is needed")]
}

test "a field that's null, out of range, not a whole number or given twice is malformed" {
  field = each(needed)
  value = each("null", "-1", "1.5", "NaN", `"1"`, "9223372036854775808", "1,\"{field}\":1")
  put("a.checkpoint.json", record_without(field, ",\"{field}\":{value}"))
  expect problems() is [:malformed("a.checkpoint.json", reason)] and reason.contains(field)
}

test "no part of the batch size can be zero" {
  field = each("micro_batch", "accumulation", "workers")
  put("a.checkpoint.json", record_without(field, ",\"{field}\":0"))
  expect problems() == [:malformed("a.checkpoint.json", "\"{field}\": must be at least 1")]
}

test "a stated total that can't be read isn't taken for none" {
  value = each("-1", "640.5", "NaN", "Infinity", `"640"`, `640,"samples_seen":640`)
  put("a.checkpoint.json", first.replace("}", ",\"samples_seen\":{value}}"))
  expect problems() is [:malformed("a.checkpoint.json", reason)] and reason.contains("samples_seen")
}

test "fields that have only one meaning are accepted" {
  fields = each(
    `"samples_seen":null`,
    `"samples_seen":640.0`,
    `"loss":1,"loss":2`,
    `"optimizer":{"steps":3,"workers":[1,2]}`,
    `"seed":340282366920938463463374607431768211455`,
    `"samples_seen":640,`,
    `"samples_seen":640 /* checked by hand */`,
  )

  put("a.checkpoint.json", first.replace("}", ",{fields}}\n"))
  expect read_run().totals == [640]
}

// Saves a record of 3 steps of 30, with these fields as well.
fn put_with(fields: Str) {
  plain = `{"first_step":0,"steps":3,"micro_batch":5,"accumulation":3,"workers":2}`
  put("a.checkpoint.json", plain.replace("}", ",{fields}}"))
}

test "a dataset's size and an epoch's ending are read" {
  ending = each(LastBatch.all)
  put_with("\"dataset_size\":{each("30", "30.0")},\"last_batch\":\"{ending.name}\"")
  segment = read_run().records[0].segment
  expect segment.dataset_size == 30 and segment.last_batch == ending
}

test "a size and an ending can each be left out or null" {
  put_with(
    each(
      `"dataset_size":null,"last_batch":null`,
      `"dataset_size":7`,
      `"dataset_size":7,"last_batch":null`,
      `"last_batch":"carry"`,
      `"dataset_size":null,"last_batch":"carry"`,
    )
  )
  expect read_run().totals == [90]
}

test "a size that isn't a whole number from 1, or is given twice, is malformed" {
  twice = each(`100,"dataset_size":100`, `null,"dataset_size":100`, `100,"dataset_size":null`)
  value = each("0", "-1", "1.5", "NaN", "Infinity", `"100"`, "true", "9223372036854775808", twice)
  put_with("\"dataset_size\":{value}")
  expect problems() is [:malformed("a.checkpoint.json", reason)] and reason.contains("dataset_size")
}

test "an ending that isn't one of the three words, or is given twice, is malformed" {
  value = each(
    `"keep"`,
    `"Drop"`,
    `""`,
    "1",
    "true",
    "NaN",
    `["drop"]`,
    `{"drop":[]}`,
    `{"drop":null}`,
    `{"drop":{}}`,
    `"drop","last_batch":"drop"`,
    `null,"last_batch":"drop"`,
  )

  put_with("\"dataset_size\":100,\"last_batch\":{value}")
  expect problems() is [:malformed("a.checkpoint.json", reason)] and reason.contains("last_batch")
}

test "a record that drops or pads has to state its size" {
  put_with("{each("", `"dataset_size":null,`)}\"last_batch\":\"{each("drop", "pad")}\"")
  expect problems() == [:malformed("a.checkpoint.json", "drops or pads, but has no dataset_size")]
}

const cant_drop = "drops, but its batch is larger than its dataset"

test "only a record that drops needs a dataset as large as its batch" {
  ending = each(LastBatch.all)
  put_with("\"dataset_size\":29,\"last_batch\":\"{ending.name}\"")
  expect problems()
    == if ending == :drop { [:malformed("a.checkpoint.json", cant_drop)] } else { [] }
}

test "a batch that's too large to count is too large to drop, even with no steps" {
  most = Int.max_value()
  record = first.replace(`"steps":10`, "\"steps\":{each(0, 1)}").replace(":8", ":{most}")
  put("a.checkpoint.json", record.replace("}", ",\"dataset_size\":{most},\"last_batch\":\"drop\"}"))
  expect problems() == [:malformed("a.checkpoint.json", cant_drop)]
}

// Python's json.dump writes these words by default, as for a gradient that overflowed.
test "NaN or Infinity in a trainer's own field doesn't spoil its record" {
  word = each("NaN", "Infinity", "-Infinity")
  value = each(word, "[2.5, {word}]", "\{\"best\": {word}}")
  put("a.checkpoint.json", first.replace(`"workers"`, "\"loss\": {value}, \"workers\""))
  expect read_run().totals == [640]
}

test "a syntax error is reported at its byte in the file, even after a NaN" {
  (contents, byte) = each(
    (`{"loss": NaN, "steps": ?}`, 23),
    (`{"a": NaN, "b": -Infinity, "steps": ?}`, 36),
    (`{"steps": ?, "loss": NaN}`, 10),
  )

  put("a.checkpoint.json", contents)
  expect problems()
    == [:malformed("a.checkpoint.json", "must be JSON, but has a syntax error at byte {byte}")]
}

test "a file with no JSON in it is called empty" {
  put("a.checkpoint.json", each("", "\u{feff}"))
  expect problems() == [:malformed("a.checkpoint.json", "must be JSON, but is empty")]
}

// What a record can hold that strict JSON can't, and text that only looks like it.
table Field      | text: Str {
  nan            | `"a": NaN, `
  infinities     | `"a": [Infinity,-Infinity], `
  trailing_comma | `"a": {"b": NaN,}, `
  quoted_words   | `"NaN": ["NaN", "Infinity", "-Infinity", "\"NaN", "a NaN"], `
  half_a_pair    | `"a": "\ud83d", `
  comment        | `/* NaN "NaN" */ `
  line_comment   | "// Infinity\n"
  new_line       | "\n"
}

// The JSON reader gives a byte on the first line, and a line and a column on the others.
test "a syntax error is reported where it is in the file, whatever comes before it" (
  has_byte_order_mark: Bool,
  before: List<Field>,
  after: Field,
) {
  start = (if has_byte_order_mark { "\u{feff}\{" } else { "\{" })
    + before.map(field => field.text).join("")
  put("a.checkpoint.json", "{start}?{after.text}}")
  location = match start.bytes.find_last('\n') {
    none => "byte {start.size}"
    some(line_end) => "line {start.count("\n") + 1}, column {start.size - line_end}"
  }

  expect problems()
    == [:malformed("a.checkpoint.json", "must be JSON, but has a syntax error at {location}")]
}

test "a comment can't join two numbers, or hide that a record was cut short" {
  put("a.checkpoint.json", each(first.replace("10", "1/**/0"), "{first} /* cut"))
  expect problems() is [:malformed("a.checkpoint.json", _)]
}

test "a record that's cut short anywhere is malformed" {
  whole = first.replace("}", `,"loss":NaN,"best":{"at":-Infinity},"samples_seen":640}`)
  put("a.checkpoint.json", whole[..each(0..whole.size)])
  expect problems() is [:malformed("a.checkpoint.json", _)]
}

test "every malformed record is listed, with its reason" {
  put("a.checkpoint.json", first.replace(`"workers":4`, `"workers":0`))
  put("b.checkpoint.json", second.replace(`"steps":5,`, ""))
  expect problems().map(found => "{found}") == [
    `a.checkpoint.json isn't a valid record: "workers": must be at least 1`,
    `b.checkpoint.json isn't a valid record: "steps": is needed`,
  ]
}

test "a last record that can't be read doesn't shorten the run" {
  put("a.checkpoint.json", first)
  put("b.checkpoint.json", second)
  Fs.denied.push("runs/a/b.checkpoint.json")
  expect read_run() fails io.Error { path: "b.checkpoint.json", reason: :denied, .. }
}

test "a folder that's named like a record is an error" {
  put("a.checkpoint.json/weights", "")
  expect read_run() fails io.Error { path: "a.checkpoint.json", .. }
}

test "whatever the disk does, the total is right or there's none" {
  put("a.checkpoint.json", first)
  put("b.checkpoint.json", second)
  simulate(() => {
    run = read_run() catch io.Error(_) { return }
    expect run.samples_seen() == 680
  })
}
