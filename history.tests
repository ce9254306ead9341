import ./problem { Problem }
import ./segment { Positive, Segment }
import ./tests/helpers/folder { problems_of }
import ./tests/helpers/ranges { UpToSix, UpToTwo }

fn record(name: Str, first_step: Count, steps: Count, micro_batch: Positive = 1) -> Record {
  Record { name, segment: Segment { first_step, steps, micro_batch, accumulation: 1, workers: 1 } }
}

fn problems_in(records: [Record], resume_step: Count? = none) -> List<Problem> {
  problems_of(() => History(records, resume_step))
}

test "each segment counts at its own batch size" {
  first = Segment { first_step: 0, steps: 100, micro_batch: 8, accumulation: 2, workers: 4 }
  second = Segment { first_step: 100, steps: 50, micro_batch: 5, accumulation: 3, workers: 7 }
  history = History([Record { name: "a", segment: first }, Record { name: "b", segment: second }])
  expect history.totals == [6400, 11_650]
  expect history.samples_seen() == 11_650
  expect history.steps_done() == 150
}

test "a run with no records has seen nothing" { expect History([]).samples_seen() == 0 }

test "records are ordered by their steps, and not by their names" {
  history = History([record("a", 10, 5), record("b", 10, 0), record("c", 0, 10)])
  expect history.records.map(kept => kept.name) == ["c", "b", "a"]
  expect history.totals == [10, 10, 15]
}

test "a total is exact up to the largest Int, and refused past it" {
  most = record("a", 0, 1, Int.max_value())
  expect History([most]).samples_seen() == Int.max_value()
  expect History([record("a", 0, 0, Int.max_value())]).samples_seen() == 0
  expect problems_in([most, record("b", 1, 1)]) == [:too_many_samples("b")]
  expect problems_in([record("a", 0, 2, Int.max_value())]) == [:too_many_samples("a")]
}

test "missing steps are a gap, even at the start" {
  expect problems_in([record("a", 5, 5), record("b", 11, 5)]) == [:gap(0, 5), :gap(10, 11)]
}

test "a copy of a record is an overlap" {
  expect problems_in([record("a", 0, 5), record("b", 0, 5)]) == [:overlap("a", "b")]
}

test "a copy of a record with no steps isn't an overlap" {
  expect History([record("a", 0, 5), record("b", 5, 0), record("copy", 5, 0)]).totals == [5, 5, 5]
}

test "a record with no steps overlaps one that it's inside" {
  expect problems_in([record("a", 0, 5), record("b", 3, 0)]) == [:overlap("a", "b")]
}

test "records inside a long one overlap it, and leave no gap between them" {
  records = [record("long", 0, 100), record("a", 10, 5), record("b", 50, 5), record("c", 100, 5)]
  expect problems_in(records) == [:overlap("long", "a"), :overlap("long", "b")]
}

test "a failure's text has every problem" {
  failure = BadHistory { problems: problems_in([record("a", 5, 5), record("b", 9, 5)]) }
  expect "{failure}" == "no record covers steps 0 to 4; b starts before a ends"
}

fn stating(take stated: Record, samples_seen: Count) -> Record {
  Record { ..stated, segment: Segment { ..stated.segment, samples_seen } }
}

test "stated totals that agree are accepted, and records can leave them out" {
  records = [stating(record("a", 0, 5, 2), 10), record("b", 5, 5), stating(record("c", 10, 1), 16)]
  expect History(records).totals == [10, 15, 16]
}

test "a stated total that goes down is listed" {
  records = [stating(record("a", 0, 5, 2), 10), stating(record("b", 5, 5), 5)]
  expect problems_in(records) == [:wrong_total("b", 5, 15)]
  expect "{problems_in(records)[0]}" == "b says 5 samples were seen, but its steps make it 15"
}

test "one wrong batch size isn't blamed on the records after it" {
  records = [stating(record("a", 0, 5, 4), 10), stating(record("b", 5, 5), 15)]
  expect problems_in(records) == [:wrong_total("a", 10, 20)]
}

const hundred_steps = record("1", 0, 100, 32)
const fifty_steps = record("2", 100, 50, 64)

test "after a mistyped total, neither a right one nor one that carries it on is listed" {
  records = [stating(hundred_steps, 3000), stating(fifty_steps, each(6400, 6200))]
  expect problems_in(records) == [:wrong_total("1", 3000, 3200)]
}

test "a second wrong total is told the sum of the steps" {
  records = [stating(hundred_steps, 3000), stating(fifty_steps, 6000)]
  expect problems_in(records) == [:wrong_total("1", 3000, 3200), :wrong_total("2", 6000, 6400)]
}

test "a huge wrong total doesn't make the next one too large" {
  records = [stating(hundred_steps, Int.max_value()), stating(fifty_steps, 6400)]
  expect problems_in(records) == [:wrong_total("1", Int.max_value(), 3200)]
}

test "a wrong total in a record with no steps isn't blamed on the next" {
  right = each(hundred_steps, stating(hundred_steps, 3200))
  records = [right, stating(record("empty", 100, 0), 7), stating(fifty_steps, 6400)]
  expect problems_in(records) == [:wrong_total("empty", 7, 3200)]
}

test "a mistake that's made again after a right total is listed again" {
  records = [
    stating(hundred_steps, 3000),
    stating(fifty_steps, 6400),
    stating(record("3", 150, 10, 64), 6840),
  ]
  expect problems_in(records) == [:wrong_total("1", 3000, 3200), :wrong_total("3", 6840, 7040)]
}

test "after a gap, the sum runs from the first total that's stated" {
  records = [
    stating(record("a", 5, 5), 70),
    stating(record("b", 10, 1), 99),
    stating(record("c", 11, 1), each(72, 100)),
  ]
  expect problems_in(records) == [:gap(0, 5), :wrong_total("b", 99, 71)]
}

test "attempts that differ only in what they state still give the sum" {
  attempts = [stating(hundred_steps, 3000), Record { ..hundred_steps, name: "copy" }]
  later = [
    stating(fifty_steps, each(6200, 6400)),
    stating(record("3", 150, 10, 64), 7040),
    stating(record("4", 160, 1), 1),
  ]
  expect problems_in(attempts[..] + later)
    == [:overlap("1", "copy"), :wrong_total("1", 3000, 3200), :wrong_total("4", 1, 7041)]
}

test "no figure is told once the sum is too large" {
  records = [
    record("a", 0, 2, Int.max_value()),
    stating(record("b", 2, 1), 5),
    stating(record("c", 3, 1), 99),
  ]
  expect problems_in(records) == [:too_many_samples("a")]
}

test "totals aren't compared across a gap, but are after it" {
  records = [record("a", 0, 5), stating(record("b", 8, 2), 70), stating(record("c", 10, 1), 99)]
  expect problems_in(records) == [:gap(5, 8), :wrong_total("c", 99, 71)]
}

test "where a total falls across a gap, only the gap is listed" {
  expect problems_in([stating(record("a", 0, 5), 5), stating(record("b", 8, 2), 3)]) == [:gap(5, 8)]
}

test "totals aren't compared across an overlap, but are after it" {
  records = [record("a", 0, 5), stating(record("b", 3, 7), 10), stating(record("c", 10, 1), 99)]
  expect problems_in(records) == [:overlap("a", "b"), :wrong_total("c", 99, 11)]
}

test "a copy of a record isn't also blamed for its total" {
  records = [stating(record("a", 0, 5), 5), stating(record("copy", 0, 5), 5)]
  expect problems_in(records) == [:overlap("a", "copy")]
}

test "a record isn't blamed for the total of an attempt that it doesn't go on from" {
  records = [
    stating(record("start", 0, 100), 100),
    stating(record("abandoned", 100, 100), 200),
    stating(record("resized", 100, 100, 2), 300),
    stating(record("next", 200, 10, 2), 320),
  ]

  expect problems_in(each(records, records.reversed())) is [:overlap(_, _)]
}

test "attempts whose totals are unknown aren't taken to agree" {
  attempts = [record("a", 0, 1), record("b", 0, 1, 2), record("a2", 1, 1), record("b2", 1, 1)]
  ends = [stating(record("a3", 2, 0), 2), stating(record("b3", 2, 0), 3)]
  expect problems_in(attempts[..] + ends) == [:overlap("a", "b"), :overlap("a2", "b2")]
}

test "a record with no steps doesn't settle which attempt the run went on from" {
  records = [
    hundred_steps,
    record("1b", 0, 100, 64),
    stating(record("empty", 100, 0), 3200),
    stating(fifty_steps, 9600),
    stating(record("3", 150, 10, 64), 10_000),
  ]

  expect problems_in(records, 160) == [:overlap("1", "1b"), :wrong_total("3", 10_000, 10_240)]
}

test "an overlap doesn't hide a wrong total that's plain without it" {
  records = [record("long", 0, 100), record("inner", 10, 5), stating(record("next", 100, 10), 3)]
  expect problems_in(records) == [:overlap("long", "inner"), :wrong_total("next", 3, 110)]
}

test "a total that's too large is listed once, with its record" {
  failure = BadHistory {
    problems: problems_in([record("a", 0, 2, Int.max_value()), record("b", 2, 1)]),
  }

  expect "{failure}" == "a takes the total past 9223372036854775807 samples"
}

test "the gap up to the resume step starts at the furthest end, and not at the last record's" {
  records = [record("long", 0, 100), record("inner", 10, 5)]
  expect problems_in(records, 150) == [:overlap("long", "inner"), :gap(100, 150)]
}

test "a resume step that's inside a gap doesn't list the gap twice" {
  records = [record("a", 0, 5), record("b", 9, 0)]
  expect problems_in(records, 7) == [:gap(5, 9), :ends_after_step("b", 7)]
}

test "the resume step can be as large as an Int" {
  most = Int.max_value()
  expect History([record("a", 0, most)], most).steps_done() == most
  expect problems_in([record("a", 0, most)], most - 1) == [:ends_after_step("a", most - 1)]
  expect problems_in([record("a", 0, most - 1)], most) == [:gap(most - 1, most)]
}

test "the gaps and overlaps are those that comparing every step and pair finds" (
  spans: List<(UpToSix, UpToSix)>,
) {
  records = List.filled_by(spans.size, at => record("r{at}", spans[at].0, spans[at].1))
  var in_gaps = List<Int>(), overlapping = Set<Text>()
  for found in problems_in(records) {
    if found is :gap(first_step, end_step) {
      for step in first_step..end_step { in_gaps.push(step) }
    }

    if found is :overlap(earlier, later) { overlapping.extend([earlier, later]) }
  }

  var uncovered = List<Int>()
  for step in 0..(spans.map(span => span.0).max() else 0) {
    if not spans.any(((first, steps)) => first <= step < first + steps) { uncovered.push(step) }
  }

  expect in_gaps == uncovered
  for at, a in spans {
    var overlaps = false
    for other, b in spans {
      if other != at and a.0 < b.0 + b.1 and b.0 < a.0 + a.1 { overlaps = true }
    }

    expect overlapping.has("r{at}") == overlaps
  }
}

// A plain model of NOTES.md's rules. It looks back from each record at all the earlier ones.
fn model_problems(ordered: [Record], resume_step: Count? = none) -> List<Problem> {
  var in_steps = List<Problem>(), in_totals = List<Problem>()
  var sums = List<Int?>(), counts = List<Int?>()  // by the steps, and by the last total stated
  for at, Record { name, segment } in ordered {
    reach = ordered[..at].map(earlier => model_end(earlier)).max() else 0
    if segment.first_step > reach { in_steps.push(:gap(reach, segment.first_step)) }
    if segment.first_step < reach {
      furthest = ordered.first_where(earlier => model_end(earlier) == reach) else never
      in_steps.push(:overlap(furthest.name, name))
    }

    own = segment.steps * segment.micro_batch
    sum = model_total(ordered[..at], sums, segment.first_step).map(before => before + own)
    count = model_total(ordered[..at], counts, segment.first_step).map(before => before + own)
    if segment.samples_seen is some(stated)
        and sum is some(expected)
        and count is some(carried_on) {
      if stated != expected and stated != carried_on {
        in_totals.push(:wrong_total(name, stated, expected))
      }
    }

    sums.push(sum else segment.samples_seen.map(stated => Int(stated)))
    counts.push(if segment.samples_seen is some(stated) { stated } else { count })
  }

  step = resume_step else return in_steps + in_totals
  furthest_end = ordered.map(one => model_end(one)).max() else 0
  if furthest_end < step { in_steps.push(:gap(furthest_end, step)) }
  too_late = ordered.filter(one => model_end(one) > step)
  in_steps + in_totals + too_late.map(late => Problem.ends_after_step(late.name, step))
}

fn model_end(of: Record) -> Int { of.segment.first_step + of.segment.steps }

// Returns the total at a step, from the records that end there and the total after each. It's none
// if no record does, or if several that have steps aren't known to agree.
fn model_total(earlier: [Record], afters: [Int?], step: Int) -> Int? {
  var arrivals = List<Int?>(), last_total: Int? = if step == 0 { 0 } else { none }
  for at, other in earlier {
    if model_end(other) != step { continue }
    if other.segment.steps > 0 { arrivals.push(afters[at]) }
    last_total = afters[at]
  }

  agree = arrivals.all(total => total is not none and total == arrivals[0])
  if arrivals.size <= 1 or agree { last_total } else { none }
}

// Each record starts near the end of the one before it, so that many follow on and some don't.
type Start = follows | early | late
data StepSketch { start: Start, steps: UpToSix, is_doubled: Bool, stated: UpToSix? }

test "the problems are exactly those of a plain model, in its order" (sketches: List<StepSketch>) {
  var records = List<Record>(), end = 0
  for at, sketch in sketches {
    first_step = match sketch.start {
      :follows => end
      :early => max(end - 3, 0)
      :late => end + 1
    }

    end = first_step + sketch.steps
    plain = record("r{at}", first_step, sketch.steps, if sketch.is_doubled { 2 } else { 1 })
    records.push(if sketch.stated is some(total) { stating(plain, total) } else { plain })
  }

  ordered = records.sorted_by(one => (one.segment.first_step, model_end(one)))
  expect problems_in(records) == model_problems(ordered)

  // The steps that matter are those at and beside each record's end.
  for edge in ordered.map(one => model_end(one)) + [0] {
    for step in max(edge - 1, 0)..=edge + 1 {
      expect problems_in(records, step) == model_problems(ordered, step)
    }
  }
}

// A stretch of training that goes on from one of the checkpoints so far, or from the run's start.
data Attempt { checkpoints_back: UpToTwo, steps: UpToTwo, is_doubled: Bool, states_total: Bool }

// Returns what a trainer that never miscounts would record, with the true total after each.
fn trained(attempts: [Attempt]) -> List<(Record, Count)> {
  var saved = List<(Record, Count)>()
  for at, attempt in attempts {
    (first_step, before) = match saved.get(at - 1 - attempt.checkpoints_back) {
      some((parent, total)) => (parent.segment.end_step(), total)
      none => (0, 0)
    }

    micro_batch = if attempt.is_doubled { 2 } else { 1 }
    after = before + attempt.steps * micro_batch
    plain = record("r{at}", first_step, attempt.steps, micro_batch)
    saved.push((if attempt.states_total { stating(plain, after) } else { plain }, after))
  }

  saved
}

test "a total that's right is never blamed, however often the run went back" (
  attempts: List<Attempt>,
) {
  records = trained(attempts).map(saved => saved.0)
  expect problems_in(each(records, records.reversed())).all(found => found is :overlap(_, _))
}

// With one batch size, every attempt that reaches a step has the same total there.
test "one wrong total is listed alone, however often the run went back" (attempts: List<Attempt>) {
  saved = trained(attempts.map(attempt => Attempt { ..attempt, is_doubled: false }))
  for (miscounted, due) in saved {
    if miscounted.segment.steps == 0 { continue }

    var records = saved.map(pair => pair.0)
    records.push(stating(Record { ..miscounted, name: "wrong" }, due + 1))
    in_totals = problems_in(records).filter(found => found is not :overlap(_, _))
    expect in_totals == [:wrong_total("wrong", due + 1, due)]
  }
}

// A trainer's total can be right, go on from the last one that it stated, or slip anew.
type Statement = silent | right | carried_on | slipped(UpToSix)

test "each new mistake in a total is listed with the true sum, and nothing else is" (
  stretches: List<(UpToSix, Statement)>,
) {
  var records = List<Record>(), expected = List<Problem>(), first_step = 0, sum = 0, counted = 0
  for at, (steps, statement) in stretches {
    plain = record("r{at}", first_step, steps + 1, 2)
    first_step += steps + 1
    sum += 2 * (steps + 1)
    counted += 2 * (steps + 1)
    match statement {
      :silent | :carried_on => {}
      :right => counted = sum
      :slipped(total) => if total != counted {
        counted = total
        if total != sum { expected.push(:wrong_total(plain.name, total, sum)) }
      }
    }

    records.push(if statement == :silent { plain } else { stating(plain, counted) })
  }

  expect problems_in(records) == expected
}
