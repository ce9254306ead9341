import ./segment { Positive, Segment }

fn record(name: Str, first_step: Count, steps: Count, micro_batch: Positive = 1) -> Record {
  Record { name, segment: Segment { first_step, steps, micro_batch, accumulation: 1, workers: 1 } }
}

test "each segment counts at its own batch size" {
  first = Segment { first_step: 0, steps: 100, micro_batch: 8, accumulation: 2, workers: 4 }
  second = Segment { first_step: 100, steps: 50, micro_batch: 5, accumulation: 3, workers: 7 }
  history = History([Record { name: "a", segment: first }, Record { name: "b", segment: second }])
  expect history.totals == [6400, 11_650]
  expect history.samples_seen() == 11_650
}

test "a run with no records has seen nothing" { expect History([]).samples_seen() == 0 }

test "records are ordered by their steps, and not by their names" {
  history = History([record("a", 10, 5), record("b", 10, 0), record("c", 0, 10)])
  expect history.records.map(each => each.name) == ["c", "b", "a"]
  expect history.totals == [10, 10, 15]
}

test "a total is exact up to the largest Int, and refused past it" {
  most = record("a", 0, 1, Int.max_value())
  expect History([most]).samples_seen() == Int.max_value()
  expect History([record("a", 0, 0, Int.max_value())]).samples_seen() == 0
  expect problems([most, record("b", 1, 1)]) == [:too_many_samples("b")]
  expect problems([record("a", 0, 2, Int.max_value())]) == [:too_many_samples("a")]
}

fn problems(records: [Record]) -> List<problem.Problem> {
  _ = History(records) catch e { return e.problems }
  []
}
