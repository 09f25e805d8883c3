import ./grid { results_from }

test "a lost decimal point is flagged, and nothing else is" {
  results = results_from(["10.1 10.3 | 10.6 -", "20.2 201 | 20.9 20.5", "30.0 30.4 | 30.5 31.1"])
  expect find(results, 0.1).map(slip => slip.position) == [5]
}

test "reading high every time isn't a slip, and nor is one step on a coarse ruler" {
  high = results_from(["1 | 1 | 1 | 1 | 21", "5 | 5 | 5 | 5 | 25", "9 | 9 | 9 | 10 | 29"])
  expect find(high, 1.0).is_empty()
  expect find(results_from(["- | -", "- | -"]), 1.0).is_empty()
}

fn flagged(rows: [Text], resolution: F64) -> List<Int> {
  find(results_from(rows), resolution).map(slip => slip.position)
}

// The gaps' median is 1, and their upper quartile is 2. So the limit is 12 either way.
test "a slip is more than six times as far out as the upper quartile" {
  usual: List<Text> = ["9 10 11", "19 20 21", "28 30 32", "38 40 42", "67 70 73"]
  expect flagged(usual + [each("48 50 62", "52 50 38")], 0.1).is_empty()
  expect flagged(usual + [each("48 50 62.1", "52 50 37.9")], 0.1) == [17]
}

test "if nearly all the readings agree exactly, a slip is more than six steps out" {
  expect flagged(["1 1 1", "2 2 2", "3 3 9"], 1.0).is_empty()
  expect flagged(["1 1 1", "2 2 2", "3 3 10"], 1.0) == [8]
  expect flagged(["1 1 1", "2 2 2", "3 3 3.7"], 0.1) == [8]
}

test "a zero can be a slip, but a missing reading never is" {
  expect flagged(["49 50 51", "59 60 61", "70 71 0"], 1.0) == [8]
  expect flagged(["49 50 51", "59 60 61", "70 71 -"], 1.0).is_empty()
}

// The second person reads 4 high, and the first missed the last leaf.
test "a partner's missing reading doesn't turn good ones into slips" {
  usual: List<Text> = List.filled(8, "10.0 10.1 | 14.1 14.0")
  expect flagged(usual + [each("- - | 24.0 24.1", "20.0 - | 24.0 24.1", "- - | 24.0 -")], 0.1)
    .is_empty()
}

test "ordinary repeats aren't slips just because most leaves were measured once" {
  expect flagged(List.filled(18, Text("50.01 -")) + ["60.01 60.21", "70.01 69.81"], 0.01).is_empty()
}
