import ./grid { results_from }

test "a lost decimal point is flagged, and nothing else is" {
  results = results_from(["10.1 10.3 | 10.6 -", "20.2 201 | 20.9 20.5", "30.0 30.4 | 30.5 31.1"])
  expect find(results, 0.1).map(slip => slip.position) == [5]
}

test "reading high every time isn't a slip, and nor is one step on a coarse ruler" {
  high = results_from(["1 | 1 | 1 | 1 | 21", "5 | 5 | 5 | 5 | 25", "9 | 9 | 9 | 10 | 29"])
  expect find(high, 1.0).is_empty()
  expect find(results_from(["- | -", "- | -"]), 1.0).is_empty()
}
