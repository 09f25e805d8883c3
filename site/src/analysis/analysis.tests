import ./grid { drying_leaves, results_from }

// What the report says for these choices, which by default are the ones that it opens with.
pub fn conclusions_of(
  results: Results,
  allow_drift: Bool = true,
  without: [Int] = [],
) -> Conclusions {
  conclude(results, screen(results, survey(results), allow_drift), without)
}

// What the report finds at first, or none if drift can't be taken out.
pub fn drift_free(results: Results) -> Findings? {
  screening = screen(results, survey(results), allow_drift: true)
  if screening.is_drift_out() { conclude(results, screening, []).findings } else { none }
}

test "drift is taken out just if the reader allows it and the readings can show it" {
  (allow_drift, has_repeats) = (each(true, false), each(true, false))
  results = if has_repeats { drying_leaves() } else { results_from(["10 - | - 9", "20 - | - 18"]) }
  expect screen(results, survey(results), allow_drift).is_drift_out()
    == (allow_drift and has_repeats)
}

// Drift hides this slip.
test "a reading can be left out only while it's flagged" {
  var results = drying_leaves()
  results.slots[3].reading = 66.6
  asked: List<Int> = [0, 3, 3, -1, 999]
  expect conclusions_of(results, without: asked).left_out == [3]
  expect conclusions_of(results, allow_drift: false, without: asked)
    == conclusions_of(results, allow_drift: false)
}

test "the slips' limit goes by every reading's decimals, and the advice by those that count" {
  results = results_from(["61 61 | 6.1 61", "54 54 | 54 54", "58 58 | 58 58", "64 64 | 64 64"])
  expect survey(results).resolution == 0.1
  advised = conclusions_of(results, allow_drift: each(true, false), without: [2]).advice
  expect advised?.difference_for_one == 1.0 and advised?.difference_for_two == 1.0
}
