import random
import ./grid { is_close, results_from, results_with_gaps }

test "someone who measured alone has an inconsistency, but no tendency" {
  found = of(results_from(["9 11 | - -", "19 21 | - -"]))
  expect found.tendencies == [Finding {}, Finding {}]
  expect is_close(found.inconsistencies[0].estimate, 2.0.sqrt())
  expect found.inconsistencies[1].estimate is none
}

test "people who share no specimen aren't compared, and each specimen gets its plain mean" {
  found = of(results_from(["9 11 | - -", "- - | 19 21"]))
  expect found.tendencies == [Finding {}, Finding {}]
  expect found.sizes.map(it => it.estimate) == [10.0, 20.0]
}

test "there's no drift to give if the sessions had different people, or different specimens" {
  expect of(results_from(["10 - | - 15", "20 - | - 26"])).drifts == [Finding {}, Finding {}]
  expect of(results_from(["10 - | 11 -", "- 20 | - 22"])).drifts == [Finding {}, Finding {}]
}

test "sessions that repeat each other are compared, without one that repeats nothing" {
  drifts = of(results_from(["10 - - | - 15 13", "20 - - | - 26 24"])).drifts
  expect drifts[0].estimate is none
  expect is_close(drifts[1].estimate, 1.0) and is_close(drifts[2].estimate, -1.0)
}

test "sessions that nobody's repeats link aren't called level with each other" {
  drifts = of(results_from(["10 10 - - | - - 6 6", "20 20 - - | - - 16 16"])).drifts
  expect drifts == List.filled(4, Finding {})
}

// Each person sees each specimen in their own way, and reads it the same but for the session's
// shift.
test "with any gaps, two sessions' figures are as far apart as the sessions really were" (
  seed: u32,
) {
  var rng = random.new(seed)
  seen_as = List.filled_by(5, _ => List.filled_by(3, _ => rng.below(100)))
  shifts = List.filled_by(4, _ => rng.below(20))
  results = results_with_gaps(
    edit rng,
    (specimen, measurer, session) => seen_as[specimen][measurer] + shifts[session],
  )

  drifts = of(results).drifts
  for one in 0..4 {
    for other in 0..one {
      (some(later), some(earlier)) = (drifts[one].estimate, drifts[other].estimate) else continue
      expect is_close(later - earlier, F64(shifts[one] - shifts[other]))
    }
  }

  // It's enough that one person measured one specimen every time.
  if Grid(results, grid.no_shifts(results)).rows().flatten().any(cell => cell.size == 4) {
    expect drifts.all(drift => drift.estimate is not none)
  }
}
