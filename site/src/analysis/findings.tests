import random
import ./analysis { conclusions_of, drift_free }
import ./grid {
  drying_leaves, grid_of, is_close, results_from, results_with_gaps, shifted, untidy_study,
}

test "someone who measured alone has an inconsistency, but no tendency" {
  found = of(results_from(["9 11 | - -", "19 21 | - -"]))
  expect found.tendencies == [Finding {}, Finding {}]
  expect is_close(found.inconsistencies[0].estimate, 2.0.sqrt())
  expect found.inconsistencies[1].estimate is none
}

test "people who share no specimen aren't compared, and each specimen gets its plain mean" {
  found = of(results_from(["9 11 | - -", "- - | 19 21"]))
  expect found.tendencies == [Finding {}, Finding {}]
  expect found.sizes.map(it => it.estimate) == [10.0, 20.0]
}

test "there's no drift to give if the sessions had different people, or different specimens" {
  expect of(results_from(["10 - | - 15", "20 - | - 26"])).drifts == [Finding {}, Finding {}]
  expect of(results_from(["10 - | 11 -", "- 20 | - 22"])).drifts == [Finding {}, Finding {}]
}

test "sessions that repeat each other are compared, without one that repeats nothing" {
  drifts = of(results_from(["10 - - | - 15 13", "20 - - | - 26 24"])).drifts
  expect drifts[0].estimate is none
  expect is_close(drifts[1].estimate, 1.0) and is_close(drifts[2].estimate, -1.0)
}

test "sessions that nobody's repeats link aren't called level with each other" {
  drifts = of(results_from(["10 10 - - | - - 6 6", "20 20 - - | - - 16 16"])).drifts
  expect drifts == List.filled(4, Finding {})
}

// Each person sees each specimen in their own way, and reads it the same but for the session's
// shift.
test "with any gaps, two sessions' figures are as far apart as the sessions really were" (
  seed: u32,
) {
  var rng = random.new(seed)
  seen_as = List.filled_by(5, _ => List.filled_by(3, _ => rng.below(100)))
  shifts = List.filled_by(4, _ => rng.below(20))
  results = results_with_gaps(
    edit rng,
    (specimen, measurer, session) => seen_as[specimen][measurer] + shifts[session],
  )

  drifts = of(results).drifts
  for one in 0..4 {
    for other in 0..one {
      (some(later), some(earlier)) = (drifts[one].estimate, drifts[other].estimate) else continue
      expect is_close(later - earlier, F64(shifts[one] - shifts[other]))
    }
  }

  // It's enough that one person measured one specimen every time.
  if grid_of(results).rows().flatten().any(cell => cell.size == 4) {
    expect drifts.all(drift => drift.estimate is not none)
  }
}

// ## With drift taken out

fn figures(found: [Finding]) -> List<Text> { found.map(it => it.estimate?.to_fixed(2) else "none") }

test "the drying leaves' shrinking is nobody's share" {
  found = drift_free(drying_leaves()) else panic("everything was repeated")
  expect found.variation is :split(split)
    and split.parts.map(it => it.percent) == [93.8, 4.1, 1.6, 0.5]
  for i, size in [59.9, 53.475, 57.0, 62.725] { expect is_close(found.sizes[i].estimate, size) }
  expect figures(found.tendencies) == ["-0.61", "0.61"]
  expect figures(found.inconsistencies) == ["0.40", "0.10"]
  expect figures(found.drifts) == ["2.00", "-2.00"]
}

test "readings that only drift are told from those that are all the same" {
  expect drift_free(results_from(["0.1 0.7 | 0.1 -", "0.1 0.7 | - 0.7"]))?.variation
    == some(:blocked(:only_drift))
  expect drift_free(results_from(["0.1 0.1 | 0.1 -", "0.1 0.1 | - 0.1"]))?.variation
    == some(:blocked(:no_variation))
}

test "only drift is left once a slip is left out, even if that was its session's first reading" {
  results = results_from(["9.3 0.7 | 0.1 0.7"] + List.filled(3, Text("0.1 0.7 | 0.1 0.7")))
  expect drift_free(results)?.variation is some(:split(_))
  expect conclusions_of(results, without: [0]).findings.variation is :blocked(:only_drift)
}

test "with any gaps, each dot is its reading less the shift that the drift chart gives" (
  seed: u32,
) {
  var rng = random.new(seed)
  results = untidy_study(edit rng)
  found = drift_free(results) else return
  for specimen, size in found.sizes {
    expected = results.slots.filter(slot => slot.specimen == specimen).filter_map(slot => {
      F64(try slot.reading) - (found.drifts[slot.session].estimate else panic("it has no shift"))
    })

    expect size.marks.size == expected.size
    for i, mark in size.marks { expect is_close(mark.value, expected[i]) }
  }
}

// These are compared to the last bit, so no figure can be rounded another way.
test "with any gaps, adding to a session changes no flag, share, tendency or inconsistency" (
  seed: u32,
  tenths: i16,
) {
  var rng = random.new(seed)
  results = untidy_study(edit rng)
  drifted = shifted(results, rng.below(4), tenths)
  match (analysis.survey(results).allowance, analysis.survey(drifted).allowance) {
    (:possible(before), :possible(after)) => {
      flagged = before.flagged.map(slip => slip.position)
      expect after.flagged.map(slip => slip.position) == flagged
      left_out = flagged.filter(_ => rng.chance(0.5))
      plain = conclusions_of(results, without: left_out).findings
      moved = conclusions_of(drifted, without: left_out).findings
      expect moved.variation == plain.variation
      expect moved.tendencies == plain.tendencies and moved.inconsistencies == plain.inconsistencies
    }
    (before, after) => expect after == before
  }
}
