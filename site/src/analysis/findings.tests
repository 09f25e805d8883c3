import ./grid { is_close, results_from }

test "someone who measured alone has an inconsistency, but no tendency" {
  found = of(results_from(["9 11 | - -", "19 21 | - -"]))
  expect found.tendencies == [Finding {}, Finding {}]
  expect is_close(found.inconsistencies[0].estimate, 2.0.sqrt())
  expect found.inconsistencies[1].estimate is none
}

test "people who share no specimen aren't compared, and each specimen gets its plain mean" {
  found = of(results_from(["9 11 | - -", "- - | 19 21"]))
  expect found.tendencies == [Finding {}, Finding {}]
  expect found.sizes.map(it => it.estimate) == [10.0, 20.0]
}
