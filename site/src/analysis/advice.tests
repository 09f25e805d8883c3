import ./grid { grid_from, is_close }

// Only the parts matter here, so the equations are from any study.
fn split_with(variances: [(Source, F64)]) -> Split {
  :split(other) = variation.of(grid_from(["1 | 2", "5 | 7"]), 0) else panic("they can be split")
  Split { ..other, parts: variation.as_parts(variances) else panic("one is positive") }
}

test "one person's difference leaves out reading high or low, and two people's doesn't" {
  split = each(
    split_with([(:specimens, 50.0), (:tendency, 5.0), (:disagreement, 1.0), (:inconsistency, 3.0)]),
    split_with([(:specimens, 50.0), (:tendency, 5.0), (:either, 4.0)]),
  )

  expect is_close(difference_for_one(split, 0.1), 5.54)
    and is_close(difference_for_two(split, 0.1), 8.31)
  expect difference_for_one(split, 10.0) == 10.0 and difference_for_two(split, 10.0) == 10.0
}

// `people` is their variance, where the specimens' is 90.
fn needed(people: F64) -> Int? {
  people_to_average(split_with([(:specimens, 90.0), (:either, people)]))
}

test needed {
  0.0   => 1
  9.9   => 1
  10.0  => 2
  19.8  => 2
  20.0  => 3
  119.0 => 12
  120.0 => none
}

test "one person isn't said to do if the headline rounds up to 10.0%, which is only Good" {
  expect needed(9.97) == 2
}
