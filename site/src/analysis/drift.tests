import ./grid { drying_leaves, results_from }

fn hindrance(rows: [Text]) -> Hindrance? {
  if of(results_from(rows), 0.1) is :hindered(it) { it } else { none }
}

test "there's no drift to take out unless two sessions have readings" {
  expect of(results_from(["- - | - -", "- - | - -"]), 1.0) is :needless
  expect of(results_from(["- 1 - | - 2 -", "- 5 - | - 7 -"]), 1.0) is :needless
}

test "every session that has readings needs a shift, and one that has none doesn't" {
  expect hindrance(["10 9 - | - - 5", "20 18 - | - - 15"]) == some(:unrepeated(2))
  expect hindrance(["10 9 - - | - - 6 5", "20 18 - - | - - 16 14"]) == some(:unlinked)
  expect of(results_from(["- 10 - 9", "- 20 - 18"]), 1.0) is :possible(it)
    and it.freedom_used() == 1
}

test "the shifts have to leave one degree of freedom" {
  expect hindrance(["10 9 | 11 -", "20 - | 22 -"]) == some(:too_few_repeats)
  expect hindrance(["10 9 7 | 11 - -", "20 - - | 22 - -"]) == some(:too_few_repeats)
  expect of(results_from(["10 9 7 | 11 - -", "20 19 - | 22 - -"]), 1.0) is :possible(_)
}

// The third session has two readings, and nothing says which of them shows its shift.
test "a session whose repeats all look like slips has no shift" {
  steady: List<Text> = List.filled(6, "10.0 9.0 - | 10.1 9.2 -")
  expect hindrance(steady + ["20 19 18 | 20 19 180"]) == some(:too_many_slips)
}

test "a flagged reading moves no shift, however far out it is" {
  var missing = drying_leaves(), slipped = drying_leaves()
  position = each(0..16)
  missing.slots[position].reading = none
  slipped.slots[position].reading = each(5, 9_999_999)
  (:possible(plain), :possible(found)) =
    (of(missing, 0.1), of(slipped, 0.1)) else panic("there are plenty of repeats")
  expect found.flagged.map(slip => slip.position) == [position]
  expect found.origins == plain.origins and found.shifts == plain.shifts
}
