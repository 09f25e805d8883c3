import random
import ./grid { drying_leaves, results_by, results_from, whole }

fn hindrance(rows: [Text]) -> Hindrance? {
  if of(results_from(rows), 0.1) is :hindered(it) { it } else { none }
}

test "there's no drift to take out unless two sessions have readings" {
  expect of(results_from(["- - | - -", "- - | - -"]), 1.0) is :needless
  expect of(results_from(["- 1 - | - 2 -", "- 5 - | - 7 -"]), 1.0) is :needless
}

test "every session that has readings needs a shift, and one that has none doesn't" {
  expect hindrance(["10 9 - | - - 5", "20 18 - | - - 15"]) == some(:unrepeated(2))
  expect hindrance(["10 9 - - | - - 6 5", "20 18 - - | - - 16 14"]) == some(:unlinked)
  expect of(results_from(["- 10 - 9", "- 20 - 18"]), 1.0) is :possible(it)
    and it.freedom_used() == 1
}

test "the shifts have to leave one degree of freedom" {
  expect hindrance(["10 9 | 11 -", "20 - | 22 -"]) == some(:too_few_repeats)
  expect hindrance(["10 9 7 | 11 - -", "20 - - | 22 - -"]) == some(:too_few_repeats)
  expect of(results_from(["10 9 7 | 11 - -", "20 19 - | 22 - -"]), 1.0) is :possible(_)
}

// The third session has two readings, and nothing says which of them shows its shift.
test "a session whose repeats all look like slips has no shift" {
  steady: List<Text> = List.filled(6, "10.0 9.0 - | 10.1 9.2 -")
  expect hindrance(steady + ["20 19 18 | 20 19 180"]) == some(:too_many_slips)
}

test "a flagged reading moves no shift, however far out it is" {
  var missing = drying_leaves(), slipped = drying_leaves()
  position = each(0..16)
  missing.slots[position].reading = none
  slipped.slots[position].reading = each(5, 9_999_999)
  (:possible(plain), :possible(found)) =
    (of(missing, 0.1), of(slipped, 0.1)) else panic("there are plenty of repeats")
  expect found.flagged.map(slip => slip.position) == [position]
  expect found.origins == plain.origins and found.shifts == plain.shifts
}

// Two or three people read five leaves in three sessions, of which `short` was cut short. In the
// other two they read every leaf, but someone may have missed a session.
fn study_cut_short(edit rng: random.Rng, short: Int) -> Results {
  people = rng.between(2, 3)
  (tendencies, shifts) =
    (List.filled_by(people, _ => rng.below(30)), List.filled_by(3, _ => rng.below(90)))
  absent = (rng.below(people), rng.below(3))
  reached = List.filled_by(people, _ => rng.below(3))
  sizes = List.filled_by(5, _ => 400 + rng.below(400))
  results_by(5, people, 3, (specimen, measurer, session) => {
    is_read = if session == short {
      specimen < reached[measurer]
    } else {
      (measurer, session) != absent
    }

    if not is_read { return none }
    whole(sizes[specimen] + tendencies[measurer] - shifts[session] + rng.below(3))
  })
}

test "however short one session is, a slip in another gives the drift that a skip would" (
  seed: u32,
) {
  var rng = random.new(seed)
  short = rng.below(3)
  results = study_cut_short(edit rng, short)
  for position, slot in results.slots {
    if slot.session == short or slot.reading is none { continue }
    :possible(skipped) = of(slips.without(results, [position]), 1.0) else continue

    var slipped = copy results
    slipped.slots[position].reading = if rng.chance(0.5) { 6_000 } else { 60 }
    expect of(slipped, 1.0) is :possible(found)
      and found.flagged.map(slip => slip.position) == [position]
      and (found.origins, found.shifts) == (skipped.origins, skipped.shifts)
  }
}

test "a slip that's one of a session's only two readings is never taken for its shift" (seed: u32) {
  var rng = random.new(seed)
  short = rng.below(3)
  results = study_cut_short(edit rng, short)
  positions = List
    .filled_by(results.slots.size, it => it)
    .filter(it => results.slots[it].session == short and results.slots[it].reading is not none)
  if positions.size != 2 or of(results, 1.0) is not :possible(_) { return }

  var slipped = copy results
  slipped.slots[positions[rng.below(2)]].reading = if rng.chance(0.5) { 6_000 } else { 60 }
  expect of(slipped, 1.0) == :hindered(:too_many_slips)
}
