import random
import /src/results { Slot }
import ./drift
import ./grid {
  drying_leaves, grid_of, in_tenths, results_by, results_from, results_with_gaps, shifted,
  untidy_study, whole,
}
import ./repeat_grid { RepeatGrid }

test "a lost decimal point is flagged, and nothing else is" {
  results = results_from(["10.1 10.3 | 10.6 -", "20.2 201 | 20.9 20.5", "30.0 30.4 | 30.5 31.1"])
  expect find(results, 0.1).map(slip => slip.position) == [5]
}

test "reading high every time isn't a slip, and nor is one step on a coarse ruler" {
  high = results_from(["1 | 1 | 1 | 1 | 21", "5 | 5 | 5 | 5 | 25", "9 | 9 | 9 | 10 | 29"])
  expect find(high, 1.0).is_empty()
  expect find(results_from(["- | -", "- | -"]), 1.0).is_empty()
}

fn flagged(rows: [Text], resolution: F64) -> List<Int> {
  find(results_from(rows), resolution).map(slip => slip.position)
}

// The gaps' median is 1, and their upper quartile is 2. So the limit is 12 either way.
test "a slip is more than six times as far out as the upper quartile" {
  usual: List<Text> = ["9 10 11", "19 20 21", "28 30 32", "38 40 42", "67 70 73"]
  expect flagged(usual + [each("48 50 62", "52 50 38")], 0.1).is_empty()
  expect flagged(usual + [each("48 50 62.1", "52 50 37.9")], 0.1) == [17]
}

test "if nearly all the readings agree exactly, a slip is more than six steps out" {
  expect flagged(["1 1 1", "2 2 2", "3 3 9"], 1.0).is_empty()
  expect flagged(["1 1 1", "2 2 2", "3 3 10"], 1.0) == [8]
  expect flagged(["1 1 1", "2 2 2", "3 3 3.7"], 0.1) == [8]
}

test "a zero can be a slip, but a missing reading never is" {
  expect flagged(["49 50 51", "59 60 61", "70 71 0"], 1.0) == [8]
  expect flagged(["49 50 51", "59 60 61", "70 71 -"], 1.0).is_empty()
}

// The second person reads 4 high, and the first missed the last leaf.
test "a partner's missing reading doesn't turn good ones into slips" {
  usual: List<Text> = List.filled(8, "10.0 10.1 | 14.1 14.0")
  expect flagged(usual + [each("- - | 24.0 24.1", "20.0 - | 24.0 24.1", "- - | 24.0 -")], 0.1)
    .is_empty()
}

test "ordinary repeats aren't slips just because most leaves were measured once" {
  expect flagged(List.filled(18, Text("50.01 -")) + ["60.01 60.21", "70.01 69.81"], 0.01).is_empty()
}

test "with any gaps, readings that are just a size and a tendency have no slip" (seed: u32) {
  var rng = random.new(seed)
  (sizes, tendencies) =
    (List.filled_by(5, _ => rng.below(1_000)), List.filled_by(3, _ => rng.below(100)))
  results =
    results_with_gaps(edit rng, (specimen, measurer, _) => sizes[specimen] + tendencies[measurer])
  expect find(results, 1.0).is_empty()
}

test "with any gaps, specimens that were measured once change nothing that's flagged" (seed: u32) {
  var rng = random.new(seed)
  errors = List.filled_by(60, _ => if rng.chance(0.05) { 900 } else { rng.below(40) })
  results = results_with_gaps(
    edit rng,
    (specimen, measurer, session) => 100 * specimen
      + errors[12 * specimen + 4 * measurer + session],
  )

  var padded = copy results
  for specimen in 5..100 {
    padded.specimens.push("Leaf {specimen + 1}")
    padded.slots.push(Slot { session: 0, specimen, measurer: rng.below(3), code: "", reading: 70 })
  }

  expect find(padded, 1.0) == find(results, 1.0)
}

test "with any gaps, one slip among plenty of readings is flagged, and nothing else is" (
  seed: u32,
) {
  var rng = random.new(seed)
  var results =
    results_with_gaps(edit rng, (specimen, measurer, _) => 100 * specimen + 30 * measurer)
  position = rng.below(results.slots.size)
  readings = grid_of(results)
  is_plenty = every specimen in 0..5 { grid.count(readings.of_specimen(specimen)) >= 6 }
  if not is_plenty { return }

  results.slots[position].reading = 9_000
  expect find(results, 1.0).map(slip => slip.position) == [position]
}

test "with any gaps, each flagged reading is listed once, and paired just if it's one of only two" (
  seed: u32,
) {
  var rng = random.new(seed)
  results = results_with_gaps(edit rng, (_, _, _) => 1)
  var slips = List<Slip>()
  for position, slot in results.slots {
    if slot.reading is not none and rng.chance(0.7) { slips.push(Slip { position, usual: 1.0 }) }
  }

  Grouped { lone, pairs } = group(results, slips)
  listed = lone.map(slip => slip.position) + pairs.flat_map(pair => pair.positions)
  expect listed.sorted() == slips.map(slip => slip.position)
  for slip in slips {
    specimen = results.slots[slip.position].specimen
    is_one_of_two = results.slots.count(it => it.specimen == specimen and it.reading is not none)
        == 2
      and slips.count(it => results.slots[it.position].specimen == specimen) == 2
    expect pairs.any(it => it.specimen == specimen and it.positions.has(slip.position))
      == is_one_of_two
  }
}

// ## Who joined first

// Two to four people read a few leaves, with any gaps. The readings are so alike that many tie or
// are just on the limit, and two of the people may have just the same ones.
fn close_run_study(edit rng: random.Rng) -> Results {
  (people, sessions) = (rng.between(2, 4), rng.between(1, 3))
  gap_rates = List.filled_by(people, _ => 0.7 * rng.float())
  has_twins = rng.chance(0.3)
  sizes = List.filled_by(rng.between(3, 7), _ => 400 + rng.below(400))
  var results = results_by(sizes.size, people, sessions, (specimen, measurer, session) => {
    if rng.chance(gap_rates[measurer]) { return none }
    error = if rng.chance(0.1) { [6, 7, 12, 13, 900][rng.below(5)] } else { rng.below(2) }
    in_tenths(sizes[specimen] - 9 * session + error)
  })

  firsts = results.slots.filter(slot => slot.measurer == 0).map(slot => slot.reading)
  for edit slot in results.slots {
    if has_twins and slot.measurer == 1 {
      slot.reading = firsts[slot.specimen * sessions + slot.session]
    }
  }

  results
}

// Each flagged reading's specimen, session and measurer's name.
fn named(results: Results, found: [Slip]) -> List<(Size, Size, Text)> {
  slots = found.map(slip => results.slots[slip.position])
  slots.map(it => (it.specimen, it.session, copy results.measurers[it.measurer])).sorted()
}

// The same study, had its people joined in another order.
fn rejoined(results: Results, edit rng: random.Rng) -> Results {
  var changed = copy results
  rng.shuffle(edit changed.measurers)
  for edit slot in changed.slots {
    slot.measurer = changed.measurers.find(results.measurers[slot.measurer]) else never
  }

  changed.slots.sort_by(slot => (slot.specimen, slot.measurer, slot.session))
  changed
}

test "the order of joining changes no flag, nor whether drift is taken out" (seed: u32) {
  var rng = random.new(seed)
  for _ in 0..10 {
    one = close_run_study(edit rng)
    other = rejoined(one, edit rng)
    expect named(other, find(other, 0.1)) == named(one, find(one, 0.1))
    match (drift.of(one, 0.1), drift.of(other, 0.1)) {
      (:possible(before), :possible(after)) =>
        expect named(other, after.flagged) == named(one, before.flagged)
      (before, after) => expect after == before
    }
  }
}

test "however few leaves some people read, another's slip is all that's flagged" (seed: u32) {
  var rng = random.new(seed)
  var reached: List<Int> =
    [6, 6, rng.between(2, 6)] + List.filled_by(rng.below(3), _ => rng.below(3))
  rng.shuffle(edit reached)
  tendencies = reached.map(_ => rng.below(50))
  sizes = List.filled_by(6, _ => 400 + rng.below(400))
  results = results_by(6, reached.size, 1, (specimen, measurer, _) => {
    if specimen >= reached[measurer] { return none }
    whole(sizes[specimen] + tendencies[measurer] + rng.below(3))
  })

  for position, slot in results.slots {
    if slot.specimen >= 2 or reached[slot.measurer] < 6 { continue }
    var slipped = copy results
    slipped.slots[position].reading = if rng.chance(0.5) { 6_000 } else { 60 }
    expect find(slipped, 1.0).map(slip => slip.position) == [position]
  }
}

// Each is six tenths from their median. Floating point would put one a hair over, and one under.
test "a leaf's only two readings aren't flagged if they're just on the limit" {
  usual: List<Text> = ["57.1 | 57.0", "72.8 | 72.7", "63.9 | 63.9", "69.2 | 69.2", "74.7 | 74.7"]
  expect flagged(usual + [each("51.6 | 52.8", "71.6 | 72.8")], 0.1).is_empty()
  expect flagged(usual + ["51.6 | 52.9"], 0.1) == [10, 11]
}

// ## With drift taken out

test "a slip that drift hides is found, and is quoted with the median as entered" {
  var results = drying_leaves()
  expect find_without_drift(results, 0.1).is_empty()
  results.slots[3].reading = 66.6
  expect find(results, 0.1).is_empty()
  expect find_without_drift(results, 0.1) == [Slip { position: 3, usual: 62.05 }]
}

test "a small session that drifted isn't a set of slips" {
  results = results_from(List.filled(8, Text("10 10 - | 11 11 -")) + ["20 20 0 | 21 21 1"])
  expect find(results, 1.0).size == 2 and find_without_drift(results, 1.0).is_empty()
}

test "with any gaps, readings that are just a size, a tendency and a shift have no slip" (
  seed: u32,
) {
  var rng = random.new(seed)
  (sizes, tendencies) =
    (List.filled_by(5, _ => rng.below(1_000)), List.filled_by(3, _ => rng.below(100)))
  shifts = List.filled_by(4, _ => rng.below(100))
  results = results_with_gaps(
    edit rng,
    (specimen, measurer, session) => sizes[specimen] + tendencies[measurer] + shifts[session],
  )
  is_linked = RepeatGrid(results).rows.any(cells => grid.count(cells) == 4)
  if is_linked { expect find_without_drift(results, 1.0).is_empty() }
}

test "with any drift, one slip is flagged wherever it is, and nothing else is" (seed: u32) {
  var rng = random.new(seed)
  var results = drying_leaves()
  position = rng.below(results.slots.size)
  results.slots[position].reading = if rng.chance(0.5) { 600 } else { 6 }
  drifted = shifted(results, rng.below(2), tenths: rng.between(-999, 999))
  expect find_without_drift(drifted, 0.1).map(slip => slip.position) == [position]
}

// In floating point, six tenths is a hair over the limit or under it, depending on the readings.
test "adding to a session doesn't tip a gap that's on the limit" (tenths: i16) {
  results = results_from(["1.1 1.1 1.1", "2.2 2.2 2.2", "3.3 3.3 3.3", "4.4 4.4 5.0"])
  drifted = shifted(results, each(0..3), tenths)
  expect find_without_drift(drifted, 0.1).size == find_without_drift(results, 0.1).size
}

test "whatever slips there are, a session's only reading is never flagged" (seed: u32) {
  var rng = random.new(seed)
  study = untidy_study(edit rng)
  only = rng.below(study.slots.size)
  rest = List
    .filled_by(study.slots.size, it => it)
    .filter(it => it != only and study.slots[it].session == study.slots[only].session)
  results = without(study, rest)
  if drift.of(results, 1.0) is :hindered(:unrepeated(_) | :unlinked) { return }
  expect find_without_drift(results, 1.0).all(slip => slip.position != only)
}

// The test above found this. Two of the second leaf's other six readings are slips.
test "a session's only reading isn't flagged beside several slips" {
  results = results_from([
    "- - -11 - | - 4 -12 -15 | - - - -",
    "- 16 - 893 | - - 6 -4 | 31 - 908 9",
    "- - 32 18 | - 43 35 19 | - - - 19",
    "- 57 - - | - - - 45 | - 61 - -",
    "- - 71 55 | - 80 - 956 | - - 74 64",
  ])
  expect find_without_drift(results, 1.0).map(slip => slip.position) == [15, 22, 55]
}
