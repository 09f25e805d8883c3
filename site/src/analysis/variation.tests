import random
import ./grid { grid_from, grid_of, is_close, results_by, whole }

fn percents(rows: [Text]) -> List<Text> {
  split(grid_from(rows)).parts.map(part => "{part.source.name} {part.percent}")
}

// The mean squares are 400 for leaves, 48 for people, 0 for their interaction and 5 for repeats. So
// the variances are 100, 8, 0 and 5.
test "a complete study matches the analysis of variance that was done by hand" {
  expect percents(["9 11 | 12 16", "19 21 | 22 26", "29 31 | 32 36"])
    == ["specimens 88.5", "tendency 7.1", "disagreement 0.0", "inconsistency 4.4"]
}

// These were worked out separately, in exact fractions, by projecting onto each model's columns.
test "a study with many gaps matches the definition of Henderson's method" {
  parts = split(grid_from([
    "10 11 12 | 14 - 15 | 8 - -",
    "20 22 - | 21 22 21 | 17 16 18",
    "35 - - | - - - | 27 29 -",
    "41 40 43 | 48 47 - | - 39 -",
  ])).parts

  for i, expected in [210.45694472, 8.33693075, 2.67005528, 1.19444444] {
    expect is_close(parts[i].variance, expected)
  }
}

test "one person, or one session, gives only the parts that it can" {
  expect percents(["9 11 | - -", "19 21 | - -"]) == ["specimens 96.1", "inconsistency 3.9"]
  expect percents(["10 | 14", "20 | 22"]) == ["specimens 88.9", "tendency 8.9", "either 2.2"]
}

test "readings that can't be split say why" {
  expect percents(["- - | - -", "- - | - -"]) fails :too_few_specimens
  expect percents(["1 2 | 3 4", "- - | - -"]) fails :too_few_specimens
  expect percents(["1 2 | - -", "- - | 3 4"]) fails :nothing_shared
  expect percents(["1 | -", "2 | -"]) fails :nothing_repeated
  expect percents(["1 | 5", "2 | -"]) fails :nothing_repeated
  expect percents(["0.1 0.1 0.1 | 0.1 0.1 -", "0.1 0.1 0.1 | 0.1 - -"]) fails :no_variation
}

fn average(values: [F64]) -> F64 { math.sum(values) / F64(values.size) }

// The textbook's formulas for a study with nothing missing.
fn textbook_variances(rows: [Line]) -> List<F64> {
  (leaves, people, repeats) = (F64(rows.size), F64(rows[0].size), F64(rows[0][0].size))
  overall = average(rows.flatten().flatten())
  var of_leaves = 0.0, of_people = 0.0, of_cells = 0.0, of_repeats = 0.0
  for row in rows {
    for j, cell in row {
      (leaf, person) = (average(row.flatten()), average(rows.flat_map(it => it[j])))
      for reading in cell {
        of_leaves += squared(leaf - overall) / (leaves - 1.0)
        of_people += squared(person - overall) / (people - 1.0)
        of_cells += squared(average(cell) - leaf - person + overall)
          / ((leaves - 1.0) * (people - 1.0))
        of_repeats += squared(reading - average(cell)) / (leaves * people * (repeats - 1.0))
      }
    }
  }

  [
    (of_leaves - of_cells) / (people * repeats),
    (of_people - of_cells) / (leaves * repeats),
    (of_cells - of_repeats) / repeats,
    of_repeats,
  ]
}

test "any complete study matches the textbook" (seed: u32) {
  var rng = random.new(seed)
  (leaves, people, repeats) = (rng.between(2, 6), rng.between(2, 5), rng.between(2, 4))
  rows = List.filled_by(
    leaves,
    i => List.filled_by(people, j => List.filled_by(repeats, _ => 50 * i + 9 * j + rng.below(40))),
  )
  results = results_by(leaves, people, repeats, (i, j, k) => whole(rows[i][j][k]))
  parts = split(grid_of(results)).parts
  floats = rows.map(row => row.map(cell => cell.map(it => F64(it))))
  for i, expected in textbook_variances(floats) {
    expect is_close(parts[i].variance, max(expected, 0.0))
  }
}

// The repeats' sum of squares is 20, and the interaction's mean square is 7.
test "a degree of freedom that's used up raises inconsistency, and lowers disagreement to match" {
  grid = grid_from(["9 11 | 17 15", "22 18 | 20 24", "30 30 | 37 37"])
  (plain, allowed) = (split(grid).parts, split(grid, used: 1).parts)
  expect is_close(plain[3].variance, 20.0 / 6.0) and is_close(allowed[3].variance, 20.0 / 5.0)
  expect is_close(plain[2].variance, (7.0 - 20.0 / 6.0) / 2.0)
  expect is_close(allowed[2].variance, (7.0 - 20.0 / 5.0) / 2.0)
  expect is_close(allowed[0].variance, plain[0].variance)
    and is_close(allowed[1].variance, plain[1].variance)
}

// A missing reading that counted as any fixed number would stay behind, and change the answer.
test "with any gaps, adding 500 to every reading changes no variance" (seed: u32) {
  (plain, shifted) = (variances_with_gaps(seed, 0), variances_with_gaps(seed, 500))
  expect plain.size == shifted.size
  for i, variance in plain { expect is_close(shifted[i], variance) }
}

fn variances_with_gaps(seed: u32, shift: Int) -> List<F64> {
  var rng = random.new(seed)
  gap_rate = rng.float()
  results = results_by(4, 3, 3, (_, _, _) => {
    if rng.chance(gap_rate) { none } else { whole(shift + rng.below(30)) }
  })

  split(grid_of(results)).parts.map(part => part.variance) catch _ { [] }
}
