import random

// Reads a row for each specimen, as in "10 11 | 12 -". That has two measurers and two sessions, and
// its last reading is missing.
pub fn results_from(rows: [Text]) -> Results {
  var slots = List<Slot>()
  for specimen, row in rows {
    for measurer, cell in row.split('|').list() {
      for session, typed in cell.trim().split(' ').list() {
        slots.push(Slot { session, specimen, measurer, code: "", reading: Figure.read(typed) })
      }
    }
  }

  Results {
    specimens: List.filled_by(rows.size, i => "Leaf {i + 1}"),
    measurers: List.filled_by(rows[0].split('|').list().size, i => "Person {i + 1}"),
    session_count: (slots.map(slot => slot.session).max() else 0) + 1,
    slots,
  }
}

// A study of five specimens, three measurers and four sessions, with any of its readings missing.
// `reading` is given a specimen, a measurer and a session.
pub fn results_with_gaps(edit rng: random.Rng, reading: fn(Int, Int, Int) -> Int) -> Results {
  gap_rate = rng.float()
  results_from(List.filled_by(5, specimen => {
    cells = List.filled_by(3, measurer => {
      List.filled_by(4, session => if rng.chance(gap_rate) {
        "-"
      } else {
        "{reading(specimen, measurer, session)}"
      })
    })

    cells.map(cell => cell.join(" ")).join("|")
  }))
}

// Ann and Bo read four leaves, which shrink by about 4 mm between the two sessions.
pub fn drying_leaves() -> Results {
  results_from([
    "61.4 56.9 | 62.7 58.6",
    "54.8 51.4 | 55.8 51.9",
    "58.2 53.6 | 60.0 56.2",
    "64.3 60.7 | 65.0 60.9",
  ])
}

// Adds an amount to every reading of one session.
pub fn shifted(results: Results, session: Int, tenths: Int) -> Results {
  var changed = copy results
  for edit slot in changed.slots {
    if slot.session == session {
      slot.reading = slot.reading.map(it => it + Figure.units(1_000 * tenths))
    }
  }

  changed
}

pub fn plus_a_half(results: Results) -> Results {
  slots = results.slots.map(slot => Slot { ..slot, reading: slot.reading.map(it => it + 0.5) })
  Results { ..results, slots }
}

pub fn grid_from(rows: [Text]) -> Grid {
  results = results_from(rows)
  Grid(results, no_shifts(results))
}

pub fn is_close(value: F64?, expected: F64) -> Bool {
  value is some(it) and (it - expected).abs() < 1e-6
}

test "a missing reading is left out, and a zero is kept" {
  grid = grid_from(["0 - | - -", "- - | - -", "1.5 2 | - -"])
  expect grid.of_measurer(0) == [[0.0], [], [1.5, 2.0]]
  expect grid.rows().size == 2 and grid.columns().size == 1
}

test "each reading loses its own session's shift, and a missing one stays missing" {
  grid = Grid(results_from(["10 20 | - 30"]), [1.0, -2.0])
  expect grid.of_specimen(0) == [[9.0, 22.0], [32.0]]
}
