import random
import /src/results { Results }

// Reads a row for each specimen, as in "10 11 | 12 -". That has two measurers and two sessions, and
// its last reading is missing.
pub fn results_from(rows: [Text]) -> Results {
  var slots = List<Slot>()
  for specimen, row in rows {
    for measurer, cell in row.split('|').list() {
      for session, typed in cell.trim().split(' ').list() {
        slots.push(Slot { session, specimen, measurer, code: "", reading: Figure.read(typed) })
      }
    }
  }

  Results {
    specimens: List.filled_by(rows.size, i => "Leaf {i + 1}"),
    measurers: List.filled_by(rows[0].split('|').list().size, i => "Person {i + 1}"),
    session_count: (slots.map(slot => slot.session).max() else 0) + 1,
    slots,
  }
}

// A study of five specimens, three measurers and four sessions, with any of its readings missing.
// `reading` is given a specimen, a measurer and a session.
pub fn results_with_gaps(edit rng: random.Rng, reading: fn(Int, Int, Int) -> Int) -> Results {
  gap_rate = rng.float()
  results_from(List.filled_by(5, specimen => {
    cells = List.filled_by(3, measurer => {
      List.filled_by(4, session => if rng.chance(gap_rate) {
        "-"
      } else {
        "{reading(specimen, measurer, session)}"
      })
    })

    cells.map(cell => cell.join(" ")).join("|")
  }))
}

pub fn grid_from(rows: [Text]) -> Grid {
  results = results_from(rows)
  Grid(results.specimens.size, results.measurers.size, results.slots)
}

pub fn is_close(value: F64?, expected: F64) -> Bool {
  value is some(it) and (it - expected).abs() < 1e-6
}

test "a missing reading is left out, and a zero is kept" {
  grid = grid_from(["0 - | - -", "- - | - -", "1.5 2 | - -"])
  expect grid.of_measurer(0) == [[0.0], [], [1.5, 2.0]]
  expect grid.rows().size == 2 and grid.columns().size == 1
}
