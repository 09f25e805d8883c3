// The analysis's other tests get their studies from here too.
import random

// A test file that imported `Results` would get the server's type, so this names the page's for it.
pub type Sample = Results

// `reading` is given each specimen, measurer and session in turn, and gives none for a missing one.
pub fn results_by(
  specimens: Int,
  measurers: Int,
  sessions: Int,
  reading: fn(Int, Int, Int) -> Figure?,
) -> Results {
  var slots = List<Slot>()
  for specimen in 0..specimens {
    for measurer in 0..measurers {
      for session in 0..sessions {
        taken = reading(specimen, measurer, session)
        slots.push(Slot { session, specimen, measurer, code: "", reading: taken })
      }
    }
  }

  Results {
    specimens: List.filled_by(specimens, i => "Leaf {i + 1}"),
    measurers: List.filled_by(measurers, i => "Person {i + 1}"),
    session_count: sessions,
    slots,
  }
}

pub fn whole(number: Int) -> Figure { Figure.units(10_000 * number) }

pub fn in_tenths(count: Int) -> Figure { Figure.units(1_000 * count) }

pub fn to_two_decimals(value: F64) -> Figure {
  Figure.from_float((100.0 * value).round() / 100.0, :half_up) else panic("it's too large")
}

// ## Written out

// Reads a row for each specimen, as in "10 11 | 12 -". That has two measurers and two sessions, and
// its last reading is missing.
pub fn results_from(rows: [Text]) -> Results {
  typed = rows.map(row => row.split('|')
    .list()
    .map(cell => { cell.trim().split(' ').list().map(it => Figure.read(it)) }))

  (measurers, sessions) = (typed[0].size, typed[0][0].size)
  expect typed.all(row => row.size == measurers and row.all(cell => cell.size == sessions))
  results_by(
    rows.size,
    measurers,
    sessions,
    (specimen, measurer, session) => typed[specimen][measurer][session],
  )
}

pub fn grid_from(rows: [Text]) -> Grid { grid_of(results_from(rows)) }

pub fn grid_of(results: Results) -> Grid { Grid(results, no_shifts(results)) }

// Ann and Bo read four leaves, which shrink by about 4 mm between the two sessions.
pub fn drying_leaves() -> Results {
  results_from([
    "61.4 56.9 | 62.7 58.6",
    "54.8 51.4 | 55.8 51.9",
    "58.2 53.6 | 60.0 56.2",
    "64.3 60.7 | 65.0 60.9",
  ])
}

// ## Drawn at random

// A study of five specimens, three measurers and four sessions, with any of its readings missing.
// `reading` is given a specimen, a measurer and a session.
pub fn results_with_gaps(edit rng: random.Rng, reading: fn(Int, Int, Int) -> Int) -> Results {
  gap_rate = rng.float()
  results_by(5, 3, 4, (specimen, measurer, session) => {
    if rng.chance(gap_rate) { none } else { whole(reading(specimen, measurer, session)) }
  })
}

// A study with gaps, drift and the odd slip. Its readings end in a half, so that adding tenths to
// one session doesn't change their last decimal place, and with it the slips' limit.
pub fn untidy_study(edit rng: random.Rng) -> Results {
  errors = List.filled_by(60, _ => if rng.chance(0.04) { 900 } else { rng.below(12) })
  results = results_with_gaps(
    edit rng,
    (specimen, measurer, session) => 20 * specimen
      + 3 * measurer
      - 9 * session
      + errors[12 * specimen + 4 * measurer + session],
  )

  plus_a_half(results)
}

// ## Changing and comparing

// Adds an amount to every reading of one session.
pub fn shifted(results: Results, session: Int, tenths: Int) -> Results {
  var changed = copy results
  for edit slot in changed.slots {
    if slot.session == session {
      slot.reading = slot.reading.map(it => it + in_tenths(tenths))
    }
  }

  changed
}

pub fn plus_a_half(results: Results) -> Results {
  slots = results.slots.map(slot => Slot { ..slot, reading: slot.reading.map(it => it + 0.5) })
  Results { ..results, slots }
}

pub fn is_close(value: F64?, expected: F64) -> Bool {
  value is some(it) and (it - expected).abs() < 1e-6
}

// ## The grid

test "a missing reading is left out, and a zero is kept" {
  grid = grid_from(["0 - | - -", "- - | - -", "1.5 2 | - -"])
  expect grid.of_measurer(0) == [[0.0], [], [1.5, 2.0]]
  expect grid.rows().size == 2 and grid.columns().size == 1
}

test "each reading loses its own session's shift, and a missing one stays missing" {
  grid = Grid(results_from(["10 20 | - 30"]), [1.0, -2.0])
  expect grid.of_specimen(0) == [[9.0, 22.0], [32.0]]
}
