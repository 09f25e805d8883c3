// Finds readings that look like slips, such as a lost decimal point or the wrong specimen. Nobody
// can check a reading while it's sealed, and one slip can swamp every statistic.
import sorted
import /src/results { Results, Slot }
import ./grid { Grid }
import ./origins

// `position` is among the slots, and `usual` is the median of its specimen's readings as entered.
pub data Slip { key position: Int, usual: F64 }

data Gap { position: Int, size: F64 }

// With ordinary scatter and plenty of readings, this is about seven standard deviations.
const times_the_upper_quartile = 6.0

// `resolution` is the readings' last decimal place. Without it, a study in which nearly everyone
// agrees exactly would have every small difference flagged.
pub fn find(results: Results, resolution: F64) -> List<Slip> {
  far_out(results, gaps(results, grid.no_shifts(results)), resolution)
}

// A session's shift is found as a person's habit is, from the repeats.
pub fn find_without_drift(results: Results, resolution: F64) -> List<Slip> {
  rebased = origins.subtract(results, origins.of(results))
  shifts = habits_in(grid.repeats(rebased).values(), results.session_count)
  far_out(results, gaps(rebased, shifts), resolution)
}

fn far_out(results: Results, all_gaps: [Gap], resolution: F64) -> List<Slip> {
  typical = max(quantile(all_gaps.map(gap => gap.size.abs()), 0.75) else return [], resolution)
  entered = Grid(results, grid.no_shifts(results))
  medians =
    List.filled_by(entered.specimen_count, it => quantile(entered.of_specimen(it).flatten(), 0.5))
  all_gaps.filter(gap => gap.size.abs() > times_the_upper_quartile * typical).map(gap => Slip {
    position: gap.position,
    usual: medians[results.slots[gap.position].specimen] else panic("it has this reading"),
  })
}

// How far each reading is from its specimen's, once they're all without their measurers' habits.
// These go by medians, which a slip hardly moves. A specimen's only reading has no gap.
fn gaps(results: Results, shifts: [F64]) -> List<Gap> {
  readings = Grid(results, shifts)
  habits = habits_in(readings.rows(), readings.measurer_count)
  known = habits.map(it => some(it))
  middles = List.filled_by(readings.specimen_count, specimen => {
    cells = readings.of_specimen(specimen)
    if grid.count(cells) < 2 { none } else { center(cells, known) }
  })

  var found = List<Gap>()
  for position, slot in results.slots {
    (some(value), some(middle)) =
      (grid.remainder(slot, shifts), middles[slot.specimen]) else continue
    found.push(Gap { position, size: value - habits[slot.measurer] - middle })
  }

  found
}

// How high each person reads, from rows with a cell for each. People are added one at a time,
// beginning with whoever can best be compared with those so far, so that it doesn't matter who
// missed which specimen.
fn habits_in(rows: [List<List<F64>>], size: Size) -> List<F64> {
  var habits = List<F64?>.filled(size, none)
  for _ in 0..size {
    var excesses = List.filled(size, List<F64>())
    for cells in rows {
      middle = center(cells, habits) else continue
      for measurer, cell in cells { excesses[measurer].extend(cell.map(it => it - middle)) }
    }

    waiting = List.filled_by(habits.size, it => it).filter(it => habits[it] is none)
    next = waiting.max_by(it => excesses[it].size) else panic("each round adds one person")
    habits[next] = quantile(excesses[next], 0.5) else 0.0
  }

  habits.map(habit => habit else panic("everyone has been given one"))
}

// The median of a specimen's readings without their habits, among the people whose habit is known.
fn center(cells: [List<F64>], habits: [F64?]) -> F64? {
  var corrected = List<F64>()
  for measurer, cell in cells {
    if habits[measurer] is some(habit) { corrected.extend(cell.map(it => it - habit)) }
  }

  quantile(corrected, 0.5)
}

fn quantile(values: [F64], fraction: F64) -> F64? { sorted.quantiles(values, [fraction])?.first() }

// A specimen's only two readings, both flagged. Nothing says which of them is wrong.
pub data Pair { key specimen: Int, positions: List<Int> }

pub data Grouped { lone: List<Slip>, pairs: List<Pair> }

pub fn group(results: Results, flagged: [Slip]) -> Grouped {
  var by_specimen = List.filled(results.specimens.size, List<Int>())
  for position, slot in results.slots {
    if slot.reading is not none { by_specimen[slot.specimen].push(position) }
  }

  var pairs = List<Pair>()
  for specimen, positions in by_specimen {
    if positions.size == 2 and positions.all(it => flagged.any(slip => slip.position == it)) {
      pairs.push(Pair { specimen, positions })
    }
  }

  lone = flagged.filter(slip => not pairs.any(pair => pair.positions.has(slip.position)))
  Grouped { lone, pairs }
}

// Treats the readings at these positions as missing.
pub fn without(results: Results, positions: [Int]) -> Results {
  claim result.slots.size == results.slots.size
  claim every position, slot in results.slots {
    result.slots[position]
      == if positions.has(position) { Slot { ..slot, reading: none } } else { slot }
  }

  var rest = copy results
  for position in positions { rest.slots[position].reading = none }
  rest
}
