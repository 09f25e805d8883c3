// Finds readings that look like slips, such as a lost decimal point or the wrong specimen. Nobody
// can check a reading while it's sealed, and one slip can swamp every statistic.
import sorted
import /src/results { Results, Slot }
import ./grid { Grid }

// `position` is among the slots, and `usual` is the median reading of its specimen.
pub data Slip { key position: Int, usual: F64 }

data Gap { position: Int, usual: F64, size: F64 }

// With ordinary scatter and plenty of readings, this is about seven standard deviations.
const times_the_upper_quartile = 6.0

// `resolution` is the readings' last decimal place. Without it, a study in which nearly everyone
// agrees exactly would have every small difference flagged.
pub fn find(results: Results, resolution: F64) -> List<Slip> {
  all_gaps = gaps(results)
  typical = max(quantile(all_gaps.map(gap => gap.size.abs()), 0.75) else return [], resolution)
  all_gaps
    .filter(gap => gap.size.abs() > times_the_upper_quartile * typical)
    .map(gap => Slip { position: gap.position, usual: gap.usual })
}

// How far each reading is from its specimen's, once they're all without their measurers' habits.
// These go by medians, which a slip hardly moves. A specimen's only reading has no gap.
fn gaps(results: Results) -> List<Gap> {
  readings = Grid(results.specimens.size, results.measurers.size, results.slots)
  habits = habits_in(readings)
  compared = List.filled_by(readings.specimen_count, specimen => {
    cells = readings.of_specimen(specimen)
    if grid.count(cells) < 2 { return none }
    some((try center(cells, habits), try quantile(cells.flatten(), 0.5)))
  })

  var found = List<Gap>()
  for position, slot in results.slots {
    (some(reading), some((middle, usual))) = (slot.reading, compared[slot.specimen]) else continue
    habit = habits[slot.measurer] else panic("everyone has been given one")
    found.push(Gap { position, usual, size: F64(reading) - habit - middle })
  }

  found
}

// How high each person reads. People are added one at a time, beginning with whoever can best be
// compared with those so far, so that it doesn't matter who missed which specimen.
fn habits_in(readings: Grid) -> List<F64?> {
  rows = readings.rows()
  var habits = List<F64?>.filled(readings.measurer_count, none)
  for _ in 0..readings.measurer_count {
    var excesses = List.filled(readings.measurer_count, List<F64>())
    for cells in rows {
      middle = center(cells, habits) else continue
      for measurer, cell in cells { excesses[measurer].extend(cell.map(it => it - middle)) }
    }

    waiting = List.filled_by(habits.size, it => it).filter(it => habits[it] is none)
    next = waiting.max_by(it => excesses[it].size) else panic("each round adds one person")
    habits[next] = quantile(excesses[next], 0.5) else 0.0
  }

  habits
}

// The median of a specimen's readings without their habits, among the people whose habit is known.
fn center(cells: [List<F64>], habits: [F64?]) -> F64? {
  var corrected = List<F64>()
  for measurer, cell in cells {
    if habits[measurer] is some(habit) { corrected.extend(cell.map(it => it - habit)) }
  }

  quantile(corrected, 0.5)
}

fn quantile(values: [F64], fraction: F64) -> F64? { sorted.quantiles(values, [fraction])?.first() }

// A specimen's only two readings, both flagged. Nothing says which of them is wrong.
pub data Pair { key specimen: Int, positions: List<Int> }

pub data Grouped { lone: List<Slip>, pairs: List<Pair> }

pub fn group(results: Results, flagged: [Slip]) -> Grouped {
  var by_specimen = List.filled(results.specimens.size, List<Int>())
  for position, slot in results.slots {
    if slot.reading is not none { by_specimen[slot.specimen].push(position) }
  }

  var pairs = List<Pair>()
  for specimen, positions in by_specimen {
    if positions.size == 2 and positions.all(it => flagged.any(slip => slip.position == it)) {
      pairs.push(Pair { specimen, positions })
    }
  }

  lone = flagged.filter(slip => not pairs.any(pair => pair.positions.has(slip.position)))
  Grouped { lone, pairs }
}

// Treats the readings at these positions as missing.
pub fn without(results: Results, positions: [Int]) -> Results {
  claim result.slots.size == results.slots.size
  claim every position, slot in results.slots {
    result.slots[position]
      == if positions.has(position) { Slot { ..slot, reading: none } } else { slot }
  }

  var rest = copy results
  for position in positions { rest.slots[position].reading = none }
  rest
}
