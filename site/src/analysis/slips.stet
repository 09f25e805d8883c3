// Finds readings that look like slips, such as a lost decimal point or the wrong specimen. Nobody
// can check a reading while it's sealed, and one slip can swamp every statistic.
import sorted
import /src/results { Results, Slot }
import ./grid { Grid }
import ./leveling { Point }

// `position` is among the slots, and `usual` is the median of its specimen's readings as entered.
pub data Slip { key position: Int, usual: F64 }

data Gap { position: Int, size: F64 }

// With ordinary scatter and plenty of readings, this is about seven standard deviations.
const times_the_upper_quartile = 6.0

// `resolution` is the readings' last decimal place. Without it, a study in which nearly everyone
// agrees exactly would have every small difference flagged.
pub fn find(results: Results, resolution: F64) -> List<Slip> {
  far_out(results, leveling.without_habits(results), resolution)
}

// A session's only reading is never flagged, since any gap that it has could be drift.
pub fn find_without_drift(results: Results, resolution: F64) -> List<Slip> {
  points = leveling.without_habits_or_drift(results)
  counts =
    List.filled_by(results.session_count, session => points.count(it => it.session == session))
  far_out(results, points, resolution)
    .filter(slip => counts[results.slots[slip.position].session] > 1)
}

fn far_out(results: Results, points: [Point], resolution: F64) -> List<Slip> {
  all_gaps = gaps(points, results.specimens.size)
  least = (resolution * F64(leveling.steps_per_unit)).round()
  typical = max(quantile(all_gaps.map(gap => gap.size), 0.75) else return [], least)
  entered = Grid(results, grid.no_shifts(results))
  medians =
    List.filled_by(entered.specimen_count, it => quantile(entered.of_specimen(it).flatten(), 0.5))
  all_gaps.filter(gap => gap.size > times_the_upper_quartile * typical).map(gap => Slip {
    position: gap.position,
    usual: medians[results.slots[gap.position].specimen] else panic("it has this reading"),
  })
}

// How far each point is from its specimen's median. A specimen's only reading has no gap.
fn gaps(points: [Point], specimen_count: Size) -> List<Gap> {
  var by_specimen = List.filled(specimen_count, List<F64>())
  for point in points { by_specimen[point.specimen].push(F64(point.value)) }
  middles = by_specimen.map(values => if values.size < 2 { none } else { quantile(values, 0.5) })
  points.filter_map(point => Gap {
    position: point.position,
    size: (F64(point.value) - (try middles[point.specimen])).abs(),
  })
}

fn quantile(values: [F64], fraction: F64) -> F64? { sorted.quantiles(values, [fraction])?.first() }

// A specimen's only two readings, both flagged. Nothing says which of them is wrong.
pub data Pair { key specimen: Int, positions: List<Int> }

pub data Grouped { lone: List<Slip>, pairs: List<Pair> }

pub fn group(results: Results, flagged: [Slip]) -> Grouped {
  var by_specimen = List.filled(results.specimens.size, List<Int>())
  for position, slot in results.slots {
    if slot.reading is not none { by_specimen[slot.specimen].push(position) }
  }

  var pairs = List<Pair>()
  for specimen, positions in by_specimen {
    if positions.size == 2 and positions.all(it => flagged.any(slip => slip.position == it)) {
      pairs.push(Pair { specimen, positions })
    }
  }

  lone = flagged.filter(slip => not pairs.any(pair => pair.positions.has(slip.position)))
  Grouped { lone, pairs }
}

// Treats the readings at these positions as missing.
pub fn without(results: Results, positions: [Int]) -> Results {
  claim result.slots.size == results.slots.size
  claim every position, slot in results.slots {
    result.slots[position]
      == if positions.has(position) { Slot { ..slot, reading: none } } else { slot }
  }

  var rest = copy results
  for position in positions { rest.slots[position].reading = none }
  rest
}
