// Finds readings that look like slips, such as a lost decimal point or the wrong specimen. Nobody
// can check a reading while it's sealed, and one slip can swamp every statistic.
import sorted
import /src/results { Results, Slot }
import ./grid { Grid }

// `position` is among the slots, and `usual` is the median reading of its specimen.
pub data Slip { key position: Int, usual: F64 }

data Gap { position: Int, usual: F64, size: F64 }

// With ordinary scatter, this is about seven standard deviations.
const times_the_upper_quartile = 6.0

// `resolution` is the readings' last decimal place. Without it, a study in which nearly everyone
// agrees exactly would have every small difference flagged.
pub fn find(results: Results, resolution: F64) -> List<Slip> {
  all_gaps = gaps(results)
  typical = max(quantile(all_gaps.map(gap => gap.size.abs()), 0.75) else return [], resolution)
  all_gaps
    .filter(gap => gap.size.abs() > times_the_upper_quartile * typical)
    .map(gap => Slip { position: gap.position, usual: gap.usual })
}

// How far each reading is from its specimen's, beyond what's normal for its measurer. These go by
// medians, which a slip doesn't move.
fn gaps(results: Results) -> List<Gap> {
  readings = Grid(results.specimens.size, results.measurers.size, results.slots)
  medians =
    List.filled_by(results.specimens.size, it => quantile(readings.of_specimen(it).flatten(), 0.5))
  var by_measurer = List.filled(results.measurers.size, List<Gap>())
  for position, slot in results.slots {
    (some(reading), some(usual)) = (slot.reading, medians[slot.specimen]) else continue
    by_measurer[slot.measurer].push(Gap { position, usual, size: F64(reading) - usual })
  }

  for edit own in by_measurer {
    habit = quantile(own.map(gap => gap.size), 0.5) else continue
    for edit gap in own { gap.size -= habit }
  }

  by_measurer.flatten()
}

fn quantile(values: [F64], fraction: F64) -> F64? { sorted.quantiles(values, [fraction])?.first() }

// Treats the readings at these positions as missing.
pub fn without(results: Results, positions: [Int]) -> Results {
  claim result.slots.size == results.slots.size
  claim every position, slot in results.slots {
    result.slots[position]
      == if positions.has(position) { Slot { ..slot, reading: none } } else { slot }
  }

  var rest = copy results
  for position in positions { rest.slots[position].reading = none }
  rest
}
