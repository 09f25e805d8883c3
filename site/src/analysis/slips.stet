// Finds readings that look like slips, such as a lost decimal point or the wrong specimen. Nobody
// can check a reading while it's sealed, and one slip can swamp every statistic.
import /src/results { Results, Slot }
import ./grid { Grid }
import ./leveling { Gaps }
import ./numbers { quantile }

// `position` is among the slots, and `usual` is the median of its specimen's readings as entered.
pub data Slip { key position: Int, usual: F64 }

// With ordinary scatter and plenty of readings, this is about seven standard deviations.
const times_the_upper_quartile = 6.0

// `resolution` is the readings' last decimal place. Without it, a study in which nearly everyone
// agrees exactly would have every small difference flagged.
pub fn find(results: Results, resolution: F64) -> List<Slip> {
  far_out(results, leveling.gaps(results, resolution))
}

// A session's only reading is never flagged, since any gap that it has could be drift.
pub fn find_without_drift(results: Results, resolution: F64) -> List<Slip> {
  var counts = List.filled(results.session_count, 0)
  for slot in results.slots {
    if slot.reading is not none { counts[slot.session] += 1 }
  }

  far_out(results, leveling.gaps_without_drift(results, resolution))
    .filter(slip => counts[results.slots[slip.position].session] > 1)
}

fn far_out(results: Results, gaps: Gaps) -> List<Slip> {
  typical = max(quantile(gaps.all.map(gap => gap.size), 0.75) else return [], gaps.resolution)
  entered = Grid(results, grid.no_shifts(results))
  medians =
    List.filled_by(entered.specimen_count, it => quantile(entered.of_specimen(it).flatten(), 0.5))
  gaps.all.filter(gap => gap.size > times_the_upper_quartile * typical).map(gap => Slip {
    position: gap.position,
    usual: medians[results.slots[gap.position].specimen] else panic("it has this reading"),
  })
}

// A specimen's only two readings, both flagged. Nothing says which of them is wrong.
pub data Pair { key specimen: Int, positions: List<Int> }

pub data Grouped { lone: List<Slip>, pairs: List<Pair> }

pub fn group(results: Results, flagged: [Slip]) -> Grouped {
  var by_specimen = List.filled(results.specimens.size, List<Int>())
  for position, slot in results.slots {
    if slot.reading is not none { by_specimen[slot.specimen].push(position) }
  }

  var pairs = List<Pair>()
  for specimen, positions in by_specimen {
    if positions.size == 2 and positions.all(it => flagged.any(slip => slip.position == it)) {
      pairs.push(Pair { specimen, positions })
    }
  }

  lone = flagged.filter(slip => not pairs.any(pair => pair.positions.has(slip.position)))
  Grouped { lone, pairs }
}

// Treats the readings at these positions as missing.
pub fn without(results: Results, positions: [Int]) -> Results {
  claim result.slots.size == results.slots.size
  claim every position, slot in results.slots {
    result.slots[position]
      == if positions.has(position) { Slot { ..slot, reading: none } } else { slot }
  }

  var rest = copy results
  for position in positions { rest.slots[position].reading = none }
  rest
}
