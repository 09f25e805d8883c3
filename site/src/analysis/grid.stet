// A study's readings, by specimen and measurer. The shares, sizes, tendencies and inconsistencies
// are worked out from these. Drift goes by repeat_grid.stet, and slips mostly by leveling.stet.
import /src/entry { Figure }
import /src/results { Results, Slot }

// The readings that were taken. A missing one adds nothing, and no other is dropped.
pub fn taken(slots: [Slot]) -> List<Figure> {
  claim result == slots.filter_map(slot => slot.reading)

  var figures = List<Figure>()
  for slot in slots {
    if slot.reading is some(figure) { figures.push(figure) }
  }

  figures
}

// A cell has one person's readings of one specimen, and may have none.
pub type Grid {
  pub readonly specimen_count: Size,
  pub readonly measurer_count: Size,
  cells: List<List<List<F64>>>,
}

// `shifts` has an amount for each session, which is subtracted from its readings.
pub fn Grid.new(results: Results, shifts: [F64]) -> Grid {
  // Each cell has just the readings that its measurer took of its specimen.
  claim every specimen in 0..results.specimens.size {
    every measurer in 0..results.measurers.size {
      identical(
        result.of_specimen(specimen)[measurer],
        readings_by(results.slots, shifts, specimen, measurer),
      )
    }
  }

  (specimen_count, measurer_count, slots) =
    (results.specimens.size, results.measurers.size, results.slots)
  var grouped = List.filled(specimen_count, List.filled(measurer_count, List<Slot>()))
  for at, slot in slots {
    invariant grouped.size == specimen_count and every specimen, row in grouped {
      row.size == measurer_count
        and every measurer, cell in row { cell == slots_by(slots[..at], specimen, measurer) }
    }

    grouped[slot.specimen][slot.measurer].push(slot)
  }

  cells = grouped.map(row => row.map(cell => remainders(cell, shifts)))
  Grid { specimen_count, measurer_count, cells }
}

fn remainders(slots: [Slot], shifts: [F64]) -> List<F64> {
  claim identical(result, less_shifts(slots, shifts))

  var values = List<F64>()
  for slot in slots {
    if remainder(slot, shifts) is some(value) { values.push(value) }
  }

  values
}

pub fn no_shifts(results: Results) -> List<F64> { List.filled(results.session_count, 0.0) }

// A reading less its session's shift. A missing one stays missing.
pub fn remainder(slot: Slot, shifts: [F64]) -> F64? { F64(try slot.reading) - shifts[slot.session] }

pub spec fn readings_by(slots: [Slot], shifts: [F64], specimen: Int, measurer: Int) -> [F64] {
  less_shifts(slots_by(slots, specimen, measurer), shifts)
}

pub spec fn less_shifts(slots: [Slot], shifts: [F64]) -> [F64] {
  slots.filter_map(slot => F64(try slot.reading) - (try shifts.get(slot.session)))
}

pub spec fn slots_by(slots: [Slot], specimen: Int, measurer: Int) -> [Slot] {
  slots.filter(slot => slot.specimen == specimen and slot.measurer == measurer)
}

// A cell for each measurer.
pub fn Grid.of_specimen(self, specimen: Size) -> [List<F64>] { @cells[specimen] }

// A cell for each specimen.
pub fn Grid.of_measurer(self, measurer: Size) -> List<List<F64>> {
  @cells.map(row => copy row[measurer])
}

// The cells of each specimen that has a reading.
pub fn Grid.rows(self) -> List<List<List<F64>>> { @cells.filter(row => count(row) > 0) }

// The cells of each measurer who has a reading.
pub fn Grid.columns(self) -> List<List<List<F64>>> {
  List.filled_by(@measurer_count, it => @of_measurer(it)).filter(column => count(column) > 0)
}

pub fn count(cells: [List<F64>]) -> Int { cells.sum(cell => cell.size) }
