// A study's readings, by specimen and measurer. Every statistic is worked out from these.
import /src/entry { Figure }
import /src/results { Slot }

// The readings that were taken. A missing one adds nothing, and no other is dropped.
pub fn taken(slots: [Slot]) -> List<Figure> {
  claim every figure: Figure {
    result.count(it => it == figure) == slots.count(slot => slot.reading == some(figure))
  }

  claim result == slots.filter_map(slot => slot.reading)

  var figures = List<Figure>()
  for slot in slots {
    if slot.reading is some(figure) { figures.push(figure) }
  }

  figures
}

// A cell has one person's readings of one specimen, and may have none.
pub type Grid {
  pub readonly specimen_count: Size,
  pub readonly measurer_count: Size,
  cells: List<List<List<F64>>>,
}

pub fn Grid.new(specimen_count: Size, measurer_count: Size, slots: [Slot]) -> Grid {
  // Each cell has just the readings that its measurer took of its specimen.
  claim every specimen in 0..specimen_count {
    every measurer in 0..measurer_count {
      identical(result.of_specimen(specimen)[measurer], readings_by(slots, specimen, measurer))
    }
  }

  var grouped = List.filled(specimen_count, List.filled(measurer_count, List<Slot>()))
  for at, slot in slots {
    invariant grouped.size == specimen_count and every specimen, row in grouped {
      row.size == measurer_count
        and every measurer, cell in row { cell == slots_by(slots[..at], specimen, measurer) }
    }

    grouped[slot.specimen][slot.measurer].push(slot)
  }

  cells = grouped.map(row => row.map(cell => taken(cell).map(figure => F64(figure))))
  Grid { specimen_count, measurer_count, cells }
}

pub spec fn readings_by(slots: [Slot], specimen: Int, measurer: Int) -> [F64] {
  slots_by(slots, specimen, measurer).filter_map(slot => slot.reading).map(figure => F64(figure))
}

pub spec fn slots_by(slots: [Slot], specimen: Int, measurer: Int) -> [Slot] {
  slots.filter(slot => slot.specimen == specimen and slot.measurer == measurer)
}

// A cell for each measurer.
pub fn Grid.of_specimen(self, specimen: Size) -> [List<F64>] { @cells[specimen] }

// A cell for each specimen.
pub fn Grid.of_measurer(self, measurer: Size) -> List<List<F64>> {
  @cells.map(row => copy row[measurer])
}

// The cells of each specimen that has a reading.
pub fn Grid.rows(self) -> List<List<List<F64>>> { @cells.filter(row => count(row) > 0) }

// The cells of each measurer who has a reading.
pub fn Grid.columns(self) -> List<List<List<F64>>> {
  List.filled_by(@measurer_count, it => @of_measurer(it)).filter(column => count(column) > 0)
}

pub fn count(cells: [List<F64>]) -> Int { cells.sum(cell => cell.size) }
