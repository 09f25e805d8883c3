// Fits `reading = its row's value + its column's offset` by least squares. That serves twice. With
// a row for each specimen and a column for each measurer, the offsets are the people's tendencies.
// With a row for each repeat and a column for each session, they're the sessions' shifts.
//
// With nothing missing, it comes to plain averages. But someone who skipped the largest leaf has a
// low average, and doesn't read low. The fit compares columns only on the rows that they share.
import math
import ./grid { Grid, count }
import ./numbers { mean, unit_vector }
import ./repeat_grid { RepeatGrid }

// The offsets add up to zero. A column with no readings has 0 there, and affects nothing.
pub type Fit { pub readonly offsets: List<F64>, inverse: List<List<F64>> }

pub fn of_measurers(readings: Grid) -> Fit? { of_rows(readings.rows(), readings.measurer_count) }

pub fn of_sessions(repeats: RepeatGrid) -> Fit? { of_rows(repeats.rows, repeats.session_count) }

// Each row has `size` cells, one for each column. This is none if the columns fall into groups that
// have no row in common.
fn of_rows(rows: [List<List<F64>>], size: Size) -> Fit? {
  var equations = centering(rows, size), excesses = List.filled(size, 0.0)
  for cells in rows {
    average = mean(cells.flatten()) else panic("each row has a reading")
    for column, cell in cells {
      excesses[column] += math.sum_of(cell, reading => reading - average)
      for other, weight in contrast(cells, column) {
        equations[column][other] += F64(cell.size) * weight
      }
    }
  }

  inverse = try numbers.inverse(equations)
  Fit { offsets: inverse.map(row => math.dot(row, excesses)), inverse }
}

// Readings only say how far apart the offsets are. Adding this to their equations centers them.
fn centering(rows: [List<List<F64>>], size: Size) -> List<List<F64>> {
  is_used = List.filled_by(size, it => rows.any(cells => not cells[it].is_empty()))
  List.filled_by(size, column => {
    if is_used[column] {
      is_used.map(it => if it { 1.0 } else { 0.0 })
    } else {
      unit_vector(size, column)
    }
  })
}

// How much of each offset is in the gap between this column's reading and the row's average.
fn contrast(cells: [List<F64>], column: Size) -> List<F64> {
  var weights = unit_vector(cells.size, column)
  for other, cell in cells { weights[other] -= F64(cell.size) / F64(count(cells)) }
  weights
}

// A row's readings, each without its column's offset. Their mean is the row's value.
pub fn Fit.corrected(self, cells: [List<F64>]) -> List<F64> {
  List.filled_by(cells.size, it => cells[it].map(reading => reading - @offsets[it])).flatten()
}

// How far the fitted value follows one of this column's readings in a row.
pub fn Fit.leverage(self, cells: [List<F64>], column: Size) -> F64 {
  weights = contrast(cells, column)
  1.0 / F64(count(cells)) + math.dot(weights, @inverse.map(row => math.dot(row, weights)))
}
