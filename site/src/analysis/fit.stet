// Fits `reading = the specimen's size + the measurer's tendency` by least squares.
//
// With nothing missing, that comes to plain averages. But someone who skipped the largest leaf has
// a low average, and doesn't read low. The fit compares people only on the specimens that they
// share.
import math
import ./grid { Grid, count }
import ./numbers { mean, unit_vector }

// The tendencies add up to zero. Someone with no readings has 0 there, and affects nothing.
pub type Fit { pub readonly tendencies: List<F64>, inverse: List<List<F64>> }

// This is none if the measurers fall into groups that have no specimen in common.
pub fn of(grid: Grid) -> Fit? { of_rows(grid.rows(), grid.measurer_count) }

// Each row has a cell for each measurer, or for each of whatever else is being compared.
pub fn of_rows(rows: [List<List<F64>>], size: Size) -> Fit? {
  var equations = centering(rows, size), excesses = List.filled(size, 0.0)
  for cells in rows {
    average = mean(cells.flatten()) else panic("each row has a reading")
    for measurer, cell in cells {
      excesses[measurer] += math.sum_of(cell, reading => reading - average)
      for other, weight in contrast(cells, measurer) {
        equations[measurer][other] += F64(cell.size) * weight
      }
    }
  }

  inverse = try numbers.inverse(equations)
  Fit { tendencies: inverse.map(row => math.dot(row, excesses)), inverse }
}

// Readings only say how far apart the tendencies are. Adding this to their equations centers them.
fn centering(rows: [List<List<F64>>], size: Size) -> List<List<F64>> {
  took_part = List.filled_by(size, it => rows.any(cells => not cells[it].is_empty()))
  List.filled_by(size, measurer => {
    if took_part[measurer] {
      took_part.map(it => if it { 1.0 } else { 0.0 })
    } else {
      unit_vector(size, measurer)
    }
  })
}

// How much of each tendency is in the gap between this measurer's reading and the specimen's
// average.
fn contrast(cells: [List<F64>], measurer: Size) -> List<F64> {
  var weights = unit_vector(cells.size, measurer)
  for other, cell in cells { weights[other] -= F64(cell.size) / F64(count(cells)) }
  weights
}

// A specimen's readings, each without its measurer's tendency. Their mean is its size.
pub fn Fit.corrected(self, cells: [List<F64>]) -> List<F64> {
  List.filled_by(cells.size, it => cells[it].map(reading => reading - @tendencies[it])).flatten()
}

// How far the fitted value follows one of this measurer's readings of a specimen.
pub fn Fit.leverage(self, cells: [List<F64>], measurer: Size) -> F64 {
  weights = contrast(cells, measurer)
  1.0 / F64(count(cells)) + math.dot(weights, @inverse.map(row => math.dot(row, weights)))
}
