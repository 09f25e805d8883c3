// Splits the variance of a reading among its sources.
//
// The model is the two-way one with random effects, as in a gauge R&R study. It's estimated by
// Henderson's method III, which is the textbook analysis of variance if nothing is missing, and
// needs no made-up values if something is (Searle, Casella and McCulloch, Variance Components, ch.
// 5).
import math
import ./fit { Fit }
import ./grid { Grid, count }
import ./numbers { pooled_variance, scatter, squared }

// Unless someone has repeated a reading, disagreement and inconsistency can't be told apart, and
// are given together as `either`.
pub type Source = specimens | tendency | disagreement | inconsistency | either

pub type Percent = Decimal(1)

pub data Part { key source: Source, variance: F64, percent: Percent }

// Why the readings can't be split.
pub type Obstacle =
  | too_few_specimens
  | nothing_shared
  | nothing_repeated
  | no_variation
  | only_drift

pub type Outcome = parts(List<Part>) | blocked(Obstacle)

// `used` is how many of the repeats' degrees of freedom went on taking drift out of the grid.
pub fn of(grid: Grid, used: Int) -> Outcome {
  :parts(split(grid, used) catch obstacle { return :blocked(obstacle) })
}

// The specimens' part is first. The percentages add up to exactly 100.
fn split(grid: Grid, used: Int = 0) -> List<Part> {
  rows = grid.rows()
  readings = rows.flatten().flatten()
  if rows.size < 2 { fail Obstacle.too_few_specimens }
  fitted = fit.of(grid) else fail Obstacle.nothing_shared
  estimates = estimate(rows, grid.columns(), fitted, used)

  // This goes by the readings, since rounding can leave an estimate a hair above zero.
  if readings.all(it => it == readings[0]) { fail Obstacle.no_variation }
  as_parts(estimates)
}

// The cells of one specimen, or of one measurer.
type Line = List<List<F64>>

// Each source's sum of squares is set equal to its expected value. That includes some of the
// sources that come before it here, so they're solved in turn.
fn estimate(rows: [Line], columns: [Line], fitted: Fit, used: Int) -> List<(Source, F64)> {
  misfit = math.sum_of(rows, row => scatter(fitted.corrected(row)))
  absorbed = math.sum_of(rows, row => absorbed_weight(row, fitted))
  inconsistency = pooled_variance(rows.flatten(), used)
  disagreement = interaction(rows, columns.size, misfit, absorbed, inconsistency else 0.0, used)
  noise = Noise {
    misfit,
    absorbed,
    inconsistency: inconsistency else 0.0,
    disagreement: disagreement else 0.0,
  }

  var estimates: List<(Source, F64)> = [(:specimens, main_effect(rows.size, columns, noise))]
  if columns.size > 1 {
    estimates.push((:tendency, main_effect(columns.size, rows, noise)))
  }

  match (disagreement, inconsistency) {
    (some(between), some(within)) =>
      estimates.extend([(:disagreement, between), (:inconsistency, within)])
    (some(both), none) => estimates.push((:either, both))
    (none, some(within)) => estimates.push((:inconsistency, within))
    (none, none) => fail Obstacle.nothing_repeated
  }

  estimates
}

// `misfit` is the sum of squares that the fit leaves, and `absorbed` is how many readings' worth of
// disagreement it takes for sizes and tendencies.
data Noise { misfit: F64, absorbed: F64, inconsistency: F64, disagreement: F64 }

fn absorbed_weight(row: Line, fitted: Fit) -> F64 {
  math.sum(List.filled_by(row.size, it => squared(F64(row[it].size)) * fitted.leverage(row, it)))
}

// This is none if the fit has as many unknowns as there are cells, and so matches them all.
fn interaction(
  rows: [Line],
  people: Int,
  misfit: F64,
  absorbed: F64,
  inconsistency: F64,
  used: Int,
) -> F64? {
  cells = rows.flatten().filter(cell => not cell.is_empty())
  unknowns = rows.size + people - 1
  if cells.size <= unknowns { return none }
  (misfit - F64(count(cells) - unknowns - used) * inconsistency) / (F64(count(cells)) - absorbed)
}

// The variance among the specimens, from what they explain within each measurer's line, or the
// other way round.
fn main_effect(levels: Int, lines: [Line], noise: Noise) -> F64 {
  explained = math.sum_of(lines, line => scatter(line.flatten())) - noise.misfit
  own_weight =
    math.sum_of(lines, line => F64(line.sum(cell => cell.size * cell.size)) / F64(count(line)))
  by_chance =
    F64(levels - 1) * noise.inconsistency + (noise.absorbed - own_weight) * noise.disagreement
  (explained - by_chance) / (F64(count(lines.flatten())) - own_weight)
}

// A small source's estimate can come out below zero by chance. As is usual, it then counts as none.
fn as_parts(estimates: [(Source, F64)]) -> List<Part> {
  variances = estimates.map(((_, variance)) => max(variance, 0.0))
  total = math.sum(variances)
  if total <= 0.0 { fail Obstacle.no_variation }

  weights = variances.map(it => (it / total * 1e9).to_int_clamped(0, 1_000_000_000))
  whole: Percent = 100
  percents = whole.split_by_weights(weights) else panic("the largest weight is positive")
  List.filled_by(estimates.size, i => Part {
    source: estimates[i].0,
    variance: variances[i],
    percent: percents[i],
  })
}
