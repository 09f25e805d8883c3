// Splits the variance of a reading among its sources.
//
// The model is the two-way one with random effects, as in a gauge R&R study. It's estimated by
// Henderson's method III, which is the textbook analysis of variance if nothing is missing, and
// needs no made-up values if something is (Searle, Casella and McCulloch, Variance Components, ch.
// 5).
import math
import ./fit { Fit }
import ./grid { Grid, count }
import ./numbers { freedom_within, scatter, squared }

// Unless someone has repeated a reading, disagreement and inconsistency can't be told apart, and
// are given together as `either`.
pub type Source = specimens | tendency | disagreement | inconsistency | either

pub type Percent = Decimal(1)

pub data Part { key source: Source, variance: F64, percent: Percent }

// Why the readings can't be split.
pub type Obstacle =
  | too_few_specimens
  | nothing_shared
  | nothing_repeated
  | no_variation
  | only_drift

// The specimens' part is first, and the percentages add up to exactly 100.
pub data Split { parts: List<Part>, equations: Equations }

pub fn Split.is_one_person(self) -> Bool { @equations.tendency is none }

pub type Outcome = split(Split) | blocked(Obstacle)

// `used` is how many of the repeats' degrees of freedom went on taking drift out of the grid.
pub fn of(grid: Grid, used: Int) -> Outcome {
  :split(split(grid, used) catch obstacle { return :blocked(obstacle) })
}

fn split(grid: Grid, used: Int = 0) -> Split {
  rows = grid.rows()
  readings = rows.flatten().flatten()
  if rows.size < 2 { fail Obstacle.too_few_specimens }
  fitted = fit.of_measurers(grid) else fail Obstacle.nothing_shared
  equations = equations_for(rows, grid.columns(), fitted, used)
  if equations.repeats is none and equations.misfit is none { fail Obstacle.nothing_repeated }

  // This goes by the readings, since rounding can leave an estimate a hair above zero.
  if readings.all(it => it == readings[0]) { fail Obstacle.no_variation }
  Split { parts: as_parts(equations.solve()) else fail Obstacle.no_variation, equations }
}

// A sum of squares, set equal to its expected value. That's `own` times its source's variance, plus
// `freedom` times inconsistency and `crossed` times disagreement.
pub data Equation { squares: F64, own: F64, freedom: Int, crossed: F64 = 0.0 }

// The sum of squares within the cells.
pub data Repeats { squares: F64, freedom: Int }

// Each is none if the readings say nothing of it. `misfit` is all that the fit leaves, so it
// includes the repeats' squares and degrees of freedom.
pub data Equations {
  repeats: Repeats?,
  misfit: Equation?,
  specimens: Equation,
  tendency: Equation?,
}

// The cells of one specimen, or of one measurer.
type Line = List<List<F64>>

fn equations_for(rows: [Line], columns: [Line], fitted: Fit, used: Int) -> Equations {
  cells = rows.flatten().filter(cell => not cell.is_empty())
  repeats = Repeats {
    squares: math.sum_of(cells, cell => scatter(cell)),
    freedom: freedom_within(cells) - used,
  }

  unknowns = rows.size + columns.size - 1

  // This is how many readings' worth of disagreement the fit takes for sizes and tendencies.
  absorbed = math.sum_of(rows, row => absorbed_weight(row, fitted))
  misfit = Equation {
    squares: math.sum_of(rows, row => scatter(fitted.corrected(row))),
    own: F64(count(cells)) - absorbed,
    freedom: count(cells) - unknowns - used,
  }

  Equations {
    repeats: if repeats.freedom > 0 { repeats } else { none },

    // A fit with as many unknowns as there are cells matches them all.
    misfit: if cells.size > unknowns { misfit } else { none },
    specimens: main_effect(rows.size, columns, misfit.squares, absorbed),
    tendency: if columns.size > 1 {
      main_effect(columns.size, rows, misfit.squares, absorbed)
    } else {
      none
    },
  }
}

fn absorbed_weight(row: Line, fitted: Fit) -> F64 {
  math.sum(List.filled_by(row.size, it => squared(F64(row[it].size)) * fitted.leverage(row, it)))
}

// What the specimens explain within each measurer's line, or the other way round.
fn main_effect(levels: Int, lines: [Line], misfit: F64, absorbed: F64) -> Equation {
  own_weight =
    math.sum_of(lines, line => F64(line.sum(cell => cell.size * cell.size)) / F64(count(line)))
  Equation {
    squares: math.sum_of(lines, line => scatter(line.flatten())) - misfit,
    own: F64(count(lines.flatten())) - own_weight,
    freedom: levels - 1,
    crossed: absorbed - own_weight,
  }
}

// The two variances that the other sources' sums of squares include.
pub data Noise { inconsistency: F64, disagreement: F64 }

pub fn Equations.noise(self) -> Noise {
  within = Noise {
    inconsistency: @repeats.map(it => it.squares / F64(it.freedom)) else 0.0,
    disagreement: 0.0,
  }

  Noise { ..within, disagreement: @misfit?.variance(within) else 0.0 }
}

// How much of the sum of squares is expected from the noise alone.
pub fn Equation.by_chance(self, noise: Noise) -> F64 {
  F64(@freedom) * noise.inconsistency + @crossed * noise.disagreement
}

fn Equation.variance(self, noise: Noise) -> F64 { (@squares - @by_chance(noise)) / @own }

// Each source's variance, with the specimens' first.
pub fn Equations.solve(self) -> List<(Source, F64)> {
  noise = @noise()
  var estimates: List<(Source, F64)> = [(:specimens, @specimens.variance(noise))]
  if @tendency is some(tendency) { estimates.push((:tendency, tendency.variance(noise))) }
  if @misfit is not none {
    estimates.push((if @repeats is none { :either } else { :disagreement }, noise.disagreement))
  }

  if @repeats is not none { estimates.push((:inconsistency, noise.inconsistency)) }
  estimates
}

// A small source's estimate can come out below zero by chance. As is usual, it then counts as none.
// There are no parts if that leaves nothing.
pub fn as_parts(estimates: [(Source, F64)]) -> List<Part>? {
  variances = estimates.map(((_, variance)) => max(variance, 0.0))
  total = math.sum(variances)
  if total <= 0.0 { return none }

  weights = variances.map(it => (it / total * 1e9).to_int_clamped(0, 1_000_000_000))
  whole: Percent = 100
  percents = whole.split_by_weights(weights) else panic("the largest weight is positive")
  List.filled_by(estimates.size, i => Part {
    source: estimates[i].0,
    variance: variances[i],
    percent: percents[i],
  })
}

// The headline.
pub fn people_share(parts: [Part]) -> Percent {
  parts.filter(part => part.source is not :specimens).sum(part => part.percent)
}
