// A 90% range for the people's share, for these same people on other specimens like these.
//
// It's a generalized confidence interval (Weerahandi, 1993, as in Burdick, Borror and Montgomery's
// Design and Analysis of Gauge R&R Studies). Each draw asks what the sums of squares were expected
// to be, if chance made them come out as they did, and solves for the shares again. The range holds
// the middle 90% of the draws.
import math
import random { Rng }
import sorted
import ./numbers { squared }
import ./variation { Equation, Equations, Percent, Repeats, Split }

pub data Range { low: Percent, high: Percent } where 0 <= low <= high <= 100

// With this many, each tail is within about a third of a point of 5%.
pub const draws = 4_000

pub fn of(split: Split) -> Range {
  claim result.low <= variation.people_share(split.parts) <= result.high

  var rng = random.new(1)  // The seed is fixed, so the same readings always give the same range.
  shares = List.filled_by(draws, _ => people_share(redrawn(split.equations, edit rng)))
  some([low, high]) = sorted.quantiles(shares, [0.05, 0.95]) else panic("each share is a number")

  // Rounding, or a variance that was counted as none, can leave the headline just outside.
  headline = variation.people_share(split.parts)
  Range { low: min(as_percent(low), headline), high: max(as_percent(high), headline) }
}

fn as_percent(share: F64) -> Percent {
  Percent.from_float(100.0 * share, :half_up) else panic("a share is from 0 to 1")
}

fn people_share(equations: Equations) -> F64 {
  variances = equations.solve().map(((_, variance)) => max(variance, 0.0))
  math.sum(variances[1..]) / math.sum(variances)
}

fn redrawn(found: Equations, edit rng: Rng) -> Equations {
  var drawn = copy found
  drawn.specimens.squares = expected(found.specimens.squares, found.specimens.freedom, edit rng)

  // The rest of the misfit is independent of the repeats, so it has a draw of its own.
  repeats = found.repeats else Repeats { squares: 0.0, freedom: 0 }
  if edit drawn.repeats is some(it) { it.squares = expected(it.squares, it.freedom, edit rng) }
  if edit drawn.misfit is some(it) {
    it.squares = (drawn.repeats?.squares else 0.0)
      + expected(it.squares - repeats.squares, it.freedom - repeats.freedom, edit rng)
  }

  noise = drawn.noise()
  if edit drawn.tendency is some(it) {
    it.squares = expected_of_same_people(it, it.by_chance(noise), edit rng)
  }

  drawn
}

// A sum of squares is its expected value times a chi-squared over its degrees of freedom.
fn expected(squares: F64, freedom: Int, edit rng: Rng) -> F64 {
  max(squares, 0.0) * F64(freedom) / chi_squared(freedom, edit rng)
}

// The people aren't a sample, so only the noise makes their sum of squares uncertain. One degree of
// freedom's noise lies along their real tendencies, and the rest adds its squares.
fn expected_of_same_people(tendency: Equation, by_chance: F64, edit rng: Rng) -> F64 {
  noise = max(by_chance, 0.0) / F64(tendency.freedom)
  along = max(tendency.squares - noise * chi_squared(tendency.freedom - 1, edit rng), 0.0).sqrt()
  by_chance + squared(max(along - noise.sqrt() * rng.normal(), 0.0))
}

// From two degrees of freedom up, this is Marsaglia and Tsang's (2000) method.
fn chi_squared(freedom: Int, edit rng: Rng) -> F64 {
  if freedom == 0 { return 0.0 }
  if freedom == 1 { return squared(rng.normal()) }
  shape = F64(freedom) / 2.0 - 1.0 / 3.0
  loop {
    normal = rng.normal()
    cube = (1.0 + normal / (9.0 * shape).sqrt()).pow(3.0)
    if cube > 0.0 and rng.float().ln() < squared(normal) / 2.0 + shape * (1.0 - cube + cube.ln()) {
      return 2.0 * shape * cube
    }
  }
}
