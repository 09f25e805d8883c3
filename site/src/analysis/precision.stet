// How finely the readings were taken, going by the one that has the most decimals.
import /src/entry { Figure }

pub fn decimals(readings: [Figure]) -> Size { readings.map(it => decimals_in(it)).max() else 0 }

fn decimals_in(reading: Figure) -> Size {
  [10_000, 1_000, 100, 10].find_where(step => reading.units % step == 0) else 4
}

// One in the readings' last decimal place.
pub fn resolution(readings: [Figure]) -> F64 { 0.1.pow(F64(decimals(readings))) }

expect resolution([120]) == 1.0 and resolution([12, 3.5]) == 0.1
