// The arithmetic that the statistics share.
import math
import sorted

pub fn mean(values: [F64]) -> F64? {
  if values.is_empty() { none } else { math.sum(values) / F64(values.size) }
}

pub fn quantile(values: [F64], fraction: F64) -> F64? {
  sorted.quantiles(values, [fraction])?.first()
}

// The sum of the squared distances from the mean.
pub fn scatter(values: [F64]) -> F64 {
  center = mean(values) else return 0.0
  math.sum_of(values, value => squared(value - center))
}

pub fn squared(value: F64) -> F64 { value * value }

// The degrees of freedom within the groups.
pub fn freedom_within(groups: [List<F64>]) -> Int { groups.sum(group => max(group.size - 1, 0)) }

// The variance within the groups, or none if no group has two values to compare.
pub fn pooled_variance(groups: [List<F64>]) -> F64? {
  freedom = freedom_within(groups)
  if freedom == 0 { none } else { math.sum_of(groups, group => scatter(group)) / F64(freedom) }
}

// Inverts a positive semidefinite matrix, which needs no pivoting. It's none if that's singular.
pub fn inverse(matrix: [List<F64>]) -> List<List<F64>>? {
  size = matrix.size
  var rows = List.filled_by(size, i => matrix[i] + unit_vector(size, i))
  for i in 0..size {
    pivot = rows[i][i]
    if pivot < 1e-9 { return none }
    scaled = rows[i].map(value => value / pivot)
    for edit row in rows {
      factor = row[i]
      for k, value in scaled { row[k] -= factor * value }
    }

    rows[i] = scaled
  }

  rows.map(row => row[size..].list())
}

pub fn unit_vector(size: Size, at: Size) -> List<F64> {
  List.filled_by(size, i => if i == at { 1.0 } else { 0.0 })
}

expect inverse([[2.0, 1.0], [1.0, 1.0]]) == [[1.0, -1.0], [-1.0, 2.0]]
expect inverse([[1.0, 1.0], [1.0, 1.0]]) is none
expect pooled_variance([[1.0, 3.0], [9.0], [], [2.0, 4.0, 6.0]]) == 10.0 / 3.0
expect pooled_variance([[9.0], []]) is none
