// Dense matrices, as lists of rows. A triangular or symmetric one is often kept as just its *lower
// triangle*, in which row i has i + 1 entries.

pub type Matrix = List<List<F64>>

// Cholesky's factor of a symmetric matrix, once `shift` is added all down its diagonal. That's the
// lower triangle whose product with its own transpose is the matrix. Only the matrix's lower
// triangle is read. Returns none if, as far as rounding shows, it isn't positive definite.
//
// A saved table is compared with its factor, so don't change the order of these sums.
pub fn cholesky(rows: [List<F64>], shift: F64 = 0) -> Matrix? {
  var factor = Matrix()
  for i, given in rows {
    var row = List.filled(i + 1, 0.0)
    for j, above in factor {
      row[j] = (given[j] - dot_in_order(row[..j], above[..j])) / above[j]
    }

    pivot = given[i] + shift - dot_in_order(row[..i], row[..i])
    if not (0.0 < pivot < F64.infinity()) { return none }
    row[i] = pivot.sqrt()
    factor.push(row)
  }

  factor
}

fn dot_in_order(first: [F64], second: [F64]) -> F64 {
  require first.size == second.size

  var total = 0.0
  for i, value in first { total += value * second[i] }
  total
}

pub simd fn add_multiple(edit values: [F64], multiple: F64, others: [F64]) {
  require others.size == values.size

  for i in 0..values.size { values[i] += multiple * others[i] }
}
