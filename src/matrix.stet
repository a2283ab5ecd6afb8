// Dense matrices, as lists of rows. A triangular or symmetric one is often kept as just its *lower
// triangle*, in which row i has i + 1 entries.
import math

pub type Matrix = List<List<F64>>

// Cholesky's factor of a symmetric matrix, once `shift` is added all down its diagonal. That's the
// lower triangle whose product with its own transpose is the matrix. Only the matrix's lower
// triangle is read. Returns none if, as far as rounding shows, it isn't positive definite.
//
// A saved table is compared with its factor, so don't change the order of these sums.
pub fn cholesky(rows: [List<F64>], shift: F64 = 0) -> Matrix? {
  var factor = Matrix()
  for i, given in rows {
    var row = List.filled(i + 1, 0.0)
    for j, above in factor {
      row[j] = (given[j] - dot_in_order(row[..j], above[..j])) / above[j]
    }

    pivot = given[i] + shift - dot_in_order(row[..i], row[..i])
    if not (0.0 < pivot < F64.infinity()) { return none }
    row[i] = pivot.sqrt()
    factor.push(row)
  }

  factor
}

fn dot_in_order(first: [F64], second: [F64]) -> F64 {
  require first.size == second.size

  var total = 0.0
  for i, value in first { total += value * second[i] }
  total
}

pub simd fn add_multiple(edit values: [F64], multiple: F64, others: [F64]) {
  require others.size == values.size

  for i in 0..values.size { values[i] += multiple * others[i] }
}

pub fn filled_by(size: Size, entry: fn(Size, Size) -> F64) -> Matrix {
  List.filled_by(size, i => List.filled_by(size, j => entry(i, j)))
}

// The identity's lower triangle.
pub fn identity(size: Size) -> Matrix { List.filled_by(size, i => List.filled(i, 0.0) + [1.0]) }

// The transpose of a square matrix.
pub fn transposed(rows: [List<F64>]) -> Matrix {
  List.filled_by(rows.size, i => rows.map(row => row[i]))
}

// The transpose of a square matrix or a lower triangle, times a matrix.
pub fn transpose_times(left: [List<F64>], rows: [List<F64>]) -> Matrix {
  var product = rows.map(row => List.filled(row.size, 0.0))
  for i, row in rows {
    for j, multiple in left[i] { add_multiple(edit product[j], multiple, row) }
  }

  product
}

// The inverse of a lower triangle, times a matrix.
pub fn solve(lower: [List<F64>], rows: [List<F64>]) -> Matrix {
  var solved = Matrix()
  for i, given in rows {
    var row = copy given
    for j, above in solved { add_multiple(edit row, -lower[i][j], above) }
    for edit entry in row { entry /= lower[i][i] }
    solved.push(row)
  }

  solved
}

// A lower triangle, with the zeros above its diagonal.
pub fn padded(lower: [List<F64>]) -> Matrix {
  lower.map(row => row + List.filled(lower.size - row.size, 0.0))
}

// A matrix times its own transpose, which is exactly symmetric.
pub fn gram(rows: [List<F64>]) -> Matrix { rows.map(a => rows.map(b => math.dot(a, b))) }

// Takes the factors of two matrices A and B, and returns a square root F of the geometric mean of A
// and the inverse of B. That mean is F times its transpose, and is the S for which S B S = A.
pub fn root_of_mean(a_factor: [List<F64>], b_factor: [List<F64>]) -> Matrix {
  // With A = K K', B = L L' and the singular value decomposition K' L = U D V', F is K U / sqrt(D).
  // The rotations that make the rows of K' L orthogonal are U', so K' is carried along beside them.
  size = a_factor.size
  a_root = transposed(padded(a_factor))
  var rows = transpose_times(a_factor, padded(b_factor))
  for i, row in a_root { rows[i].extend(row) }
  orthogonalize(edit rows, size)
  transposed(rows.map(row => {
    weight = math.dot(row[..size], row[..size]).pow(-0.25)
    row[size..].map(entry => entry * weight)
  }))
}

// Jacobi's method needs about ten. If rounding keeps it from settling, its answer is still close.
const most_sweeps = 30

// Rotates pairs of rows until their first `size` entries are orthogonal. Unlike faster methods,
// this is as accurate for the short rows as for the long ones.
fn orthogonalize(edit rows: [List<F64>], size: Size) {
  for _ in 0..most_sweeps {
    var squares = rows.map(row => math.dot(row[..size], row[..size])), is_settled = true
    for i in 0..rows.size {
      for j in 0..i {
        overlap = math.dot(rows[i][..size], rows[j][..size])
        if not (overlap * overlap > 1e-18 * squares[i] * squares[j]) { continue }
        angle = (2.0 * overlap / (squares[j] - squares[i])).atan() / 2.0
        rows.edit_two(i, j, (edit first, edit second) => rotate(edit first, edit second, angle))
        squares[i] -= angle.tan() * overlap
        squares[j] += angle.tan() * overlap
        is_settled = false
      }
    }

    if is_settled { return }
  }
}

simd fn rotate(edit first: [F64], edit second: [F64], angle: F64) {
  require second.size == first.size

  (sine, cosine) = (angle.sin(), angle.cos())
  for i in 0..first.size {
    (a, b) = (first[i], second[i])
    first[i] = cosine * a - sine * b
    second[i] = sine * a + cosine * b
  }
}
