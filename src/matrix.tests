import random

test "a factor is the one that's worked out by hand" {
  expect cholesky([[4, 2, -2], [2, 10, 5], [-2, 5, 6]]) == [[2.0], [1.0, 3.0], [-1.0, 2.0, 1.0]]
  expect cholesky([[1], [2, 2]], 3) == [[2.0], [1.0, 2.0]]
}

test "a matrix that isn't positive definite, or isn't finite, has no factor" {
  expect cholesky([[1], [each(1.0, -2.0, F64.nan(), F64.infinity()), 1]]) is none
  expect cholesky([[each(0.0, -1.0, F64.nan(), F64.infinity())]]) is none
}

fn times(left: Matrix, right: Matrix) -> Matrix {
  left.map(row => transposed(right).map(column => math.dot(row, column)))
}

fn is_near(found: Matrix, expected: Matrix) -> Bool {
  every i, row in expected {
    every j, entry in row { (found[i][j] - entry).abs() <= 1e-7 * (1.0 + entry.abs()) }
  }
}

type Order = Int where 1 <= it <= 12

fn random_factor(size: Order, edit rng: random.Rng) -> Matrix {
  rows = List.filled_by(size, _ => List.filled_by(size, _ => rng.normal()))
  cholesky(gram(rows), 0.1) else panic("that's positive definite")
}

test "products with a triangle are the plain ones" (size: Order, seed: u8) {
  var rng = random.new(seed)
  lower = random_factor(size, edit rng)
  rows = List.filled_by(size, _ => List.filled_by(size, _ => rng.normal()))
  expect is_near(transpose_times(lower, rows), times(transposed(padded(lower)), rows))
  expect is_near(times(padded(lower), solve(lower, rows)), rows)
}

test "the geometric mean solves its equation" (size: Order, seed: u8) {
  var rng = random.new(seed)
  a = random_factor(size, edit rng)
  b = random_factor(size, edit rng)
  mean = gram(root_of_mean(a, b))
  expect is_near(times(times(mean, gram(padded(b))), mean), gram(padded(a)))
}
