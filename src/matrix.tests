test "a factor is the one that's worked out by hand" {
  expect cholesky([[4, 2, -2], [2, 10, 5], [-2, 5, 6]]) == [[2.0], [1.0, 3.0], [-1.0, 2.0, 1.0]]
  expect cholesky([[1], [2, 2]], 3) == [[2.0], [1.0, 2.0]]
}

test "a matrix that isn't positive definite, or isn't finite, has no factor" {
  expect cholesky([[1], [each(1.0, -2.0, F64.nan(), F64.infinity()), 1]]) is none
  expect cholesky([[each(0.0, -1.0, F64.nan(), F64.infinity())]]) is none
}
