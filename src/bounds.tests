const kinds: List<Bounds> = [
  Bounds { low: -F64.infinity(), high: F64.infinity() },
  Bounds { low: 2, high: F64.infinity() },
  Bounds { low: -F64.infinity(), high: -3 },
  Bounds { low: -1, high: 4 },
]

const positions: List<F64> = [-9, -2.5, -1, -0.3, 0, 0.7, 1, 1.05, 6]

test "a position maps to a value inside the bounds, and back" {
  bounds = each(kinds)
  position = each(positions)
  value = bounds.map(position).value
  expect bounds.has(value)
  expect (bounds.position_of(value) - position).abs() < 1e-10
}

test "the slopes agree with finite differences" {
  bounds = each(kinds)
  position = each(positions)
  here = bounds.map(position)
  before = bounds.map(position - 1e-4)
  after = bounds.map(position + 1e-4)
  expect ((after.value - before.value) / 2e-4 / here.slope - 1.0).abs() < 1e-6
  expect ((after.log_jacobian - before.log_jacobian) / 2e-4 - here.log_jacobian_slope).abs() < 1e-6
}

test "the log Jacobian is the log of the slope, plus a constant" {
  bounds = each(kinds)
  here = bounds.map(each(positions))
  origin = bounds.map(0)
  expect (here.log_jacobian - origin.log_jacobian - (here.slope / origin.slope).ln()).abs() < 1e-12
}

test "small values keep their digits, near an end or in the middle of very wide bounds" {
  (low, high, value) = each(
    (0.0, 1.0, 1e-200),
    (-1.0, 0.0, -1e-200),
    (-1e30, 1e30, 0.125),
    (-F64.max_value(), F64.max_value(), 12345.0),
  )

  bounds = Bounds { low, high }
  expect (bounds.map(bounds.position_of(value)).value / value - 1.0).abs() < 1e-12
}

test "the ends themselves, and what isn't finite, are outside" {
  bounds = each(kinds)
  expect not bounds.has(each(bounds.low, bounds.high, F64.nan(), F64.infinity(), -F64.infinity()))
}
