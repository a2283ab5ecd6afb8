import random

test "it agrees with summing each lag directly" (seed: u8) {
  length = each(1, 2, 3, 16, 17, 100)
  var rng = random.new(seed)
  all_series = List.filled_by(each(1, 3), _ => List.filled_by(length, _ => rng.normal()))
  found = mean_autocovariance(all_series, length)
  expect found.size == length
  for lag in 0..length {
    var total = 0.0
    for series in all_series {
      for i in lag..length { total += series[i] * series[i - lag] }
    }

    expect (found[lag] - total / F64(length * all_series.size)).abs() < 1e-12
  }
}
