import random

// The first two parameters are normals with deviations of 1 and 3, and a correlation of 0.6. The
// draws needn't follow them, and here they don't.
fn window(count: Int, third: fn(F64) -> (F64, F64)) -> Estimate? {
  var rng = random.new(1), moments = Moments.new(3)
  for done in 0..count {
    (x, y) = (rng.float(), rng.normal() + 0.2)
    (position, slope) = third(rng.normal())
    gradient = [(0.2 * y - x) / 0.64, (0.6 * x - y / 3.0) / 1.92, slope]
    moments.add([x, y, position], gradient, [1, 1, 1], F64(done + 1))
  }

  moments.estimate(F64(count), none)
}

test "a parameter that doesn't move, or whose sums overflow, is left out of the estimate" {
  (reach, pull) = each((0.0, 1.0), (1e200, 1.0), (1.0, 1e200), (1e308, 1e308))
  found = window(25, z => (reach * z, -pull * z)) else panic("the others can be learned")
  expect found.correlations.rows[2] == [0.0, 0.0, 1.0]
  expect (found.growths[2] - 1.0).abs() < 1e-9
  expect (found.correlations.rows[0][1] - 0.6).abs() < 1e-6
}

test "one draw is no evidence" { expect window(1, z => (z, -z)) is none }

test "a normal's estimate is exact, from draws that are too narrow and wrongly tilted" {
  var rng = random.new(1), moments = Moments.new(2)
  for done in 0..25 {
    (x, y) = (rng.normal() / 9.0, rng.normal())
    gradient = [(0.2 * y - x) / 0.64, (0.6 * x - y / 3.0) / 1.92]
    moments.add([x, y], gradient, [2, 0.5], F64(done + 1))
  }

  current = each(none, some(Correlations.new([[1, -0.9], [-0.9, 1]], 2)))
  found = moments.estimate(25, current) else panic("that's evidence")
  expect (found.correlations.rows[0][1] - 0.6).abs() < 1e-6
  expect (found.growths[0] - 0.5).abs() < 1e-6 and (found.growths[1] - 6.0).abs() < 1e-6
}

// Dividing by a power of two is exact.
test "sums whose scale is divided partway are those that the new scale would have given" {
  var rng = random.new(1), changed = Moments.new(3), plain = Moments.new(3)
  for done in 0..20 {
    if done == 10 { changed.divide_scale(1, 8) }
    (position, gradient) =
      (List.filled_by(3, _ => rng.normal()), List.filled_by(3, _ => rng.normal()))
    changed.add(position, gradient, [1, if done < 10 { 16 } else { 2 }, 3], F64(done + 1))
    plain.add(position, gradient, [1, 2, 3], F64(done + 1))
  }

  expect changed == plain
}
