import random

fn refusal(rows: Matrix, parameters: Size) -> BadTable? {
  accepted = Correlations.new(rows, parameters) catch fault { return fault }
  expect accepted.rows == rows
  none
}

test refusal {
  [[1]], 1                             => none
  [[1, 0.9, 0.9], [0.9, 1, 0.9], [0.9, 0.9, 1]], 3 => none
  [], 2                                => :wrong_size(2)
  [[1, 0, 0], [0, 1, 0], [0, 0, 1]], 2 => :wrong_size(2)
  [[1, 0], [0]], 2                     => :wrong_size(2)
  [[1, 0.5], [0.4, 1]], 2              => :not_symmetric(0, 1)
  [[1, F64.nan()], [F64.nan(), 1]], 2  => :not_finite(0, 1)
  [[1, 0], [F64.infinity(), 1]], 2     => :not_finite(1, 0)
  [[1, 1], [1, 1]], 2                  => :out_of_range(0, 1)
  [[2, 0], [0, 1]], 2                  => :diagonal_not_one(0, 0)
  [[1, 0], [0, 0.9999999999999999]], 2 => :diagonal_not_one(1, 1)
  [[1, 0.9, 0.9], [0.9, 1, -0.9], [0.9, -0.9, 1]], 3 => :not_positive_definite
  [[1, 0.5, -0.5], [0.5, 1, 0.5], [-0.5, 0.5, 1]], 3 => :not_positive_definite
}

test "a refusal gives the row and the column at fault" {
  expect "{BadTable.not_finite(2, 0)}" == "the correlation in row 2 and column 0 isn't finite"
}

// These are the cosines between more vectors than there are dimensions. Each vector has 64 entries
// of 1/8 or -1/8, so nothing is rounded.
test "a table that's exactly singular is refused, however its factor rounds" (seed: u8) {
  var rng = random.new(seed)
  vectors = List.filled_by(65, _ => List.filled_by(64, _ => if rng.chance(0.5) { 1 } else { -1 }))
  rows = vectors.map(a => vectors.map(b => F64(64 - 2 * differences(a, b)) / 64.0))
  expect refusal(rows, 65) == :not_positive_definite
}

fn differences(a: [Int], b: [Int]) -> Int { List.filled_by(a.size, i => Int(a[i] != b[i])).sum() }

// If all of the correlations are 1 - gap, the least eigenvalue is the gap.
test "a table may be as near to singular as the README says" {
  size = each(2, 3, 10, 100)
  gap = 4.5e-16 * F64(size * (size + 1))
  rows = List.filled_by(size, i => List.filled_by(size, j => if i == j { 1.0 } else { 1.0 - gap }))
  expect refusal(rows, size) is none
}

test "a saved table is read back only if it's sound, and has its own factor" {
  correlations = Correlations.new([[1, 0.6], [0.6, 1]], 2)
  saved = json.encode(correlations)
  expect json.decode<Correlations>(saved) == correlations

  (sound, broken) = each(
    ("[[1,0.6],", "[[1,0.5],"),
    ("[[1,0.6],", "[[1],"),
    ("[0.6,1]]", "[0.6,2]]"),
    ("0.6", "1"),
    ("0.6", `"NaN"`),
    ("[0.6,0.8]", "[0.6,0.7]"),
    ("[0.6,0.8]", "[0.6]"),
  )

  expect saved.contains(sound)
  expect json.try_decode<Correlations>(saved.replace(sound, broken)) is none
}

test "a parameter can be made independent, and the others keep their correlation" {
  known = Correlations.new([[1, 0.5, 0.25], [0.5, 1, 0.5], [0.25, 0.5, 1]], 3)
  expect known.without([1]) == Correlations.new([[1, 0, 0.25], [0, 1, 0], [0.25, 0, 1]], 3)
}
