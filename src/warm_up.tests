// The draws are 1, 3, 5 and 7, which have a variance of 5.
test "a scale is the geometric mean of two estimates, or the draws' deviation if the target is flat" {
  (gradient, expected) = each((0.0, 5.0.sqrt()), (0.5, (5.0.sqrt() / 0.5).sqrt()))
  var sums = Sums {}
  for i in 0..4 { sums.add(F64(2 * i + 1), gradient, F64(i + 1)) }
  expect (sums.scale(4) - expected).abs() < 1e-14
}

test "a parameter's sums are put in the units of a smaller scale" {
  var changed = Sums {}, plain = Sums {}
  for i in 1..=4 {
    changed.add(F64(i) / 8.0, F64(i) * 8.0, F64(i))
    plain.add(F64(i), F64(i), F64(i))
  }

  changed.divide_scale(8)
  expect changed == plain
}
