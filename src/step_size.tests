test "the search finds the step size that meets the target, from far on either side" {
  var step = each(1e-8, 0.5, 1e8)
  var search = StepSearch.new(step)
  for _ in 0..2000 { step = search.learn(0.8 - (-step * step).exp()) }
  expect ((-search.best() * search.best()).exp() - 0.8).abs() < 0.04
}

test "a step is far too small if it's rejected under a quarter as often as the target allows" {
  (acceptance, is_too_small) = each((1.0, true), (0.976, true), (0.974, false), (0.0, false))
  var search = StepSearch.near(1)
  for _ in 0..each(1, 25, 450) { _ = search.learn(0.9 - acceptance) }
  expect search.is_far_too_small(0.9) == is_too_small
}
