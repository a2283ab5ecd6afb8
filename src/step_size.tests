test "the search finds the step size that meets the target, from far on either side" {
  var step = each(1e-8, 0.5, 1e8)
  var search = StepSearch.new(step)
  for _ in 0..2000 { step = search.learn(0.8 - (-step * step).exp()) }
  expect ((-search.best() * search.best()).exp() - 0.8).abs() < 0.04
}
