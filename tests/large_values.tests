// Parameters so large that a step of an ordinary size is lost in their rounding.
import nuts { Parameter, Settings }
import ./targets { Series, fit }

test "a very large parameter's deviation is found beside an ordinary one" {
  set_time_limit(120s)
  (mean, deviation) = each((1e17, 1e14), (6e23, 6e20))
  settings = Settings { learns_correlations: each(false, true) }
  report = fit([Parameter { start: mean }, Parameter { start: 0 }], (point, edit gradient) => {
    Series { deviations: [deviation, 1] }.density([point[0] - mean, point[1]], edit gradient)
  }, settings).report()

  expect (report.parameters[0].standard_deviation / deviation - 1.0).abs() < 0.1
  expect (report.parameters[1].standard_deviation - 1.0).abs() < 0.1
  expect report.warnings().is_empty()
}
