// Starts that are so far off that the log density's last digit is worth more than 1.
import nuts { Parameter, Settings }
import ./targets { demand, fit }

test "the demand model comes in from a start that's too high" {
  set_time_limit(120s)
  report = fit(List.filled(4, Parameter { start: each(0.1, 0.06) }), demand).report()
  expect report.warnings().is_empty()
  expect (report.parameters[1].mean + 1.81).abs() < 0.02
  expect (report.parameters[1].standard_deviation - 0.095).abs() < 0.01
}

// The parameter is the log of the rate that gave a count of 200.
fn log_rate(point: [F64], edit gradient: [F64]) -> F64 {
  gradient[0] = 200.0 - point[0].exp()
  200.0 * point[0] - point[0].exp()
}

test "the log of a rate comes in from a start that's too high" {
  parameters = [Parameter { start: each(120.0, 200.0) }]
  report = fit(parameters, log_rate, Settings {}, seed: each(2027..=2036)).report()
  expect (report.parameters[0].mean - 5.296).abs() < 0.01
  expect (report.parameters[0].standard_deviation - 0.071).abs() < 0.01
  expect report.divergences.is_empty()
}
