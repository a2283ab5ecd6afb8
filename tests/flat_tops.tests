// Densities whose gradient is all but 0 wherever a chain stays, and steep just beyond.
import nuts { Parameter, Settings }
import ./targets { fit }

fn softplus(t: F64) -> F64 { max(t, 0.0) + (-t.abs()).exp().log1p() }
fn sigmoid(t: F64) -> F64 { (-softplus(-t)).exp() }

// Uniform from -1 to 1, with edges this steep. Returns the log density and its slope.
fn plateau(steepness: F64, x: F64) -> (F64, F64) {
  (below, above) = (steepness * (-1.0 - x), steepness * (x - 1.0))
  (-softplus(below) - softplus(above), steepness * (sigmoid(below) - sigmoid(above)))
}

test "a flat top and the normal beside it both move" {
  set_time_limit(120s)
  steepness = each(1000.0, 10_000.0)
  settings = Settings { learns_correlations: each(false, true) }
  report = fit(List.filled(2, Parameter { start: 0.1 }), (point, edit gradient) => {
    (log_density, slope) = plateau(steepness, point[0])
    gradient.copy_from([slope, -point[1]])
    log_density - point[1].powi(2) / 2.0
  }, settings, seed: each(2027..=2036)).report()

  expect report.stuck_chains.is_empty()
  for i, deviation in [0.577, 1.0] {
    summary = report.parameters[i]
    expect summary.mean.abs() < 0.2 and (summary.standard_deviation / deviation - 1.0).abs() < 0.15
    expect summary.effective_sample_size >= 100.0
  }
}
