// Starts that are so far off that the log density's last digit is worth more than 1.
import nuts { Chain, Parameter, Run, Settings }
import random
import ./bowl { bowl }
import ./saving { Format }
import ./targets { demand, fit, is_about, log_rate, table_of }

test "the demand model comes in from a start that's too high" {
  set_time_limit(120s)
  report = fit(List.filled(4, Parameter { start: each(0.1, 0.06) }), demand).report()
  expect report.warnings().is_empty()
  expect (report.parameters[1].mean + 1.81).abs() < 0.02
  expect (report.parameters[1].standard_deviation - 0.095).abs() < 0.01
}

test "the log of a rate comes in from a start that's too high" {
  parameters = [Parameter { start: each(120.0, 200.0) }]
  report = fit(parameters, log_rate, Settings {}, seed: each(2027..=2036)).report()
  expect (report.parameters[0].mean - 5.296).abs() < 0.01
  expect (report.parameters[0].standard_deviation - 0.071).abs() < 0.01
  expect report.divergences.is_empty()
}

type Slope = exponential | two_sided | quartic | normal
type Height = Int where 16 <= it <= 290
type Decade = Int where -3 <= it <= 3

// Each is within a tenth or so of a standard normal, near its peak. Returns the log density and its
// slope.
fn Slope.at(self, z: F64) -> (F64, F64) {
  match self {
    :exponential => (10.0 * z - 100.0 * (z / 10.0).exp(), 10.0 - 10.0 * (z / 10.0).exp())
    :two_sided => (-100.0 * (z / 10.0).cosh(), -10.0 * (z / 10.0).sinh())
    :quartic => (-z * z / 2.0 - (z / 4.0).powi(4), -z - (z / 4.0).powi(3))
    :normal => (-z * z / 2.0, -z)
  }
}

// About where the log density is this far below its peak.
fn Slope.place_of(self, drop: F64) -> F64 {
  match self {
    :exponential | :two_sided => 10.0 * (drop / 100.0).ln()
    :quartic => 4.0 * drop.pow(0.25)
    :normal => (2.0 * drop).sqrt()
  }
}

// The second parameter is a standard normal.
fn Slope.density(self, unit: F64, point: [F64], edit gradient: [F64]) -> F64 {
  (log_density, slope) = @at(point[0] / unit)
  gradient.copy_from([slope / unit, -point[1]])
  log_density - point[1].powi(2) / 2.0
}

test "a chain comes in down any slope, from any height, and frees the parameter beside it" (
  slope: Slope,
  height: Height,
  decade: Decade,
  learns_correlations: Bool,
  seed: u8,
) {
  unit = 10.0.pow(F64(decade))
  start = unit * slope.place_of(10.0.pow(F64(height)))
  var chain = Chain.new(
    [Parameter { start }, Parameter { start: 0 }],
    (x, edit gradient) => slope.density(unit, x, edit gradient),
    random.new(seed),
    Settings { learns_correlations },
  )

  run = chain.sample((x, edit gradient) => slope.density(unit, x, edit gradient), 500)
  expect is_about(run.values(0), 0, unit) and is_about(run.values(1), 0, 1)
  expect run.draws.all(draw => draw.divergence is none and draw.gradient_calls <= 32)
}

test "a descent reports its divergences, keeps to the limit on calls, and can be saved at any draw" {
  settings = Settings { warm_up_draws: 300, max_depth: 3, learns_correlations: each(false, true) }
  var chain = Chain.new([Parameter { start: 200 }], log_rate, random.new(1), settings)
  var unbroken = copy chain, run = Run {}
  for _ in 0..310 {
    chain = Format.text.reload(chain)
    run.add(chain.next(log_rate))
  }

  expect run == unbroken.sample(log_rate, 10) and chain == unbroken
  expect run.warm_up[..80].all(draw => draw.divergence is not none and draw.gradient_calls <= 8)
  expect run.draws.all(draw => 5.0 < draw.point[0] < 5.6)
}

test "the highest start that's accepted comes in, and is warned of if warm-up is too short for it" {
  (warm_up_draws, comes_in) = each((1000, true), (300, false))
  report = fit([Parameter { start: 709 }], log_rate, Settings { warm_up_draws }).report()
  expect ((report.parameters[0].mean - 5.296).abs() < 0.01) == comes_in
  expect report.warnings().is_empty() == comes_in
}

test "a chain that lands on a flat top, or has a huge constant, isn't thrown off by its descent" {
  (start, constant) = each((1e6, 0.0), (1e20, -1e5), (0.1, -5e15))
  found = fit([Parameter { start }], (x, edit gradient) => {
    gradient[0] = -10.0 * x[0].powi(9)
    constant - x[0].powi(10)
  }, Settings {})

  expect found.runs.all(run => is_about(run.values(0), 0, 0.56))
}

test "a bounded parameter comes in from far above its bound, and only diverges in warm-up" {
  report = fit([Parameter { start: 1e30, low: 0 }], (x, edit gradient) => {
    gradient[0] = 1.0 / x[0] - 1.0
    x[0].ln() - x[0]
  }, Settings {}).report()

  expect (report.parameters[0].mean - 2.0).abs() < 0.2
  expect (report.parameters[0].standard_deviation - 1.414).abs() < 0.1
  expect report.warnings().is_empty()
  expect not report.warm_up_divergences.is_empty() and report.divergences.is_empty()
}

test "a descent keeps a given table and its scales" {
  given: List<List<F64>> = [[1, 0.5], [0.5, 1]]
  found = fit([Parameter { start: 1e100 }, Parameter { start: 0 }], bowl, Settings {}, given)
  for chain in found.chains {
    expect table_of(chain) == given and chain.tuning.scales == [1.0, 1.0]
  }

  report = found.report()
  expect report.warnings().is_empty()
  for summary in report.parameters {
    expect summary.mean.abs() < 0.1 and (summary.standard_deviation - 1.0).abs() < 0.1
  }
}
