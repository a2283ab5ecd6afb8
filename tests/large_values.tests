// Parameters so large that a step of an ordinary size is lost in their rounding.
import nuts { Chain, Parameter, Settings }
import random
import ./targets { Fit, Normal, fit, is_about, large_pair }

test "a very large parameter's deviation is found beside an ordinary one" {
  set_time_limit(120s)
  (mean, deviation) = each((1e17, 1e14), (6e23, 6e20))
  settings = Settings { learns_correlations: each(false, true) }
  target = Normal { means: [mean, 0], deviations: [deviation, 1] }
  report = fit([Parameter { start: mean }, Parameter { start: 0 }], (point, edit gradient) => {
    target.density(point, edit gradient)
  }, settings).report()

  expect (report.parameters[0].standard_deviation / deviation - 1.0).abs() < 0.1
  expect (report.parameters[1].standard_deviation - 1.0).abs() < 0.1
  expect report.warnings().is_empty()
}

fn fit_with_identity(learns_correlations: Bool) -> Fit {
  parameters = [Parameter { start: 1e17 }, Parameter { start: 0 }]
  identity: List<List<F64>> = [[1, 0], [0, 1]]
  fit(parameters, large_pair, Settings { learns_correlations }, identity)
}

test "a very large parameter stays stuck if a given table keeps its scale" {
  set_time_limit(120s)
  found = fit_with_identity(learns_correlations: false)
  expect found.chains.all(chain => chain.tuning.scales == [1.0, 1.0])
  expect found.runs.all(run => (run.warm_up + run.draws).all(draw => draw.point[0] == 1e17))
  expect found.report().stuck_chains == [0, 1, 2, 3]
}

test "a very large parameter is freed if warm-up may change the given table" {
  report = fit_with_identity(learns_correlations: true).report()
  expect (report.parameters[0].standard_deviation / 1e14 - 1.0).abs() < 0.1
  expect (report.parameters[1].standard_deviation - 1.0).abs() < 0.1
  expect report.warnings().is_empty()
}

type Decade = Int where -10 <= it <= 100
type Digits = Int where 1 <= it <= 13
type Offset = Int where -3 <= it <= 3

// A normal whose deviation is this many digits below its mean. It starts `offset` deviations off.
data Quantity { decade: Decade, is_negative: Bool, digits: Digits, offset: Offset }
type Quantities = List<Quantity> where 1 <= it.size <= 3

fn Quantity.mean(self) -> F64 {
  (if @is_negative { -10.0 } else { 10.0 }) * 10.0.powi(@decade)
}

fn Quantity.deviation(self) -> F64 { 10.0.powi(@decade + 1 - @digits) }

fn expect_spreads(quantities: [Quantity], learns_correlations: Bool, seed: u8) {
  // The last parameter is a standard normal.
  target = Normal {
    means: quantities.map(one => one.mean()) + [0.0],
    deviations: quantities.map(one => one.deviation()) + [1.0],
  }

  parameters =
    quantities.map(one => Parameter { start: one.mean() + F64(one.offset) * one.deviation() })
  var chain = Chain.new(
    parameters + [Parameter { start: 0 }],
    (x, edit gradient) => target.density(x, edit gradient),
    random.new(seed),
    Settings { learns_correlations },
  )

  run = chain.sample((x, edit gradient) => target.density(x, edit gradient), 300)
  for i, quantity in quantities {
    expect is_about(run.values(i), quantity.mean(), quantity.deviation())
  }

  expect is_about(run.values(quantities.size), 0, 1)
}

test "every parameter gets its spread, however large it and the others are" (
  quantities: Quantities,
  learns_correlations: Bool,
  seed: u8,
) {
  expect_spreads(quantities, learns_correlations, seed)
}

// With this seed, rounding wiped out the first try at each window's estimate.
test "correlations are learned from a window in which one scale was 1e13 times too small" {
  expect_spreads([Quantity { decade: 67, is_negative: false, digits: 1, offset: 0 }], true, 52)
}
