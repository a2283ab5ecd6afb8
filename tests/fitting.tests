// Whole runs, warm-up included, on targets whose answers are known.
import nuts { Chain, Parameter, Run, Settings }
import random
import ./targets { Normal }

fn fit(parameters: [Parameter], density: fn([F64], edit [F64]) -> F64) -> (Chain, Run) {
  var chain = Chain.new(parameters, density, random.new(each(1, 2, 3)))
  run = chain.sample(density, 8000)
  (chain, run)
}

fn expect_moments(values: [F64], mean: F64, deviation: F64) {
  scores = values.map(value => (value - mean) / deviation)
  expect (scores.sum() / F64(values.size)).abs() < 0.12
  expect ((scores.sum(score => score * score) / F64(values.size)).sqrt() - 1.0).abs() < 0.08
}

fn fit_from_zero(target: Normal) -> (Chain, Run) {
  start = List.filled(target.means.size, Parameter { start: 0 })
  (chain, run) = fit(start, (point, edit gradient) => target.density(point, edit gradient))
  expect run.draws.all(draw => draw.divergence is none and not draw.hit_depth_limit)
  for i, mean in target.means { expect_moments(run.values(i), mean, target.deviations[i]) }
  (chain, run)
}

test "warm-up learns each parameter's scale, whatever its units" {
  target = each(
    Normal { means: [0, 5, 1e6], deviations: [1e-6, 1, 1e6] },
    Normal { means: [0, 0], deviations: [1e-30, 1e-28] },
    Normal { means: [1e9], deviations: [1e15] },
  )

  (chain, run) = fit_from_zero(target)
  for i, scale in chain.tuning.scales { expect 0.9 < scale / target.deviations[i] < 1.1 }
  expect run.draws.sum(draw => draw.gradient_calls) < 6 * run.draws.size
}

test "a chain comes in from a start that's a million standard deviations out" {
  (_, run) = fit_from_zero(
    each(
      Normal { means: [1e6, 1e6], deviations: [1, 1], correlation: 0.99 },
      Normal { means: [1e3, -1e6, 1e8], deviations: [1e-3, 1, 1e3] },
    )
  )

  expect run.warm_up.any(draw => draw.divergence is not none)
}

// The energy there is about 2e12, and so it's rounded by about as much as this target allows.
test "a chain with a high target acceptance comes in from where its energy is coarsely rounded" {
  target = Normal { means: [701_053e6, 0], deviations: [1e6, 1e6], correlation: 0.95 }
  expect stride(target, 0.999, 0) > 0.01
}

type Decade = Int where -30 <= it <= 15
type Distance = Int where 0 <= it <= 1_000_000

// The step that a target needs depends on its shape, and not on its units or where a chain began.
test "warm-up ends with the same stride in any units, from any start and for any acceptance" (
  decade: Decade,
  distance: Distance,
  seed: u8,
) {
  target_acceptance = each(0.65, 0.9, 0.99, 0.999)
  correlation = each(0.0, 0.95)
  unit = 10.0.pow(F64(decade))
  standard = Normal { means: [0, 0], deviations: [1, 1], correlation }
  moved = Normal { means: [F64(distance) * unit, 0], deviations: [unit, unit], correlation }
  ratio = stride(moved, target_acceptance, seed) / stride(standard, target_acceptance, seed)
  expect 1.0 / 3.0 < ratio < 3.0
}

// How far a step moves the first parameter after warm-up, in standard deviations.
fn stride(target: Normal, target_acceptance: F64, seed: u8) -> F64 {
  // With small steps, the usual warm-up may end before a chain has come this far.
  is_long_way = target_acceptance > 0.9 and target.means[0] > 1e9
  var chain = Chain.new(
    List.filled(target.means.size, Parameter { start: 0 }),
    (point, edit gradient) => target.density(point, edit gradient),
    random.new(seed),
    Settings { target_acceptance, warm_up_draws: if is_long_way { 4000 } else { 1000 } },
  )

  _ = chain.sample((point, edit gradient) => target.density(point, edit gradient), 0)
  chain.tuning.step_size * chain.tuning.scales[0] / target.deviations[0]
}

test "correlated parameters keep their correlation" {
  (_, run) = fit_from_zero(Normal { means: [0, 0], deviations: [1, 1], correlation: 0.9 })
  gaps = run.draws.map(draw => draw.point[0] - draw.point[1])
  expect_moments(gaps, 0, 0.2.sqrt())
}

test "parameters with each kind of bound get their own distributions" {
  parameters = [
    Parameter { start: 1, low: 0 },              // Gamma(4, 2)
    Parameter { start: -1, high: 0 },            // The negative of Gamma(9, 1)
    Parameter { start: 0.5, low: 0, high: 1 },   // Beta(2, 6)
    Parameter { start: 11, low: 10, high: 22 },  // Uniform
  ]

  (_, run) = fit(parameters, (x, edit gradient) => {
    gradient[0] = 3.0 / x[0] - 2.0
    gradient[1] = 8.0 / x[1] + 1.0
    gradient[2] = 1.0 / x[2] - 5.0 / (1.0 - x[2])
    3.0 * x[0].ln() - 2.0 * x[0] + 8.0 * (-x[1]).ln() + x[1] + x[2].ln() + 5.0 * (1.0 - x[2]).ln()
  })

  expect_moments(run.values(0), 2, 1)
  expect_moments(run.values(1), -9, 3)
  expect_moments(run.values(2), 0.25, (1.0 / 48.0).sqrt())
  expect_moments(run.values(3), 16, 12.0.sqrt())
}

test "the default settings don't diverge on an exponential distribution" {
  (_, run) = fit([Parameter { start: 1, low: 0 }], (x, edit gradient) => {
    gradient[0] = -1
    -x[0]
  })

  expect_moments(run.values(0), 1, 1)
  expect run.draws.all(draw => draw.divergence is none)
}

test "a chain that can't move, or never stops moving, keeps a usable tuning" {
  is_stuck = each(true, false)
  settings = Settings { warm_up_draws: 5000, max_depth: 3 }
  var chain =
    Chain.new([Parameter { start: 0 }], (_, edit _gradient) => 0.0, random.new(1), settings)
  run = chain.sample(
    (point, edit _gradient) => if is_stuck and point[0] != 0.0 { F64.nan() } else { 0.0 },
    100,
  )
  for number in [chain.tuning.step_size, chain.tuning.scales[0]] {
    expect 0.0 < number < F64.infinity()
  }

  expect run.draws.all(draw => draw.divergence is not none or draw.hit_depth_limit)
}

// House prices against floor area, in dollars and square feet, from a start that knows neither.
test "an ordinary regression is still cheap to fit when its target acceptance is raised" {
  var rng = random.new(5)
  areas = List.filled_by(50, _ => 1500.0 + 500.0 * rng.normal())
  houses = areas.map(area => (area, 50_000.0 + 200.0 * area + 40_000.0 * rng.normal()))
  parameters = [Parameter { start: 0 }, Parameter { start: 0 }, Parameter { start: 1, low: 0 }]
  settings = Settings { target_acceptance: each(0.99, 0.999) }
  var chain =
    Chain.new(parameters, (x, edit gradient) => regression(houses, x, edit gradient), rng, settings)
  run = chain.sample((x, edit gradient) => regression(houses, x, edit gradient), 500)
  expect run.draws.sum(draw => draw.gradient_calls) < 100 * run.draws.size
  expect 30_000.0 < run.values(2).sum() / 500.0 < 50_000.0
}

// The parameters are the intercept, the slope and the noise.
fn regression(pairs: [(F64, F64)], point: [F64], edit gradient: [F64]) -> F64 {
  var total = 0.0
  for (x, y) in pairs {
    score = (y - point[0] - point[1] * x) / point[2]
    total -= score * score / 2.0 + point[2].ln()
    gradient[0] += score / point[2]
    gradient[1] += score * x / point[2]
    gradient[2] += (score * score - 1.0) / point[2]
  }

  total
}
