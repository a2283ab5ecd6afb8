// Targets and measures that several files of tests share.
import nuts { Chain, Parameter, Report, Run, Settings }
import random

// The README's example.
pub fn sales(point: [F64], edit gradient: [F64]) -> F64 {
  rate = point[0]
  gradient[0] = 7.0 / rate - 43.0 / (1.0 - rate)
  7.0 * rate.ln() + 43.0 * (1.0 - rate).ln()
}

// Its four chains, with these streams of its seed.
pub fn example_chains(streams: [Int]) -> List<Chain> {
  starts = [0.1, 0.4, 0.6, 0.9]
  List.filled_by(4, i => {
    parameters = [Parameter { start: starts[i], low: 0, high: 1 }]
    Chain.new(parameters, sales, random.stream(2027, streams[i]))
  })
}

pub data Week { log_price: F64, promotion: F64, year: F64, sales: F64 }

pub const weeks: List<Week> = List.filled_by(104, week => {
  price = F64(18 + week % 5)
  (promotion, lift) = if week % 7 == 0 { (1.0, 1.35) } else { (0.0, 1.0) }
  sales = (200.0 * (price / 20.0).pow(-1.8) * lift).round()
  Week { log_price: price.ln(), promotion, year: 2025.0 + F64(week) / 52.0, sales }
})

// The README's demand model.
pub fn demand(point: [F64], edit gradient: [F64]) -> F64 {
  var total = -point.sum(x => x * x) / 200.0
  for i, x in point { gradient[i] = -x / 100.0 }
  for week in weeks {
    log_mean =
      point[0] + point[1] * week.log_price + point[2] * week.promotion + point[3] * week.year
    mean = log_mean.exp()
    total += week.sales * log_mean - mean
    for i, predictor in [1.0, week.log_price, week.promotion, week.year] {
      gradient[i] += (week.sales - mean) * predictor
    }
  }

  total
}

// The parameter is the log of the rate that gave a count of 200.
pub fn log_rate(point: [F64], edit gradient: [F64]) -> F64 {
  gradient[0] = 200.0 - point[0].exp()
  200.0 * point[0] - point[0].exp()
}

// Every trajectory from a start of zeros diverges, so the chain never moves.
pub fn finite_only_at_start(point: [F64], edit _gradient: [F64]) -> F64 {
  if point.all(x => x == 0.0) { 0 } else { F64.nan() }
}

// The second parameter is above 0, and the third is between 0 and 1. The first has no bounds but a
// wall, so that some trajectories diverge.
pub fn walled_trio(x: [F64], edit gradient: [F64]) -> F64 {
  gradient[0] = -x[0] / 9.0
  gradient[1] = -2.0
  gradient[2] = 1.0 / x[2]
  if x[0] > 4.0 { F64.nan() } else { -x[0] * x[0] / 18.0 - 2.0 * x[1] + x[2].ln() }
}

pub const learning = Settings { learns_correlations: true }

// A normal distribution in which each parameter has this correlation with the one before. So
// parameters i and j have that to the power |i - j|. If no means are given, they're all 0.
pub data Normal { means: List<F64> = [], deviations: List<F64>, correlation: F64 = 0 }

pub fn Normal.density(self, point: [F64], edit gradient: [F64]) -> F64 {
  var total = 0.0, previous = 0.0
  for i, x in point {
    mean = if @means.is_empty() { 0.0 } else { @means[i] }
    score = (x - mean) / @deviations[i]
    variance = if i == 0 { 1.0 } else { 1.0 - @correlation * @correlation }
    surprise = score - @correlation * previous
    total -= surprise * surprise / variance / 2.0
    gradient[i] -= surprise / variance / @deviations[i]
    if i > 0 {
      gradient[i - 1] += @correlation * surprise / variance / @deviations[i - 1]
    }

    previous = score
  }

  total
}

// A normal so large that a step of an ordinary size is lost in its rounding, beside a standard one.
pub fn large_pair(point: [F64], edit gradient: [F64]) -> F64 {
  Normal { means: [1e17, 0], deviations: [1e14, 1] }.density(point, edit gradient)
}

pub data Fit { chains: List<Chain> = [], runs: List<Run> = [] }

pub fn Fit.add(edit self, take chain: Chain, density: fn([F64], edit [F64]) -> F64) {
  var running = take chain
  @runs.push(running.sample(density, 1000))
  @chains.push(running)
}

// Four chains, with streams 0 to 3 of the seed, that each make 1,000 draws.
pub fn fit(
  parameters: [Parameter],
  density: fn([F64], edit [F64]) -> F64,
  settings: Settings = learning,
  table_given: List<List<F64>>? = none,
  seed: Int = 2027,
) -> Fit {
  var found = Fit {}
  for index in 0..4 {
    rng = random.stream(seed, index)
    found.add(Chain.new(parameters, density, rng, settings, table_given), density)
  }

  found
}

pub fn zeros(size: Size) -> List<Parameter> { List.filled(size, Parameter { start: 0 }) }

pub fn Normal.fit(self, settings: Settings = learning, given: List<List<F64>>? = none) -> Fit {
  fit(zeros(@deviations.size), (x, edit gradient) => @density(x, edit gradient), settings, given)
}

pub fn Fit.report(self) -> Report { nuts.report(@runs) }

// The density calls after warm-up for each effective draw of the worst parameter.
pub fn Fit.cost(self) -> F64 {
  calls = @runs.sum(run => run.draws.sum(draw => draw.gradient_calls))
  sizes = @report().parameters.map(summary => summary.effective_sample_size)
  F64(calls) / (sizes.min() else panic("a chain has a parameter"))
}

pub fn table_of(chain: Chain) -> List<List<F64>> {
  chain.tuning.correlations?.rows else panic("the chain has no table")
}

// Whether a parameter's values have about this center and spread, as they do if a chain is free.
pub fn is_about(values: [F64], mean: F64, deviation: F64) -> Bool {
  summary = nuts.summarize([values.map(value => (value - mean) / deviation)]) catch _ {
    return false
  }

  summary.mean.abs() < 0.5 and 0.7 < summary.standard_deviation < 1.4
}
