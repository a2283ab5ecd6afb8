// Warm-ups that learn how the parameters are correlated.
import json
import nuts { Chain, Parameter, Run, Settings }
import random
import ./saving { Format }
import ./targets { Fit, Normal, demand, fit, learning, table_of, weeks, zeros }

test "a demand model with the calendar year is cheap, and its tuning can be reused" {
  set_time_limit(120s)
  expect weeks.sum(week => week.sales) == 22_146.0
  first = fit(zeros(4), demand)
  report = first.report()
  expect report.warnings().is_empty() and first.cost() <= 25.0
  expect (report.parameters[1].mean + 1.81).abs() < 0.02
  expect (report.parameters[1].standard_deviation - 0.095).abs() < 0.01
  expect first.chains.all(chain => table_of(chain)[0][3] < -0.99)

  for warm_up_draws in [0, 200] {
    var second = Fit {}
    for index, last in first.chains {
      point = first.runs[index].draws[999].point
      parameters =
        List.filled_by(4, i => Parameter { start: point[i], scale: last.tuning.scales[i] })
      settings = Settings { warm_up_draws, step_size: last.tuning.step_size }
      rng = random.stream(2027, 4 + index)
      second.add(
        Chain.new(parameters, demand, rng, settings, last.tuning.correlations?.rows),
        demand,
      )
      expect second.chains[index].tuning.scales == last.tuning.scales
      expect table_of(second.chains[index]) == table_of(last)
    }

    expect second.cost() <= 25.0
  }
}

test "a tilted normal is cheap in any units, and its scales and table are learned" {
  set_time_limit(120s)
  target = each(
    Normal { deviations: [1e-6, 1e6], correlation: 0.99999 },
    Normal { deviations: List.filled(50, 1.0), correlation: 0.99 },
    Normal { deviations: [1e-30, 1e-28, 1e-29], correlation: -0.999999999999 },
    Normal { means: [1e6, 1e6], deviations: [1, 1], correlation: 0.99 },
    Normal { deviations: [7] },
  )

  found = target.fit()
  expect found.cost() <= 25.0
  for chain in found.chains {
    for i, row in table_of(chain) {
      expect (chain.tuning.scales[i] / target.deviations[i] - 1.0).abs() < 0.01
      for j, entry in row {
        expect (entry - target.correlation.powi((i - j).abs())).abs() < 0.01
      }
    }
  }
}

test "a hundred independent normals stay cheap, even with fewer draws than parameters" {
  set_time_limit(120s)
  settings = Settings { ..learning, warm_up_draws: each(1000, 100) }
  expect Normal { deviations: List.filled(100, 1.0) }.fit(settings).cost() <= 15.0
}

fn logistic(point: [F64], edit gradient: [F64]) -> F64 {
  for i, x in point { gradient[i] = -(x / 2.0).tanh() }
  point.sum(x => -2.0 * (x / 2.0).cosh().ln())
}

test "independent parameters that aren't normal cost about what they do with the setting off" {
  set_time_limit(120s)
  off = fit(zeros(60), logistic, Settings { warm_up_draws: 100 })
  on = fit(zeros(60), logistic, Settings { ..learning, warm_up_draws: 100 })
  expect on.cost() < 1.5 * off.cost()
}

const tilt: List<List<F64>> = [[1, 0.999999], [0.999999, 1]]

test "a warm-up that's too short to change the scales leaves the table alone too" {
  given = each(none, some(tilt))
  warm_up_draws = each(0, 45, 46)
  found = Normal { deviations: [2, 2], correlation: 0.99999 }.fit(
    Settings { ..learning, warm_up_draws },
    given,
  )
  for chain in found.chains {
    expect (chain.tuning.correlations?.rows == given) == (warm_up_draws < 46)
    expect (chain.tuning.scales == [1.0, 1.0]) == (warm_up_draws < 46)
  }
}

test "warm-up starts from a given table, and unlearns one that's wrong" {
  settings = Settings { ..learning, warm_up_draws: 200 }
  right = Normal { deviations: [1, 1], correlation: 0.999999 }.fit(settings, tilt)
  expect right.runs.all(run => run.warm_up.sum(draw => draw.gradient_calls) < 20 * 200)

  wrong = Normal { deviations: [1e-3, 1e3] }.fit(learning, tilt)
  expect wrong.cost() <= 15.0 and wrong.chains.all(chain => table_of(chain)[0][1].abs() < 0.01)
}

const bounded: List<Parameter> = [
  Parameter { start: 1, low: 0 },
  Parameter { start: 0.5, low: 0, high: 1 },
]

// The log of the first and the log odds of the second are standard normals.
fn tied_within_bounds(point: [F64], edit gradient: [F64]) -> F64 {
  (a, b) = (point[0], point[1])
  normal = Normal { deviations: [1, 1], correlation: 0.99 }.density(
    [a.ln(), (b / (1.0 - b)).ln()],
    edit gradient,
  )
  gradient[0] = (gradient[0] - 1.0) / a
  gradient[1] = (gradient[1] - 1.0 + 2.0 * b) / (b * (1.0 - b))
  normal - (a * b * (1.0 - b)).ln()
}

test "bounded parameters' correlation is that of their log and log odds" {
  found = fit(bounded, tied_within_bounds)
  expect found.chains.all(chain => 0.98 < table_of(chain)[0][1] < 0.995)

  are_both_high = found.runs.map(run => {
    run.draws.map(draw => F64(Int(draw.point[0] > 1.0 and draw.point[1] > 0.5)))
  })

  summaries = found.report().parameters + [nuts.summarize(are_both_high)]
  for i, mean in [1.649, 0.5, 0.4775] {
    expect (summaries[i].mean - mean).abs() < 4.0 * summaries[i].standard_error
  }
}

test "a chain that's learning can be saved after every draw, and its table is frozen after warm-up" {
  format = each(Format.all)
  var chain = Chain.new(bounded, tied_within_bounds, random.stream(2027, each(0..4)), learning)
  var unbroken = copy chain, run = Run {}, frozen = copy chain.tuning
  for _ in 0..2000 {
    chain = format.reload(chain)
    if chain.draws_made == 1000 { frozen = chain.tuning }
    run.add(chain.next(tied_within_bounds))
  }

  expect run == unbroken.sample(tied_within_bounds, 1000)
  expect chain == unbroken and chain.tuning == frozen
}

test "a saved chain whose sums are the wrong size is refused" {
  var chain = Chain.new(bounded, tied_within_bounds, random.new(1), learning)
  for _ in 0..80 { _ = chain.next(tied_within_bounds) }
  saved = json.encode(chain)
  sound = each(
    `"position_means":[`,
    `"gradient_means":[`,
    `"positions":[[`,
    `"gradients":[[`,
    `"crossed":[[`,
  )
  expect saved.contains(sound) and json.try_decode<Chain>(saved.replace(sound, "{sound}0,")) is none
}
