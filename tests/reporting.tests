import nuts { Chain, Divergence, Parameter, Run, Settings, Skipped, SkippedDivergence }
import random
import ./bowl { bowl }

// Runs a chain from each start, with one parameter.
fn runs_from(
  starts: [F64],
  density: fn([F64], edit [F64]) -> F64,
  settings: Settings = Settings {},
) -> List<Run> {
  var runs = List<Run>()
  for index, start in starts {
    var chain = Chain.new([Parameter { start }], density, random.stream(1, index), settings)
    runs.push(chain.sample(density, 1000))
  }

  runs
}

test "an easy target gets no warnings, and warm-up is left out of its estimates" {
  report = nuts.report(runs_from([-1e6, -1, 1, 1e3], bowl))
  expect report.warnings().is_empty() and not report.warm_up_divergences.is_empty()
  summary = report.parameters[0]
  expect summary.mean.abs() < 4.0 * summary.standard_error < 0.15
  expect 0.95 < summary.standard_deviation < 1.05
}

test "chains in two distant modes are exposed" {
  report = nuts.report(runs_from([-20, 20], (x, edit gradient) => {
    bowl([x[0] - 20.0.copysign(x[0])], edit gradient)
  }))

  warnings = report.warnings()
  expect warnings.any(text => text.starts_with("Parameter 0 hasn't mixed: its R-hat is "))
  expect warnings.has("Parameter 0 has an effective sample size of only 2.")
}

// Each mode is log-normal. A few huge draws make up nearly all of the upper one's variance, and
// beside that, the gap between the modes is small.
test "a chain in another mode of a skewed parameter is exposed" {
  var runs = List<Run>()
  for index, start in [1e-30, 1.0, 1.0, 1.0] {
    var chain = Chain.new([Parameter { start, low: 0 }], two_log_normals, random.stream(1, index))
    runs.push(chain.sample(two_log_normals, 1000))
  }

  expect runs[0].values(0).all(low => low < 1e-15) and runs[1].values(0).all(high => high > 1e-10)
  expect nuts.report(runs).warnings().any(text => text.starts_with("Parameter 0 hasn't mixed"))
}

fn two_log_normals(x: [F64], edit gradient: [F64]) -> F64 {
  log = x[0].ln()
  score = (if log < -30.0 { log + 60.0 } else { log }) / 3.0
  gradient[0] = (-score / 3.0 - 1.0) / x[0]
  -score * score / 2.0 - log
}

test "a bound so distant that it rounds the parameter away gets a warning" {
  parameter = each(
    Parameter { start: 0.125, low: -1e15 },
    Parameter { start: 0.125, low: -1e30 },
    Parameter { start: 0.125, low: -1e30, high: 2e30 },
  )

  var chain =
    Chain.new([parameter], bowl, random.new(1), Settings { warm_up_draws: 100, max_depth: 5 })
  expect nuts.report([chain.sample(bowl, 1000)]).warnings().any(text => text.contains("R-hat"))
}

test "the report lists a divergence for each time that the density wasn't finite" {
  var faults = List<F64>()
  runs = runs_from(
    [0, 1],
    (x, edit gradient) => {
      if x[0] <= 2.0 { return bowl(x, edit gradient) }
      faults.push(x[0])
      F64.nan()
    },
    Settings { max_energy_error: F64.max_value() },
  )

  report = nuts.report(runs)
  listed =
    (report.warm_up_divergences + report.divergences).sorted_by(item => (item.chain, item.draw))
  expect listed.map(item => item.divergence.point[0]) == faults
  for item in listed {
    draws = runs[item.chain].warm_up + runs[item.chain].draws
    expect draws[item.draw].divergence == item.divergence
  }

  expect report.warm_up_divergences.all(item => item.draw < 1000)
  expect report.divergences.all(item => item.draw >= 1000)
  expect report.warnings()[0].strip_prefix("{report.divergences.size.with_commas()} draws ")
    == "diverged after warm-up. In the first, the log density wasn't finite."
}

test "draws that stop at the depth limit are counted" {
  settings = Settings { warm_up_draws: 0, step_size: 1e-9, max_depth: 2 }
  report = nuts.report(runs_from([0, 1], bowl, settings))
  expect report.depth_limit_hits == 2000
    and report.warnings()[0] == "2,000 draws stopped at max_depth."
}

test "draws that turn in their last doubling aren't counted, though they use every call" {
  settings = Settings { warm_up_draws: 0, step_size: 1, max_depth: 2 }
  var chain = Chain.new([Parameter { start: 0.5 }], bowl, random.stream(2027, 0), settings)
  run = chain.sample(bowl, 1000)
  expect run.draws.count(draw => draw.gradient_calls == 4) == 667
  expect not run.draws.any(draw => draw.hit_depth_limit)
    and nuts.report([run]).warnings().is_empty()
}

test "warm-up draws that stop at the depth limit aren't counted" {
  runs = runs_from([0, 1], bowl, Settings { max_depth: 2 })
  expect runs[0].warm_up.any(draw => draw.hit_depth_limit)
  hits = (runs[0].draws + runs[1].draws).count(draw => draw.hit_depth_limit)
  expect nuts.report(runs).depth_limit_hits == hits
}

fn diverged_at(draw: Size) -> SkippedDivergence {
  SkippedDivergence {
    draw,
    divergence: Divergence { cause: :non_finite_energy, point: [F64(draw)] },
  }
}

test "the trouble that skipped draws met is reported in order, from both parts of a run" {
  var runs = runs_from([0, 1], bowl)
  runs[1].draws[500].divergence = diverged_at(1500).divergence
  runs[1].draws[600].hit_depth_limit = true
  runs[1].skipped = Skipped { divergences: [diverged_at(1200)], depth_limit_hits: 2 }
  runs[1].append(Run { skipped: Skipped { divergences: [diverged_at(2500)], depth_limit_hits: 4 } })

  report = nuts.report(runs)
  expect report.divergences.map(item => (item.chain, item.draw, item.divergence.point[0]))
    == [(1, 1200, 1200.0), (1, 1500, 1500.0), (1, 2500, 2500.0)]
  expect report.warnings() == [
    "3 draws diverged after warm-up. In the first, the energy overflowed.",
    "7 draws stopped at max_depth.",
  ]
}

test "a spliced run that skipped nothing has its divergences listed in its own order" {
  var runs = runs_from([0, 1], bowl)
  runs[0].draws[900].divergence = diverged_at(1900).divergence
  runs[1].draws[100].divergence = diverged_at(1100).divergence
  var spliced = runs[0]
  spliced.append(runs[1])
  expect nuts.report([spliced]).divergences.map(item => item.draw) == [1900, 1100]
}

test "each parameter is summarized from its own values in every chain" {
  var runs = runs_from([0, 1, 2], bowl)
  for edit run in runs {
    for edit draw in run.draws { draw.point.push(draw.point[0].exp()) }
  }

  report = nuts.report(runs)
  expect report.chains == 3 and report.parameters.size == 2
  for index, summary in report.parameters {
    expect summary == nuts.summarize(runs.map(run => run.draws.map(draw => draw.point[index])))
  }
}

test "runs that don't belong together are refused" {
  expect nuts.report([]) fails :no_chains
  expect nuts.report([Run {}]) fails :too_few_draws

  var runs = runs_from([0, 1], bowl)
  _ = runs[1].draws.pop()
  expect nuts.report(runs) fails :unequal_lengths
  runs[1].draws[5].point.clear()
  expect nuts.report(runs) fails :unequal_parameters
}
