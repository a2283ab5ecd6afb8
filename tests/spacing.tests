// A spacing keeps the last of every so many draws, and reports the trouble of the others.
import nuts { Chain, Draw, Parameter, Run, Settings, Spacing, UnmixedChain }
import random
import ./saving { Format }
import ./targets {
  Fit, Normal, example_chains, finite_only_at_start, learning, sales, table_of, zeros,
}

fn example() -> List<Chain> { example_chains([0, 1, 2, 3]) }

fn spaced_example(count: Size, spacing: Spacing) -> Fit {
  var fit = Fit { chains: example() }
  for edit chain in fit.chains { fit.runs.push(chain.sample(sales, count, spacing)) }
  fit
}

fn indexes(draws: [Draw]) -> List<Int> { draws.map(draw => draw.index) }

fn first_values(run: Run) -> List<Text> { run.values(0)[..3].map(value => value.to_fixed(6)) }

fn mean_and_size(runs: [Run]) -> (Text, Text) {
  summary = nuts.report(runs).parameters[0]
  (summary.mean.to_fixed(6), summary.effective_sample_size.to_fixed(0))
}

// The plain way to thin a run, once all of its draws are made.
fn last_of_each(spacing: Spacing, draws: [Draw]) -> List<Draw> {
  draws.chunks(spacing).map(chunk => chunk[spacing - 1])
}

test "a spacing of 5 keeps every fifth draw, and leaves each chain where all of them would" {
  fit = spaced_example(200, 5)
  for run in fit.runs {
    expect run.warm_up.size == 1000
    expect indexes(run.draws) == List.filled_by(200, i => 1004 + 5 * i)
  }

  expect first_values(fit.runs[0]) == ["0.093877", "0.148558", "0.181368"]
  expect mean_and_size(fit.runs) == ("0.153679", "787") and fit.report().warnings().is_empty()

  var unspaced = example()
  for edit chain in unspaced { _ = chain.sample(sales, 1000) }
  expect fit.chains == unspaced
}

test "a spacing of 10 makes the kept draws nearly independent" {
  expect mean_and_size(spaced_example(1000, 10).runs) == ("0.154016", "3959")
}

test "a spacing of 1 is the same as none" {
  var chains = example(), runs = List<Run>()
  for edit chain in chains { runs.push(chain.sample(sales, 1000)) }
  expect mean_and_size(runs) == ("0.154451", "1373")
  expect spaced_example(1000, 1) == Fit { chains, runs }
}

test "each request has its own spacing, and counts afresh" {
  var chain = copy example()[0]
  var run = chain.sample(sales, 2, spacing: 3)
  run.append(chain.sample(sales, 1))
  run.append(chain.sample(sales, 2, spacing: 10))
  expect indexes(run.draws) == [1002, 1005, 1006, 1016, 1026]
}

test "a count of 0 only finishes warm-up" {
  var chain = copy example()[0]
  run = chain.sample(sales, 0, spacing: each(10, Int.max_value()))
  expect run.warm_up.size == 1000 and run.draws.is_empty() and chain.draws_made == 1000
}

test "a number below 1 isn't a spacing" {
  expect Spacing.of(each(0, -1, Int.min_value())) is none and Spacing.of(1) == 1
}

test "the rest of a warm-up is returned whole, and the counting starts after it" {
  var chain = copy example()[0]
  for _ in 0..400 { _ = chain.next(sales) }
  run = chain.sample(sales, 3, spacing: 5)
  expect indexes(run.warm_up) == List.filled_by(600, i => 400 + i)
  expect indexes(run.draws) == [1004, 1009, 1014]
  expect first_values(run) == ["0.093877", "0.148558", "0.181368"]
}

const tied_pair = Normal { deviations: [1, 1], correlation: 0.99 }

fn tied(x: [F64], edit gradient: [F64]) -> F64 { tied_pair.density(x, edit gradient) }

test "a chain that learns correlations keeps every seventh draw, and ends with the same table" {
  var chain = Chain.new(zeros(2), tied, random.stream(2027, each(0..4)), learning)
  var unspaced = copy chain
  expect chain.sample(tied, 100, 7).draws == last_of_each(7, unspaced.sample(tied, 700).draws)
  expect table_of(chain) == table_of(unspaced) and chain == unspaced
}

fn walled(x: [F64], edit gradient: [F64]) -> F64 {
  gradient[0] = -x[0]
  if x[0] > 1.0 { F64.nan() } else { -x[0] * x[0] / 2.0 }
}

// The wall makes some of its draws diverge, and the low limit stops some others.
fn troubled(seed: u8, warm_up_draws: Size = 0) -> Chain {
  settings = Settings { warm_up_draws, step_size: 0.5, max_depth: 2 }
  Chain.new([Parameter { start: 0 }], walled, random.new(seed), settings)
}

test "a divergence or a hit of the depth limit is warned of, though no kept draw had one" {
  var chain = troubled(22), unspaced = troubled(22)  // With this seed, the kept draws are sound.
  run = chain.sample(walled, 4, 10)
  expect run.draws.all(draw => draw.divergence is none and not draw.hit_depth_limit)

  warnings = nuts.report([run]).warnings()[..2]
  expect warnings == nuts.report([unspaced.sample(walled, 40)]).warnings()[..2]
  expect warnings[0].contains("diverged") and warnings[1].contains("max_depth")
}

type Few = Int where 0 <= it <= 8
type Gap = Int where 1 <= it <= 8
data Request { count: Few, spacing: Gap }
type Requests = List<Request> where it.size <= 4

test "saved and resumed requests keep their draws, and report all the trouble that they met" (
  seed: u8,
  warm_up_draws: Few,
  requests: Requests,
) {
  var chain = troubled(seed, warm_up_draws), unspaced = troubled(seed, warm_up_draws)
  var run = Run {}, whole = Run {}, kept = List<Draw>()

  // A report needs 4 draws, so the last request makes them.
  for request in requests + [Request { count: 4, spacing: 3 }] {
    run.append(chain.sample(walled, request.count, request.spacing))
    chain = Format.text.reload(chain)
    run = Format.text.reload(run)
    expect Format.binary.reload(run) == run

    all = unspaced.sample(walled, request.count * request.spacing)
    kept.append(last_of_each(request.spacing, all.draws))
    whole.append(all)
  }

  expect chain == unspaced and run.warm_up == whole.warm_up and run.draws == kept
  report = nuts.report([run])
  expected = nuts.report([whole])
  expect report.divergences == expected.divergences
  expect report.warm_up_divergences == expected.warm_up_divergences
  expect report.depth_limit_hits == expected.depth_limit_hits
  expect report.parameters == nuts.report([Run { draws: kept }]).parameters
}

test "a spaced run that's stopped at a kept draw is the same as an unbroken one" {
  var chain = troubled(1, 10), unbroken = troubled(1, 10)
  stop = each(0, 1, 20, 50)
  var run = chain.sample(walled, stop, 4)
  chain = Format.text.reload(chain)
  run.append(chain.sample(walled, 50 - stop, 4))
  expect run == unbroken.sample(walled, 50, 4) and not run.skipped.divergences.is_empty()
}

test "spaced chains are still warned of if they share a stream or are stuck" {
  var chains = example_chains([0, 1, 0, 3]), runs = List<Run>()
  for index, edit chain in chains { runs.push(chain.sample(sales, 100, spacing: index + 2)) }
  runs[3] = chains[3].sample((_, edit _gradient) => F64.nan(), 100, spacing: 5)
  report = nuts.report(runs)
  expect report.shared_streams == [[0, 2]] and report.stuck_chains == [3]
  expect report.divergences.size == 500
}

test "mobility is judged once 100 draws are kept, however many more were skipped" {
  (count, listed, divergences) = each((100, 2, 2000), (99, 0, 1980))
  settings = Settings { warm_up_draws: 0 }
  report = nuts.report(List.filled_by(2, index => {
    var chain = Chain.new(zeros(1), finite_only_at_start, random.stream(2027, index), settings)
    chain.sample(finite_only_at_start, count, spacing: 10)
  }))

  expect report.unmixed_chains
    == List.filled_by(listed, chain => UnmixedChain { parameter: 0, chain, mobility: 0 })
  expect report.stuck_chains == [0, 1] and report.divergences.size == divergences
}

data Canceled {}

test "a density that fails in a skipped draw leaves the chain as it was" {
  var chain = troubled(1), calls = 0
  expect chain.sample((x, edit gradient) => {
    calls += 1
    if calls == 100 { fail Canceled {} }
    walled(x, edit gradient)
  }, 1000, spacing: Int.max_value()) fails Canceled {}

  expect chain == troubled(1)
}
