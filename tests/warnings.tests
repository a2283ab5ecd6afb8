// The warnings are how a user learns of poor mixing, so each threshold is tried from both sides.
import nuts { Report, Summary }
import ./by_hand { report_on_values, run_of_points, series }

// The warnings for a report whose second parameter has these diagnostics.
fn warnings_for(
  chains: Size,
  r_hat: F64,
  folded_r_hat: F64,
  rank_r_hat: F64,
  size: F64,
) -> List<Text> {
  good = Summary {
    mean: 0,
    standard_deviation: 1,
    standard_error: 0.01,
    r_hat: 1,
    folded_r_hat: 1,
    rank_r_hat: 1,
    effective_sample_size: 10_000,
  }

  tried = Summary { ..good, r_hat, folded_r_hat, rank_r_hat, effective_sample_size: size }
  Report {
    chains,
    parameters: [good, tried, good],
    divergences: [],
    warm_up_divergences: [],
    depth_limit_hits: 0,
  }.warnings()
}

test warnings_for {
  4, 1.01, 1.01, 1.01, 400 => []
  4, 1.0101, 1, 1, 400     => ["Parameter 1 hasn't mixed: its R-hat is 1.010."]
  4, 1, 1.0101, 1, 400     => ["Parameter 1 hasn't mixed: its R-hat is 1.010."]
  4, 1, 1, 1.0101, 400     => ["Parameter 1 hasn't mixed: its R-hat is 1.010."]
  4, 1.2, 1.3, 1.1, 400    => ["Parameter 1 hasn't mixed: its R-hat is 1.300."]
  4, 1.3, 1.2, 1.1, 400    => ["Parameter 1 hasn't mixed: its R-hat is 1.300."]
  4, 1.1, 1.2, 1.3, 400    => ["Parameter 1 hasn't mixed: its R-hat is 1.300."]
  4, 1, 1, 1, 399          => ["Parameter 1 has an effective sample size of only 399."]
  1, 1, 1, 1, 100          => []
  1, 1, 1, 1, 99           => ["Parameter 1 has an effective sample size of only 99."]
}

test "a diagnostic that isn't a number doesn't pass for a good one" {
  var figures = [1.0, 1.0, 1.0, 400.0]
  figures[each(0..4)] = F64.nan()
  expect warnings_for(4, figures[0], figures[1], figures[2], figures[3]).size == 1
}

// Chains of 1000 draws, from each of three seeds.
fn chains_of(count: Size, correlation: F64 = 0) -> List<List<F64>> {
  series(count, 1000, correlation, seed: each(1, 2, 3))
}

fn warns_of_r_hat(report: Report) -> Bool {
  report.warnings().any(text => text.starts_with("Parameter 0 hasn't mixed"))
}

test "chains that mix well get no warning" {
  expect report_on_values(chains_of(each(1, 4, 32), each(0.0, 0.3))).warnings().is_empty()
}

test "a chain that's half a standard deviation off, or drifts by one, gets a warning" {
  (offset, drift) = each((0.5, 0.0), (-0.5, 1.0))
  var chains = chains_of(if drift > 0.0 { 1 } else { 4 })
  for i, edit value in chains[0] { value += offset + drift * F64(i) / 1000.0 }
  expect warns_of_r_hat(report_on_values(chains))
}

test "a chain with the right center but half the spread gets a warning, from the folded R-hat" {
  var chains = chains_of(4)
  for edit value in chains[2] { value /= 2.0 }
  report = report_on_values(chains)
  expect report.parameters[0].r_hat < 1.005 and warns_of_r_hat(report)
}

type Trouble = apart | drifting | narrow
type Shape = skewed_up | skewed_down | heavy_tailed | tied
type Strength = Int where 1 <= it <= 40

// Stretches a normal value, without changing which of two is the greater.
fn Shape.stretch(self, value: F64, strength: F64) -> F64 {
  match self {
    :skewed_up => (strength * value).exp()
    :skewed_down => -(-strength * value).exp()
    :heavy_tailed => (strength * value).sinh()
    :tied => (strength * value.round()).exp()
  }
}

// Chains that haven't mixed on one scale haven't on any other, such as that of their logs.
test "chains that are apart, drifting or too narrow get a warning, whatever their shape" (
  trouble: Trouble,
  shape: Shape,
  strength: Strength,
) {
  var chains = chains_of(4)
  for i, edit value in chains[2] {
    match trouble {
      :apart => value -= 1.0
      :drifting => value += F64(i - 500) / 300.0
      :narrow => value /= 3.0
    }
  }

  stretched = chains.map(chain => chain.map(value => shape.stretch(value, F64(strength))))
  expect warns_of_r_hat(report_on_values(stretched))
}

test "chains that mix well get no warning, whatever their shape" (
  shape: Shape,
  strength: Strength,
) {
  stretched = chains_of(4).map(chain => chain.map(value => shape.stretch(value, F64(strength))))
  expect report_on_values(stretched).warnings().is_empty()
}

// Theory gives each chain 53 effective draws, so only a threshold that's for each chain sees this.
test "chains that move slowly get a warning about their sample size" {
  report = report_on_values(chains_of(8, 0.9))
  expect report.parameters[0].effective_sample_size > 200.0
  expect report.warnings().any(text => text.starts_with("Parameter 0 has an effective sample size"))
}

// R-hat averages over the chains, so with 64 it passes one that's stuck near the mean.
test "a stuck chain gets a warning, however many good ones there are" {
  var chains = chains_of(each(4, 64))
  (from, to) = each((0, 1000), (0, 500), (500, 1000))
  chains[2][from..to].fill(each(0.0, 0.5))
  report = report_on_values(chains)
  expect report.stuck_chains == [2]
  expect report.warnings()[0] == "Chain 2 is stuck: a parameter didn't move for half of its draws."
}

test "a chain is stuck if any one parameter is, but not if it only pauses" {
  var runs = chains_of(3).map(values => run_of_points(values.map(value => [value, -value])))
  for edit draw in runs[0].draws[1..999] { draw.point.fill(0.5) }
  for edit draw in runs[1].draws { draw.point[1] = 0.5 }
  expect nuts.report(runs).stuck_chains == [1]
}
