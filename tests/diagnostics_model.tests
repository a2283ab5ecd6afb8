// The diagnostics as the textbook gives them, with no rescaling and no Fourier transform.
import nuts
import random

fn mean(values: [F64]) -> F64 { values.sum() / F64(values.size) }

// The products of deviations that are this far apart, added up.
fn lagged_sum(values: [F64], lag: Size) -> F64 {
  center = mean(values)
  List.filled_by(values.size - lag, i => (values[i] - center) * (values[i + lag] - center)).sum()
}

fn variance(values: [F64]) -> F64 { lagged_sum(values, 0) / F64(values.size - 1) }

fn split(chains: [List<F64>]) -> List<List<F64>> {
  half = chains[0].size / 2
  chains.map(chain => copy chain.first_items(half))
    + chains.map(chain => copy chain.last_items(half))
}

fn within(halves: [List<F64>]) -> F64 { mean(halves.map(variance)) }

fn overall(halves: [List<F64>]) -> F64 {
  length = F64(halves[0].size)
  (length - 1.0) / length * within(halves) + variance(halves.map(mean))
}

fn r_hat(chains: [List<F64>]) -> F64 { (overall(split(chains)) / within(split(chains))).sqrt() }

fn folded(chains: [List<F64>]) -> List<List<F64>> {
  center = mean(chains.join([]))
  chains.map(chain => chain.map(value => (value - center).abs()))
}

fn rank(value: F64, among: [F64]) -> F64 {
  F64(among.count(other => other < value) + among.count(other => other <= value) + 1) / 2.0
}

fn correlation(halves: [List<F64>], lag: Size) -> F64 {
  if lag == 0 { return 1 }
  covariance = mean(halves.map(half => lagged_sum(half, lag) / F64(half.size)))
  1.0 - (within(halves) - covariance) / overall(halves)
}

fn effective_sample_size(chains: [List<F64>]) -> F64 {
  halves = split(chains)
  pairs = List.filled_by(
    halves[0].size / 2,
    k => correlation(halves, 2 * k) + correlation(halves, 2 * k + 1),
  )

  // Geyer's rule keeps the pairs while they're positive, and cuts each to the least so far.
  positive = pairs.find_where(pair => pair <= 0.0) else pairs.size
  time =
    2.0 * List.filled_by(positive, k => pairs[..=k].min() else panic("it has a pair")).sum() - 1.0
  draws = F64(halves.size * halves[0].size)
  if time > 0.0 { min(draws / time, draws * draws.log10()) } else { draws * draws.log10() }
}

// The rank R-hat of four draws can be infinite.
fn is_near(found: F64, expected: F64) -> Bool {
  found == expected or (found / expected - 1.0).abs() < 1e-9
}

test "every figure in a summary agrees with the textbook" (seed: u8) {
  (count, length) = each((1, 4), (2, 7), (1, 60), (4, 61))
  memory = each(-0.7, 0.0, 0.8)
  var rng = random.new(seed)
  chains = List.filled_by(count, _ => {
    (center, spread) = (1000.0 + 20.0 * rng.normal(), 50.0 + 100.0 * rng.float())
    var value = 0.0
    List.filled_by(length, _ => {
      value = memory * value + rng.normal()
      center + spread * value
    })
  })

  found = nuts.summarize(chains)
  pooled = chains.join([])
  ranks = chains.map(chain => chain.map(value => rank(value, pooled)))
  size = effective_sample_size(chains)
  expect is_near(found.mean, mean(pooled))
  expect is_near(found.standard_deviation, variance(pooled).sqrt())
  expect is_near(found.standard_error, (variance(pooled) / size).sqrt())
  expect is_near(found.r_hat, r_hat(chains))
  expect is_near(found.folded_r_hat, r_hat(folded(chains)))
  expect is_near(found.rank_r_hat, max(r_hat(ranks), r_hat(folded(ranks))))
  expect is_near(found.effective_sample_size, size)
}
