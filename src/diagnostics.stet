// Split R-hat and effective sample size, as in Gelman and others' Bayesian Data Analysis, third
// edition, with Geyer's initial monotone sequence to cut off the autocorrelations.
import math
import ../nuts { ApartChain, UnmixedChain }
import ./apart
import ./autocovariance { mean_autocovariance }
import ./mobility

// What some chains say about one quantity. If nothing varies within any half of a chain, there's no
// sign of mixing at all, so the R-hats and the standard error are infinite and the sample size
// is 0.
pub data Summary {
  mean: F64,
  standard_deviation: F64,
  standard_error: F64,  // How far the mean is likely to be off, from having only these draws.
  r_hat: F64,           // This is near 1 if the halves of all the chains have the same center.
  // The R-hat of each draw's distance from the mean, which is near 1 if they have the same spread.
  folded_r_hat: F64,
  // The worse of those two for the draws' ranks, where a few extreme draws can't drown the rest.
  rank_r_hat: F64,
  effective_sample_size: F64,
}

pub type BadDraws = no_chains | too_few_draws | unequal_lengths | unequal_parameters | not_finite

BadDraws is Shown {
  fn text(self) -> Text {
    match self {
      :no_chains => "diagnostics need at least one chain"
      :too_few_draws => "diagnostics need at least 4 draws from each chain, after warm-up"
      :unequal_lengths => "the chains don't all have the same number of draws"
      :unequal_parameters => "the draws don't all have the same number of parameters"
      :not_finite => "a draw isn't finite"
    }
  }
}

pub fn summarize(chains: [List<F64>]) -> Summary fails BadDraws {
  claim succeeds == can_be_judged(chains)

  check_draws(chains)
  summary_of(chains, order_of(chains), known_ranks: none)
}

// What a report says about one parameter.
pub data Findings { summary: Summary, apart: ApartChain?, unmixed: List<UnmixedChain> }

// Takes each chain's values of the parameter. Sorting and ranking take much of the time, so the
// three findings share them.
pub fn examine(parameter: Size, chains: [List<F64>]) -> Findings fails BadDraws {
  claim succeeds == can_be_judged(chains)

  check_draws(chains)
  order = order_of(chains)
  ranks = ranks_of(chains, order)
  Findings {
    summary: summary_of(chains, order, ranks),
    apart: apart.find(parameter, chains, order),
    unmixed: mobility.find_low(parameter, ranks),
  }
}

spec fn can_be_judged(chains: [List<F64>]) -> Bool {
  chains.size > 0 and every chain in chains {
    chain.size == chains[0].size >= 4 and every value in chain { value.is_finite() }
  }
}

fn check_draws(chains: [List<F64>]) fails BadDraws {
  first = chains.first() else fail BadDraws.no_chains
  if chains.any(chain => chain.size != first.size) { fail BadDraws.unequal_lengths }

  // Each half needs two draws to have a variance.
  if first.size < 4 { fail BadDraws.too_few_draws }
  if chains.any(chain => chain.any(value => not value.is_finite())) { fail BadDraws.not_finite }
}

// The places of all the chains' values, once those are joined, from the least to the greatest.
fn order_of(chains: [List<F64>]) -> List<Int> {
  values = chains.join([])
  List.filled_by(values.size, i => i).sorted_by(i => values[i])
}

// `known_ranks` saves ranking the values again, if the caller has done that.
fn summary_of(chains: [List<F64>], order: [Int], known_ranks: [List<F64>]?) -> Summary {
  // Scaling by a power of two keeps the order, and keeps squares from overflowing or vanishing.
  // It's exact, except for values so much smaller than the largest that they underflow.
  var largest = 0.0
  for chain in chains {
    for value in chain { largest = max(largest, value.abs()) }
  }

  (_, exponent) = largest.frexp()

  // The summary is of the scaled values. Any that underflow may tie, and so have other ranks.
  can_reuse = known_ranks is not none and not may_underflow(chains, exponent)
  scaled = summarize_scaled(
    chains.map(chain => chain.map(value => value.ldexp(-exponent))),
    order,
    if can_reuse { known_ranks } else { none },
  )

  Summary {
    ..scaled,
    mean: scaled.mean.ldexp(exponent),
    standard_deviation: scaled.standard_deviation.ldexp(exponent),
    standard_error: scaled.standard_error.ldexp(exponent),
  }
}

// Whether dividing by 2^exponent leaves some value too small to have all of a float's digits.
fn may_underflow(chains: [List<F64>], exponent: Int) -> Bool {
  least_safe = F64.smallest_normal().ldexp(exponent)
  chains.any(chain => chain.any(value => 0.0 < value.abs() < least_safe))
}

fn summarize_scaled(chains: [List<F64>], order: [Int], known_ranks: [List<F64>]?) -> Summary {
  pooled = MeanAndVariance.of(chains.join([]))
  halves = Halves.of(chains)
  var summary = Summary {
    mean: pooled.origin + pooled.offset,
    standard_deviation: pooled.variance.sqrt(),
    standard_error: F64.infinity(),
    r_hat: F64.infinity(),
    folded_r_hat: F64.infinity(),
    rank_r_hat: F64.infinity(),
    effective_sample_size: 0,
  }

  if halves.within == 0.0 { return summary }
  summary.effective_sample_size = halves.effective_sample_size()
  summary.standard_error = (pooled.variance / summary.effective_sample_size).sqrt()
  summary.r_hat = halves.r_hat()
  summary.folded_r_hat = folded_r_hat(chains)
  summary.rank_r_hat = if known_ranks is some(ranks) {
    rank_r_hat(ranks)
  } else {
    rank_r_hat(ranks_of(chains, order))
  }

  summary
}

fn rank_r_hat(ranks: [List<F64>]) -> F64 { max(Halves.of(ranks).r_hat(), folded_r_hat(ranks)) }

fn folded_r_hat(chains: [List<F64>]) -> F64 {
  pooled = MeanAndVariance.of(chains.join([]))
  Halves.of(chains.map(chain => chain.map(value => pooled.deviation(value).abs()))).r_hat()
}

// Each draw's place among those of all the chains. Draws that tie share the mean of their places.
fn ranks_of(chains: [List<F64>], order: [Int]) -> List<List<F64>> {
  values = chains.join([])
  var ranks = List.filled(values.size, 0.0), below = 0
  for tied in order.chunks_by(i => values[i]) {
    for i in tied { ranks[i] = F64(below) + F64(tied.size + 1) / 2.0 }
    below += tied.size
  }

  ranks.chunks(chains[0].size).map(chain => copy chain)
}

// The mean is kept as an offset from the first value. Their sum may round by as much as the values
// differ, which would pass for a difference between halves.
data MeanAndVariance { origin: F64, offset: F64, variance: F64 = 0 }

fn MeanAndVariance.of(values: [F64]) -> MeanAndVariance {
  require values.size >= 2

  // Measuring from the first value also gives a constant series a variance of exactly 0.
  origin = values[0]
  offset = math.sum_of(values, value => value - origin) / F64(values.size)
  center = MeanAndVariance { origin, offset }
  squares = math.sum_of(values, value => center.deviation(value).powi(2))
  MeanAndVariance { ..center, variance: squares / F64(values.size - 1) }
}

fn MeanAndVariance.deviation(self, value: F64) -> F64 { (value - @origin) - @offset }

// Each chain is split in two, so that one that drifts disagrees with itself.
type Halves {
  deviations: List<List<F64>>,  // Each half, less its own mean.
  length: Size,
  within: F64,  // The mean of the halves' variances.
  // An estimate of the target's variance, which counts the spread between halves too.
  overall: F64,
}

// A chain of odd length loses its middle draw.
fn Halves.of(chains: [List<F64>]) -> Halves {
  length = chains[0].size / 2
  var deviations = List<List<F64>>(), means = List<F64>(), variances = 0.0
  for chain in chains {
    for half in [chain[..length], chain[chain.size - length..]] {
      own = MeanAndVariance.of(half)
      deviations.push(half.map(value => own.deviation(value)))
      means.push(-own.deviation(chains[0][0]))  // Only the means' differences matter.
      variances += own.variance
    }
  }

  within = variances / F64(means.size)
  overall = within * F64(length - 1) / F64(length) + MeanAndVariance.of(means).variance
  Halves { deviations, length, within, overall }
}

// Halves that are all one constant agree. Distances can be so when a quantity has just two values.
fn Halves.r_hat(self) -> F64 {
  if @overall == 0.0 { 1 } else { (@overall / @within).sqrt() }
}

fn Halves.effective_sample_size(self) -> F64 {
  var correlations = mean_autocovariance(@deviations, @length)
  for edit value in correlations { value = 1.0 - (@within - value) / @overall }
  correlations[0] = 1

  // For a reversible chain, the sums of neighboring lags are positive and fall. Past the point
  // where their estimates aren't, they're noise.
  var total = 0.0, pair = F64.infinity()
  for k in 0..@length / 2 {
    pair = min(pair, correlations[2 * k] + correlations[2 * k + 1])
    if pair <= 0.0 { break }
    total += pair
  }

  // Draws that alternate are worth more than independent ones, but the estimate of how much more is
  // unstable, and can even be negative. This is the cap that Vehtari and others (2021) give it.
  draws = F64(@deviations.size * @length)
  draws / max(2.0 * total - 1.0, 1.0 / draws.log10())
}
