import random
import ../tests/by_hand { series }

// The halves have means 1.5, 3.5, 4 and 8, and variances 0.5, 0.5, 2 and 2. So W = 5/4, the means'
// variance is 89/12 and the overall one is 193/24. The autocovariance at lag 1 is -5/16, which
// makes the autocorrelation 1 - (25/16) / (193/24) = 311/386, and the autocorrelation time 504/193.
test "a case that was worked by hand" {
  found = summarize([[1, 2, 3, 4], [3, 5, 7, 9]])
  expect found.mean == 4.25
  expect (found.standard_deviation - (49.5 / 7.0).sqrt()).abs() < 1e-14
  expect (found.r_hat - (193.0 / 30.0).sqrt()).abs() < 1e-14
  expect (found.effective_sample_size - 8.0 * 193.0 / 504.0).abs() < 1e-14
  expect summarize([[1, 2, 99, 3, 4], [3, 5, -99, 7, 9]]).r_hat == found.r_hat
}

test "draws are ranked across the chains, and those that tie share their places" {
  chains: List<List<F64>> = [[5, 0, 9, 5], [-0.0, 5, -7, 1e300]]
  expect ranks_of(chains, order_of(chains)) == [[5.0, 2.5, 7.0, 5.0], [2.5, 5.0, 1.0, 8.0]]
}

test "the effective sample size of an autoregressive series is what theory says" {
  correlation = each(-0.4, 0.0, 0.5, 0.9)
  found = summarize(series(4, 20_000, correlation, each(1..4)))
  expected = 80_000.0 * (1.0 - correlation) / (1.0 + correlation)
  expect 0.88 < found.effective_sample_size / expected < 1.12
  expect 0.9 < found.standard_error * expected.sqrt() < 1.1
  expect 0.999 < found.r_hat < 1.005 and 0.999 < found.folded_r_hat < 1.005
}

test "a chain that's somewhere else is exposed" {
  var chains = series(4, 1000, 0)
  for edit value in chains[each(0..4)] { value += 1.0 }
  found = summarize(chains)
  expect found.r_hat > 1.05 and found.effective_sample_size < 100.0
}

test "chains that all drift the same way are exposed, even if there's only one" {
  var chains = series(each(1, 4), 1000, 0)
  for edit chain in chains {
    for i, edit value in chain { value += F64(i) / 500.0 }
  }

  found = summarize(chains)
  expect found.r_hat > 1.05 and found.effective_sample_size < 100.0
}

test "chains that never move get the worst diagnostics, whether or not they agree" {
  found = summarize([List.filled(1001, 0.1), List.filled(1001, each(0.1, 0.7))])
  expect found.r_hat == F64.infinity() and found.standard_error == F64.infinity()
  expect found.folded_r_hat == F64.infinity() and found.effective_sample_size == 0.0
  expect found.rank_r_hat == F64.infinity()
}

test "one stuck chain among good ones is exposed, wherever it stuck" {
  var chains = series(4, 1000, 0)
  chains[2].fill(F64(each(-10..=10)) / 5.0)
  found = summarize(chains)
  expect max(found.r_hat, found.folded_r_hat) > 1.03
}

test "draws that alternate exactly get a finite size" {
  found = summarize([List.filled_by(1000, i => F64(i % 2))])
  expect (found.effective_sample_size - 3000.0).abs() < 1e-9 and found.folded_r_hat == 1.0
}

// Every draw is as far from the mean as every other, apart from rounding.
test "a well mixed quantity that's half one value and half another gets a good folded R-hat" {
  var rng = random.new(1), values = List.filled(2000, 10.37) + List.filled(2000, 39.61)
  rng.shuffle(edit values)
  expect summarize(values.chunks(1000).map(chain => copy chain)).folded_r_hat < 1.01
}

test "the units and the origin make no difference" {
  (scale, origin) = each((1e300, 0.0), (1e-300, 0.0), (-1.0, 1e9))
  chains = series(2, 200, 0.5)
  plain = summarize(chains)
  found = summarize(chains.map(chain => chain.map(value => origin + scale * value)))
  expect (found.r_hat - plain.r_hat).abs() < 1e-6
  expect (found.effective_sample_size / plain.effective_sample_size - 1.0).abs() < 1e-5
  expect ((found.mean - origin) / scale - plain.mean).abs() < 1e-6
  expect (found.standard_deviation / scale.abs() - plain.standard_deviation).abs() < 1e-6
}

type Levels = Int where 2 <= it <= 20
type Bits = Int where 0 <= it <= 52

// Whole numbers below 2^53 are exact, so moving them loses nothing, though their mean may round.
test "draws that differ only in their last digits are judged as they would be near zero" (
  levels: Levels,
  bits: Bits,
  seed: u8,
) {
  var rng = random.new(seed)
  chains = List.filled_by(3, _ => List.filled_by(101, _ => F64(rng.below(levels))))
  plain = summarize(chains)
  found = summarize(chains.map(chain => chain.map(value => F64(1 << bits) + value)))
  for (moved, expected) in [
    (found.standard_deviation, plain.standard_deviation),
    (found.standard_error, plain.standard_error),
    (found.r_hat, plain.r_hat),
    (found.folded_r_hat, plain.folded_r_hat),
    (found.rank_r_hat, plain.rank_r_hat),
    (found.effective_sample_size, plain.effective_sample_size),
  ] {
    expect (moved / expected - 1.0).abs() < 1e-6
  }
}

test "draws that can't be judged are refused" {
  expect summarize([]) fails :no_chains
  expect summarize([[1, 2, 3]]) fails :too_few_draws
  expect summarize([[1, 2, 3, 4], [1, 2, 3, 4, 5]]) fails :unequal_lengths
  expect summarize([[1, 2, each(F64.nan(), F64.infinity()), 4, 5]]) fails :not_finite
}

// A NaN would slip past a caller's test for `r_hat > 1.01`.
test "finite draws never give a NaN" (pairs: List<(F64, F64)>) {
  finite = pairs.filter(((a, b)) => a.is_finite() and b.is_finite())
  if finite.size < 4 { return }
  found = summarize([finite.map(pair => pair.0), finite.map(pair => pair.1)])
  expect found.mean.is_finite() and found.standard_deviation >= 0.0 and found.standard_error >= 0.0
  expect found.r_hat > 0.0 and found.folded_r_hat > 0.0 and found.effective_sample_size >= 0.0
  expect found.rank_r_hat > 0.0
}
