// Runs the package at sizes where quadratic work, or memory for each step, would be noticed.
import math
import nuts { Chain, Parameter, Run, Settings }
import random
import ../tests/bowl { bowl }

data Wrong { what: Text }

fn many_parameters() {
  start = List.filled(10_000, Parameter { start: 1 })
  var chain = Chain.new(start, bowl, random.new(1), Settings { warm_up_draws: 200 })
  report = nuts.report([chain.sample(bowl, 200)])
  variance = math.sum_of(report.parameters, found => found.standard_deviation.powi(2)) / 10_000.0
  if not (0.98 < variance < 1.02) { fail Wrong { what: "the variance is {variance}" } }
}

// Each parameter is the one before plus a small step, so they're all strongly correlated.
fn walk(point: [F64], edit gradient: [F64]) -> F64 {
  var total = -point[0] * point[0] / 2.0
  gradient[0] = -point[0]
  for i in 1..point.size {
    gap = point[i] - point[i - 1]
    total -= 50.0 * gap * gap
    gradient[i] -= 100.0 * gap
    gradient[i - 1] += 100.0 * gap
  }

  total
}

fn many_correlations() {
  start = List.filled(300, Parameter { start: 0 })
  var chain = Chain.new(start, walk, random.new(1), Settings { learns_correlations: true })
  calls = chain.sample(walk, 1000).draws.sum(draw => draw.gradient_calls)
  if calls > 20_000 {
    fail Wrong { what: "the correlated draws made {calls} calls" }
  }
}

fn deep_trajectory() {
  settings = Settings { warm_up_draws: 0, step_size: 1e-9, max_depth: 22 }
  var chain = Chain.new([Parameter { start: 0 }], bowl, random.new(1), settings)
  calls = chain.next(bowl).gradient_calls
  if calls != 1 << 22 { fail Wrong { what: "the draw made {calls} calls" } }
}

// Chains that never meet need the autocorrelation at every lag.
fn long_unmixed_chains() {
  var rng = random.new(1)
  chains = List.filled_by(4, chain => List.filled_by(1_000_000, _ => F64(chain) + rng.normal()))
  size = nuts.summarize(chains).effective_sample_size
  if not (size < 10.0) { fail Wrong { what: "the effective sample size is {size}" } }
}

// Counting each pair of draws, or comparing each pair of chains, would take far too long here.
pub fn report_on_many(count: Size, length: Size) {
  var runs = List.filled_by(count, index => {
    rng = random.stream(1, index % (count - 1))
    var chain = Chain.new([Parameter { start: 0 }], bowl, rng, Settings { warm_up_draws: 0 })
    chain.sample(bowl, length)
  })

  for edit draw in runs[2].draws { draw.point[0] += 100.0 }
  report = nuts.report(runs)
  if report.shared_streams != [[0, count - 1]] {
    fail Wrong { what: "the shared streams are {report.shared_streams}" }
  }

  if not (report.apart_chains is [found] and found.chain == 2 and found.share == 1.0) {
    fail Wrong { what: "the chains that are apart are {report.apart_chains}" }
  }
}

// Each generator is one number ahead of the one before, so following each one's links afresh would
// take far too long.
fn many_linked_chains() {
  var rng = random.new(1), runs = List<Run>()
  for _ in 0..100_000 {
    var chain =
      Chain.new([Parameter { start: rng.float() }], bowl, rng, Settings { warm_up_draws: 0 })
    runs.push(chain.sample(bowl, 4))
  }

  groups = nuts.report(runs).shared_streams
  if groups != [List.filled_by(100_000, i => i)] {
    fail Wrong { what: "the linked chains are in {groups.size} groups" }
  }
}

// Every draw diverges, so the report has to put a million skipped ones among those that were kept.
fn many_skipped_divergences() {
  var chain =
    Chain.new([Parameter { start: 0 }], bowl, random.new(1), Settings { warm_up_draws: 0 })
  run = chain.sample((_, edit _gradient) => F64.nan(), 100_000, spacing: 11)
  listed = nuts.report([run]).divergences.map(item => item.draw)
  if listed != List.filled_by(1_100_000, i => i) {
    fail Wrong { what: "the {listed.size} divergences aren't each draw in order" }
  }
}

fn main() {
  many_parameters()
  many_correlations()
  deep_trajectory()
  long_unmixed_chains()
  report_on_many(4, 250_000)
  report_on_many(20_000, 10)  // slow/many_chains.stet has 100,000.
  many_linked_chains()
  many_skipped_divergences()
}
