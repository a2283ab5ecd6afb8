// Judges the runs of one or more chains together.
//
// R-hat averages over the chains, so a few dozen good ones can hide a bad one. That's why a report
// also judges the chains one by one, and names any that's stuck (here), is apart from the rest
// (src/apart.stet), or drifts or barely moves (src/mobility.stet).
part of nuts

pub type Summary = diagnostics.Summary
pub type BadDraws = diagnostics.BadDraws

// The estimates and diagnostics for any one quantity, such as a function of the parameters, given
// each chain's values of it in order.
pub fn summarize(chains: [List<F64>]) -> Summary fails BadDraws { diagnostics.summarize(chains) }

// `chain` is the run's place in the list, and `draw` is the draw's index.
pub data DivergentDraw { chain: Size, draw: Size, divergence: Divergence }

// `share` is how often the chain's value is greater than another chain's, with ties counting half.
pub data ApartChain { parameter: Size, chain: Size, share: F64 }

// `mobility` is near 1 for a sound chain, and near 0 for one that drifts far or barely moves.
pub data UnmixedChain { parameter: Size, chain: Size, mobility: F64 }

pub data Report {
  chains: Size,
  parameters: List<Summary>,
  divergences: List<DivergentDraw>,  // After warm-up, whether the draw was kept or skipped.
  // A few of these are normal, since warm-up tries steps that are too large.
  warm_up_divergences: List<DivergentDraw>,
  depth_limit_hits: Size,  // After warm-up, whether the draw was kept or skipped.
  // The chains in which a parameter kept one value for the first or the last half of the draws.
  stuck_chains: List<Size> = [],
  // Each group of chains that share a random stream, in order.
  shared_streams: List<List<Size>> = [],
  // For each parameter, the chain whose share is farthest from a half, if it's outside 0.35 to
  // 0.65.
  apart_chains: List<ApartChain> = [],
  // For each parameter, every chain that drifts or barely moves, which is a mobility under 0.5.
  unmixed_chains: List<UnmixedChain> = [],
}

// Takes one run from each chain. Warm-up draws count only for their divergences, and skipped draws
// only for those and their hits of the depth limit.
pub fn report(runs: [Run]) -> Report fails BadDraws {
  claim if succeeds {
    every chain, run in runs {
      lists_all(result.divergences, chain, run.draws)
        and lists_skipped(result.divergences, chain, run.skipped)
        and lists_all(result.warm_up_divergences, chain, run.warm_up)
    }
  }

  // It lists nothing else, and its counts are exact.
  claim if succeeds {
    result.chains == runs.size
      and result.divergences.size
        == runs.sum(run => count_divergent(run.draws) + run.skipped.divergences.size)
      and result.warm_up_divergences.size == runs.sum(run => count_divergent(run.warm_up))
      and result.depth_limit_hits
        == runs.sum(run => count_limit_hits(run.draws) + run.skipped.depth_limit_hits)
  }

  // Runs that belong together are never refused.
  claim if runs.first() is some(run) and run.draws.size >= 4 {
    if (every other in runs { other.has_shape(run.draws.size, run.draws[0].point.size) }) {
      succeeds
    }
  }

  // A parameter that never moves is noticed, however many other chains there are.
  claim if succeeds {
    every chain, run in runs {
      if run.has_frozen_parameter() { result.stuck_chains.has(chain) }
    }
  }

  // Chains that share a stream are named together, and no others are. `leaders_of` says which
  // starting states count as one stream.
  claim if succeeds {
    names_sharers(result.shared_streams, runs, leaders_of(starting_states(runs)))
  }

  findings = examine_parameters(runs)
  Report {
    chains: runs.size,
    parameters: findings.map(found => found.summary),
    divergences: divergences_in(runs),
    warm_up_divergences: warm_up_divergences_in(runs),
    depth_limit_hits: runs.sum(run => run.depth_limit_hits()),
    stuck_chains: stuck_chains_in(runs),
    shared_streams: shared_streams(runs, leaders_of(starting_states(runs))),
    apart_chains: findings.filter_map(found => found.apart),
    unmixed_chains: findings.flat_map(found => found.unmixed),
  }
}

// Fails unless every draw after warm-up has the same number.
fn count_parameters(runs: [Run]) -> Size fails BadDraws {
  first_run = runs.first() else fail BadDraws.no_chains
  first = first_run.draws.first() else fail BadDraws.too_few_draws
  if runs.any(run => run.draws.any(draw => draw.point.size != first.point.size)) {
    fail BadDraws.unequal_parameters
  }

  first.point.size
}

fn examine_parameters(runs: [Run]) -> List<Findings> fails BadDraws {
  var findings = List<Findings>()
  for index in 0..count_parameters(runs) {
    invariant index == 0 or every run in runs { run.draws.size >= 4 }

    findings.push(diagnostics.examine(index, runs.map(run => run.values(index))))
  }

  findings
}

fn stuck_chains_in(runs: [Run]) -> List<Size> {
  claim every chain, run in runs {
    if run.draws.size >= 2 and run.has_frozen_parameter() { result.has(chain) }
  }

  var stuck = List<Size>()
  for chain, run in runs {
    if run.is_stuck() { stuck.push(chain) }
  }

  stuck
}

// `summarize` can't make this test, since a quantity such as a rare event may rightly be constant
// in one chain.
fn Run.is_stuck(self) -> Bool {
  claim if @draws.size >= 2 and @has_frozen_parameter() { result }

  half = @draws.size / 2
  has_fixed_parameter(@draws[..half]) or has_fixed_parameter(@draws[@draws.size - half..])
}

fn has_fixed_parameter(draws: [Draw]) -> Bool {
  first = draws.first() else return false
  any index, value in first.point { draws.all(draw => draw.point[index] == value) }
}

// Whether some parameter has the same value in every draw.
spec fn Run.has_frozen_parameter(self) -> Bool {
  @draws.first() is some(first) and any index, value in first.point {
    every draw in @draws { draw.point.get(index) == value }
  }
}

fn Run.depth_limit_hits(self) -> Int {
  @draws.count(draw => draw.hit_depth_limit) + @skipped.depth_limit_hits
}

fn divergences_in(runs: [Run]) -> List<DivergentDraw> {
  claim every chain, run in runs {
    lists_all(result, chain, run.draws) and lists_skipped(result, chain, run.skipped)
  }

  claim result.size == runs.sum(run => count_divergent(run.draws) + run.skipped.divergences.size)

  var found = List<DivergentDraw>()
  for chain, run in runs { found.append(run.divergences_after_warm_up(chain)) }
  found
}

fn warm_up_divergences_in(runs: [Run]) -> List<DivergentDraw> {
  claim every chain, run in runs { lists_all(result, chain, run.warm_up) }
  claim result.size == runs.sum(run => count_divergent(run.warm_up))

  var found = List<DivergentDraw>()
  for chain, run in runs { add_divergences(edit found, chain, run.warm_up) }
  found
}

// The skipped draws' divergences go among the kept ones', where they'd be with no spacing.
fn Run.divergences_after_warm_up(self, chain: Size) -> List<DivergentDraw> {
  claim lists_all(result, chain, @draws) and lists_skipped(result, chain, @skipped)
  claim result.size == count_divergent(@draws) + @skipped.divergences.size

  var found = @skipped.divergences.map(item => DivergentDraw {
    chain,
    draw: item.draw,
    divergence: item.divergence,
  })

  add_divergences(edit found, chain, @draws)

  // A run that was spliced by hand may not be in order of index, and otherwise keeps its own order.
  if not @skipped.divergences.is_empty() { found.sort_by_int(item => item.draw) }
  found
}

fn add_divergences(edit found: List<DivergentDraw>, chain: Size, draws: [Draw]) {
  claim lists_all(found, chain, draws)
  claim found.size == old found.size + count_divergent(draws)
  claim every i, item in old found { identical(found[i], item) }

  for draw in draws {
    if draw.divergence is some(divergence) {
      found.push(DivergentDraw { chain, draw: draw.index, divergence })
    }
  }
}

spec fn count_divergent(draws: [Draw]) -> Int { draws.count(draw => draw.divergence is not none) }
spec fn count_limit_hits(draws: [Draw]) -> Int { draws.count(draw => draw.hit_depth_limit) }

// Whether there are this many draws after warm-up, each with this many finite values.
spec fn Run.has_shape(self, draws: Int, parameters: Int) -> Bool {
  @draws.size == draws and every draw in @draws {
    draw.point.size == parameters and every value in draw.point { value.is_finite() }
  }
}

// Whether each of a chain's draws that diverged is in the list.
spec fn lists_all(found: [DivergentDraw], chain: Int, draws: [Draw]) -> Bool {
  every draw in draws {
    if draw.divergence is some(divergence) {
      any item in found {
        item.chain == chain and item.draw == draw.index and identical(item.divergence, divergence)
      }
    }
  }
}

spec fn lists_skipped(found: [DivergentDraw], chain: Int, skipped: Skipped) -> Bool {
  every entry in skipped.divergences {
    any item in found {
      item.chain == chain
        and item.draw == entry.draw
        and identical(item.divergence, entry.divergence)
    }
  }
}

// These are the thresholds that Vehtari and others (2021) recommend.
const max_r_hat = 1.01
const min_effective_draws_per_chain = 100.0

// Each sign of trouble, as a sentence. Having none doesn't prove that the chains converged.
pub fn Report.warnings(self) -> List<Text> {
  // The thresholds are written out again, so that a slip in a constant is caught.
  spec has_no_bad_draws = @divergences.is_empty() and @depth_limit_hits == 0

  spec has_mixed = every summary in @parameters {
    summary.r_hat <= 1.01
      and summary.folded_r_hat <= 1.01
      and summary.rank_r_hat <= 1.01
      and summary.effective_sample_size >= 100.0 * F64(@chains)
  }

  spec has_no_bad_chains = @stuck_chains.is_empty()
    and @shared_streams.is_empty()
    and @apart_chains.is_empty()
    and @unmixed_chains.is_empty()

  claim result.is_empty() == (has_no_bad_draws and has_no_bad_chains and has_mixed)

  var warnings = List<Text>()
  if @divergences.first() is some(first) {
    count = @divergences.size.with_noun("draw", "draws")
    warnings.push("{count} diverged after warm-up. In the first, {first.divergence.cause}.")
  }

  if @depth_limit_hits > 0 {
    warnings.push("{@depth_limit_hits.with_noun("draw", "draws")} stopped at max_depth.")
  }

  for chain in @stuck_chains {
    warnings.push("Chain {chain} is stuck: a parameter didn't move for half of its draws.")
  }

  for index, summary in @parameters {
    // These ask what's good and not what's bad, so that a NaN gets a warning too.
    r_hat = max(max(summary.r_hat, summary.folded_r_hat), summary.rank_r_hat)
    if not (r_hat <= max_r_hat) {
      warnings.push("Parameter {index} hasn't mixed: its R-hat is {r_hat.to_fixed(3)}.")
    }

    size = summary.effective_sample_size
    if not (size >= min_effective_draws_per_chain * F64(@chains)) {
      warnings.push("Parameter {index} has an effective sample size of only {size.to_fixed(0)}.")
    }
  }

  for found in @unmixed_chains {
    which = "Chain {found.chain} drifts or barely moves in parameter {found.parameter}"
    warnings.push("{which}: its mobility is {found.mobility.to_fixed(3)}.")
  }

  for chains in @shared_streams {
    warnings.push("Chains {in_words(chains)} share a random stream.")
  }

  for found in @apart_chains {
    which = "Chain {found.chain} is apart from the rest in parameter {found.parameter}"
    warnings.push("{which}: its share is {found.share.to_fixed(3)}.")
  }

  warnings
}

// Gives "0, 1 and 2".
fn in_words(numbers: [Size]) -> Text {
  var words = ""
  for i, number in numbers {
    if i > 0 {
      words.add(if i == numbers.size - 1 { " and " } else { ", " })
    }

    words.add_int(number)
  }

  words
}
