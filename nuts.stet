// Draws samples from a continuous distribution with the No-U-Turn sampler.
//
// A *density* is a function that takes a point, writes the gradient of the log density there, and
// returns the log density, give or take a constant. The gradient starts as zeros. Both are in the
// parameters' own units, since the package adds the Jacobian for any bounds.
pub module

part links, progress, report, streams

import bitset { BitSet }
import bytes { Bytes }
import json { Json }
import random { Rng }
import ./src/bounds { Bounds, is_inside, maps_inside }
import ./src/correlations as tables
import ./src/diagnostics { Findings }
import ./src/dynamics { Particle }
import ./src/trajectory { Limits }
import ./src/warm_up { Tuner }

pub type Cause = dynamics.Cause
pub type Correlations = tables.Correlations
pub type BadTable = tables.BadTable
pub type Divergence = trajectory.Divergence
pub type Depth = trajectory.Depth
pub type Tuning = trajectory.Tuning
pub type Positive = F64 where 0.0 < it <= F64.max_value()
pub type Acceptance = F64 where 0.0 < it < 1.0
pub type Spacing = Int where it >= 1

pub data Parameter {
  start: F64,
  // A value is always strictly between these.
  low: F64 = -F64.infinity(),
  high: F64 = F64.infinity(),
  // A guess at the standard deviation. With one bound it's that of the log of the distance from the
  // bound, and with two it's that of the log odds.
  scale: Positive = 1,
}

pub data Settings {
  // With 0, the chain keeps the step size, the scales and any correlations that it was given.
  warm_up_draws: Size = 1000,
  // A higher target gives smaller steps, which are slower but diverge less. At the customary 0.8,
  // even an exponential distribution diverges about once in a thousand draws.
  target_acceptance: Acceptance = 0.9,
  // A draw calls the density at most 2^max_depth times.
  max_depth: Depth = 10,
  // A trajectory diverges if its highest and lowest energies are further apart than this.
  max_energy_error: Positive = 1000,
  // Warm-up starts from this.
  step_size: Positive = 1,
  // Whether warm-up learns the correlation of every pair of parameters, along with the scales.
  learns_correlations: Bool = false,
}

// Why a chain can't start. Parameters are numbered from 0.
pub type BadStart = no_parameters | outside_bounds(Int) | diverges(Cause) | bad_table(BadTable)

BadStart is Shown {
  fn text(self) -> Text {
    match self {
      :no_parameters => "a chain needs at least one parameter"
      :outside_bounds(index) => "parameter {index} doesn't start strictly between its bounds"
      :diverges(cause) => "at the starting point, {cause}"
      :bad_table(fault) => "{fault}"
    }
  }
}

// The state of the generator that a chain was started with. A report counts such states as one
// stream if they're only a few numbers apart.
pub type Stream = RngState

pub data Draw {
  index: Size,       // How many draws the chain had made before this one.
  is_warm_up: Bool,  // If so, it doesn't follow the target, and is no use for estimates.
  point: List<F64>,
  log_density: F64,
  // A draw whose trajectory diverged is still one of the chain's, so keep it with the others.
  divergence: Divergence?,
  hit_depth_limit: Bool,
  gradient_calls: Int,
  acceptance: F64,  // The mean Metropolis acceptance probability of the trajectory's steps.
  // Each draw has its chain's stream, so that any run made from it does. It's none if that's
  // unknown.
  stream: Stream? = none,
}

// `draw` is the index of the draw that diverged.
pub data SkippedDivergence { draw: Size, divergence: Divergence }

// The trouble met by the draws that a spacing left out. It's all that a run keeps of them.
pub data Skipped { divergences: List<SkippedDivergence> = [], depth_limit_hits: Size = 0 }

fn Skipped.add(edit self, take draw: Draw) {
  claim @divergences.is_empty() == (old @divergences.is_empty() and old draw.divergence is none)

  if draw.hit_depth_limit { @depth_limit_hits += 1 }
  if draw.divergence is some(divergence) {
    @divergences.push(SkippedDivergence { draw: draw.index, divergence })
  }
}

// Some of one chain's draws, in order. Those from warm-up are kept for the divergences they report.
pub data Run { warm_up: List<Draw> = [], draws: List<Draw> = [], skipped: Skipped = Skipped {} }

pub fn Run.add(edit self, take draw: Draw) {
  claim @has_no_divergence() == ((old self).has_no_divergence() and old draw.divergence is none)
  claim identical(
    @warm_up,
    if old draw.is_warm_up { old @warm_up + [old draw] } else { old @warm_up },
  )
  claim identical(@draws, if old draw.is_warm_up { old @draws } else { old @draws + [old draw] })
  claim identical(@skipped, old @skipped)

  if draw.is_warm_up { @warm_up.push(draw) } else { @draws.push(draw) }
}

// Adds the draws that the same chain made next.
pub fn Run.append(edit self, take later: Run) {
  claim identical(@warm_up, old @warm_up + old later.warm_up)
  claim identical(@draws, old @draws + old later.draws)
  claim identical(@skipped.divergences, old @skipped.divergences + old later.skipped.divergences)
  claim @skipped.depth_limit_hits
    == old @skipped.depth_limit_hits + old later.skipped.depth_limit_hits

  @warm_up.append(later.warm_up)
  @draws.append(later.draws)
  @skipped.divergences.append(later.skipped.divergences)
  @skipped.depth_limit_hits += later.skipped.depth_limit_hits
}

// One parameter's value in each draw after warm-up.
pub fn Run.values(self, parameter: Size) -> List<F64> {
  require every draw in @draws { parameter < draw.point.size }

  claim result.size == @draws.size
    and every i, draw in @draws { identical(result[i], draw.point[parameter]) }

  @draws.map(draw => draw.point[parameter])
}

spec fn Run.has_no_divergence(self) -> Bool {
  (every draw in @warm_up { draw.divergence is none })
    and (every draw in @draws { draw.divergence is none })
    and @skipped.divergences.is_empty()
}

pub Draw is Bytes, Json { is_saved = true }
pub Run is Bytes, Json { is_saved = true }

// An Rng is saved as these words, and isn't read back if they're all 0. No real one is, but its
// type doesn't say so. This one does, which is why every Chain can be proved to read back.
type RngState = (u64, u64, u64, u64) where it != (0, 0, 0, 0)

// Everything that a chain's next draw depends on, apart from the density. To stop one, encode it as
// bytes or JSON. To resume it, decode that and carry on with the same density.
pub type Chain {
  pub readonly settings: Settings,
  pub readonly tuning: Tuning,
  pub readonly draws_made: Size,
  bounds: List<Bounds>,
  position: List<F64>,
  rng: RngState,
  tuner: Tuner,
  // This is none if the chain was saved before streams were recorded. `rng` can't stand in for it,
  // since that has moved on.
  stream: Stream? = none,
}
  claim @tuning.scales.size == @bounds.size, "must have a scale for each parameter"
  claim @tuner.spreads.size == @bounds.size, "must have warm-up sums for each parameter"
  claim @tuning.is_usable(), "must have a positive step size and scales"
  claim maps_inside(@position, @bounds), "must be inside its bounds"
  // The bounds, settings and stream never change, and nor does the tuning once warm-up is over.
  claim every pub method {
    identical(@bounds, old @bounds)
      and identical(@settings, old @settings)
      and @stream == old @stream
      and ((old self).is_warming_up() or (not @is_warming_up() and identical(@tuning, old @tuning)))
  }
  // A chain that isn't learning correlations keeps its table and that table's scales, or has none.
  claim every pub method {
    @settings.learns_correlations or @tuning.keeps_table_of(old @tuning)
  }

pub Chain is Bytes, Json { is_saved = true }

// The chain keeps `rng`, so give each chain its own, as `random.stream(seed, index)` does. This
// calls the density once, to check the starting point.
//
// `correlations` has a row and a column for each parameter, in the same terms as the scales.
pub fn Chain.new<E>(
  parameters: [Parameter],
  density: fn([F64], edit [F64]) -> F64 fails E,
  take rng: Rng,
  settings: Settings = Settings {},
  correlations: List<List<F64>>? = none,
) -> Chain fails BadStart | E {
  claim if succeeds {
    result.bounds.size == parameters.size and every i, parameter in parameters {
      result.bounds[i].low == parameter.low and result.bounds[i].high == parameter.high
    }
  }

  claim if succeeds {
    result.draws_made == 0
      and result.rng == (old rng).stand_in()
      and result.stream == some(result.rng)
      and identical(result.settings, settings)
      and result.tuning.step_size == settings.step_size
      and every i, parameter in parameters { result.tuning.scales[i] == parameter.scale }
  }

  claim if succeeds { identical(result.tuning.correlations?.rows, correlations) }
  claim if succeeds and correlations is some(rows) { tables.is_well_formed(rows, parameters.size) }

  claim before dynamics.call_density(point) {
    point.size == parameters.size
      and every i, parameter in parameters { parameter.low < point[i] < parameter.high }
  }

  if parameters.is_empty() { fail BadStart.no_parameters }
  bounds = parameters.map(parameter => Bounds { low: parameter.low, high: parameter.high })
  var position = List<F64>()
  for index, parameter in parameters {
    if not bounds[index].has(parameter.start) { fail BadStart.outside_bounds(index) }
    position.push(bounds[index].position_of(parameter.start))
  }

  var checked: Correlations? = none
  if correlations is some(rows) {
    checked = Correlations.new(rows, parameters.size) catch fault { fail BadStart.bad_table(fault) }
  }

  var at_rest = Particle.new(position, List.filled(position.size, 0.0))
  if at_rest.evaluate(bounds, density) is some(cause) { fail BadStart.diverges(cause) }

  scales: List<F64> = parameters.map(parameter => parameter.scale)
  tuning = Tuning { step_size: settings.step_size, scales, correlations: checked }
  Chain {
    settings,
    tuning,
    draws_made: 0,
    bounds,
    position,
    rng: rng.stand_in(),
    tuner: Tuner.new(tuning),
    stream: rng.stand_in(),
  }
}

pub fn Chain.is_warming_up(self) -> Bool {
  claim result == (@draws_made < @settings.warm_up_draws)

  @draws_made < @settings.warm_up_draws
}

// Finishes any warm-up that's left, and then makes `count * spacing` draws, and keeps the last of
// each `spacing`. If the density fails, so does this, and the chain is left as it was.
pub fn Chain.sample<E>(
  edit self,
  density: fn([F64], edit [F64]) -> F64 fails E,
  count: Size,
  spacing: Spacing = 1,
) -> Run fails E {
  claim if fails { identical(self, old self) }
  claim if succeeds { result.draws.size == count and not @is_warming_up() }
  claim if succeeds {
    every draw in result.draws { not draw.is_warm_up and is_inside(draw.point, @bounds) }
  }

  claim if succeeds {
    every draw in result.warm_up { is_inside(draw.point, @bounds) }
  }

  claim if succeeds {
    every draw in result.draws { draw.stream == @stream }
  }

  claim before dynamics.call_density(point) { is_inside(point, old @bounds) }
  claim if succeeds and result.has_no_divergence() { dynamics.were_answers_finite() }

  // It makes the draws that calls of `next` would, and leaves the chain where they would.
  // progress.stet has the terms for that.
  claim if succeeds { result.warm_up.size == (old self).warm_up_left() }
  claim if succeeds {
    if (old self).after(result.warm_up.size + count * spacing, density) is some(progress) {
      progress.draws.size == count * spacing and progress.matches_spaced(self, result, spacing)
    }
  }

  var chain = self, run = Run {}
  while chain.is_warming_up() {
    decreases chain.settings.warm_up_draws - chain.draws_made
    invariant run.draws.is_empty() and run.warm_up.size + chain.warm_up_left() == @warm_up_left()
    invariant if @after(run.warm_up.size, density) is some(progress) {
      progress.matches(chain, run)
    }

    run.add(chain.next(density))
  }

  for done in 0..count {
    invariant run.draws.size == done and not chain.is_warming_up()
    invariant if run.has_no_divergence() { dynamics.were_answers_finite() }
    invariant if @after(run.warm_up.size + done * spacing, density) is some(progress) {
      progress.draws.size == done * spacing and progress.matches_spaced(chain, run, spacing)
    }

    for skips in 0..spacing - 1 {
      invariant run.draws.size == done and not chain.is_warming_up()
      invariant if run.has_no_divergence() { dynamics.were_answers_finite() }
      invariant if @after(run.warm_up.size + done * spacing + skips, density) is some(progress) {
        progress.draws.size == done * spacing + skips
          and progress.matches_spaced(chain, run, spacing)
      }

      run.skipped.add(chain.next(density))
    }

    run.add(chain.next(density))
  }

  self = chain
  run
}

// Makes one draw, which may be part of warm-up. If the density fails, so does this, and the chain
// is left as it was.
pub fn Chain.next<E>(edit self, density: fn([F64], edit [F64]) -> F64 fails E) -> Draw fails E {
  claim if fails { identical(self, old self) }
  claim if succeeds {
    @draws_made == old @draws_made + 1 and result.is_warm_up == (old self).is_warming_up()
  }

  // The transition starts where the chain is, and uses its tuning and its settings.
  claim before trajectory.transition(start, bounds, tuning, limits) {
    identical(start.site.position, old @position)
      and identical(bounds, old @bounds)
      and identical(tuning, old @tuning)
      and limits.max_depth == old @settings.max_depth
      and limits.max_energy_error == old @settings.max_energy_error
      and limits.follows_falls == (old self).is_warming_up()
  }

  // There's one transition, and the draw passes on what it found.
  claim trajectory.transition.calls.size <= 1
  claim if succeeds {
    result.index == old @draws_made and any trajectory.transition(rng: advanced) returned moved {
      identical(@position, moved.site.position)
        and @rng == advanced.stand_in()
        and identical(result.point, moved.site.point)
        and identical(result.divergence, moved.divergence)
        and result.hit_depth_limit == moved.hit_depth_limit
    }
  }

  claim if succeeds { result.stream == @stream }
  claim if succeeds { dynamics.was_answered(result.point, result.log_density) }
  claim if succeeds { is_inside(result.point, @bounds) }
  claim before dynamics.call_density(point) { is_inside(point, old @bounds) }
  claim dynamics.call_density.calls.size <= 1 << old @settings.max_depth
  claim if succeeds { result.gradient_calls == dynamics.call_density.calls.size }
  claim if succeeds and result.divergence is none { dynamics.were_answers_finite() }
  claim if succeeds and result.divergence is none {
    any trajectory.transition returned moved {
      moved.energy_range.shows_no_error(@settings.max_energy_error)
    }
  }

  var rng = Rng.from_stand_in(@rng) else panic("only a state of zeros is refused")
  var momentum = List.filled(@position.size, 0.0)
  for edit part in momentum { part = rng.normal() }
  start = Particle.new(@position, momentum)
  moved = trajectory.transition(start, @bounds, @tuning, @limits(), edit rng, density)

  index = @draws_made
  is_warm_up = @is_warming_up()
  if is_warm_up {
    @tuner.learn(
      index,
      @settings.warm_up_draws,
      @settings.target_acceptance,
      @settings.learns_correlations,
      moved,
      edit @tuning,
    )
  }

  @rng = rng.stand_in()
  @position = moved.site.position
  @draws_made += 1
  Draw {
    index,
    is_warm_up,
    point: moved.site.point,
    log_density: moved.site.log_density,
    divergence: moved.divergence,
    hit_depth_limit: moved.hit_depth_limit,
    gradient_calls: moved.gradient_calls,
    acceptance: moved.acceptance,
    stream: @stream,
  }
}

fn Chain.limits(self) -> Limits {
  Limits {
    max_depth: @settings.max_depth,
    max_energy_error: @settings.max_energy_error,
    follows_falls: @is_warming_up(),
  }
}
