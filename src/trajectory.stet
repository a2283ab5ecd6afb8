// One transition of the multinomial No-U-Turn sampler (Hoffman and Gelman 2014, Betancourt 2017).
//
// The trajectory doubles, forward or backward at random, and each new half is called a branch. The
// target is preserved because every reason to stop is a fact about a node of the trajectory's
// binary tree, wherever in it the chain began. A branch that has such a node is thrown away whole.
import random { Rng }
import ./bounds { Bounds, is_inside, maps_inside }
import ./correlations { Correlations }
import ./dynamics { Cause, Particle, Site, calls_made, were_answers_finite, were_energies_within }
import ./spans { Spans }

// 2^62 is the largest power of two that fits in an Int.
pub type Depth = Int where 1 <= it <= 62

pub data Limits {
  max_depth: Depth,
  max_energy_error: F64,
  // Whether to go on after the energy falls by more than that, which is reported either way. Going
  // on doesn't preserve the target, but a chain that starts far out needs it to come in.
  follows_falls: Bool = false,
}

// A parameter's position moves by about `step_size` times its scale in each step.
pub data Tuning { step_size: F64, scales: List<F64>, correlations: Correlations? = none }
  where correlations is none or correlations?.rows.size == scales.size

pub fn Tuning.is_usable(self) -> Bool {
  0.0 < @step_size < F64.infinity() and @scales.all(scale => 0.0 < scale < F64.infinity())
}

pub spec fn Tuning.keeps_table_of(self, before: Tuning) -> Bool {
  identical(@correlations, before.correlations)
    and (@correlations is none or identical(@scales, before.scales))
}

// `point` is where the trajectory first met trouble. It may not be finite, or inside the bounds.
pub data Divergence { cause: Cause, point: List<F64> }

// The lowest and highest energies of all the states that were met, including any thrown away.
pub data EnergyRange { low: F64, high: F64 }

// Takes in an energy, and returns the new width.
fn EnergyRange.widen(edit self, energy: F64) -> F64 {
  if energy < @low { @low = energy }
  if energy > @high { @high = energy }
  @high - @low
}

// Whether this holds every energy that has been worked out so far, and is no wider than the limit.
pub spec fn EnergyRange.shows_no_error(self, limit: F64) -> Bool {
  were_energies_within(@low, @high) and not (@high - @low > limit)
}

pub data Transition {
  site: Site,
  divergence: Divergence?,
  hit_depth_limit: Bool,
  gradient_calls: Int,
  acceptance: F64,
  energy_range: EnergyRange,
  start_energy: F64,
  // Where the last step landed. If it met a fault, this is only partly worked out.
  last_tried: Site,
}

// Whether any of the tests for a U-turn so far has found one.
spec fn has_any_span_turned() -> Bool {
  any Spans.merge returned has_turned { has_turned }
}

// Moves on from a new particle, whose momentum was drawn from a standard normal.
pub fn transition<E>(
  take start: Particle,
  bounds: [Bounds],
  tuning: Tuning,
  limits: Limits,
  edit rng: Rng,
  density: fn([F64], edit [F64]) -> F64 fails E,
) -> Transition fails E {
  require limits.max_energy_error >= 0.0

  claim if succeeds and maps_inside(old start.site.position, bounds) {
    result.site.is_within(bounds) and result.site.was_answered()
  }

  claim before dynamics.call_density(point) { is_inside(point, bounds) }
  claim dynamics.call_density.calls.size <= 1 << limits.max_depth
  claim if succeeds { result.gradient_calls == dynamics.call_density.calls.size }
  claim if succeeds and result.divergence is none { were_answers_finite() }
  claim if succeeds and result.divergence is none {
    result.energy_range.shows_no_error(limits.max_energy_error)
  }

  // It's marked only if nothing but the limit stopped it, and always if nothing else did.
  claim if succeeds and result.hit_depth_limit {
    not has_any_span_turned() and (result.divergence is none or limits.follows_falls)
  }

  claim if succeeds and result.divergence is none and not has_any_span_turned() {
    result.hit_depth_limit
  }

  // Evaluating the start again costs a call, but leaves a chain with no cache that could go stale.
  var particle = take start
  fault = particle.evaluate(bounds, density)
  var path = Trajectory.new(particle, tuning.step_size, limits)
  path.gradient_calls += calls_made(fault)
  if fault is some(cause) {
    path.report(cause)
    return path.finish(hit_depth_limit: false)
  }

  for depth in 0..limits.max_depth {
    invariant path.kept.site.is_within(bounds) and path.kept.site.was_answered()
    invariant path.gradient_calls == dynamics.call_density.calls.size <= 1 << depth

    // A non-finite answer is never left unreported.
    invariant path.divergence is not none or were_answers_finite()

    if rng.chance(0.5) { path.reverse() }
    is_whole = path.grow_branch(1 << depth, bounds, tuning, edit rng, density)
    if not is_whole or not path.keep_branch(edit rng) { return path.finish(hit_depth_limit: false) }
  }

  path.finish(hit_depth_limit: true)
}

// The energies of some states. Each state weighs exp(low - energy), so the total can't overflow.
type Energies { low: F64, high: F64, weight: F64 }

fn Energies.of(energy: F64) -> Energies { Energies { low: energy, high: energy, weight: 1 } }

fn Energies.join(self, other: Energies) -> Energies {
  high = max(@high, other.high)
  if @low <= other.low {
    Energies { low: @low, high, weight: @weight + other.weight * (@low - other.low).exp() }
  } else {
    Energies { low: other.low, high, weight: other.weight + @weight * (other.low - @low).exp() }
  }
}

// How many times as likely these states are as the others.
fn Energies.odds(self, other: Energies) -> F64 { @weight / other.weight * (other.low - @low).exp() }

// Some consecutive states, and one of them that was chosen at random.
type Sample { energies: Energies, site: Site }

type Trajectory {
  tip: Particle,  // The end that's growing.
  tail: Particle,
  step: F64,  // This is negative while the trajectory grows backward in time.
  spans: Spans,
  kept: Sample,
  branch: Sample,
  start_energy: F64,
  energy_range: EnergyRange,
  limits: Limits,
  steps: Int = 0,
  gradient_calls: Int = 0,
  acceptance_sum: F64 = 0,
  divergence: Divergence? = none,
}

fn Trajectory.new(start: Particle, step: F64, limits: Limits) -> Trajectory {
  var spans = Spans.new()
  spans.push(start.momentum)
  kept = Sample { energies: Energies.of(start.energy), site: start.site }
  Trajectory {
    tip: start,
    tail: start,
    step,
    spans,
    kept,
    branch: kept,
    start_energy: start.energy,
    energy_range: EnergyRange { low: start.energy, high: start.energy },
    limits,
  }
}

fn Trajectory.reverse(edit self) {
  swap(edit @tip, edit @tail)
  @spans.reverse()
  @step = -@step
}

// Takes `size` steps from the tip. Returns false as soon as the branch has to be thrown away.
fn Trajectory.grow_branch<E>(
  edit self,
  size: Int,
  bounds: [Bounds],
  tuning: Tuning,
  edit rng: Rng,
  density: fn([F64], edit [F64]) -> F64 fails E,
) -> Bool fails E {
  require @energy_range.low <= @energy_range.high

  claim identical(@kept, old @kept)
  claim if succeeds and result and size > 0 {
    @branch.site.is_within(bounds) and @branch.site.was_answered()
  }

  claim before dynamics.call_density(point) { is_inside(point, bounds) }
  claim dynamics.call_density.calls.size <= max(size, 0)
  claim if succeeds {
    @gradient_calls == old @gradient_calls + dynamics.call_density.calls.size
  }

  claim if succeeds and @divergence is none { old @divergence is none and were_answers_finite() }
  claim if succeeds and result { not has_any_span_turned() }
  claim if succeeds and not result { @divergence is not none or has_any_span_turned() }

  claim identical(@limits, old @limits)
  claim @energy_range.low <= old @energy_range.low and old @energy_range.high <= @energy_range.high
  claim if succeeds and @divergence is none and size > 0 {
    @energy_range.shows_no_error(@limits.max_energy_error)
  }

  for done in 0..size {
    invariant @energy_range.low <= old @energy_range.low
      and old @energy_range.high <= @energy_range.high
    invariant if @divergence is none { were_energies_within(@energy_range.low, @energy_range.high) }

    // The range is tested each time that it widens.
    invariant if @divergence is none and done > 0 {
      @energy_range.shows_no_error(@limits.max_energy_error)
    }

    // The first step replaces the previous branch's site, and only a sound state is ever chosen.
    invariant done == 0 or (@branch.site.is_within(bounds) and @branch.site.was_answered())

    fault = @tip.leapfrog(@step, tuning.scales, tuning.correlations, bounds, density)
    @steps += 1
    @gradient_calls += calls_made(fault)
    if fault is some(cause) {
      @report(cause)
      return false
    }

    @acceptance_sum += acceptance(@start_energy, @tip.energy)
    @add_tip_to_branch(is_first: done == 0, edit rng)
    error = @energy_range.widen(@tip.energy)
    if error > @limits.max_energy_error {
      @report(:energy_error(error))
      if @is_branch_ruined() { return false }
    }

    @spans.push(@tip.momentum)
    for _ in 0..u64(done + 1).trailing_zeros() {
      if @spans.merge() { return false }
    }
  }

  true
}

// A step's Metropolis acceptance probability, which only steers warm-up. A rise that rounding could
// have made isn't counted, since no smaller step would get rid of it.
fn acceptance(start_energy: F64, energy: F64) -> F64 {
  rounding = 2.0 * F64.epsilon() * start_energy.abs()
  min(1.0, (start_energy - energy + rounding).exp())
}

// Only an error within the branch can rule it out. If one between it and the older states could,
// whether a state can be reached would depend on where the chain began.
fn Trajectory.is_branch_ruined(self) -> Bool {
  base = if @limits.follows_falls { @start_energy } else { @branch.energies.low }
  @branch.energies.high - base > @limits.max_energy_error
}

// Leaves each of the branch's states chosen in proportion to its weight.
fn Trajectory.add_tip_to_branch(edit self, is_first: Bool, edit rng: Rng) {
  tip = Energies.of(@tip.energy)
  @branch.energies = if is_first { tip } else { @branch.energies.join(tip) }
  if is_first or rng.float() < tip.odds(@branch.energies) { @branch.site = @tip.site }
}

// Adds a whole branch to the trajectory, and returns whether that may double again.
fn Trajectory.keep_branch(edit self, edit rng: Rng) -> Bool {
  // Favoring the new half moves the chain further, and still preserves the target.
  if rng.float() < @branch.energies.odds(@kept.energies) {
    swap(edit @kept.site, edit @branch.site)
  }

  @kept.energies = @kept.energies.join(@branch.energies)
  has_turned = @spans.merge()
  not has_turned and (@divergence is none or @limits.follows_falls)
}

fn Trajectory.report(edit self, cause: Cause) {
  if @divergence is none { @divergence = Divergence { cause, point: @tip.site.point } }
}

fn Trajectory.finish(take self, hit_depth_limit: Bool) -> Transition {
  Transition {
    site: @kept.site,
    divergence: @divergence,
    hit_depth_limit,
    energy_range: @energy_range,
    start_energy: @start_energy,
    last_tried: @tip.site,
    gradient_calls: @gradient_calls,
    acceptance: if @steps == 0 { 0 } else { @acceptance_sum / F64(@steps) },
  }
}
