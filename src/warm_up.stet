// Tunes a chain from its own draws. All of its state is data, so it can stop at any draw.
//
// The step size is tuned throughout. After an opening in which the chain finds the bulk of the
// target, the scales, and the correlations if those are wanted, are estimated afresh in each of a
// series of windows that double in length. A closing stretch then fits the step size to the last
// ones. windows.stet has that schedule.
//
// Warm-up also steps in to free a chain, in three ways:
// - If it starts very far off, all of the above waits until it has come in (descent.stet).
// - If a parameter's steps are all lost in rounding, the end of the window lengthens them.
// - If a new scale is far wider than its window's draws, it's put on trial, and any later draw of
//   warm-up may withdraw it (trial.stet).
part trial

import ./covariance { Moments }
import ./descent
import ./dynamics { Site }
import ./step_size { StepSearch }
import ./trajectory { Transition, Tuning }
import ./windows { window_around }

pub data Tuner {
  search: StepSearch,
  spreads: List<Sums>,  // One for each parameter. Saved chains have them under this name.
  // The sums for every pair of parameters. They take far more memory than the rest, so they're only
  // there during a window, in a warm-up that learns correlations.
  moments: Moments? = none,
  arrival: Size = 0,  // The index after the last draw of a descent, or 0 if there hasn't been one.
} where moments is none or moments?.position_means.size == spreads.size

pub fn Tuner.new(tuning: Tuning) -> Tuner {
  sums = List.filled(tuning.scales.size, Sums {})
  Tuner { search: StepSearch.new(tuning.step_size), spreads: sums }
}

// Adjusts the tuning after the draw that has this index, in a warm-up of `length` draws.
pub fn Tuner.learn(
  edit self,
  index: Size,
  length: Size,
  target_acceptance: F64,
  learns_correlations: Bool,
  moved: Transition,
  edit tuning: Tuning,
) {
  require index < length

  claim if (old tuning).is_usable() { tuning.is_usable() }
  claim tuning.scales.size == old tuning.scales.size and @spreads.size == old @spreads.size
  claim learns_correlations or tuning.keeps_table_of(old tuning)

  next_step = @search.learn(target_acceptance - moved.acceptance)
  propose(edit tuning.step_size, if index + 1 == length { @search.best() } else { next_step })

  if descent.is_under_way(moved, index, @arrival) { @start_over(index, moved.site, edit tuning) }
  if may_change_scales(tuning, learns_correlations) { @review_trials(moved, edit tuning) }

  window = window_around(index, length, @arrival) else return
  count = F64(index + 1 - window.start)
  if learns_correlations and @moments is none { @moments = Moments.new(@spreads.size) }
  @observe(moved.site, tuning.scales, count)
  if index + 1 == window.end {
    @end_window(count, target_acceptance, learns_correlations, edit tuning)
  }
}

// A table that isn't being learned keeps its scales, since it's little use with any others.
fn may_change_scales(tuning: Tuning, learns_correlations: Bool) -> Bool {
  learns_correlations or tuning.correlations is none
}

// Nothing that was learned further up a slope holds lower down. The search would be slow to forget
// its small steps, and the steepest gradients would swamp the rest of their window.
fn Tuner.start_over(edit self, index: Size, site: Site, edit tuning: Tuning) {
  propose(edit tuning.step_size, descent.next_step(site, tuning))
  @search = StepSearch.new(tuning.step_size)
  @spreads.fill(Sums {})
  @moments = none
  @arrival = index + 1
}

fn Tuner.observe(edit self, site: Site, scales: [F64], count: F64) {
  for i, scale in scales {
    @spreads[i].add(site.position[i] / scale, site.gradient[i] * scale, count)
  }

  if edit @moments is some(moments) { moments.add(site.position, site.gradient, scales, count) }
}

// Retunes from the window that has just had the last of its `count` draws.
fn Tuner.end_window(
  edit self,
  count: F64,
  target_acceptance: F64,
  learns_correlations: Bool,
  edit tuning: Tuning,
) {
  claim if (old tuning).is_usable() { tuning.is_usable() }
  claim tuning.scales.size == old tuning.scales.size and @spreads.size == old @spreads.size
  claim learns_correlations or tuning.keeps_table_of(old tuning)

  evidence = @take_evidence(count, tuning.scales)
  if may_change_scales(tuning, learns_correlations) {
    least_growth = if learns_correlations and evidence.moments is some(moments) {
      evidence.learn_scales_and_table(moments, edit tuning)
    } else {
      evidence.learn_scales(edit tuning.scales)
    }

    // The parameter that was narrowest for its scale limited the step, so it keeps the same stride.
    @restart_search(evidence.step_size / least_growth, target_acceptance, edit tuning.step_size)
    evidence.lengthen_lost_steps(tuning.step_size, edit tuning.scales)
    @open_trials(evidence, tuning.scales)
  } else {
    @restart_search(evidence.step_size, target_acceptance, edit tuning.step_size)
  }
}

// The sums over a whole window, with the scales and the step size that its draws were made with.
type Evidence {
  sums: List<Sums>,
  moments: Moments?,
  count: F64,
  scales: List<F64>,
  step_size: F64,  // The one that the search had settled on.
}

// Leaves empty sums for the next window.
fn Tuner.take_evidence(edit self, count: F64, scales: [F64]) -> Evidence {
  moments = @moments.take()
  sums = replace(edit @spreads, List.filled(@spreads.size, Sums {}))
  Evidence { sums, moments, count, scales, step_size: @search.best() }
}

// Returns the least that any scale was multiplied by.
fn Evidence.learn_scales(self, edit scales: [F64]) -> F64 {
  claim if are_usable(old scales) { are_usable(scales) }

  var least_growth = F64.infinity()
  for i, sums in @sums {
    propose(edit scales[i], @scales[i] * sums.scale(@count))
    least_growth = min(least_growth, scales[i] / @scales[i])
  }

  least_growth
}

// Returns about the least that the deviation in any direction was multiplied by.
fn Evidence.learn_scales_and_table(self, moments: Moments, edit tuning: Tuning) -> F64 {
  claim if (old tuning).is_usable() { tuning.is_usable() }

  estimate = moments.estimate(@count, tuning.correlations) else return 1
  for i, growth in estimate.growths { propose(edit tuning.scales[i], @scales[i] * growth) }
  tuning.correlations = estimate.correlations
  estimate.least_growth
}

fn Tuner.restart_search(edit self, from: F64, target_acceptance: F64, edit step_size: F64) {
  propose(edit step_size, from)

  // Acceptance can beat a high target only by a little, so the search climbs very slowly, though it
  // falls fast. One that's far below starts over from above, with a step of at least a whole scale.
  if @search.is_far_too_small(target_acceptance) {
    propose(edit step_size, max(step_size, 1.0))
    @search = StepSearch.new(step_size)
  } else {
    @search = StepSearch.near(step_size)
  }
}

// This much of a position is 16 to 32 of its last digit, so most steps of that size will show.
const least_stride = 16.0 * F64.epsilon()

// A parameter that didn't move may have lost every step in rounding, so it needs longer ones.
fn Evidence.lengthen_lost_steps(self, step_size: F64, edit scales: [F64]) {
  claim if are_usable(old scales) { are_usable(scales) }

  for i, sums in @sums {
    if sums.has_moved() { continue }
    position = sums.mean * @scales[i]
    growth = least_stride * position.abs() / (step_size * @scales[i])

    // A power of two is undone exactly, where any other rounding would pass for a move.
    if growth > 1.0 {
      propose(edit scales[i], @scales[i] * growth.log2().ceil().exp2())
    }
  }
}

// An estimate can overflow or vanish, as when the chain is stuck. The old value is then the best
// that there is, and the draws themselves report the trouble.
fn propose(edit value: F64, estimate: F64) {
  if 0.0 < estimate < F64.infinity() { value = estimate }
}

spec fn are_usable(scales: [F64]) -> Bool {
  every scale in scales { 0.0 < scale < F64.infinity() }
}

// Running sums for one parameter over one window, in units of its current scale.
pub data Sums {
  mean: F64 = 0,
  squared_deviations: F64 = 0,
  squared_gradients: F64 = 0,
  // That scale's trial, while it lasts. Saved chains have it under this name.
  guess: Trial? = none,
}

// `count` includes this draw. Welford's update keeps a small variance accurate beside a large mean.
fn Sums.add(edit self, position: F64, gradient: F64, count: F64) {
  deviation = position - @mean
  @mean += deviation / count
  @squared_deviations += deviation * (position - @mean)
  @squared_gradients += gradient * gradient
}

// For a normal target, the positions' standard deviation and the inverse of the gradients' are the
// same. Their geometric mean is good long before the chain has crossed a wide parameter, and needs
// no prior guess that would depend on the user's units.
fn Sums.scale(self, count: F64) -> F64 {
  is_flat = @squared_gradients == 0.0
  if is_flat {
    @deviation(count)
  } else {
    (@squared_deviations.sqrt() / @squared_gradients.sqrt()).sqrt()
  }
}

fn Sums.deviation(self, count: F64) -> F64 { (@squared_deviations / count).sqrt() }

fn Sums.has_moved(self) -> Bool { @squared_deviations != 0.0 }

// Puts the sums in units of a scale that's this many times smaller. The ratio's square may
// overflow.
fn Sums.divide_scale(edit self, ratio: F64) {
  @mean *= ratio
  @squared_deviations = @squared_deviations * ratio * ratio
  @squared_gradients = @squared_gradients / ratio / ratio
}
