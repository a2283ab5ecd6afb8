// Brings a chain in from so far off that the last digit of its energy is worth more than 1.
//
// Acceptance says little there, and on an exponential slope the step has to grow with every draw,
// faster than any search would let it. So each step is worked out from the slope instead.
import ./dynamics { Site }
import ./trajectory { Transition, Tuning }

// Below this, an ordinary warm-up is quick to finish the job.
const low_energy = 1000.0

// Whether the draw with this index began or carried on a descent. One goes on for as long as each
// draw halves the energy, so a huge constant in the log density can't prolong it.
pub fn is_under_way(moved: Transition, index: Size, arrival: Size) -> Bool {
  is_far = moved.start_energy * F64.epsilon() > 1.0
  if index == 0 { return is_far }
  has_halved = -moved.site.log_density < moved.start_energy / 2.0
  has_halved and (is_far or (index == arrival and moved.start_energy > low_energy))
}

// The step that would reach the peak of a normal with this slope, if its log density were 0 there.
// On an exponential, it divides the energy by e^2.
pub fn next_step(site: Site, tuning: Tuning) -> F64 {
  var slope = 0.0
  for i, scale in tuning.scales { slope = slope.hypot(scale * site.gradient[i]) }

  // The last draw may have landed where there's hardly any slope.
  min(2.0 * site.log_density.abs().sqrt() / slope, max(10.0 * tuning.step_size, 1.0))
}
