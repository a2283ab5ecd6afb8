// Tries out a scale that's far wider than its parameter has been seen to move.
//
// A gentle gradient may mean a wide parameter that the chain hasn't crossed yet, or a flat top with
// steep edges, and a window's draws can't tell which. The next few can: either the parameter goes
// further than it did before, or its trajectories keep running into an edge.
import ./trajectory { Transition }

// What the window before showed of the parameter, which is what warm-up falls back on.
pub data Guess {
  center: F64,
  spread: F64,
  stride: F64,  // The step size times the scale.
  strikes: Size = 0,
}

// One trajectory may fail just because its step was too large, or because of another parameter.
const max_strikes = 5

pub type Verdict = borne_out | undecided | refuted

// Takes the next draw. `scale` is the one that was guessed for this parameter.
pub fn Guess.judge(edit self, moved: Transition, parameter: Size, scale: F64) -> Verdict {
  if (moved.site.position[parameter] - @center).abs() > 4.0 * @spread { return :borne_out }
  if not has_met_edge(moved, parameter, scale) { return :undecided }
  @strikes += 1
  if @strikes < max_strikes { :undecided } else { :refuted }
}

fn has_met_edge(moved: Transition, parameter: Size, scale: F64) -> Bool {
  match moved.divergence?.cause {
    some(:non_finite_density) => true
    some(:unrepresentable(index)) | some(:non_finite_gradient(index)) => index == parameter
    else => {
      has_failed =
        moved.divergence is not none or moved.energy_range.high - moved.start_energy > 10.0

      // For a normal with this scale, these two are the same size.
      distance = (moved.last_tried.position[parameter] - moved.site.position[parameter]) / scale
      pull = (moved.last_tried.gradient[parameter] - moved.site.gradient[parameter]) * scale
      has_failed and pull.abs() > 10.0 * (1.0 + distance.abs())
    }
  }
}
