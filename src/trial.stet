// Puts a scale on trial if it's far wider than its parameter has been seen to move.
//
// A gentle gradient may mean a wide parameter that the chain hasn't crossed yet, or a flat top with
// steep edges, and a window's draws can't tell which. The next few can. If the parameter goes
// further than it did before, the scale is borne out. If its trajectories keep running into an edge
// first, the scale is refuted, and warm-up falls back on the deviation of that window's draws.
part of warm_up

// What the last window showed of a parameter, to judge its draws by and to fall back on. The scale
// that's on trial isn't here, but in the chain's tuning.
pub data Trial {
  center: F64,
  spread: F64,        // The draws' standard deviation. Saved chains have it under this name.
  stride: F64,        // The step size times the scale, as they were in that window.
  strikes: Size = 0,  // How many trajectories have met an edge since.
}

// Once a chain has crossed a normal, its scale is about one deviation of the draws. Noise seldom
// makes it two.
const max_trusted_deviations = 2.0

// The edges of a flat top are under 2 deviations from its center. So a draw that's this many away
// shows that the window hadn't seen the whole parameter.
const deviations_to_bear_out = 4.0

// One trajectory may fail just because its step was too large, or because of another parameter.
const max_strikes = 5

// Opens a trial for each of these new scales that's too wide to trust.
fn Tuner.open_trials(edit self, evidence: Evidence, scales: [F64]) {
  for i, scale in scales {
    trial = evidence.trial_for(i)
    if scale > max_trusted_deviations * trial.spread { @spreads[i].guess = trial }
  }
}

fn Evidence.trial_for(self, parameter: Size) -> Trial {
  (sums, scale) = (@sums[parameter], @scales[parameter])

  // A parameter that didn't move can only fall back on the scale that it had.
  deviation = if sums.has_moved() { sums.deviation(@count) * scale } else { scale }
  Trial { center: sums.mean * scale, spread: deviation, stride: @step_size * scale }
}

// Judges each open trial by the next draw, and withdraws the scales that it refutes.
fn Tuner.review_trials(edit self, moved: Transition, edit tuning: Tuning) {
  claim if (old tuning).is_usable() { tuning.is_usable() }
  claim tuning.scales.size == old tuning.scales.size and @spreads.size == old @spreads.size
  claim if old tuning.correlations is none { tuning.correlations is none }

  var refuted = List<(Size, Trial)>()
  for i, edit sums in @spreads {
    var trial = sums.guess.take() else continue
    verdict = trial.judge(moved, i, tuning.scales[i])
    if verdict is not :borne_out { sums.guess = trial }
    if verdict is :refuted { refuted.push((i, trial)) }
  }

  // A density that isn't finite doesn't say which parameter met an edge. The likeliest is the one
  // whose deviation was the fewest strides, and the rest get another draw.
  if moved.divergence?.cause is some(:non_finite_density) {
    refuted.sort_by(((_, trial)) => trial.spread / trial.stride)
    refuted.truncate(1)
  }

  for (i, trial) in refuted { @fall_back(i, trial, edit tuning) }

  // A scale's correlations came from the same evidence, and are no use without it.
  if not refuted.is_empty() and tuning.correlations is some(learned) {
    tuning.correlations = learned.without(refuted.map(((i, _)) => i))
  }
}

type Verdict = borne_out | undecided | refuted

// Takes the next draw. `scale` is the one that's on trial.
fn Trial.judge(edit self, moved: Transition, parameter: Size, scale: F64) -> Verdict {
  distance = (moved.site.position[parameter] - @center).abs()
  if distance > deviations_to_bear_out * @spread { return :borne_out }
  if not has_met_edge(moved, parameter, scale) { return :undecided }
  @strikes += 1
  if @strikes < max_strikes { :undecided } else { :refuted }
}

// A step whose energy rose by more than this has an acceptance of under 1 in 20,000. So it has
// failed, though it may be far from diverging.
const max_sound_rise = 10.0

// An edge pulls at least this many times as hard as a normal with the same scale would. That leaves
// room for a target that isn't quite normal, or a scale that's a little too wide.
const min_edge_pull = 10.0

fn has_met_edge(moved: Transition, parameter: Size, scale: F64) -> Bool {
  match moved.divergence?.cause {
    some(:non_finite_density) => true
    some(:unrepresentable(index)) | some(:non_finite_gradient(index)) => index == parameter
    else => {
      rise = moved.energy_range.high - moved.start_energy
      has_failed = moved.divergence is not none or rise > max_sound_rise

      // For a normal with this scale, these two are the same size.
      distance = (moved.last_tried.position[parameter] - moved.site.position[parameter]) / scale
      pull = (moved.last_tried.gradient[parameter] - moved.site.gradient[parameter]) * scale
      has_failed and pull.abs() > min_edge_pull * (1.0 + distance.abs())
    }
  }
}

// Ends a trial by giving the parameter the deviation of its draws as its scale, and undoes what the
// wider one did to the step size.
fn Tuner.fall_back(edit self, parameter: Size, trial: Trial, edit tuning: Tuning) {
  ratio = tuning.scales[parameter] / trial.spread
  @spreads[parameter].guess = none
  @spreads[parameter].divide_scale(ratio)
  if edit @moments is some(moments) { moments.divide_scale(parameter, ratio) }
  propose(edit tuning.scales[parameter], trial.spread)
  propose(edit tuning.step_size, max(tuning.step_size, trial.stride / trial.spread))
  @search = StepSearch.near(tuning.step_size)
}
