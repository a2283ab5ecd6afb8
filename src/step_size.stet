// Searches for the step size that gives a target acceptance, by Hoffman and Gelman's dual
// averaging.

// These are the paper's t0 and kappa.
const delay = 10.0
const forgetting = 0.75

pub data StepSearch {
  log_center: F64,  // The search is drawn toward this.
  shrinkage: F64,   // How strongly, which is the paper's gamma.
  log_average: F64,
  mean_shortfall: F64 = 0,
  count: Size = 0,
}

// For a guess that may be far off. It leans toward larger steps, since those are cheaper to try.
pub fn StepSearch.new(guess: F64) -> StepSearch {
  StepSearch { log_center: guess.ln() + 10.0.ln(), shrinkage: 0.05, log_average: guess.ln() }
}

// For a guess that's roughly right. A bolder search swings so widely that it settles on too small a
// step, unless it runs for thousands of draws.
pub fn StepSearch.near(guess: F64) -> StepSearch {
  StepSearch { log_center: guess.ln(), shrinkage: 0.25, log_average: guess.ln() }
}

// Takes how far a draw's acceptance was below the target, and returns the next step size to try.
pub fn StepSearch.learn(edit self, shortfall: F64) -> F64 {
  @count += 1
  count = F64(@count)
  @mean_shortfall += (shortfall - @mean_shortfall) / (count + delay)
  log_step = @log_center - count.sqrt() / @shrinkage * @mean_shortfall
  @log_average += (log_step - @log_average) * count.pow(-forgetting)
  log_step.exp()
}

// Whether the draws so far were rejected less than a quarter as often as the target allows.
pub fn StepSearch.is_far_too_small(self, target_acceptance: F64) -> Bool {
  count = F64(@count)
  acceptance = target_acceptance - @mean_shortfall * (count + delay) / count
  1.0 - acceptance < (1.0 - target_acceptance) / 4.0
}

// The step size to settle on, which is steadier than the last one that was tried.
pub fn StepSearch.best(self) -> F64 { @log_average.exp() }
