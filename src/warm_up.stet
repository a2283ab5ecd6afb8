// Tunes a chain from its own draws. All of its state is data, so it can stop at any draw.
import ./step_size { StepSearch }
import ./trajectory { Transition, Tuning }

pub data Tuner { length: Size, target_acceptance: F64, search: StepSearch }

pub fn Tuner.new(length: Size, target_acceptance: F64, tuning: Tuning) -> Tuner {
  Tuner { length, target_acceptance, search: StepSearch.new(tuning.step_size) }
}

// Adjusts the tuning after the warm-up draw that has this index.
pub fn Tuner.learn(edit self, index: Size, moved: Transition, edit tuning: Tuning) {
  require index < @length

  trial = @search.learn(@target_acceptance - moved.acceptance)
  propose(edit tuning.step_size, if index + 1 == @length { @search.best() } else { trial })
}

// An estimate can overflow or vanish, as when the chain is stuck. The old value is then the best
// that there is, and the draws themselves report the trouble.
fn propose(edit value: F64, estimate: F64) {
  if 0.0 < estimate < F64.infinity() { value = estimate }
}
