// A function that takes a closure is proved for the closures that the package gives it. These calls
// give it one that can answer anything, or fail, so that the proofs cover every density.
import random { Rng }
import ./nuts { Chain, Draw, Parameter, Run, Settings }

pub data Answer { log_density: F64, gradient: List<F64> }
pub data OutOfAnswers {}

fn answer(edit answers: List<Answer>, edit gradient: [F64]) -> F64 {
  given = answers.pop() else fail OutOfAnswers {}
  gradient.copy_from(given.gradient)
  given.log_density
}

pub fn start(
  parameters: [Parameter],
  rng: Rng,
  settings: Settings,
  edit answers: List<Answer>,
) -> Chain {
  Chain.new(parameters, (_, edit gradient) => answer(edit answers, edit gradient), rng, settings)
}

pub fn next(edit chain: Chain, edit answers: List<Answer>) -> Draw {
  chain.next((_, edit gradient) => answer(edit answers, edit gradient))
}

pub fn sample(edit chain: Chain, count: Size, edit answers: List<Answer>) -> Run {
  chain.sample((_, edit gradient) => answer(edit answers, edit gradient), count)
}
