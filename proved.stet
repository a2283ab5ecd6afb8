// A function that takes a closure is proved for the closures that the package gives it. These calls
// give it one that can answer anything, or fail, so that the proofs cover every density.
import bytes
import json
import random { Rng }
import ./nuts {
  Chain, Correlations, DivergentDraw, Draw, Parameter, Report, Run, Settings, Spacing,
}

pub data Answer { log_density: F64, gradient: List<F64> }
pub data OutOfAnswers {}

fn answer(edit answers: List<Answer>, edit gradient: [F64]) -> F64 {
  given = answers.pop() else fail OutOfAnswers {}
  gradient.copy_from(given.gradient)
  given.log_density
}

pub fn start(
  parameters: [Parameter],
  rng: Rng,
  settings: Settings,
  correlations: List<List<F64>>?,
  edit answers: List<Answer>,
) -> Chain {
  Chain.new(
    parameters,
    (_, edit gradient) => answer(edit answers, edit gradient),
    rng,
    settings,
    correlations,
  )
}

pub fn next(edit chain: Chain, edit answers: List<Answer>) -> Draw {
  chain.next((_, edit gradient) => answer(edit answers, edit gradient))
}

pub fn sample(edit chain: Chain, count: Size, spacing: Spacing, edit answers: List<Answer>) -> Run {
  chain.sample((_, edit gradient) => answer(edit answers, edit gradient), count, spacing)
}

// Any table that a chain shows, however it came by it, passes the check that `Chain.new` makes.
pub fn check_table_again(chain: Chain) {
  claim succeeds

  if chain.tuning.correlations is some(shown) {
    _ = Correlations.new(shown.rows, chain.tuning.scales.size)
  }
}

// Claims that compare two runs need a density that gives the same answer whenever it's asked about
// the same point. A run only meets so many points, so a *recording* of its calls can stand for any
// such density.
pub data Call { point: List<F64>, answer: Answer }

fn look_up(recording: [Call], point: [F64], edit gradient: [F64]) -> F64 {
  bits = point.map(value => value.bits())
  call = recording.first_where(call => call.point.map(value => value.bits()) == bits)
    else fail OutOfAnswers {}
  gradient.copy_from(call.answer.gradient)
  call.answer.log_density
}

pub fn sample_recorded(edit chain: Chain, count: Size, spacing: Spacing, recording: [Call]) -> Run {
  chain.sample((point, edit gradient) => look_up(recording, point, edit gradient), count, spacing)
}

// A report on a run that was put together from two parts lists the divergences of both.
pub fn report_resumed(take runs: List<Run>, chain: Size, later: Run) -> Report {
  require chain < runs.size

  claim if succeeds {
    are_reported(result, chain, old runs[chain]) and are_reported(result, chain, later)
  }

  runs[chain].append(later)
  nuts.report(runs)
}

spec fn are_reported(report: Report, chain: Int, run: Run) -> Bool {
  (every draw in run.warm_up { is_listed(report.warm_up_divergences, chain, draw) })
    and (every draw in run.draws { is_listed(report.divergences, chain, draw) })
    and every entry in run.skipped.divergences {
      any item in report.divergences {
        item.chain == chain
          and item.draw == entry.draw
          and identical(item.divergence, entry.divergence)
      }
    }
}

spec fn is_listed(items: [DivergentDraw], chain: Int, draw: Draw) -> Bool {
  draw.divergence is none or any item in items {
    item.chain == chain
      and item.draw == draw.index
      and identical(some(item.divergence), draw.divergence)
  }
}

pub proof fn chain_reads_back(chain: Chain) {
  claim identical(bytes.try_decode<Chain>(bytes.encode(chain)), some(chain))
  claim identical(json.try_decode<Chain>(json.encode(chain)), some(chain))
}

pub proof fn run_reads_back(run: Run) {
  claim identical(bytes.try_decode<Run>(bytes.encode(run)), some(run))
  claim identical(json.try_decode<Run>(json.encode(run)), some(run))
}

pub type Format = binary | text

fn Format.reload(self, chain: Chain) -> Chain? {
  claim identical(result, some(chain))

  match self {
    :binary => bytes.try_decode<Chain>(bytes.encode(chain))
    :text => json.try_decode<Chain>(json.encode(chain))
  }
}

pub data Outcome { chain: Chain, run: Run }

// Where a chain is stopped.
pub type Stop =
  | at_any_draw(made: Size)                     // After this many calls of `next`, with no spacing.
  | at_kept_draw(kept: Size, spacing: Spacing)  // After `sample` has kept this many.

// Stops a chain, saves it, reads it back and resumes it for `more` draws, and also runs it
// unbroken. The two chains end up the same, so a chain can be stopped again and again. In each
// claim, the condition on `after` only says that that many calls of `next` return.
fn resumed_and_unbroken<E>(
  chain: Chain,
  stop: Stop,
  more: Size,
  format: Format,
  density: fn([F64], edit [F64]) -> F64 fails E,
) -> (Outcome, Outcome) fails E {
  // With no spacing, it may stop anywhere, even in warm-up, and the whole run is the same.
  claim if succeeds and stop is :at_any_draw(_) {
    spec run = result.0.run
    if chain.after(run.warm_up.size + run.draws.size, density) is not none {
      identical(result.0, result.1)
    }
  }

  // With any spacing, it may stop at a kept draw, and the draws are the same. That the run's record
  // of skipped ones is the same too is only tested.
  claim if succeeds and stop is :at_kept_draw(kept, spacing) {
    if chain.after(chain.warm_up_left() + (kept + more) * spacing, density) is not none {
      identical(result.0.chain, result.1.chain)
        and identical(result.0.run.warm_up, result.1.run.warm_up)
        and identical(result.0.run.draws, result.1.run.draws)
    }
  }

  var stopped = chain
  var run = match stop {
    :at_any_draw(made) => one_at_a_time(edit stopped, made, density)
    :at_kept_draw(kept, spacing) => stopped.sample(density, kept, spacing)
  }

  var resumed = format.reload(stopped) else panic("every chain reads back")
  later = resumed.sample(density, more, stop.spacing())
  proof calls_add_up(chain, stop.calls(chain), later.warm_up.size + more * stop.spacing(), density)
  run.append(later)

  var unbroken = chain
  unbroken_run = unbroken.sample(density, run.draws.size, stop.spacing())
  (Outcome { chain: resumed, run }, Outcome { chain: unbroken, run: unbroken_run })
}

pub fn resume_recorded(
  chain: Chain,
  stop: Stop,
  more: Size,
  format: Format,
  recording: [Call],
) -> (Outcome, Outcome) {
  resumed_and_unbroken(
    chain,
    stop,
    more,
    format,
    (point, edit gradient) => look_up(recording, point, edit gradient),
  )
}

fn Stop.spacing(self) -> Spacing {
  if self is :at_kept_draw(_, spacing) { spacing } else { 1 }
}

// How many calls of `next` take this chain to the stop.
spec fn Stop.calls(self, chain: Chain) -> Int {
  match self {
    :at_any_draw(made) => made
    :at_kept_draw(kept, spacing) => chain.warm_up_left() + kept * spacing
  }
}

fn one_at_a_time<E>(
  edit chain: Chain,
  count: Size,
  density: fn([F64], edit [F64]) -> F64 fails E,
) -> Run fails E {
  claim if succeeds {
    result.warm_up.size + result.draws.size == count
      and result.warm_up.size + chain.warm_up_left() == (old chain).warm_up_left()
      and if (old chain).after(count, density) is some(progress) { progress.matches(chain, result) }
  }

  var run = Run {}
  for done in 0..count {
    invariant if (old chain).after(done, density) is some(progress) { progress.matches(chain, run) }

    run.add(chain.next(density))
  }

  run
}

// Some calls of `next`, and then some more, give what that many calls in a row do.
proof fn calls_add_up<E>(
  chain: Chain,
  first: Int,
  second: Int,
  density: fn([F64], edit [F64]) -> F64 fails E,
) {
  require first >= 0, second >= 0

  claim if chain.after(first + second, density) is some(whole) {
    chain.after(first, density) is some(early)
      and early.chain.after(second, density) is some(late)
      and identical(whole.chain, late.chain)
      and identical(whole.warm_up, early.warm_up + late.warm_up)
      and identical(whole.draws, early.draws + late.draws)
  }

  if second > 0 { calls_add_up(chain, first, second - 1, density) }
}
