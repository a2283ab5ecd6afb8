// A function that takes a closure is proved for the closures that the package gives it. These calls
// give it one that can answer anything, or fail, so that the proofs cover every density.
import bytes
import json
import random { Rng }
import ./nuts { Chain, DivergentDraw, Draw, Parameter, Report, Run, Settings }

pub data Answer { log_density: F64, gradient: List<F64> }
pub data OutOfAnswers {}

fn answer(edit answers: List<Answer>, edit gradient: [F64]) -> F64 {
  given = answers.pop() else fail OutOfAnswers {}
  gradient.copy_from(given.gradient)
  given.log_density
}

pub fn start(
  parameters: [Parameter],
  rng: Rng,
  settings: Settings,
  edit answers: List<Answer>,
) -> Chain {
  Chain.new(parameters, (_, edit gradient) => answer(edit answers, edit gradient), rng, settings)
}

pub fn next(edit chain: Chain, edit answers: List<Answer>) -> Draw {
  chain.next((_, edit gradient) => answer(edit answers, edit gradient))
}

pub fn sample(edit chain: Chain, count: Size, edit answers: List<Answer>) -> Run {
  chain.sample((_, edit gradient) => answer(edit answers, edit gradient), count)
}

// Claims that compare two runs need a density that gives the same answer whenever it's asked about
// the same point. A run only meets so many points, so a table can stand for any such density.
pub data Row { point: List<F64>, answer: Answer }

fn look_up(rows: [Row], point: [F64], edit gradient: [F64]) -> F64 {
  bits = point.map(value => value.bits())
  row = rows.first_where(row => row.point.map(value => value.bits()) == bits)
    else fail OutOfAnswers {}
  gradient.copy_from(row.answer.gradient)
  row.answer.log_density
}

pub fn sample_table(edit chain: Chain, count: Size, rows: [Row]) -> Run {
  chain.sample((point, edit gradient) => look_up(rows, point, edit gradient), count)
}

// A report on a run that was put together from two parts lists the divergences of both.
pub fn report_resumed(take runs: List<Run>, chain: Size, later: Run) -> Report {
  require chain < runs.size

  claim if succeeds {
    are_reported(result, chain, old runs[chain]) and are_reported(result, chain, later)
  }

  runs[chain].append(later)
  nuts.report(runs)
}

spec fn are_reported(report: Report, chain: Int, run: Run) -> Bool {
  (every draw in run.warm_up { is_listed(report.warm_up_divergences, chain, draw) })
    and every draw in run.draws { is_listed(report.divergences, chain, draw) }
}

spec fn is_listed(items: [DivergentDraw], chain: Int, draw: Draw) -> Bool {
  draw.divergence is none or any item in items {
    item.chain == chain
      and item.draw == draw.index
      and identical(some(item.divergence), draw.divergence)
  }
}

pub proof fn chain_reads_back(chain: Chain) {
  claim identical(bytes.try_decode<Chain>(bytes.encode(chain)), some(chain))
  claim identical(json.try_decode<Chain>(json.encode(chain)), some(chain))
}

pub proof fn run_reads_back(run: Run) {
  claim identical(bytes.try_decode<Run>(bytes.encode(run)), some(run))
  claim identical(json.try_decode<Run>(json.encode(run)), some(run))
}
