// Fits a one-compartment dosing model to one patient's blood levels after a single oral dose.
import nuts { Chain, Parameter, Run }
import random

const dose = 4.02  // In mg per kg.

// Hours since the dose, and the level in mg/L.
const levels: List<(F64, F64)> = [
  (0.25, 2.84),
  (0.57, 6.57),
  (1.12, 10.5),
  (2.02, 9.66),
  (3.82, 8.58),
  (5.1, 8.36),
  (7.03, 7.47),
  (9.05, 6.89),
  (12.12, 5.94),
  (24.37, 3.28),
]

const names: List<Text> = ["absorption (/h)", "elimination (/h)", "volume (L/kg)", "noise (mg/L)"]

// The bounds keep absorption faster than elimination, since the data can't tell the two apart.
const parameters: List<Parameter> = [
  Parameter { start: 1, low: 0.4 },
  Parameter { start: 0.1, low: 0.01, high: 0.3 },
  Parameter { start: 0.5, low: 0 },
  Parameter { start: 1, low: 0 },
]

// The prior is uniform for elimination, and exponential with a rate of 1 for the others.
fn log_posterior(point: [F64], edit gradient: [F64]) -> F64 {
  (absorption, elimination, volume, noise) = (point[0], point[1], point[2], point[3])
  var total = -absorption - volume - noise
  for index in [0, 2, 3] { gradient[index] = -1 }

  gap = absorption - elimination
  height = dose * absorption / (volume * gap)
  for (hours, level) in levels {
    (in_gut, in_body) = ((-absorption * hours).exp(), (-elimination * hours).exp())
    expected = height * (in_body - in_gut)
    score = (level - expected) / noise
    total -= score * score / 2.0 + noise.ln()

    pull = score / noise  // The derivative of this level's term by its expected value.
    gradient[0] += pull * (expected / absorption - expected / gap + height * hours * in_gut)
    gradient[1] += pull * (expected / gap - height * hours * in_body)
    gradient[2] -= pull * expected / volume
    gradient[3] += (score * score - 1.0) / noise
  }

  total
}

fn fit(seed: Int) -> List<Run> {
  var runs = List<Run>()
  for index in 0..4 {
    // Starting the chains in different places gives R-hat a chance to notice if they don't meet.
    starts =
      parameters.map(given => Parameter { ..given, start: given.start * F64(index + 2) / 3.0 })
    var chain = Chain.new(starts, log_posterior, random.stream(seed, index))
    runs.push(chain.sample(log_posterior, 2000))
  }

  runs
}

fn print_row(name: Str, cells: [Text]) {
  Console.print(name.pad_end(17) + cells.map(cell => cell.pad_start(8)).join(""))
}

fn print_summary(name: Str, summary: nuts.Summary) {
  numbers = [summary.mean, summary.standard_deviation, summary.r_hat].map(x => x.to_fixed(3))
  print_row(name, numbers + [summary.effective_sample_size.to_fixed(0)])
}

fn main() {
  runs = fit(2027)
  report = nuts.report(runs)
  print_row("", ["mean", "sd", "R-hat", "ESS"])
  for index, summary in report.parameters { print_summary(names[index], summary) }

  half_lives = runs.map(run => run.values(1).map(elimination => 2.0.ln() / elimination))
  print_summary("half-life (h)", nuts.summarize(half_lives))

  for warning in report.warnings() { Console.print(warning) }
  for found in report.divergences {
    Console.print("Chain {found.chain}, draw {found.draw}: {found.divergence.cause}")
  }
}
