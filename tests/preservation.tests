// Starts many chains at exact draws from a target, and checks that they still follow it afterward.
import nuts { Chain, Parameter, Settings }
import random { Rng }

const infinity = F64.infinity()

table Target | low: F64  | high: F64 {
  logistic   | -infinity | infinity
  above_two  | 2         | infinity
  below_one  | -infinity | 1
  ramp       | -1        | 3
  walled     | -infinity | infinity  // This has no bounds, but no density below 0 either.
}

fn Target.density(self, point: [F64], edit gradient: [F64]) -> F64 {
  x = point[0]
  (log_density, slope) = match self {
    :logistic => (-2.0 * (x / 2.0).cosh().ln(), -(x / 2.0).tanh())
    :above_two => (-3.0 * x, -3.0)
    :below_one => ((1.0 - x).ln() - (1.0 - x) * (1.0 - x), 2.0 * (1.0 - x) - 1.0 / (1.0 - x))
    :ramp => ((x + 1.0).ln(), 1.0 / (x + 1.0))
    :walled => (if x < 0.0 { -infinity } else { -x }, -1.0)
  }

  gradient[0] = slope
  log_density
}

fn Target.quantile(self, share: F64) -> F64 {
  match self {
    :logistic => (share / (1.0 - share)).ln()
    :above_two => 2.0 - (1.0 - share).ln() / 3.0
    :below_one => 1.0 - (-share.ln()).sqrt()
    :ramp => 4.0 * share.sqrt() - 1.0
    :walled => -(1.0 - share).ln()
  }
}

const chains = 4000

test "transitions preserve the target, whatever the step size and limits" {
  target = each(Target.all)
  settings = each(
    Settings { warm_up_draws: 0, step_size: 0.3 },
    Settings { warm_up_draws: 0, step_size: 1.5 },
    Settings { warm_up_draws: 0, step_size: 0.4, max_depth: 2 },
    Settings { warm_up_draws: 0, step_size: 0.8, max_energy_error: 0.2 },
  )

  var rng = random.new(7), ends = List<F64>(), moved = 0
  for index in 0..chains {
    start = Parameter { start: target.quantile(rng.float()), low: target.low, high: target.high }
    var chain = Chain.new(
      [start],
      (p, edit g) => target.density(p, edit g),
      random.stream(8, index),
      settings,
    )
    var value = start.start
    for _ in 0..6 {
      value = chain.next((p, edit g) => target.density(p, edit g)).point[0]
    }

    ends.push(value)
    moved += Int((value - start.start).abs() > 1e-9)
  }

  // A chain that never moved would preserve any target.
  expect moved > chains * 3 / 4

  for share in [0.01, 0.1, 0.25, 0.5, 0.75, 0.9, 0.99] {
    below = F64(ends.count(value => value < target.quantile(share))) / F64(chains)
    expect (below - share).abs() < 4.0 * (share * (1.0 - share) / F64(chains)).sqrt()
  }
}
