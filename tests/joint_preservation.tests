// Checks that chains follow a target whose parameters have every kind of bound, very different
// scales, and depend on each other.
import nuts { Chain, Correlations, Parameter, Settings, Tuning }
import random

const starts: List<Parameter> = [
  Parameter { start: 0.5, low: 0, high: 1 },
  Parameter { start: 3, low: 2 },
  Parameter { start: 0, high: 1 },
  Parameter { start: 0 },
]

// a has a density of 2a, b - 2 is exponential with a rate of 1 + 4a, (1 - c)^2 is exponential with
// a rate of b, and d is logistic around 100c, with a scale of 50.
fn density(point: [F64], edit gradient: [F64]) -> F64 {
  (a, b, c, d) = (point[0], point[1], point[2], point[3])
  (rate, gap, score) = (1.0 + 4.0 * a, 1.0 - c, (d - 100.0 * c) / 100.0)
  gradient[0] = 1.0 / a + 4.0 / rate - 4.0 * (b - 2.0)
  gradient[1] = 1.0 / b - rate - gap * gap
  gradient[2] = 2.0 * b * gap - 1.0 / gap + 2.0 * score.tanh()
  gradient[3] = -score.tanh() / 50.0
  (a * rate * b * gap).ln() - rate * (b - 2.0) - b * gap * gap - 2.0 * score.cosh().ln()
}

// Each parameter's chance of being lower, given those before it. A point follows the target exactly
// if these are uniform and independent.
fn shares_of(point: [F64]) -> List<F64> {
  (a, b, c, d) = (point[0], point[1], point[2], point[3])
  [
    a * a,
    1.0 - (-(1.0 + 4.0 * a) * (b - 2.0)).exp(),
    (-b * (1.0 - c) * (1.0 - c)).exp(),
    1.0 / (1.0 + ((100.0 * c - d) / 50.0).exp()),
  ]
}

// The inverse of `shares_of`.
fn point_at(shares: [F64]) -> List<F64> {
  a = shares[0].sqrt()
  b = 2.0 - (1.0 - shares[1]).ln() / (1.0 + 4.0 * a)
  c = 1.0 - (-shares[2].ln() / b).sqrt()
  [a, b, c, 100.0 * c + 50.0 * (shares[3] / (1.0 - shares[3])).ln()]
}

// Tests each share, and each pair of them, allowing the error of this many independent points.
fn expect_on_target(points: [List<F64>], independent: F64) {
  all_shares = points.map(shares_of)
  for i in 0..4 {
    for j in 0..=i {
      for limit in [0.05, 0.25, 0.5, 0.75, 0.95] {
        expected = if i == j { limit } else { limit * limit }
        found = all_shares.count(shares => shares[i] < limit and shares[j] < limit)
        error = (expected * (1.0 - expected) / independent).sqrt()
        expect (F64(found) / F64(points.size) - expected).abs() < 4.0 * error
      }
    }
  }
}

fn warmed_up(seed: Int, learns_correlations: Bool = false) -> Chain {
  var chain = Chain.new(starts, density, random.new(seed), Settings { learns_correlations })
  _ = chain.sample(density, 0)
  chain
}

const chains = 4000

// These have nothing to do with the target's own correlations.
const poor_table: List<List<F64>> = [
  [1, 0.8, -0.3, 0],
  [0.8, 1, 0.1, 0.2],
  [-0.3, 0.1, 1, 0.5],
  [0, 0.2, 0.5, 1],
]

test "chains that start at exact draws stay on target, with a warm-up's tuning or a poor one" {
  tuned = warmed_up(1).tuning
  expect tuned.scales[3] > 50.0 * tuned.scales[2]
  poor = Tuning { step_size: 0.4, scales: [3, 0.5, 1, 20] }
  tuning = each(tuned, poor, warmed_up(1, learns_correlations: true).tuning, Tuning {
    ..tuned,
    correlations: Correlations.new(poor_table, 4),
  })

  step_size = tuning.step_size
  settings = each(
    Settings { warm_up_draws: 0, step_size },
    Settings { warm_up_draws: 0, step_size: 1.5 * step_size, max_depth: 2 },
    Settings { warm_up_draws: 0, step_size, max_energy_error: 0.2 },
  )

  var rng = random.new(7), ends = List<List<F64>>(), moved = 0
  for index in 0..chains {
    start = point_at(List.filled_by(4, _ => rng.float()))
    parameters =
      List.filled_by(4, i => Parameter { ..starts[i], start: start[i], scale: tuning.scales[i] })
    var chain =
      Chain.new(parameters, density, random.stream(8, index), settings, tuning.correlations?.rows)
    end = chain.sample(density, 6).draws[5].point
    moved += Int(every i, value in end { (value - start[i]).abs() > 1e-9 })
    ends.push(end)
  }

  // A chain that never moved would preserve any target.
  expect moved > chains * 3 / 4
  expect_on_target(ends, F64(chains))
}

test "a chain follows the target after its own warm-up" {
  var chain = warmed_up(each(1, 2, 3), each(false, true))
  points = chain.sample(density, 20_000).draws.map(draw => draw.point)

  // Neighboring draws are alike, so these count for fewer.
  expect_on_target(points, 5000)
}
