// Warm-up learns what it can from poor evidence, and only ever shows a table that would be
// accepted.
import nuts { Chain, Parameter, Run, Settings }
import random
import ./targets { Normal, finite_only_at_start, fit, learning, table_of, zeros }

fn flat(_point: [F64], edit _gradient: [F64]) -> F64 { 0 }

// Makes draws one at a time, and offers each table along the way to a new chain.
fn watched(edit chain: Chain, count: Size, density: fn([F64], edit [F64]) -> F64) -> Run {
  var run = Run {}
  for _ in 0..count {
    run.add(chain.next(density))
    start = zeros(chain.tuning.scales.size)
    expect Chain.new(start, flat, random.new(1), learning, chain.tuning.correlations?.rows) succeeds
  }

  run
}

test "chains finish with warnings if the density is flat, or finite only at the start" {
  set_time_limit(120s)
  is_flat = each(true, false)
  runs = List.filled_by(4, index => {
    var chain = Chain.new(zeros(2), flat, random.stream(2027, index), learning)
    if is_flat {
      watched(edit chain, 2000, flat)
    } else {
      watched(edit chain, 2000, finite_only_at_start)
    }
  })

  expect not nuts.report(runs).warnings().is_empty()
}

test "a chain that never moves keeps the table and the scales that it had" {
  given: List<List<F64>>? = each(none, some([[1, 0.5], [0.5, 1]]))
  var chain = Chain.new(zeros(2), flat, random.new(1), learning, given)
  _ = watched(edit chain, 1000, finite_only_at_start)
  expect chain.tuning.correlations?.rows == given and chain.tuning.scales == [1.0, 1.0]
}

// The last parameter is far narrower than its last digit, so longer steps don't free it.
test "a parameter that can't move keeps its scale, and the others are still learned" {
  parameters = zeros(2) + [Parameter { start: 1e30 }]
  var chain = Chain.new(parameters, flat, random.new(1), Settings { ..learning, max_depth: 6 })
  pair = Normal { deviations: [1, 1], correlation: 0.99 }
  _ = watched(edit chain, 1000, (point, edit gradient) => {
    gradient[2] = 1e30 - point[2]
    pair.density(point[..2], edit gradient[..2]) - (point[2] - 1e30).powi(2) / 2.0
  })

  expect (table_of(chain)[0][1] - 0.99).abs() < 0.001 and table_of(chain)[0][2] == 0.0
  expect (chain.tuning.scales[2] - 1.0).abs() < 1e-6
}

test "a flat parameter whose steps were lost in rounding is freed, and the others are still learned" {
  parameters = zeros(2) + [Parameter { start: 1e30 }]
  var chain = Chain.new(parameters, flat, random.new(1), Settings { ..learning, max_depth: 6 })
  pair = Normal { deviations: [1, 1], correlation: 0.99 }
  run = watched(edit chain, 1001, (point, edit gradient) => {
    pair.density(point[..2], edit gradient[..2])
  })

  expect (table_of(chain)[0][1] - 0.99).abs() < 0.001 and run.values(2) != [1e30]
}

test "a parameter with a steady slope or none, between walls, gets a scale like its spread" {
  slope = each(0.0, -1.0)
  found = fit(zeros(2), (point, edit gradient) => {
    gradient.copy_from([-point[0], slope])
    if 0.0 <= point[1] < 4.0 { slope * point[1] - point[0].powi(2) / 2.0 } else { F64.nan() }
  })

  expect found.chains.all(chain => chain.tuning.scales.all(scale => 0.5 < scale < 2.0))
}

data Answer { log_density: F64, gradient: [F64; 3] }
type Answers = List<Answer> where 1 <= it.size <= 8

test "whatever the density returns, warm-up goes on and its tables would be accepted" (
  answers: Answers,
  scale: nuts.Positive,
  seed: u8,
) {
  parameters = [
    Parameter { start: 0, scale },
    Parameter { start: 0 },
    Parameter { start: 1, low: 0 },
  ]
  settings = Settings { ..learning, warm_up_draws: 200, max_depth: 2 }
  var chain = Chain.new(parameters, flat, random.new(seed), settings), calls = 0
  run = watched(edit chain, 201, (_, edit gradient) => {
    calls += 1
    gradient.copy_from(answers[calls % answers.size].gradient)
    answers[calls % answers.size].log_density
  })

  expect run.draws.size == 1
}
