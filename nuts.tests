import ./tests/bowl { bowl }

test "a start that's on, outside or without room between its bounds is refused" {
  bad = each(
    Parameter { start: 0, low: 0 },
    Parameter { start: 2, high: 1 },
    Parameter { start: 1, low: 1, high: 1 },
    Parameter { start: 1, low: 2, high: 0 },
    Parameter { start: 1, low: F64.nan() },
    Parameter { start: F64.nan() },
    Parameter { start: F64.infinity() },
  )

  expect Chain.new(
    [Parameter { start: 0 }, bad],
    bowl,
    random.new(1),
  ) fails BadStart.outside_bounds(1)
}

test "a chain needs a parameter, and a finite density at its start" {
  expect Chain.new([], bowl, random.new(1)) fails BadStart.no_parameters
  problem = BadStart.diverges(:non_finite_density)
  expect Chain.new([Parameter { start: 1e200 }], bowl, random.new(1)) fails problem
  expect "{problem}" == "at the starting point, the log density wasn't finite"
}

const mixed: List<Parameter> = [
  Parameter { start: 0.3, scale: 0.5 },
  Parameter { start: 1.2, low: 0.5, scale: 2 },
  Parameter { start: -0.7, high: 1, scale: 0.25 },
  Parameter { start: 1.5, low: -1, high: 2, scale: 3 },
]

test "a chain starts at its parameters' starts, with their scales and the given step size" {
  var asked = List<List<F64>>()
  var chain = Chain.new(mixed, bowl, random.new(1), Settings { step_size: 0.125 })
  expect chain.tuning == Tuning { step_size: 0.125, scales: [0.5, 2, 0.25, 3] }

  _ = chain.next((point, edit gradient) => {
    asked.push(point)
    bowl(point, edit gradient)
  })

  for i, parameter in mixed { expect (asked[0][i] - parameter.start).abs() < 1e-14 }
}

// Scaling by a power of two is exact, so the two chains agree to the bit.
test "a chain with the right scales draws as it would if every deviation were 1" {
  deviations = [1024.0, 1.0 / 256.0]
  settings = Settings { warm_up_draws: each(0, 100), step_size: 0.5 }
  var plain = Chain.new(List.filled(2, Parameter { start: 0 }), bowl, random.new(1), settings)
  parameters = deviations.map(scale => Parameter { start: 0, scale })
  var chain = Chain.new(parameters, bowl, random.new(1), settings)
  run = chain.sample((point, edit gradient) => {
    log_density = bowl([point[0] / deviations[0], point[1] / deviations[1]], edit gradient)
    for i, deviation in deviations { gradient[i] /= deviation }
    log_density
  }, 50)

  expected = plain.sample(bowl, 50)
  for i, deviation in deviations {
    expect run.values(i) == expected.values(i).map(value => value * deviation)
  }
}

test "a draw has the log density of its own point, with no Jacobian, and the next one starts there" {
  var chain = Chain.new(mixed, bowl, random.new(1), Settings { warm_up_draws: 50 })
  var previous = chain.next(bowl), unused = [0.0; 4]
  for _ in 0..100 {
    var asked = List<List<F64>>()
    draw = chain.next((point, edit gradient) => {
      asked.push(point)
      bowl(point, edit gradient)
    })

    expect draw.log_density == bowl(draw.point, edit unused) and asked[0] == previous.point
    previous = draw
  }
}

test "a divergence gives its point in the parameters' own units" {
  var chain = Chain.new(mixed, bowl, random.new(1)), asked = List<List<F64>>()
  draw = chain.next((point, edit gradient) => {
    asked.push(point)
    if asked.size == 2 { F64.nan() } else { bowl(point, edit gradient) }
  })

  expect draw.divergence == Divergence { cause: :non_finite_density, point: asked[1] }
}

// The gradient is flat, so the one step changes the energy by exactly the drop.
test "a draw diverges just past the limit in its settings, and has its step's acceptance" {
  (drop, diverges) = each((-2.0, false), (2.0, false), (-2.5, true), (2.5, true))
  settings = Settings { warm_up_draws: 0, max_depth: 1, max_energy_error: 2.001 }
  var chain = Chain.new([Parameter { start: 0 }], bowl, random.new(1), settings)
  draw = chain.next((point, edit _gradient) => if point[0] == 0.0 { 0.0 } else { -drop })
  expect (draw.divergence is not none) == diverges
  expect (draw.acceptance - min(1.0, (-drop).exp())).abs() < 1e-12
}

data Canceled {}

test "a density that fails partway through a draw leaves the chain as it was" {
  var chain = Chain.new([Parameter { start: 1 }], bowl, random.new(1)), calls = 0
  var unbroken = copy chain
  expect chain.next((point, edit gradient) => {
    calls += 1
    if calls == 2 { fail Canceled {} }
    bowl(point, edit gradient)
  }) fails Canceled {}

  for _ in 0..5 { expect chain.next(bowl) == unbroken.next(bowl) }
}

// Says what a density returns on one of its calls.
data Answer { log_density: F64, gradient: F64 }
type Answers = List<Answer> where 1 <= it.size <= 8

test "whatever the density returns, a draw keeps to its limits and tells of trouble" (
  parameter: Parameter,
  step_size: Positive,
  answers: Answers,
  seed: u8,
) {
  settings = Settings { max_depth: 3, step_size }
  flat = Chain.new([parameter], (_, edit _gradient) => 0.0, random.new(seed), settings) catch _ {
    return
  }

  var chain = flat, asked = List<F64>()
  for _ in 0..50 {
    first = asked.size
    draw = chain.next((point, edit gradient) => {
      answer = answers[asked.size % answers.size]
      asked.push(point[0])
      gradient[0] = answer.gradient
      answer.log_density
    })

    given = List.filled_by(asked.size - first, i => answers[(first + i) % answers.size])
    expect draw.gradient_calls == given.size and given.size <= 8
    expect asked[first..].has(draw.point[0])
    expect draw.divergence is not none
      or given.all(answer => answer.log_density.is_finite() and answer.gradient.is_finite())
  }

  expect asked.all(value => parameter.low < value < parameter.high)
}

test "sampling finishes the warm-up first, and the tuning is frozen from then on" {
  warm_up_draws = each(0, 1, 2, 40, 200)
  var chain = Chain.new([Parameter { start: 1 }], bowl, random.new(1), Settings { warm_up_draws })
  first = chain.sample(bowl, 0)
  expect first.warm_up.size == warm_up_draws and first.draws.is_empty()
  tuning = chain.tuning
  expect (tuning == Tuning { step_size: 1, scales: [1] }) == (warm_up_draws == 0)

  second = chain.sample(bowl, 100)
  expect second.warm_up.is_empty() and chain.tuning == tuning
  expect second.draws.map(draw => draw.index) == List.filled_by(100, i => warm_up_draws + i)
}

test "sampling makes the draws that calls of next would, from any point in the warm-up" {
  var chain = Chain.new(mixed, bowl, random.new(1), Settings { warm_up_draws: 60 })
  for _ in 0..each(0, 30, 59, 60, 70) { _ = chain.next(bowl) }
  var singly = copy chain
  run = chain.sample(bowl, each(0, 1, 20))
  for draw in run.warm_up + run.draws {
    // The claims about resuming would say nothing if `stepped` gave none.
    stepped = singly.stepped(bowl)
    expect singly.next(bowl) == draw
    expect stepped == (singly, draw)
  }

  expect singly == chain
}

test "a density that fails partway through a run loses no draws" {
  var chain = Chain.new([Parameter { start: 1 }], bowl, random.new(1)), calls = 0
  var unbroken = copy chain
  expect chain.sample((point, edit gradient) => {
    calls += 1
    if calls == 500 { fail Canceled {} }
    bowl(point, edit gradient)
  }, 10) fails Canceled {}

  expect chain.sample(bowl, 10) == unbroken.sample(bowl, 10)
}

test "warm-up finds a step size that's near the target acceptance" {
  target_acceptance = each(0.65, 0.8, 0.95)
  settings = Settings { target_acceptance, step_size: each(1e-6, 1.0, 1e6) }
  var chain = Chain.new(List.filled(20, Parameter { start: 1 }), bowl, random.new(2), settings)
  acceptance = chain.sample(bowl, 1000).draws.sum(draw => draw.acceptance) / 1000.0
  expect (acceptance - target_acceptance).abs() < 0.1
}
