import ../tests/bowl { bowl }

const free = Bounds { low: -F64.infinity(), high: F64.infinity() }

const mixed: List<Bounds> = [
  free,
  Bounds { low: 0, high: F64.infinity() },
  Bounds { low: -F64.infinity(), high: 1 },
  Bounds { low: -1, high: 2 },
]

const scales: List<F64> = [1, 0.5, 2, 1.5]

fn launched() -> Particle {
  var particle = Particle.new([0.3, -0.2, 0.1, 0.8], [1, -0.5, 0.25, 0.7])
  expect particle.evaluate(mixed, bowl) is none
  particle
}

fn each_tilt() -> Correlations? {
  rows: List<List<F64>> = [
    [1, 0.8, -0.3, 0],
    [0.8, 1, 0.1, 0.2],
    [-0.3, 0.1, 1, 0.5],
    [0, 0.2, 0.5, 1],
  ]
  if each(false, true) { Correlations.new(rows, 4) } else { none }
}

fn energy_drift(steps: Int, tilt: Correlations?) -> F64 {
  var particle = launched()
  for _ in 0..steps {
    expect particle.leapfrog(0.5 / F64(steps), scales, tilt, mixed, bowl) is none
  }

  (particle.energy - launched().energy).abs()
}

test "halving the step quarters the energy error, with every kind of bound" {
  tilt = each_tilt()
  expect energy_drift(100, tilt) < 1e-4
  expect 3.9 < energy_drift(50, tilt) / energy_drift(100, tilt) < 4.1
}

test "stepping backward retraces the path" {
  tilt = each_tilt()
  start = launched()
  var particle = launched()
  for step in [0.1, -0.1] {
    for _ in 0..20 {
      expect particle.leapfrog(step, scales, tilt, mixed, bowl) is none
    }
  }

  for i in 0..4 {
    expect (particle.site.position[i] - start.site.position[i]).abs() < 1e-12
    expect (particle.momentum[i] - start.momentum[i]).abs() < 1e-12
  }
}

test "the density isn't asked about a value that overflowed or rounded to its bound" {
  (index, position) = each((0, F64.nan()), (1, 800.0), (1, -800.0), (2, -40.0), (3, 40.0))
  var particle = launched(), calls = 0
  particle.site.position[index] = position
  cause = particle.evaluate(mixed, (point, edit gradient) => {
    calls += 1
    bowl(point, edit gradient)
  })

  expect cause == :unrepresentable(index) and calls == 0
}

test "each kind of non-finite value is named" {
  bad = each(F64.nan(), F64.infinity(), -F64.infinity())
  var particle = launched()
  expect particle.evaluate(mixed, (_, edit _gradient) => bad) == :non_finite_density

  cause = particle.evaluate(mixed, (_, edit gradient) => {
    gradient[2] = bad
    0.0
  })

  expect cause == :non_finite_gradient(2)
  particle.momentum[0] = 1e200
  expect particle.evaluate(mixed, bowl) == :non_finite_energy
}
