// Densities whose gradient is all but 0 wherever a chain stays, and steep just beyond.
import json
import nuts { Chain, Parameter, Run, Settings }
import random
import ./saving { Format }
import ./targets { fit, is_about, learning, zeros }

fn softplus(t: F64) -> F64 { max(t, 0.0) + (-t.abs()).exp().log1p() }
fn sigmoid(t: F64) -> F64 { (-softplus(-t)).exp() }

// Uniform from -1 to 1, with edges this steep. Returns the log density and its slope.
fn plateau(steepness: F64, x: F64) -> (F64, F64) {
  (below, above) = (steepness * (-1.0 - x), steepness * (x - 1.0))
  (-softplus(below) - softplus(above), steepness * (sigmoid(below) - sigmoid(above)))
}

test "a flat top and the normal beside it both move" {
  set_time_limit(120s)
  steepness = each(1000.0, 10_000.0)
  settings = Settings { learns_correlations: each(false, true) }
  report = fit(List.filled(2, Parameter { start: 0.1 }), (point, edit gradient) => {
    (log_density, slope) = plateau(steepness, point[0])
    gradient.copy_from([slope, -point[1]])
    log_density - point[1].powi(2) / 2.0
  }, settings, seed: each(2027..=2036)).report()

  expect report.stuck_chains.is_empty()
  for i, deviation in [0.577, 1.0] {
    summary = report.parameters[i]
    expect summary.mean.abs() < 0.2 and (summary.standard_deviation / deviation - 1.0).abs() < 0.15
    expect summary.effective_sample_size >= 100.0
  }
}

type Edge = straight | exponential | cliff
type Top = level | sloping | domed
type Steepness = Int where 3 <= it <= 6
type Decade = Int where -3 <= it <= 6

// The first parameter lies between -1 and 1, in these units. The second is a normal with this
// deviation.
data Mesa { edge: Edge, top: Top, steepness: Steepness, unit: Decade, deviation: Decade }

fn Mesa.sizes(self) -> [F64; 2] { [10.0.powi(@unit), 10.0.powi(@deviation)] }

fn Mesa.density(self, point: [F64], edit gradient: [F64]) -> F64 {
  sizes = @sizes()
  (x, y, k) = (point[0] / sizes[0], point[1] / sizes[1], 10.0.powi(@steepness))
  wall = (k * (x.abs() - 1.0)).exp()
  (edge, edge_slope) = match @edge {
    :straight => plateau(k, x)
    :exponential => (-wall, -(k * wall).copysign(x))
    :cliff => (if x.abs() < 1.0 { 0.0 } else { F64.nan() }, 0.0)
  }

  (top, top_slope) = match @top {
    :level => (0.0, 0.0)
    :sloping => (x / 1000.0, 0.001)
    :domed => (-x * x / 200.0, -x / 100.0)
  }

  gradient.copy_from([(edge_slope + top_slope) / sizes[0], -y / sizes[1]])
  edge + top - y * y / 2.0
}

test "no scale ends up far wider than its parameter, whatever the edges, the top and the units" (
  mesa: Mesa,
  learns_correlations: Bool,
  seed: u8,
) {
  var chain = Chain.new(
    List.filled(2, Parameter { start: 0 }),
    (x, edit gradient) => mesa.density(x, edit gradient),
    random.new(seed),
    Settings { learns_correlations, max_depth: 6 },
  )

  _ = chain.sample((x, edit gradient) => mesa.density(x, edit gradient), 0)
  [width, deviation] = mesa.sizes()

  // A draw that lands on an edge rightly makes the first scale smaller, which does no harm.
  expect width / 100.0 < chain.tuning.scales[0] < 2.0 * width
  expect deviation / 2.0 < chain.tuning.scales[1] < 2.0 * deviation
}

// The parameters' difference is flat, and their sum is a standard normal.
fn tilted(point: [F64], edit gradient: [F64]) -> F64 {
  (log_density, slope) = plateau(10_000, point[0] - point[1])
  sum = point[0] + point[1]
  gradient.copy_from([slope - sum, -slope - sum])
  log_density - sum * sum / 2.0
}

test "a flat top that's tilted doesn't leave a table that ties the chain to it" {
  set_time_limit(120s)
  for run in fit(zeros(2), tilted).runs {
    expect is_about(run.draws.map(draw => draw.point[0] - draw.point[1]), 0, 0.577)
    expect is_about(run.draws.map(draw => draw.point[0] + draw.point[1]), 0, 1)
  }
}

test "a chain can be saved while a scale is on trial, and its tuning is frozen after warm-up" {
  settings = Settings { ..learning, warm_up_draws: 200 }
  var chain = Chain.new(zeros(2), tilted, random.new(each(1, 2, 3)), settings)
  var unbroken = copy chain, run = Run {}, trials = 0
  for _ in 0..250 {
    if json.encode(chain).contains(`"strikes":4`) { trials += 1 }
    chain = Format.binary.reload(Format.text.reload(chain))
    run.add(chain.next(tilted))
  }

  var expected = unbroken.sample(tilted, 0)
  expect trials > 0 and chain.tuning == unbroken.tuning
  expected.append(unbroken.sample(tilted, 50))
  expect run == expected
}

test "a wide normal is found beside an edge where the density isn't finite" {
  mesa = Mesa {
    edge: each(Edge.exponential, Edge.cliff),
    top: :sloping,
    steepness: 4,
    unit: 1,
    deviation: 6,
  }

  var chain =
    Chain.new(zeros(2), (x, edit gradient) => mesa.density(x, edit gradient), random.new(42))
  _ = chain.sample((x, edit gradient) => mesa.density(x, edit gradient), 0)
  expect chain.tuning.scales[0] < 20.0 and 5e5 < chain.tuning.scales[1] < 2e6
}
