// A plain No-U-Turn sampler on one fixed orbit, which works out exact probabilities by trying every
// choice of directions. The tests show that it preserves the target, and that the real one follows
// it.
import random
import ../src/bounds { Bounds }
import ../src/correlations { Correlations }
import ../src/dynamics { Particle }
import ../src/trajectory { Limits, Tuning }

const max_depth = 4
const reach = 15  // The furthest that a trajectory of that depth gets from its start.
const middle = 2 * reach

data Case {
  step: F64,
  max_energy_error: F64,
  wall: F64,  // The log density isn't a number where the first parameter is over this.
  target: Target = :bowl,
  scales: (F64, F64) = (1, 1),
  correlation: F64 = 0,  // With 0, the sampler is given no table.
}

const cases: List<Case> = [
  Case { step: 0.05, max_energy_error: 1000, wall: 99 },  // Stops at the depth limit.
  Case { step: 0.3, max_energy_error: 1000, wall: 99 },   // Stops at U-turns.
  Case { step: 0.55, max_energy_error: 1000, wall: 99 },  // Has uneven weights.
  Case { step: 0.4, max_energy_error: 0.15, wall: 99 },
  Case { step: 0.3, max_energy_error: 0.08, wall: 99 },
  Case { step: 0.2, max_energy_error: 1000, wall: 0.9 },
  Case { step: 0.4, max_energy_error: 1000, wall: 99, scales: (2.5, 0.3) },
  Case { step: 0.3, max_energy_error: 1000, wall: 99, scales: (0.4, 1.9) },
  Case { step: 0.5, max_energy_error: 1000, wall: 99, target: :bounded, scales: (0.6, 1.7) },
  Case { step: 0.3, max_energy_error: 0.1, wall: 99, target: :bounded, scales: (1.3, 0.5) },
  Case { step: 0.2, max_energy_error: 1000, wall: 2.5, target: :bounded, scales: (0.8, 3) },
  Case { step: 0.3, max_energy_error: 1000, wall: 99, scales: (2, 0.5), correlation: 0.9 },
  Case { step: 0.2, max_energy_error: 0.08, wall: 0.9, correlation: -0.6 },
  Case {
    step: 0.4,
    max_energy_error: 1000,
    wall: 2.5,
    target: :bounded,
    scales: (0.6, 1.7),
    correlation: -0.8,
  },
]

// `bowl` is narrow and has no bounds. `bounded` has a > 0 and 0 < b < 1, which depend on each
// other.
type Target = bowl | bounded

fn Target.bounds(self) -> List<Bounds> {
  match self {
    :bowl => List.filled(2, Bounds { low: -F64.infinity(), high: F64.infinity() })
    :bounded => [Bounds { low: 0, high: F64.infinity() }, Bounds { low: 0, high: 1 }]
  }
}

// What the real sampler is given, in the parameters' own units.
fn Case.density(self, point: [F64], edit gradient: [F64]) -> F64 {
  (a, b) = (point[0], point[1])
  if a > @wall { return F64.nan() }
  match @target {
    :bowl => {
      gradient.copy_from([-a, -7.0 * b])
      -(a * a + 7.0 * b * b) / 2.0
    }
    :bounded => {
      gradient.copy_from([2.0 / a - 1.0 - 3.0 * b, 1.0 / b - 2.0 / (1.0 - b) - 3.0 * a])
      2.0 * a.ln() - a * (1.0 + 3.0 * b) + b.ln() + 2.0 * (1.0 - b).ln()
    }
  }
}

// What the model sees at a position: the parameters' values, and the potential energy with its
// slopes. The Jacobians were worked into these by hand.
data Ground { a: F64, b: F64, height: F64, slope_x: F64, slope_y: F64 }

fn Target.ground_at(self, x: F64, y: F64) -> Ground {
  match self {
    :bowl => Ground {
      a: x,
      b: y,
      height: (x * x + 7.0 * y * y) / 2.0,
      slope_x: x,
      slope_y: 7.0 * y,
    }
    :bounded => {
      (a, b) = (x.exp(), 1.0 / (1.0 + (-y).exp()))
      height = a * (1.0 + 3.0 * b) - 3.0 * x - 2.0 * b.ln() - 3.0 * (1.0 - b).ln()
      slope_y = 3.0 * a * b * (1.0 - b) - 2.0 + 5.0 * b
      Ground { a, b, height, slope_x: a * (1.0 + 3.0 * b) - 3.0, slope_y }
    }
  }
}

// The model has the textbook's momenta, whose mass is the inverse of the covariance, and not the
// sampler's scaled ones.
data State { x: F64, y: F64, px: F64, py: F64, case: Case }

fn start_from(seed: u8, case: Case) -> State {
  var rng = random.new(seed)
  (x, y) = (rng.float() - 0.5, rng.normal() / 3.0)
  State { x, y, px: rng.normal() / case.scales.0, py: rng.normal() / case.scales.1, case }
}

fn State.ground(self) -> Ground { @case.target.ground_at(@x, @y) }

// The velocity's dot product with a momentum.
fn State.speed_along(self, px: F64, py: F64) -> F64 {
  covariance = @case.correlation * @case.scales.0 * @case.scales.1
  @case.scales.0.powi(2) * @px * px
    + @case.scales.1.powi(2) * @py * py
    + covariance * (@px * py + @py * px)
}

fn State.kicked(self, time: F64) -> State {
  State { ..self, px: @px - time * @ground().slope_x, py: @py - time * @ground().slope_y }
}

fn State.drifted(self, time: F64) -> State {
  State { ..self, x: @x + time * @speed_along(1, 0), y: @y + time * @speed_along(0, 1) }
}

fn State.after(self, step: F64) -> State { @kicked(step / 2.0).drifted(step).kicked(step / 2.0) }

fn State.energy(self) -> F64 { @ground().height + @speed_along(@px, @py) / 2.0 }

fn orbit_around(start: State, step: F64) -> List<State> {
  var orbit = List.filled(2 * middle + 1, start)
  for i in 1..=middle {
    orbit[middle + i] = orbit[middle + i - 1].after(step)
    orbit[middle - i] = orbit[middle - i + 1].after(-step)
  }

  orbit
}

fn weight(states: [State]) -> F64 { states.sum(state => (-state.energy()).exp()) }

fn turns(states: [State]) -> Bool {
  (px, py) = (states.sum(state => state.px), states.sum(state => state.py))
  [states[0], states[states.size - 1]].any(end => end.speed_along(px, py) <= 0.0)
}

// Whether no node of these states' binary tree gives a reason to stop.
fn is_sound(states: [State], case: Case) -> Bool {
  if states.size == 1 { return states[0].ground().a <= case.wall }
  half = states.size / 2
  is_sound(states[..half], case)
    and is_sound(states[half..], case)
    and not (turns(states) or turns(states[..=half]) or turns(states[half - 1..]))
    and states.all(a => states.all(b => a.energy() - b.energy() <= case.max_energy_error))
}

// The probability of moving from one state of the orbit to each of them.
fn moves_from(start: Int, orbit: [State], case: Case) -> List<F64> {
  var total = List.filled(orbit.size, 0.0)
  for directions in 0..(1 << max_depth) {
    var chances = List.filled(orbit.size, 0.0), low = start
    chances[start] = 1
    for depth in 0..max_depth {
      size = 1 << depth
      from = if (directions & size) == 0 { low + size } else { low - size }
      branch = orbit[from..from + size]
      if not is_sound(branch, case) { break }
      jump = min(1.0, weight(branch) / weight(orbit[low..low + size]))
      for edit chance in chances { chance *= 1.0 - jump }
      for i, state in branch { chances[from + i] = jump * weight([state]) / weight(branch) }
      low = min(low, from)
      if not is_sound(orbit[low..low + 2 * size], case) { break }
    }

    for i, chance in chances { total[i] += chance / F64(1 << max_depth) }
  }

  total
}

// The chance that nothing stops a trajectory but the depth limit. Each window of that many states
// that holds the start is as likely as any other.
fn chance_of_depth_limit(orbit: [State], case: Case) -> F64 {
  windows = List.filled_by(reach + 1, behind => middle - behind)
  F64(windows.count(low => is_sound(orbit[low..=low + reach], case))) / F64(windows.size)
}

test "in the model, as much probability flows into a state as the target gives it" {
  case = each(cases)
  orbit = orbit_around(start_from(u8(each(0..8)), case), case.step)
  var inflow = 0.0
  for from in middle - reach..=middle + reach {
    if orbit[from].ground().a > case.wall { continue }
    inflow += weight([orbit[from]]) * moves_from(from, orbit, case)[middle]
  }

  expect (inflow / weight([orbit[middle]]) - 1.0).abs() < 1e-13
}

test "the sampler moves to each state, and hits the depth limit, as often as the model says" {
  case = each(cases)
  seed = u8(each(0..8))
  start = start_from(seed, case)
  orbit = orbit_around(start, case.step)
  bounds = case.target.bounds()
  r = case.correlation
  correlations = if r == 0.0 { none } else { some(Correlations.new([[1, r], [r, 1]], 2)) }
  tuning = Tuning { step_size: case.step, scales: [case.scales.0, case.scales.1], correlations }
  (px, py) = (start.px * case.scales.0, start.py * case.scales.1)
  limits = Limits { max_depth, max_energy_error: case.max_energy_error }
  grounds = orbit.map(state => state.ground())
  trials = 3000
  var rng = random.stream(seed, 1), counts = List.filled(orbit.size, 0), hits = 0
  for _ in 0..trials {
    particle = Particle.new([start.x, start.y], [px + r * py, (1.0 - r * r).sqrt() * py])
    moved = trajectory.transition(
      particle,
      bounds,
      tuning,
      limits,
      edit rng,
      (point, edit gradient) => case.density(point, edit gradient),
    )
    chosen = moved.site.point
    at = grounds.find_where(ground => (ground.a - chosen[0]).hypot(ground.b - chosen[1]) < 1e-9)
    counts[at else panic("the sampler left the orbit")] += 1
    if moved.hit_depth_limit { hits += 1 }
  }

  for i, chance in moves_from(middle, orbit, case) { expect is_likely(counts[i], trials, chance) }
  expect is_likely(hits, trials, chance_of_depth_limit(orbit, case))
}

fn is_likely(count: Int, trials: Int, chance: F64) -> Bool {
  expected = F64(trials) * chance
  spread = (expected * (1.0 - chance)).sqrt()
  (F64(count) - expected).abs() <= 4.5 * spread + if chance > 0.0 { 1.0 } else { 0.0 }
}
