// A plain No-U-Turn sampler on one fixed orbit, which works out exact probabilities by trying every
// choice of directions. The tests show that it preserves the target, and that the real one follows
// it.
import random
import ../src/bounds { Bounds }
import ../src/dynamics { Particle }
import ../src/trajectory { Limits, Tuning }

const max_depth = 4
const reach = 15  // The furthest that a trajectory of that depth gets from its start.
const middle = 2 * reach

data Case { step: F64, max_energy_error: F64, wall: F64 }

const cases: List<Case> = [
  Case { step: 0.05, max_energy_error: 1000, wall: 99 },  // Stops at the depth limit.
  Case { step: 0.3, max_energy_error: 1000, wall: 99 },   // Stops at U-turns.
  Case { step: 0.55, max_energy_error: 1000, wall: 99 },  // Has uneven weights.
  Case { step: 0.4, max_energy_error: 0.15, wall: 99 },
  Case { step: 0.3, max_energy_error: 0.08, wall: 99 },
  Case { step: 0.2, max_energy_error: 1000, wall: 0.9 },
]

// A narrow bowl, whose log density isn't a number past a wall.
fn target(point: [F64], edit gradient: [F64], wall: F64) -> F64 {
  (x, y) = (point[0], point[1])
  gradient[0] = -x
  gradient[1] = -7.0 * y
  if x > wall { F64.nan() } else { -(x * x + 7.0 * y * y) / 2.0 }
}

data State { x: F64, y: F64, px: F64, py: F64 }

fn start_from(seed: u8) -> State {
  var rng = random.new(seed)
  State { x: rng.float() - 0.5, y: rng.normal() / 3.0, px: rng.normal(), py: rng.normal() }
}

fn State.after(self, step: F64) -> State {
  (px, py) = (@px - step / 2.0 * @x, @py - step / 2.0 * 7.0 * @y)
  (x, y) = (@x + step * px, @y + step * py)
  State { x, y, px: px - step / 2.0 * x, py: py - step / 2.0 * 7.0 * y }
}

fn State.energy(self) -> F64 { (@x * @x + 7.0 * @y * @y + @px * @px + @py * @py) / 2.0 }

fn orbit_around(start: State, step: F64) -> List<State> {
  var orbit = List.filled(2 * middle + 1, start)
  for i in 1..=middle {
    orbit[middle + i] = orbit[middle + i - 1].after(step)
    orbit[middle - i] = orbit[middle - i + 1].after(-step)
  }

  orbit
}

fn weight(states: [State]) -> F64 { states.sum(state => (-state.energy()).exp()) }

fn turns(states: [State]) -> Bool {
  (px, py) = (states.sum(state => state.px), states.sum(state => state.py))
  [states[0], states[states.size - 1]].any(end => end.px * px + end.py * py <= 0.0)
}

// Whether no node of these states' binary tree gives a reason to stop.
fn is_sound(states: [State], case: Case) -> Bool {
  if states.size == 1 { return states[0].x <= case.wall }
  half = states.size / 2
  is_sound(states[..half], case)
    and is_sound(states[half..], case)
    and not (turns(states) or turns(states[..=half]) or turns(states[half - 1..]))
    and states.all(a => states.all(b => a.energy() - b.energy() <= case.max_energy_error))
}

// The probability of moving from one state of the orbit to each of them.
fn moves_from(start: Int, orbit: [State], case: Case) -> List<F64> {
  var total = List.filled(orbit.size, 0.0)
  for directions in 0..(1 << max_depth) {
    var chances = List.filled(orbit.size, 0.0), low = start
    chances[start] = 1
    for depth in 0..max_depth {
      size = 1 << depth
      from = if (directions & size) == 0 { low + size } else { low - size }
      branch = orbit[from..from + size]
      if not is_sound(branch, case) { break }
      jump = min(1.0, weight(branch) / weight(orbit[low..low + size]))
      for edit chance in chances { chance *= 1.0 - jump }
      for i, state in branch { chances[from + i] = jump * weight([state]) / weight(branch) }
      low = min(low, from)
      if not is_sound(orbit[low..low + 2 * size], case) { break }
    }

    for i, chance in chances { total[i] += chance / F64(1 << max_depth) }
  }

  total
}

test "in the model, as much probability flows into a state as the target gives it" {
  case = each(cases)
  orbit = orbit_around(start_from(u8(each(0..8))), case.step)
  var inflow = 0.0
  for from in middle - reach..=middle + reach {
    if orbit[from].x > case.wall { continue }
    inflow += weight([orbit[from]]) * moves_from(from, orbit, case)[middle]
  }

  expect (inflow / weight([orbit[middle]]) - 1.0).abs() < 1e-13
}

test "the sampler moves to each state as often as the model says" {
  case = each(cases)
  seed = u8(each(0..8))
  start = start_from(seed)
  orbit = orbit_around(start, case.step)
  free = List.filled(2, Bounds { low: -F64.infinity(), high: F64.infinity() })
  tuning = Tuning { step_size: case.step, scales: [1, 1] }
  limits = Limits { max_depth, max_energy_error: case.max_energy_error }
  trials = 3000
  var rng = random.stream(seed, 1), counts = List.filled(orbit.size, 0)
  for _ in 0..trials {
    particle = Particle.new([start.x, start.y], [start.px, start.py])
    moved = trajectory.transition(
      particle,
      free,
      tuning,
      limits,
      edit rng,
      (point, edit gradient) => target(point, edit gradient, case.wall),
    )
    chosen = moved.site.point
    at = orbit.find_where(state => (state.x - chosen[0]).hypot(state.y - chosen[1]) < 1e-9)
    counts[at else panic("the sampler left the orbit")] += 1
  }

  for i, chance in moves_from(middle, orbit, case) {
    expected = F64(trials) * chance
    spread = (expected * (1.0 - chance)).sqrt()
    expect (F64(counts[i]) - expected).abs() <= 4.5 * spread + if chance > 0.0 { 1.0 } else { 0.0 }
  }
}
