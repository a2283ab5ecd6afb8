// Hamiltonian dynamics: a particle that slides over the log density, a leapfrog step at a time.
import bytes { Bytes }
import json { Json }
import math
import ./bounds { Bounds, Mapped, is_inside, maps_inside }
import ./correlations { Correlations }

// What made a trajectory diverge. Parameters are numbered from 0.
pub type Cause =
  // This parameter overflowed, or came so near a bound that it rounded to it.
  | unrepresentable(Int)
  | non_finite_density
  | non_finite_gradient(Int)
  | non_finite_energy
  | energy_error(F64)  // The gap between the trajectory's highest and lowest energy.

pub Cause is Bytes, Json

Cause is Shown {
  fn text(self) -> Text {
    match self {
      :unrepresentable(index) => "parameter {index} overflowed or rounded to its bound"
      :non_finite_density => "the log density wasn't finite"
      :non_finite_gradient(index) => "the gradient for parameter {index} wasn't finite"
      :non_finite_energy => "the energy overflowed"
      :energy_error(error) => "the energy changed by {error}"
    }
  }
}

// An unrepresentable point is the only one that the density isn't asked about.
pub fn calls_made(fault: Cause?) -> Int {
  if fault is some(:unrepresentable(_)) { 0 } else { 1 }
}

// Whether the density has given only finite numbers in the calls so far.
pub spec fn were_answers_finite() -> Bool {
  every call_density(_, gradient) returned log_density {
    log_density.is_finite() and every slope in gradient { slope.is_finite() }
  }
}

// Whether the density has been asked about this point, and returned this.
pub spec fn was_answered(point: [F64], log_density: F64) -> Bool {
  any call_density(asked) returned answer {
    identical(asked, point) and identical(answer, log_density)
  }
}

// Whether every energy that has been worked out so far is in this range.
pub spec fn were_energies_within(low: F64, high: F64) -> Bool {
  every Particle.total_energy returned energy { low <= energy <= high }
}

// A place that a chain can be.
pub data Site {
  position: List<F64>,
  point: List<F64>,
  log_density: F64,     // As the user's function gave it.
  gradient: List<F64>,  // By the position, and with the Jacobian.
}

pub spec fn Site.is_within(self, bounds: [Bounds]) -> Bool {
  is_inside(@point, bounds) and maps_inside(@position, bounds)
}

pub spec fn Site.was_answered(self) -> Bool { was_answered(@point, @log_density) }

// The momentum is in units of each parameter's scale, with any correlations taken out, so it's
// drawn from a standard normal.
pub data Particle { site: Site, momentum: List<F64>, energy: F64, mapped: List<Mapped> }

// Call `evaluate` before you use its energy, or any of its site but the position.
pub fn Particle.new(take position: List<F64>, take momentum: List<F64>) -> Particle {
  zeros = List.filled(position.size, 0.0)
  blank = Mapped { value: 0, slope: 0, log_jacobian: 0, log_jacobian_slope: 0 }
  mapped = List.filled(position.size, blank)
  site = Site { position, point: zeros, log_density: 0, gradient: zeros }
  Particle { site, momentum, energy: 0, mapped }
}

// Works out the rest of the particle from its position and momentum, or says what stopped that.
pub fn Particle.evaluate<E>(
  edit self,
  bounds: [Bounds],
  density: fn([F64], edit [F64]) -> F64 fails E,
) -> Cause? fails E {
  require @site.position.size == bounds.size, @site.point.size == bounds.size

  claim identical(@site.position, old @site.position)
  claim if maps_inside(@site.position, bounds) or (succeeds and result is none) {
    @site.is_within(bounds)
  }

  claim call_density.calls.size <= 1
  claim if succeeds { call_density.calls.size == calls_made(result) }
  claim if succeeds and maps_inside(@site.position, bounds) { @site.was_answered() }
  claim if succeeds and result is none { were_answers_finite() }
  claim if succeeds and result is none {
    @energy.is_finite() and were_energies_within(@energy, @energy)
  }

  @update_site(bounds, density) else @update_energy()
}

// Takes one step, backward in time if it's negative. A particle that met a fault can't go on.
pub fn Particle.leapfrog<E>(
  edit self,
  step: F64,
  scales: [F64],
  correlations: Correlations?,
  bounds: [Bounds],
  density: fn([F64], edit [F64]) -> F64 fails E,
) -> Cause? fails E {
  require @site.position.size == bounds.size, @site.point.size == bounds.size

  claim if succeeds and result is none { @site.is_within(bounds) and were_answers_finite() }
  claim if succeeds and result is none { @site.was_answered() }
  claim if succeeds and result is none {
    @energy.is_finite() and were_energies_within(@energy, @energy)
  }

  claim call_density.calls.size <= 1
  claim if succeeds { call_density.calls.size == calls_made(result) }

  kick(edit @momentum, step / 2.0, scales, correlations, @site.gradient)
  drift(edit @site.position, step, scales, correlations, @momentum)
  if @update_site(bounds, density) is some(cause) { return cause }
  kick(edit @momentum, step / 2.0, scales, correlations, @site.gradient)
  @update_energy()
}

fn kick(
  edit momentum: [F64],
  step: F64,
  scales: [F64],
  correlations: Correlations?,
  gradient: [F64],
) {
  match correlations {
    some(tilt) => tilt.kick(edit momentum, step, scales, gradient)
    none => add_scaled(edit momentum, step, scales, gradient)
  }
}

fn drift(
  edit position: [F64],
  step: F64,
  scales: [F64],
  correlations: Correlations?,
  momentum: [F64],
) {
  match correlations {
    some(tilt) => tilt.drift(edit position, step, scales, momentum)
    none => add_scaled(edit position, step, scales, momentum)
  }
}

simd fn add_scaled(edit values: [F64], step: F64, scales: [F64], rates: [F64]) {
  require scales.size == values.size, rates.size == values.size

  for i in 0..values.size { values[i] += step * (scales[i] * rates[i]) }
}

fn Particle.update_site<E>(
  edit self,
  bounds: [Bounds],
  density: fn([F64], edit [F64]) -> F64 fails E,
) -> Cause? fails E {
  require @site.position.size == bounds.size, @site.point.size == bounds.size

  claim identical(@site.position, old @site.position)
  claim if maps_inside(@site.position, bounds) or (succeeds and result is none) {
    @site.is_within(bounds)
  }

  claim before call_density(point) { is_inside(point, bounds) }
  claim call_density.calls.size <= 1
  claim if succeeds { call_density.calls.size == calls_made(result) }
  claim if succeeds and maps_inside(@site.position, bounds) { @site.was_answered() }
  claim if succeeds and result is none { were_answers_finite() }

  if @update_point(bounds) is some(index) { return :unrepresentable(index) }
  @site.gradient.fill(0)
  @site.log_density = call_density(@site.point, edit @site.gradient, density)
  if not @site.log_density.is_finite() { return :non_finite_density }

  pull_back(edit @site.gradient, @mapped).map(index => Cause.non_finite_gradient(index))
}

// Turns a gradient by the values into one by the positions. Returns the first part that isn't
// finite.
fn pull_back(edit gradient: [F64], all_mapped: [Mapped]) -> Int? {
  require gradient.size == all_mapped.size

  claim if result is none {
    every slope in old gradient { slope.is_finite() }
  }

  for i, mapped in all_mapped {
    gradient[i] = gradient[i] * mapped.slope + mapped.log_jacobian_slope
    if not gradient[i].is_finite() { return i }
  }

  none
}

// Returns the first parameter that isn't inside its bounds.
fn Particle.update_point(edit self, bounds: [Bounds]) -> Int? {
  require @site.position.size == bounds.size, @site.point.size == bounds.size

  claim identical(@site.position, old @site.position)
  claim (result is none) == maps_inside(@site.position, bounds)
  claim if result is none { is_inside(@site.point, bounds) }

  for i, range in bounds {
    @mapped[i] = range.map(@site.position[i])
    @site.point[i] = @mapped[i].value
  }

  for i, range in bounds {
    if not range.has(@site.point[i]) { return i }
  }

  none
}

fn Particle.update_energy(edit self) -> Cause? {
  @energy = @total_energy()
  if @energy.is_finite() { none } else { :non_finite_energy }
}

fn Particle.total_energy(self) -> F64 {
  log_jacobian = math.sum_of(@mapped, mapped => mapped.log_jacobian)
  math.dot(@momentum, @momentum) / 2.0 - @site.log_density - log_jacobian
}

// Every call of the user's function goes through here, so that claims can count and inspect them.
fn call_density<E>(
  point: [F64],
  edit gradient: [F64],
  density: fn([F64], edit [F64]) -> F64 fails E,
) -> F64 fails E {
  density(point, edit gradient)
}
