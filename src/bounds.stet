// Maps the whole real line onto a parameter's range, so that a trajectory never meets a wall.
//
// Throughout the package, a *position* is on the real line, where the sampler moves, and a *value*
// or a *point* is in the user's own units.

// An open interval. An infinite end means that there's no bound on that side.
pub data Bounds { low: F64, high: F64 }

// A position's value, with what's needed to carry a log density and its gradient back to the line.
pub data Mapped {
  value: F64,
  slope: F64,         // The derivative of the value by the position.
  log_jacobian: F64,  // The log of the slope's size, give or take a constant.
  log_jacobian_slope: F64,
}

pub fn Bounds.has(self, value: F64) -> Bool {
  claim if result { value.is_finite() }

  @low < value < @high
}

pub spec fn is_inside(point: [F64], ranges: [Bounds]) -> Bool {
  point.size == ranges.size and every i, range in ranges { range.low < point[i] < range.high }
}

// Whether a position maps to a point that's inside all of its bounds.
pub fn maps_inside(position: [F64], ranges: [Bounds]) -> Bool {
  position.size == ranges.size
    and every i, range in ranges { range.has(range.map(position[i]).value) }
}

// Far from 0, the value overflows or rounds to a bound, so test it with `has` before you use it.
pub inline fn Bounds.map(self, position: F64) -> Mapped {
  match (@low.is_finite(), @high.is_finite()) {
    (false, false) => Mapped { value: position, slope: 1, log_jacobian: 0, log_jacobian_slope: 0 }
    (true, false) => exponential(position, @low, 1)
    (false, true) => exponential(position, @high, -1)
    (true, true) => @logistic(position)
  }
}

fn exponential(position: F64, bound: F64, direction: F64) -> Mapped {
  offset = direction * position.exp()
  Mapped { value: bound + offset, slope: offset, log_jacobian: position, log_jacobian_slope: 1 }
}

fn Bounds.logistic(self, position: F64) -> Mapped {
  odds = (-position.abs()).exp()
  share = odds / (1.0 + odds)  // The part of the width that's between the value and the nearer end.
  gap = @half_width() * (2.0 * share)

  // Measuring from the middle or the nearer end keeps the digits of a value that's close to it.
  value = if position < -1.0 {
    @low + gap
  } else if position > 1.0 {
    @high - gap
  } else {
    @middle() + @half_width() * (position / 2.0).tanh()
  }

  Mapped {
    value,
    slope: gap * (1.0 - share),
    log_jacobian: -position.abs() - 2.0 * odds.log1p(),
    log_jacobian_slope: (1.0 - 2.0 * share).copysign(-position),
  }
}

// The inverse of `map`, up to rounding.
pub fn Bounds.position_of(self, value: F64) -> F64 {
  require @has(value)

  match (@low.is_finite(), @high.is_finite()) {
    (false, false) => value
    (true, false) => (value - @low).ln()
    (false, true) => (@high - value).ln()
    (true, true) => {
      offset = (value - @middle()) / @half_width()
      if offset.abs() < 0.5 { return 2.0 * offset.atanh() }
      (value / 2.0 - @low / 2.0).ln() - (@high / 2.0 - value / 2.0).ln()
    }
  }
}

// These halve each end first, since the width of two finite bounds can overflow.
fn Bounds.half_width(self) -> F64 { @high / 2.0 - @low / 2.0 }
fn Bounds.middle(self) -> F64 { @low / 2.0 + @high / 2.0 }
