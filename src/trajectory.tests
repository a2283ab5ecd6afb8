import random
import ../tests/bowl { bowl }

const free: List<Bounds> = [Bounds { low: -F64.infinity(), high: F64.infinity() }]

// Starts at 0 with a momentum of 1, and checks the count of calls that comes back.
fn launch(
  seed: u8,
  step_size: F64,
  max_depth: Depth,
  density: fn([F64], edit [F64]) -> F64,
  follows_falls: Bool = false,
) -> Transition {
  var rng = random.new(seed), calls = 0
  tuning = Tuning { step_size, scales: [1] }
  limits = Limits { max_depth, max_energy_error: 1000, follows_falls }
  moved = transition(
    Particle.new([0], [1]),
    free,
    tuning,
    limits,
    edit rng,
    (point, edit gradient) => {
      calls += 1
      density(point, edit gradient)
    },
  )

  expect moved.gradient_calls == calls
  moved
}

test "a trajectory stops within half an orbit or so" (seed: u8) {
  moved = launch(seed, 0.1, 10, bowl)
  expect moved.divergence is none and not moved.hit_depth_limit
  expect 16 < moved.gradient_calls <= 64 and moved.acceptance > 0.99
}

test "a trajectory that never turns stops at the depth limit" (seed: u8) {
  depth = each(1, 2, 7)
  moved = launch(seed, 0.1, depth, (_, edit _gradient) => 0.0)
  expect moved.hit_depth_limit and moved.gradient_calls == 1 << depth
}

// With a depth of 3, calls 5 to 8 are the last doubling's. Only a fall in warm-up doesn't stop one.
test "a trajectory that diverges in its last doubling isn't marked, unless it would have gone on" (
  seed: u8,
) {
  (height, follows_falls, is_marked) = each(
    (F64.nan(), false, false),
    (F64.nan(), true, false),
    (-2000.0, false, false),
    (-2000.0, true, false),
    (2000.0, false, false),
    (2000.0, true, true),
  )

  first_bad_call = each(5..=8)
  var calls = 0
  moved = launch(seed, 1, 3, (_, edit _gradient) => {
    calls += 1
    if calls >= first_bad_call { height } else { 0.0 }
  }, follows_falls)

  expect moved.divergence is not none and moved.hit_depth_limit == is_marked
}

test "a rise or a fall in energy diverges once it's over the limit" (seed: u8) {
  (jump, diverges) = each((-1001.0, true), (-1000.0, false), (1000.0, false), (1001.0, true))
  moved =
    launch(seed, 1, 5, (point, edit _gradient) => if point[0].abs() > 2.5 { jump } else { 0.0 })
  expect moved.divergence?.cause == if diverges { some(Cause.energy_error(1001)) } else { none }
}

test "a non-finite density is reported where it was met, and never chosen" (seed: u8) {
  bad = each(F64.nan(), F64.infinity(), -F64.infinity())
  moved =
    launch(seed, 1, 5, (point, edit _gradient) => if point[0].abs() > 2.5 { bad } else { 0.0 })
  expect moved.divergence is some(found)
    and found.cause == :non_finite_density
    and found.point[0].abs() == 3.0

  expect moved.site.point[0].abs() <= 2.0 and not moved.hit_depth_limit
}

test "a fall in energy stops a trajectory, except in warm-up, and is reported either way" (
  seed: u8,
) {
  follows_falls = each(false, true)
  moved = launch(
    seed,
    1,
    5,
    (point, edit _gradient) => if point[0] == 0.0 { 0.0 } else { 2000.0 },
    follows_falls,
  )
  expect moved.divergence?.cause == :energy_error(2000) and moved.site.point[0] != 0.0
  expect moved.gradient_calls == if follows_falls { 32 } else { 2 }
}

test "a trajectory that meets trouble twice reports the first" (seed: u8) {
  moved = launch(seed, 1, 5, (point, edit _gradient) => {
    if point[0].abs() > 2.5 { F64.nan() } else { 2000.0 * point[0].abs() }
  }, follows_falls: true)

  expect not moved.hit_depth_limit and moved.gradient_calls > 2
  expect moved.divergence is some(found)
    and found.cause == :energy_error(2000)
    and found.point[0].abs() == 1.0
}

test "a position that overflows is reported" (seed: u8) {
  moved = launch(seed, 1e308, 5, (_, edit _gradient) => 0.0)
  expect moved.divergence?.cause == :unrepresentable(0) and moved.site.point[0].is_finite()
}

test "a start that isn't finite is reported, and the chain stays there" {
  moved = launch(1, 1, 5, (_, edit _gradient) => F64.nan())
  expect moved.divergence?.cause == :non_finite_density
  expect moved.site.point == [0.0] and moved.gradient_calls == 1 and moved.acceptance == 0.0
}
