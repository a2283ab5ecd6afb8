// Estimates scales and correlations together, from the draws and gradients of one window.
//
// For a normal target, the positions' covariance is the inverse of the gradients'. Their geometric
// mean is exact once there are more draws than parameters, however little the chain has moved, and
// is right in the directions that it has moved before then. So it has only as much noise as the
// target is far from normal, and is drawn toward a simpler guess by just that much.
import math
import ./correlations { Correlations }
import ./matrix { Matrix }

// Running sums over one window, in units of the current scales. The tables hold products of
// deviations from the means, and `crossed` has a row for each position.
pub data Moments {
  position_means: List<F64>,
  gradient_means: List<F64>,
  positions: Matrix,
  gradients: Matrix,
  crossed: Matrix,
}
  where gradient_means.size == position_means.size
    and is_square(positions, position_means.size)
    and is_square(gradients, position_means.size)
    and is_square(crossed, position_means.size)

fn is_square(rows: [List<F64>], size: Int) -> Bool {
  rows.size == size and rows.all(row => row.size == size)
}

pub fn Moments.new(size: Size) -> Moments {
  means = List.filled(size, 0.0)
  zeros = List.filled(size, means)
  Moments {
    position_means: means,
    gradient_means: means,
    positions: zeros,
    gradients: zeros,
    crossed: zeros,
  }
}

// `count` includes this draw. This is Welford's update.
pub fn Moments.add(edit self, position: [F64], gradient: [F64], scales: [F64], count: F64) {
  moves = List.filled_by(scales.size, i => position[i] / scales[i] - @position_means[i])
  pulls = List.filled_by(scales.size, i => gradient[i] * scales[i] - @gradient_means[i])
  matrix.add_multiple(edit @position_means, 1.0 / count, moves)
  matrix.add_multiple(edit @gradient_means, 1.0 / count, pulls)
  weight = (count - 1.0) / count
  for i in 0..scales.size {
    matrix.add_multiple(edit @positions[i], weight * moves[i], moves)
    matrix.add_multiple(edit @gradients[i], weight * pulls[i], pulls)
    matrix.add_multiple(edit @crossed[i], weight * moves[i], pulls)
  }
}

// Puts one parameter's sums in units of a scale that's this many times smaller.
pub fn Moments.divide_scale(edit self, i: Size, ratio: F64) {
  @position_means[i] *= ratio
  @gradient_means[i] /= ratio
  for j in 0..@position_means.size {
    @positions[i][j] *= ratio
    @positions[j][i] *= ratio
    @gradients[i][j] /= ratio
    @gradients[j][i] /= ratio
    @crossed[i][j] *= ratio
    @crossed[j][i] /= ratio
  }
}

pub data Estimate {
  growths: List<F64>,  // What to multiply each scale by.
  correlations: Correlations,
  least_growth: F64,  // Roughly the least that the spread in any direction is multiplied by.
}

// How strongly noise draws an estimate toward the guess. Less leaves false correlations among many
// skewed parameters, and more takes longer to learn true ones.
const caution = 4.0

// Returns none if there's nothing to be learned from these `count` draws.
pub fn Moments.estimate(self, count: F64, current: Correlations?) -> Estimate? {
  size = @position_means.size
  is_heard = List.filled_by(size, i => @has_evidence_for(i))
  if not is_heard.has(true) { return none }

  // A parameter with no evidence is made to look like an independent one that has the right scale.
  plain = Frame {
    positions: averaged(@positions, count, is_heard, 1),
    gradients: averaged(@gradients, count, is_heard, 1),
    gradient_means: List.filled_by(size, i => if is_heard[i] { @gradient_means[i] } else { 0.0 }),
    axes: matrix.identity(size),
  }

  // The guess is that the target is untilted, either as it is or along the current table's axes.
  old_axes = if current is some(known) { copy known.factor } else { copy plain.axes }
  tilted = plain.along(old_axes)
  frame = if tilted.misfit() < plain.misfit() { tilted } else { plain }

  noise = plain.departure_from_normal(averaged(@crossed, count, is_heard, -1))
  root = try frame.root_of_covariance(caution * noise * F64(size) / count)
  growths = root.map(row => math.dot(row, row).sqrt())
  correlations = try Correlations.of_root(root)

  overlap = matrix.solve(
    correlations.factor,
    matrix.padded(List.filled_by(size, i => old_axes[i].map(entry => entry / growths[i]))),
  )

  longest = try overlap.map(row => math.dot(row, row).sqrt()).max()
  Estimate { growths, correlations, least_growth: 1.0 / longest }
}

// Whether a parameter moved, and its sums didn't overflow.
fn Moments.has_evidence_for(self, i: Size) -> Bool {
  0.0 < @positions[i][i] < F64.infinity()
    and (@gradients[i][i] + @gradient_means[i].powi(2)).is_finite()
}

fn averaged(sums: [List<F64>], count: F64, is_heard: [Bool], diagonal: F64) -> Matrix {
  matrix.filled_by(sums.size, (i, j) => {
    if is_heard[i] and is_heard[j] { sums[i][j] / count } else if i == j { diagonal } else { 0.0 }
  })
}

// A window's covariances, as measured along the columns of the lower triangle `axes`.
type Frame { positions: Matrix, gradients: Matrix, gradient_means: List<F64>, axes: Matrix }

// Takes a frame whose axes are the parameters' own.
fn Frame.along(self, axes: Matrix) -> Frame {
  means = matrix.transpose_times(axes, @gradient_means.map(mean => List.filled(1, mean)))
  Frame {
    positions: matrix.solve(axes, matrix.transposed(matrix.solve(axes, @positions))),
    gradients: matrix.transpose_times(
      axes,
      matrix.transposed(matrix.transpose_times(axes, @gradients)),
    ),
    gradient_means: means.map(row => row[0]),
    axes,
  }
}

// The gradient's variance along one axis. On a steady slope or a flat stretch that would give far
// too wide a scale, so those get the scale that they would with no correlations.
fn Frame.gradient_variance(self, i: Size) -> F64 {
  (variance, slope_squared) = (@gradients[i][i], @gradient_means[i].powi(2))
  if slope_squared > 100.0 * variance { return variance + slope_squared }
  if variance == 0.0 { 1.0 / @positions[i][i] } else { variance }
}

// For a well mixed normal target this is 1 if the axis is independent of the rest, and more if not.
fn Frame.misfit_of(self, i: Size) -> F64 { @positions[i][i].sqrt() * @gradient_variance(i).sqrt() }

fn Frame.misfit(self) -> F64 { List.filled_by(@axes.size, i => @misfit_of(i)).sum() }

// How much of the gradient isn't linear in the position, for each parameter. The two traces are
// equal for any normal target, however few the draws.
fn Frame.departure_from_normal(self, crossed: [List<F64>]) -> F64 {
  var gap = 0.0
  for i, row in crossed {
    for j, entry in row {
      gap += @positions[i][j] * @gradients[i][j] - entry * crossed[j][i]
    }
  }

  gap.abs() / F64(crossed.size)
}

// Returns a matrix whose product with its transpose is the estimate, along the parameters' own
// axes.
fn Frame.root_of_covariance(self, noise: F64) -> Matrix? {
  size = @axes.size
  misfits = List.filled_by(size, i => @misfit_of(i))
  widths = List.filled_by(size, i => (@positions[i][i] / misfits[i]).sqrt())
  typical = (misfits.sum(misfit => misfit.ln()) / F64(size)).exp()

  // In units of these widths, the two tables have the same diagonal. Adding the same to both draws
  // their mean toward the identity, which is the guess. Some is needed even with no noise, since
  // too few draws or rounding can leave them singular.
  for least in [1e-10, 1e-6, 1e-2, 1e2] {
    diagonal = misfits.map(misfit => misfit * (1.0 + least) + noise / typical)
    positions = matrix.filled_by(size, (i, j) => {
      (if i == j { diagonal[i] } else { @positions[i][j] / widths[i] / widths[j] }) / typical
    })

    gradients = matrix.filled_by(size, (i, j) => {
      (if i == j { diagonal[i] } else { @gradients[i][j] * widths[i] * widths[j] }) / typical
    })

    position_factor = matrix.cholesky(positions) else continue
    gradient_factor = matrix.cholesky(gradients) else continue
    root = matrix.root_of_mean(position_factor, gradient_factor)

    // If one scale is far too small, rounding can wipe out its direction altogether.
    if root.any(row => row.any(entry => not entry.is_finite())) { continue }
    back = matrix.filled_by(size, (j, i) => if j <= i { @axes[i][j] * widths[j] } else { 0.0 })
    return matrix.transpose_times(back, root)
  }

  none
}
