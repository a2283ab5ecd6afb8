// A table of the correlation of every pair of parameters, which has been checked.
import bytes { Bytes }
import json { Json }
import math
import ./matrix { Matrix }

// Why a table is refused. Rows and columns are numbered from 0.
pub type BadTable =
  | wrong_size(parameters: Int)
  | not_finite(row: Int, column: Int)
  | diagonal_not_one(row: Int, column: Int)
  | not_symmetric(row: Int, column: Int)
  | out_of_range(row: Int, column: Int)  // This entry alone keeps it from being positive definite.
  | not_positive_definite

BadTable is Shown {
  fn text(self) -> Text {
    match self {
      :wrong_size(parameters) => "the correlations aren't a table of {parameters} by {parameters}"
      :not_finite(row, column) => "{entry_name(row, column)} isn't finite"
      :diagonal_not_one(row, column) => "{entry_name(row, column)} isn't exactly 1"
      :not_symmetric(row, column) => "{entry_name(row, column)} differs from its mirror image"
      :out_of_range(row, column) => "{entry_name(row, column)} isn't strictly between -1 and 1"
      :not_positive_definite => "the correlations aren't positive definite, or are almost singular"
    }
  }
}

fn entry_name(row: Int, column: Int) -> Text { "the correlation in row {row} and column {column}" }

// The sampler moves by `factor`, which is kept because it takes far longer to find than a draw does
// to make.
pub type Correlations { pub readonly rows: Matrix, pub readonly factor: Matrix }
  where is_sound(rows, factor)

pub Correlations is Equal
pub Correlations is Bytes, Json

pub fn Correlations.new(rows: [List<F64>], parameters: Size) -> Correlations fails BadTable {
  claim if succeeds {
    identical(result.rows, rows) and is_well_formed(rows, parameters)
  }

  if fault_in(rows, parameters) is some(fault) { fail fault }
  factor = matrix.cholesky(rows) else fail BadTable.not_positive_definite
  Correlations { rows, factor }
}

// The correlations of the covariance that's this matrix times its transpose. They're weakened by
// just enough that rounding doesn't get them refused. Returns none if they're refused anyway.
pub fn Correlations.of_root(root: [List<F64>]) -> Correlations? {
  size = root.size
  cosines = matrix.gram(root.map(row => {
    length = math.dot(row, row).sqrt()
    row.map(entry => entry / length)
  }))

  strength = 1.0 - 4.0 * margin(size)
  rows = matrix.filled_by(size, (i, j) => if i == j { 1.0 } else { strength * cosines[i][j] })
  Correlations.new(rows, size) catch _ { none }
}

// This table, with some parameters made independent of all the others. That never lowers its least
// eigenvalue, so only rounding could get it refused.
pub fn Correlations.without(self, parameters: [Size]) -> Correlations? {
  size = @rows.size
  is_kept = List.filled_by(size, i => not parameters.has(i))
  rows = matrix.filled_by(size, (i, j) => {
    if i == j or (is_kept[i] and is_kept[j]) { @rows[i][j] } else { 0.0 }
  })

  Correlations.new(rows, size) catch _ { none }
}

// Adds `step` times the force to a momentum. The force is the gradient, in the coordinates in which
// a normal with these scales and correlations is a standard one.
pub fn Correlations.kick(self, edit momentum: [F64], step: F64, scales: [F64], gradient: [F64]) {
  for i, row in @factor {
    matrix.add_multiple(edit momentum[..row.size], step * (scales[i] * gradient[i]), row)
  }
}

// Adds `step` times the velocity to a position, by the transpose of the map that `kick` uses.
pub fn Correlations.drift(self, edit position: [F64], step: F64, scales: [F64], momentum: [F64]) {
  for i, row in @factor {
    position[i] += step * (scales[i] * math.dot(row, momentum[..row.size]))
  }
}

// All that a table has to be, apart from positive definite.
pub spec fn is_well_formed(rows: [List<F64>], parameters: Int) -> Bool {
  rows.size == parameters
    and (every row in rows { row.size == parameters })
    and (every row in rows {
      every entry in row { entry.is_finite() }
    })
    and every i in 0..parameters {
      rows[i][i] == 1.0 and every j in i + 1..parameters { rows[i][j] == rows[j][i] }
    }
}

fn is_sound(rows: [List<F64>], factor: Matrix) -> Bool {
  fault_in(rows, rows.size) is none and matrix.cholesky(rows) == factor
}

fn fault_in(rows: [List<F64>], parameters: Size) -> BadTable? {
  claim if result is none { is_well_formed(rows, parameters) }

  if rows.size != parameters or rows.any(row => row.size != parameters) {
    return :wrong_size(parameters)
  }

  for i, row in rows {
    if row.find_where(entry => not entry.is_finite()) is some(j) { return :not_finite(i, j) }
  }

  for i, row in rows {
    if row[i] != 1.0 { return :diagonal_not_one(i, i) }
    for j in i + 1..parameters {
      if row[j] != rows[j][i] { return :not_symmetric(i, j) }
      if row[j].abs() >= 1.0 { return :out_of_range(i, j) }
    }
  }

  if matrix.cholesky(rows, -margin(parameters)) is none { :not_positive_definite } else { none }
}

// Rounding can give a singular table a factor, but it moves an eigenvalue by only half of this
// (Rump 2006). So a table that still has a factor with this much off its diagonal is positive
// definite.
fn margin(parameters: Size) -> F64 { F64(parameters) * F64(parameters + 1) * F64.epsilon() }
