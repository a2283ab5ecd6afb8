// The tests' simplest density. It isn't in a .tests file, since the scripts in test/ use it too.
import math

// Any number of independent standard normals.
pub fn bowl(point: [F64], edit gradient: [F64]) -> F64 {
  for i, x in point { gradient[i] -= x }  // This checks that the gradient starts as zeros.
  -math.dot(point, point) / 2.0
}
