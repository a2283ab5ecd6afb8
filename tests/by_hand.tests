// Builds chains and runs without the sampler, so that a test can choose just what a report is
// given.
import nuts { Draw, Report, Run }
import random

// Chains with a variance of 1, in which each value has this correlation with the one before.
pub fn series(count: Size, length: Size, correlation: F64, seed: Int = 1) -> List<List<F64>> {
  var rng = random.new(seed)
  List.filled_by(count, _ => {
    var value = rng.normal()
    List.filled_by(length, _ => {
      value = correlation * value + (1.0 - correlation * correlation).sqrt() * rng.normal()
      value
    })
  })
}

// A run with a draw at each of these points, and no stream, divergence or hit of the depth limit.
pub fn run_of_points(points: [List<F64>]) -> Run {
  Run {
    draws: List.filled_by(points.size, index => Draw {
      index,
      is_warm_up: false,
      point: points[index],
      log_density: 0,
      divergence: none,
      hit_depth_limit: false,
      gradient_calls: 2,
      acceptance: 1,
    }),
  }
}

// The same, for a chain whose one parameter took these values.
pub fn run_of_values(values: [F64]) -> Run {
  run_of_points(values.map(value => List.filled(1, value)))
}

pub fn report_on_points(chains: [List<List<F64>>]) -> Report {
  nuts.report(chains.map(points => run_of_points(points)))
}

pub fn report_on_values(chains: [List<F64>]) -> Report {
  nuts.report(chains.map(values => run_of_values(values)))
}
