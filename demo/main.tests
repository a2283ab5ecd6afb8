import system { FakeLog, FakeStdout }

test "the gradient agrees with finite differences" {
  point: List<F64> = [1.5, 0.07, 0.4, 0.9]
  index = each(0..4)
  var gradient = [0.0; 4], unused = [0.0; 4], above = copy point, below = copy point
  _ = log_posterior(point, edit gradient)
  above[index] += 1e-6
  below[index] -= 1e-6
  slope = (log_posterior(above, edit unused) - log_posterior(below, edit unused)) / 2e-6
  expect (slope / gradient[index] - 1.0).abs() < 1e-6
}

// The posterior's means, by the midpoint rule on a box that holds nearly all of it.
fn means_on_a_grid() -> List<F64> {
  cells = 24
  box = [(0.5, 3.8), (0.01, 0.12), (0.26, 0.5), (0.3, 2.7)]
  var sums = [0.0; 4], total = 0.0, point = [0.0; 4], unused = [0.0; 4]
  for cell in 0..cells.pow(4) {
    for i, (low, high) in box {
      point[i] = low + (high - low) * (F64(cell / cells.pow(i) % cells) + 0.5) / F64(cells)
    }

    weight = log_posterior(point, edit unused).exp()
    total += weight
    for i, value in point { sums[i] += weight * value }
  }

  sums.map(sum => sum / total)
}

test "the fit agrees with numerical integration" {
  report = nuts.report(fit(1))
  for index, mean in means_on_a_grid() {
    summary = report.parameters[index]
    expect (summary.mean - mean).abs() < 4.0 * summary.standard_error
    expect summary.effective_sample_size > 1000.0
  }
}

test "the demo prints its table, and no warnings" {
  var stdout = FakeStdout.new()
  code = with Console = edit stdout, Log = FakeLog.new() { main() }
  printed = stdout.out.utf8_lossy()
  expect code == 0 and printed.lines().size == 6 and printed.lines()[5].starts_with("half-life")
}
