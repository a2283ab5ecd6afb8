// R-hat averages over the chains, so a report also asks of each one whether it drifts or barely
// moves.
import nuts { Chain, Parameter, Report }
import random
import ./targets { report_on_values }

// Chain i has the normals of stream i.
fn normals(count: Size, length: Size = 1000) -> List<List<F64>> {
  List.filled_by(count, index => {
    var rng = random.stream(2027, index)
    List.filled_by(length, _ => rng.normal())
  })
}

// The warnings, without their figures.
fn findings(report: Report) -> List<Text> { report.warnings().map(text => copy text.cut(':').0) }

const first_is_named: List<Text> = ["Chain 0 drifts or barely moves in parameter 0"]

test "a chain that drifts is named among many" {
  set_time_limit(120s)
  var chains = normals(each(100, 1000))
  for j, edit value in chains[0] { value += -2.0 + 4.0 * F64(j) / 999.0 }
  expect findings(report_on_values(chains)) == first_is_named
}

test "a chain that only moves in its first and last draws is named among many" {
  var chains = normals(100)
  chains[0][1..999].fill(0.3)
  expect findings(report_on_values(chains)) == first_is_named
}

fn spiked(point: [F64], edit gradient: [F64]) -> F64 {
  x = point[0]
  (wide, spike) = ((-x * x / 2.0).exp(), 1e5 * (-1e20 * x * x / 2.0).exp())
  gradient[0] = -x * (wide + 1e20 * spike) / (wide + spike)
  (wide + spike).ln()
}

test "a chain that's trapped in a spike is named among many" {
  set_time_limit(120s)
  runs = List.filled_by(200, index => {
    start = if index == 0 { 0.0 } else { 1.0 }
    var chain = Chain.new([Parameter { start }], spiked, random.stream(2027, index))
    chain.sample(spiked, 1000)
  })

  expect findings(nuts.report(runs)) == first_is_named
}
