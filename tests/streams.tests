// Chains that were started with the same random stream aren't independent, so a report names them.
import json
import nuts { Chain, Parameter, Run }
import random

// The README's example.
fn sales(point: [F64], edit gradient: [F64]) -> F64 {
  rate = point[0]
  gradient[0] = 7.0 / rate - 43.0 / (1.0 - rate)
  7.0 * rate.ln() + 43.0 * (1.0 - rate).ln()
}

// Its four chains, with these streams of its seed.
fn example_chains(streams: [Int]) -> List<Chain> {
  starts = [0.1, 0.4, 0.6, 0.9]
  List.filled_by(4, i => {
    parameters = [Parameter { start: starts[i], low: 0, high: 1 }]
    Chain.new(parameters, sales, random.stream(2027, streams[i]))
  })
}

fn example_runs(streams: [Int]) -> List<Run> {
  var runs = List<Run>(), chains = example_chains(streams)
  for edit chain in chains { runs.push(chain.sample(sales, 1000)) }
  runs
}

test "chains that were all given one stream get one warning, and the same estimate as ever" {
  report = nuts.report(example_runs([0, 0, 0, 0]))
  expect report.warnings() == ["Chains 0, 1, 2 and 3 share a random stream."]
  expect report.parameters[0].mean.to_fixed(5) == "0.15094"
}

fn example_warnings(streams: [Int]) -> List<Text> { nuts.report(example_runs(streams)).warnings() }

test example_warnings {
  [0, 1, 0, 3] => ["Chains 0 and 2 share a random stream."]
  [0, 1, 2, 3] => []
}

test "a shared stream is noticed in draws that were made one at a time, after a stop" {
  var runs = List<Run>(), chains = example_chains([0, 1, 0, 3])
  for edit chain in chains {
    _ = chain.sample(sales, 0)
    var resumed = json.decode<Chain>(json.encode(chain)), run = Run {}
    for _ in 0..1000 { run.add(resumed.next(sales)) }
    runs.push(run)
  }

  expect nuts.report(runs).warnings() == ["Chains 0 and 2 share a random stream."]
}
