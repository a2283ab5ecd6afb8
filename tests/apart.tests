// R-hat averages over the chains, so a report also judges each chain against all of the others.
import nuts { Chain, Draw, Parameter, Report, Run }
import random

fn normal(mean: F64, x: [F64], edit gradient: [F64]) -> F64 {
  gradient[0] = mean - x[0]
  -(x[0] - mean).powi(2) / 2.0
}

// The warnings for 64 chains that sample a normal with a mean of 0, except for chain 5.
fn warnings_among_many(odd_mean: F64) -> List<Text> {
  nuts.report(List.filled_by(64, index => {
    mean = if index == 5 { odd_mean } else { 0.0 }
    var chain = Chain.new(
      [Parameter { start: 0 }],
      (x, edit gradient) => normal(mean, x, edit gradient),
      random.stream(2027, index),
    )

    chain.sample((x, edit gradient) => normal(mean, x, edit gradient), 1000)
  })).warnings()
}

test warnings_among_many {
  1 => ["Chain 5 is apart from the rest in parameter 0: its share is 0.749."]
  0 => []
}

// The report on runs that are built by hand, from each chain's points.
fn report_on(chains: [List<List<F64>>]) -> Report {
  nuts.report(chains.map(points => {
    Run {
      draws: List.filled_by(points.size, index => Draw {
        index,
        is_warm_up: false,
        point: points[index],
        log_density: 0,
        divergence: none,
        hit_depth_limit: false,
        gradient_calls: 2,
        acceptance: 1,
      }),
    }
  }))
}

// The warnings of a chain that's apart, for chains whose one parameter took these values.
fn apart_warnings(chains: [List<F64>]) -> List<Text> {
  report = report_on(chains.map(values => values.map(value => List.filled(1, value))))
  report.warnings().filter(text => text.contains("apart"))
}

fn ten_from(first: F64) -> List<F64> { List.filled_by(10, i => first + F64(i)) }

test "shares of exactly 0.65 and 0.35 aren't apart" {
  expect apart_warnings([ten_from(1), List.filled(10, 4.0)]).is_empty()
}

test "of two chains that are equally far from a half, the first is named" {
  expect apart_warnings([ten_from(1), List.filled(10, 3.5)])
    == ["Chain 0 is apart from the rest in parameter 0: its share is 0.700."]
  expect apart_warnings([List.filled(10, 3.5), ten_from(1)])
    == ["Chain 0 is apart from the rest in parameter 0: its share is 0.300."]
}

test "only the farthest chain is named, though it pushes the others' shares past the limit" {
  expect apart_warnings([ten_from(1), ten_from(1), ten_from(101), ten_from(1)])
    == ["Chain 2 is apart from the rest in parameter 0: its share is 1.000."]
}
