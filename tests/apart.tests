// A report names a chain whose values lie apart from those of all the others.
import nuts { ApartChain, Chain, Parameter }
import random
import ./by_hand { report_on_points, report_on_values }

fn normal(mean: F64, x: [F64], edit gradient: [F64]) -> F64 {
  gradient[0] = mean - x[0]
  -(x[0] - mean).powi(2) / 2.0
}

// The warnings for 64 chains that sample a normal with a mean of 0, except for chain 5.
fn warnings_among_many(odd_mean: F64) -> List<Text> {
  nuts.report(List.filled_by(64, index => {
    mean = if index == 5 { odd_mean } else { 0.0 }
    var chain = Chain.new(
      [Parameter { start: 0 }],
      (x, edit gradient) => normal(mean, x, edit gradient),
      random.stream(2027, index),
    )

    chain.sample((x, edit gradient) => normal(mean, x, edit gradient), 1000)
  })).warnings()
}

test warnings_among_many {
  1 => ["Chain 5 is apart from the rest in parameter 0: its share is 0.749."]
  0 => []
}

fn apart_warnings(chains: [List<F64>]) -> List<Text> {
  report_on_values(chains).warnings().filter(text => text.contains("apart"))
}

fn ten_from(first: F64) -> List<F64> { List.filled_by(10, i => first + F64(i)) }

test "shares of exactly 0.65 and 0.35 aren't apart" {
  expect apart_warnings([ten_from(1), List.filled(10, 4.0)]).is_empty()
}

test "a report lists the chain that's apart, beside its other findings" {
  level = report_on_values([ten_from(1), List.filled(10, 4.0)])
  expect level.apart_chains.is_empty() and level.stuck_chains == [1]

  report = report_on_values([ten_from(1), ten_from(1), ten_from(101), ten_from(1)])
  expect report.apart_chains == [ApartChain { parameter: 0, chain: 2, share: 1 }]
  expect report.shared_streams.is_empty()
  expect report.warnings()[0].starts_with("Parameter 0 hasn't mixed")
}

test "of two chains that are equally far from a half, the first is named" {
  expect apart_warnings([ten_from(1), List.filled(10, 3.5)])
    == ["Chain 0 is apart from the rest in parameter 0: its share is 0.700."]
  expect apart_warnings([List.filled(10, 3.5), ten_from(1)])
    == ["Chain 0 is apart from the rest in parameter 0: its share is 0.300."]
}

test "only the farthest chain is named, though it pushes the others' shares past the limit" {
  expect apart_warnings([ten_from(1), ten_from(1), ten_from(101), ten_from(1)])
    == ["Chain 2 is apart from the rest in parameter 0: its share is 1.000."]
}

// README.md's rule for a share, one pair at a time: a point for each that the chain ties, and two
// if it's greater.
fn points_won(chain: Int, chains: [List<F64>]) -> Int {
  var points = 0
  for other, rivals in chains {
    if other == chain { continue }
    for value in chains[chain] {
      points += rivals.sum(rival => if value > rival { 2 } else if value == rival { 1 } else { 0 })
    }
  }

  points
}

fn expected_warning(parameter: Int, chains: [List<F64>]) -> Text? {
  most = 2 * chains[0].size * chains[0].size * (chains.size - 1)
  won = List.filled_by(chains.size, chain => points_won(chain, chains))
  if not won.any(points => 100 * points > 65 * most or 100 * points < 35 * most) { return none }
  distances = won.map(points => (2 * points - most).abs())
  chain = try distances.find(try distances.max())
  share = (F64(won[chain]) / F64(most)).to_fixed(3)
  "Chain {chain} is apart from the rest in parameter {parameter}: its share is {share}."
}

// The zeros tie. The values near them don't, though they vanish if they're scaled with the largest.
const ladder: List<F64> = [-1e300, -1, -1e-300, -0.0, 0, 5e-324, 1e-300, 2e-300, 1, 1e300]

type Rungs = Int where 1 <= it <= 8

// With one rung, every chain is constant.
test "the chain that's named for each parameter is the one that counting every pair gives" (
  seed: u8,
  rungs: Rungs,
) {
  (count, length) = each((1, 5), (2, 4), (2, 10), (3, 7), (5, 20), (20, 5))
  var rng = random.new(seed)
  chains = List.filled_by(count, _ => {
    lowest = List.filled_by(3, _ => rng.below(ladder.size - rungs + 1))
    List.filled_by(length, _ => lowest.map(low => ladder[low + rng.below(rungs)]))
  })

  expected = [0, 1, 2].filter_map(parameter => {
    expected_warning(parameter, chains.map(points => points.map(point => point[parameter])))
  })

  expect report_on_points(chains).warnings().filter(text => text.contains("apart")) == expected
}

type Count = Int where 3 <= it <= 200

// A gap of one standard deviation gives a share of 0.76, give or take 0.02 with 200 draws.
test "a chain that's a standard deviation off is named, however many others there are" (
  count: Count,
  place: u8,
  is_above: Bool,
) {
  var rng = random.new(count)
  var chains = List.filled_by(count, _ => List.filled_by(200, _ => rng.normal()))
  odd = Int(place) % count
  for edit value in chains[odd] {
    value += if is_above { 1.0 } else { -1.0 }
  }

  expect apart_warnings(chains) is [warning] and warning.starts_with("Chain {odd} is apart")
}
