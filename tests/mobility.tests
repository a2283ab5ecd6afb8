// A report names each chain that drifts or barely moves.
import nuts { Chain, Parameter, Report, UnmixedChain }
import random
import ./by_hand { report_on_points, report_on_values }
import ./targets { sales }

// Chain i has the normals of stream i.
fn normals(count: Size, length: Size = 1000) -> List<List<F64>> {
  List.filled_by(count, index => {
    var rng = random.stream(2027, index)
    List.filled_by(length, _ => rng.normal())
  })
}

// The warnings, without their figures.
fn findings(report: Report) -> List<Text> { report.warnings().map(text => copy text.cut(':').0) }

const first_is_named: List<Text> = ["Chain 0 drifts or barely moves in parameter 0"]

test "a chain that drifts is named among many" {
  set_time_limit(120s)
  var chains = normals(each(100, 1000))
  for j, edit value in chains[0] { value += -2.0 + 4.0 * F64(j) / 999.0 }
  expect findings(report_on_values(chains)) == first_is_named
}

test "a chain that only moves in its first and last draws is named among many" {
  var chains = normals(100)
  chains[0][1..999].fill(0.3)
  expect findings(report_on_values(chains)) == first_is_named
}

fn spiked(point: [F64], edit gradient: [F64]) -> F64 {
  x = point[0]
  (wide, spike) = ((-x * x / 2.0).exp(), 1e5 * (-1e20 * x * x / 2.0).exp())
  gradient[0] = -x * (wide + 1e20 * spike) / (wide + spike)
  (wide + spike).ln()
}

test "a chain that's trapped in a spike is named among many" {
  set_time_limit(120s)
  runs = List.filled_by(200, index => {
    start = if index == 0 { 0.0 } else { 1.0 }
    var chain = Chain.new([Parameter { start }], spiked, random.stream(2027, index))
    chain.sample(spiked, 1000)
  })

  expect findings(nuts.report(runs)) == first_is_named
}

type Trouble = rising | falling | jumping | narrow | trapped | creeping | resting
type Shape = normal | skewed | heavy_tailed
type Count = Int where 3 <= it <= 120

// Spoils a chain of independent standard normals.
fn Trouble.spoil(self, edit values: [F64]) {
  sound = copy values
  for j, edit value in values {
    progress = F64(j) / F64(sound.size - 1) - 0.5
    value = match self {
      :rising => value + 5.0 * progress
      :falling => value - 5.0 * progress
      :jumping => value + 1.5.copysign(progress)
      :narrow => value / 10.0
      :trapped => sound[0] + value * 1e-9
      :creeping => sound[0] + progress / 10.0
      :resting => sound[(j + 5) / (sound.size / 4)]
    }
  }
}

fn Shape.stretch(self, value: F64) -> F64 {
  match self {
    :normal => value
    :skewed => (5.0 * value).exp()
    :heavy_tailed => (5.0 * value).sinh()
  }
}

test "just the chain and parameter that drift or barely move are named, among any number" (
  count: Count,
  place: u8,
  is_second: Bool,
  trouble: Trouble,
  shape: Shape,
) {
  (odd, parameter) = (Int(place) % count, Int(is_second))
  var series = normals(2 * count, 400)
  trouble.spoil(edit series[2 * odd + parameter])
  chains = List.filled_by(count, i => {
    List.filled_by(400, j => [0, 1].map(which => shape.stretch(series[2 * i + which][j])))
  })

  expect findings(report_on_points(chains)).filter(text => text.contains("drifts"))
    == ["Chain {odd} drifts or barely moves in parameter {parameter}"]
}

test "the one of two chains that drifts or barely moves is named, if it's among the other's values" {
  var chains = normals(2)
  chains[0][0] = each(-1.0, 0.0, 0.3)
  each(Trouble.all).spoil(edit chains[0])
  expect findings(report_on_values(chains)).filter(text => text.contains("drifts"))
    == first_is_named
}

// Their ranks would be the same if the other were the narrow one.
test "two chains are only called apart if one barely moves, off to one side of the other" {
  var chains = normals(2)
  chains[0][0] = 2
  Trouble.trapped.spoil(edit chains[0])
  report = report_on_values(chains)
  expect report.unmixed_chains.is_empty() and report.apart_chains.size == 1
}

test "every such chain is listed, by parameter, and warned of before one that's apart" {
  var series = normals(8)
  for index in [6, 2, 1] { series[index].fill(0.1) }
  for edit value in series[7] { value += 1.0 }
  report = report_on_points(List.filled_by(4, i => {
    List.filled_by(1000, j => [0, 1].map(which => series[2 * i + which][j]))
  }))

  expect report.unmixed_chains == [
    UnmixedChain { parameter: 0, chain: 1, mobility: 0 },
    UnmixedChain { parameter: 0, chain: 3, mobility: 0 },
    UnmixedChain { parameter: 1, chain: 0, mobility: 0 },
  ]

  expect report.warnings().last_items(2) is [unmixed, apart]
    and unmixed == "Chain 0 drifts or barely moves in parameter 1: its mobility is 0.000."
    and apart.starts_with("Chain 3 is apart")
}

test "a chain isn't judged unless it has 100 draws, and has no mobility if none of them move" {
  length = each(4, 99, 100)
  listed = report_on_values(List.filled(2, List.filled(length, 0.5))).unmixed_chains
  expect listed.map(found => found.mobility) == if length == 100 { [0.0, 0.0][..] } else { [] }
}

// Half the mean of the squared differences of all pairs.
fn variance(values: [F64]) -> F64 {
  values.sum(a => values.sum(b => (a - b).powi(2))) / F64(2 * values.size * (values.size - 1))
}

// README.md's rule, with each rank found by counting.
fn plain_mobilities(chains: [List<F64>]) -> List<F64> {
  all = chains.join([])
  cut = chains.map(chain => {
    ranks = chain.map(x => F64(all.count(y => y < x) + all.count(y => y <= x)) / 2.0)
    List.filled_by(10, i => copy ranks[ranks.size * i / 10..ranks.size * (i + 1) / 10])
  })

  within = cut.map(stretches => stretches.sum(stretch => variance(stretch)) / 10.0)
  between = cut.map(stretches => variance(stretches.map(ranks => ranks.sum() / F64(ranks.size))))
  List.filled_by(chains.size, i => within[i] / (within.sum() / F64(chains.size) + between[i]))
}

test "the chains that are listed are those that a plain version of the rule gives" (seed: u8) {
  (count, length) = each((1, 100), (2, 119), (5, 103))
  var rng = random.new(seed)

  // Rounding makes ties, and these drifts and widths fall on both sides of the limit.
  chains = List.filled_by(count, _ => {
    (drift, width) = (rng.float() / 5.0, 1.0 + 5.0 * rng.float())
    List.filled_by(length, j => (drift * F64(j - 50) + width * rng.normal()).round())
  })

  expected = plain_mobilities(chains)
  listed = report_on_values(chains).unmixed_chains
  expect listed.map(found => found.chain)
    == List.filled_by(count, i => i).filter(i => expected[i] < 0.5)
  for found in listed {
    expect (found.mobility - expected[found.chain]).abs() < 1e-12
  }
}

// A summary scales the values so that the largest is near 1, and these others then round to 0.
test "values that are tiny beside the largest tie for the rank R-hat, but not for mobility" {
  var tiny = normals(2).map(chain => chain.map(value => 1e-300 * value.exp()))
  var zeroed = List.filled(2, List.filled(1000, 0.0))
  tiny[0][0] = 1e300
  zeroed[0][0] = 1e300

  report = report_on_values(tiny)
  expect report.parameters == [nuts.summarize(zeroed)]
    and report.parameters == [nuts.summarize(tiny)]
  expect report.unmixed_chains.is_empty() and not report_on_values(zeroed).unmixed_chains.is_empty()
}

test "the example has no warning with 200 chains" {
  set_time_limit(120s)
  seed = each(2027..=2036)
  runs = List.filled_by(200, index => {
    parameters = [Parameter { start: [0.1, 0.4, 0.6, 0.9][index % 4], low: 0, high: 1 }]
    var chain = Chain.new(parameters, sales, random.stream(seed, index))
    chain.sample(sales, 1000)
  })

  expect nuts.report(runs).warnings().is_empty()
}

test "none of two thousand sound chains is listed, with only 150 effective draws each" {
  expect report_on_values(normals(2000, 150)).unmixed_chains.is_empty()
}
