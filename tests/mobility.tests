// R-hat averages over the chains, so a report also asks of each one whether it drifts or barely
// moves.
import nuts { Chain, Parameter, Report }
import random
import ./targets { report_on, report_on_values }

// Chain i has the normals of stream i.
fn normals(count: Size, length: Size = 1000) -> List<List<F64>> {
  List.filled_by(count, index => {
    var rng = random.stream(2027, index)
    List.filled_by(length, _ => rng.normal())
  })
}

// The warnings, without their figures.
fn findings(report: Report) -> List<Text> { report.warnings().map(text => copy text.cut(':').0) }

const first_is_named: List<Text> = ["Chain 0 drifts or barely moves in parameter 0"]

test "a chain that drifts is named among many" {
  set_time_limit(120s)
  var chains = normals(each(100, 1000))
  for j, edit value in chains[0] { value += -2.0 + 4.0 * F64(j) / 999.0 }
  expect findings(report_on_values(chains)) == first_is_named
}

test "a chain that only moves in its first and last draws is named among many" {
  var chains = normals(100)
  chains[0][1..999].fill(0.3)
  expect findings(report_on_values(chains)) == first_is_named
}

fn spiked(point: [F64], edit gradient: [F64]) -> F64 {
  x = point[0]
  (wide, spike) = ((-x * x / 2.0).exp(), 1e5 * (-1e20 * x * x / 2.0).exp())
  gradient[0] = -x * (wide + 1e20 * spike) / (wide + spike)
  (wide + spike).ln()
}

test "a chain that's trapped in a spike is named among many" {
  set_time_limit(120s)
  runs = List.filled_by(200, index => {
    start = if index == 0 { 0.0 } else { 1.0 }
    var chain = Chain.new([Parameter { start }], spiked, random.stream(2027, index))
    chain.sample(spiked, 1000)
  })

  expect findings(nuts.report(runs)) == first_is_named
}

type Trouble = rising | falling | jumping | narrow | trapped | creeping | resting
type Shape = normal | skewed | heavy_tailed
type Count = Int where 2 <= it <= 120

// Spoils a chain of independent standard normals.
fn Trouble.spoil(self, edit values: [F64]) {
  sound = copy values
  for j, edit value in values {
    progress = F64(j) / F64(sound.size - 1) - 0.5
    value = match self {
      :rising => value + 5.0 * progress
      :falling => value - 5.0 * progress
      :jumping => value + 1.5.copysign(progress)
      :narrow => value / 10.0
      :trapped => sound[0] + value * 1e-9
      :creeping => sound[0] + progress / 10.0
      :resting => sound[(j + 5) / (sound.size / 4)]
    }
  }
}

fn Shape.stretch(self, value: F64) -> F64 {
  match self {
    :normal => value
    :skewed => (5.0 * value).exp()
    :heavy_tailed => (5.0 * value).sinh()
  }
}

test "just the chain and parameter that drift or barely move are named, among any number" (
  count: Count,
  place: u8,
  is_second: Bool,
  trouble: Trouble,
  shape: Shape,
) {
  (odd, parameter) = (Int(place) % count, Int(is_second))
  var series = normals(2 * count, 400)
  trouble.spoil(edit series[2 * odd + parameter])
  chains = List.filled_by(count, i => {
    List.filled_by(400, j => [0, 1].map(which => shape.stretch(series[2 * i + which][j])))
  })

  expect findings(report_on(chains)).filter(text => text.contains("drifts"))
    == ["Chain {odd} drifts or barely moves in parameter {parameter}"]
}
