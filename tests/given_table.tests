// Chains that are given a table of correlations, and don't learn one.
import json
import nuts { BadStart, Chain, Parameter, Settings }
import random
import ./bowl { bowl }
import ./saving { Format }

const tilt: List<List<F64>> = [[1, 0.9], [0.9, 1]]

fn tilted(settings: Settings, scale: F64 = 1, stream: Int = 0) -> Chain {
  parameters = List.filled(2, Parameter { start: 0, scale })
  Chain.new(parameters, bowl, random.stream(2027, stream), settings, tilt)
}

test "a chain has no table unless it's given one" {
  var chain = Chain.new(List.filled(2, Parameter { start: 0 }), bowl, random.new(1))
  _ = chain.sample(bowl, 1)
  expect chain.tuning.correlations is none
}

test "warm-up keeps a given table and its scales, and tunes only the step size" {
  warm_up_draws = each(0, 45, 200)
  var chain = tilted(Settings { warm_up_draws }, scale: 3)
  for _ in 0..210 {
    expect chain.tuning.correlations?.rows == tilt and chain.tuning.scales == [3.0, 3.0]
    _ = chain.next(bowl)
  }

  expect if warm_up_draws == 0 {
    chain.tuning.step_size == 1.0
  } else {
    chain.tuning.step_size < 0.4
  }
}

test "a table that suits the target badly doesn't show in the draws" {
  var products = 0.0, squares = [0.0, 0.0]
  for stream in 0..4 {
    var chain = tilted(Settings { warm_up_draws: 0, step_size: 0.5 }, stream: stream)
    for draw in chain.sample(bowl, 1000).draws {
      products += draw.point[0] * draw.point[1]
      for i, x in draw.point { squares[i] += x * x }
    }
  }

  expect (products / (squares[0] * squares[1]).sqrt()).abs() < 0.15
  expect squares.all(total => (total / 4000.0 - 1.0).abs() < 0.15)
}

fn refusal(rows: List<List<F64>>) -> Text {
  parameters = List.filled(2, Parameter { start: 0 })
  _ = Chain.new(parameters, bowl, random.new(1), correlations: rows) catch e { return "{e}" }
  "accepted"
}

test refusal {
  [[1, 0, 0], [0, 1, 0], [0, 0, 1]] => "the correlations aren't a table of 2 by 2"
  [[1, 0.5], [0.4, 1]]              => "the correlation in row 0 and column 1 differs from its mirror image"
  [[1, F64.nan()], [F64.nan(), 1]]  => "the correlation in row 0 and column 1 isn't finite"
  [[1, 1], [1, 1]]                  => "the correlation in row 0 and column 1 isn't strictly between -1 and 1"
  [[2, 0], [0, 1]]                  => "the correlation in row 0 and column 0 isn't exactly 1"
}

test "a table that isn't positive definite is refused, though each entry could be right" {
  parameters = List.filled(3, Parameter { start: 0 })
  rows: List<List<F64>> = [[1, 0.9, 0.9], [0.9, 1, -0.9], [0.9, -0.9, 1]]
  expect Chain.new(parameters, bowl, random.new(1), correlations: rows) fails BadStart.bad_table(
    :not_positive_definite
  )
}

test "a saved chain keeps its table, and is refused if that's bad or the wrong size" {
  chain = tilted(Settings {})
  for format in Format.all { expect format.reload(chain) == chain }

  saved = json.encode(chain)
  whole = json.encode(chain.tuning.correlations else panic("it was given one"))
  (sound, broken) =
    each(("[[1,0.9],", "[[1,0.8],"), ("0.9", "1.5"), (whole[..], `{"rows":[[1]],"factor":[[1]]}`))
  expect saved.contains(sound)
  expect json.try_decode<Chain>(saved.replace(sound, broken)) is none
}
