import bytes
import json
import nuts { Chain, Parameter, Run, Settings }
import random
import ./saving { Format }

// It has a wall, so that some trajectories diverge.
fn target(x: [F64], edit gradient: [F64]) -> F64 {
  gradient[0] = -x[0] / 9.0
  gradient[1] = -2.0
  gradient[2] = 1.0 / x[2]
  if x[0] > 4.0 { F64.nan() } else { -x[0] * x[0] / 18.0 - 2.0 * x[1] + x[2].ln() }
}

fn started(seed: u8) -> Chain {
  parameters = [
    Parameter { start: 0 },
    Parameter { start: 1, low: 0 },
    Parameter { start: 0.5, low: 0, high: 1 },
  ]

  Chain.new(parameters, target, random.new(seed), Settings { warm_up_draws: 200 })
}

test "a chain that's saved and read back after every draw matches an unbroken one" {
  format = each(Format.all)
  var unbroken = started(u8(each(0..3)))
  var chain = copy unbroken, run = Run {}
  for _ in 0..300 {
    chain = format.reload(chain)
    run.add(chain.next(target))
  }

  expect run.draws.any(draw => draw.divergence is not none)
  expect bytes.encode(run) == bytes.encode(unbroken.sample(target, 100))
}

test "a run can be split anywhere" (seed: u8, stop: u8, more: u8, format: Format) {
  var chain = started(seed), unbroken = started(seed), run = Run {}
  for _ in 0..Int(stop) { run.add(chain.next(target)) }
  chain = format.reload(chain)
  run.append(chain.sample(target, more))
  expected = unbroken.sample(target, max(Int(stop) - 200, 0) + more)
  expect bytes.encode(run) == bytes.encode(expected)
}

test "a report on a resumed run lists the divergences from before and after the stop" {
  var chain = started(1), unbroken = started(1), run = Run {}
  stop = each(100, 300)
  for _ in 0..stop { run.add(chain.next(target)) }
  run.append(chain.sample(target, 200 - run.draws.size))
  report = nuts.report([run])
  listed = report.warm_up_divergences + report.divergences
  expect listed.any(item => item.draw < stop) and listed.any(item => item.draw >= stop)
  expect report == nuts.report([unbroken.sample(target, 200)])
}

test "a run reads back as it was written" {
  var chain = started(1)
  run = chain.sample(target, 50)
  expect each(Format.all).reload(run) == run
}

// The first release saved these 70 draws into `started(1)`'s warm-up. Don't make them again.
const golden_json: [u8] = embed "golden/chain.json"
const golden_bytes: [u8] = embed "golden/chain.bin"

// Bytes spell out a field that's none, so these also say that there's no stream and no table,
// that none is being learned, and that there was no descent and no scale is on trial.
const rewritten_bytes: [u8] = embed "golden/chain_rewritten.bin"

fn golden_chain(format: Format) -> Chain {
  match format {
    :binary => bytes.try_decode<Chain>(golden_bytes) else panic("it didn't read back")
    :text => json.decode<Chain>(golden_json)
  }
}

test "a chain that the first release saved is read and resumed as it was then" {
  var chain = golden_chain(each(Format.all))
  expect bytes.encode(chain) == rewritten_bytes
  text = json.encode(chain).replace(`,"learns_correlations":false`, "").replace(`,"arrival":0`, "")
  expect text.bytes == golden_json
  expect bytes.try_decode<Chain>(rewritten_bytes) == chain

  // The last digits of a normal random number may change between releases of Stet.
  for _ in 0..2 { _ = chain.next(target) }
  point = chain.next(target).point
  for i, value in [1.8923487432299049, 0.2960952089452682, 0.9678855839716415] {
    expect (point[i] - value).abs() < 1e-9
  }
}

test "two copies of that chain make the draws that they always did, and no stream is named" {
  runs = Format.all.map(format => {
    var chain = golden_chain(format)
    chain.sample(target, 100)
  })

  expect runs[0] == runs[1] and runs[0].draws.sum(draw => draw.gradient_calls) == 585
  for i, value in [1.0167495158008084, 0.15268887417344018, 0.5612621209534964] {
    expect (runs[0].draws[99].point[i] - value).abs() < 1e-9
  }

  expect not nuts.report(runs).warnings().any(text => text.contains("stream"))
  expect runs[0].draws.all(draw => draw.stream is none)
}

// These are that chain's draws 199 to 203, saved before a draw had a stream. Don't make them again.
const golden_run_json: [u8] = embed "golden/run.json"
const golden_run_bytes: [u8] = embed "golden/run.bin"

test "a run that was saved with no stream is read as it was, and no stream is named" {
  run = json.decode<Run>(golden_run_json)
  expect bytes.try_decode<Run>(golden_run_bytes) == run
  nothing_skipped = `,"skipped":{"divergences":[],"depth_limit_hits":0}`
  expect json.encode(run).replace(nothing_skipped, "").bytes == golden_run_json
  expect not nuts.report([run, run]).warnings().any(text => text.contains("stream"))
}

// The last release without correlations saved these 70 draws into `started(2)`'s warm-up. Don't
// make them again.
const streamed_json: [u8] = embed "golden/chain_with_stream.json"
const streamed_bytes: [u8] = embed "golden/chain_with_stream.bin"

test "a chain that was saved in warm-up before there were correlations makes the draws it did" {
  var chain = json.decode<Chain>(streamed_json)
  expect bytes.try_decode<Chain>(streamed_bytes) == chain
  run = chain.sample(target, 100)
  expect run.draws.sum(draw => draw.gradient_calls) == 623
  for i, value in [-2.0602115817032542, 0.054071017061234475, 0.9980305719241566] {
    expect (run.draws[99].point[i] - value).abs() < 1e-9
  }
}

// The last release without spacings saved that chain's draws 199 to 212. Don't make them again.
const unspaced_json: [u8] = embed "golden/run_with_stream.json"
const unspaced_bytes: [u8] = embed "golden/run_with_stream.bin"

test "a run that was saved before there were spacings is read, and reports its divergence" {
  run = json.decode<Run>(unspaced_json)
  expect bytes.try_decode<Run>(unspaced_bytes) == run
  expect run.warm_up.size == 1 and run.draws.size == 13
  report = nuts.report([run])
  expect report.divergences.map(item => item.draw) == [212] and report.depth_limit_hits == 0
}

// The last release without descents saved this as its warm-up ended. It started 1e9 away, and
// learned correlations. Don't make it again.
const warmed_json: [u8] = embed "golden/chain_warmed_up.json"
const warmed_bytes: [u8] = embed "golden/chain_warmed_up.bin"

test "a chain that was saved after an older warm-up makes the draws it did" {
  var chain = json.decode<Chain>(warmed_json)
  expect bytes.try_decode<Chain>(warmed_bytes) == chain
  run = chain.sample(target, 100)
  expect run.draws.sum(draw => draw.gradient_calls) == 813
  expect (run.draws.sum(draw => draw.acceptance) - 88.18514675534144).abs() < 1e-9
  for i, value in [-2.616964654767565, 1.609485029120934, 0.6796663744366681] {
    expect (run.draws[99].point[i] - value).abs() < 1e-9
  }
}

test "a saved chain that makes no sense is refused" {
  saved = json.encode(started(1))
  (sound, broken) = each(
    (`"scales":[1,1,1]`, `"scales":[1,1]`),
    (`"scales":[1,1,1]`, `"scales":[1,0,1]`),
    (`"step_size":1,"scales"`, `"step_size":"NaN","scales"`),
    (`"position":[0,0,0]`, `"position":[0,0]`),
    (`"position":[0,0,0]`, `"position":[0,0,99]`),
    (`"max_depth":10`, `"max_depth":63`),
    (`"spreads":[`, `"spreads":[{},`),
    (json.encode(random.new(1).stand_in()), "[0,0,0,0]"),
  )

  expect saved.contains(sound)
  expect json.try_decode<Chain>(saved.replace(sound, broken)) is none
}

test "a saved chain that was cut short is refused" {
  saved = bytes.encode(started(1))
  for size in 0..saved.size { expect bytes.try_decode<Chain>(saved[..size]) is none }
}
