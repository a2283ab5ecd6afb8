// A chain that's stopped, saved and read back goes on as if it had never stopped.
import bytes
import json
import nuts { Chain, Parameter, Run, Settings }
import random
import ./saving { Format }
import ./targets { walled_trio }

fn started(seed: u8) -> Chain {
  parameters = [
    Parameter { start: 0 },
    Parameter { start: 1, low: 0 },
    Parameter { start: 0.5, low: 0, high: 1 },
  ]

  Chain.new(parameters, walled_trio, random.new(seed), Settings { warm_up_draws: 200 })
}

test "a chain that's saved and read back after every draw matches an unbroken one" {
  format = each(Format.all)
  var unbroken = started(u8(each(0..3)))
  var chain = copy unbroken, run = Run {}
  for _ in 0..300 {
    chain = format.reload(chain)
    run.add(chain.next(walled_trio))
  }

  expect run.draws.any(draw => draw.divergence is not none)
  expect bytes.encode(run) == bytes.encode(unbroken.sample(walled_trio, 100))
}

test "a run can be split anywhere" (seed: u8, stop: u8, more: u8, format: Format) {
  var chain = started(seed), unbroken = started(seed), run = Run {}
  for _ in 0..Int(stop) { run.add(chain.next(walled_trio)) }
  chain = format.reload(chain)
  run.append(chain.sample(walled_trio, more))
  expected = unbroken.sample(walled_trio, max(Int(stop) - 200, 0) + more)
  expect bytes.encode(run) == bytes.encode(expected)
}

test "a report on a resumed run lists the divergences from before and after the stop" {
  var chain = started(1), unbroken = started(1), run = Run {}
  stop = each(100, 300)
  for _ in 0..stop { run.add(chain.next(walled_trio)) }
  run.append(chain.sample(walled_trio, 200 - run.draws.size))
  report = nuts.report([run])
  listed = report.warm_up_divergences + report.divergences
  expect listed.any(item => item.draw < stop) and listed.any(item => item.draw >= stop)
  expect report == nuts.report([unbroken.sample(walled_trio, 200)])
}

test "a run reads back as it was written" {
  var chain = started(1)
  run = chain.sample(walled_trio, 50)
  expect each(Format.all).reload(run) == run
}

test "JSON with none of a run's members is read as an empty run, which a report refuses" {
  run = json.decode<Run>("\{}")
  expect run == Run {}
  expect nuts.report([run]) fails :too_few_draws
}

test "a saved chain that makes no sense is refused" {
  saved = json.encode(started(1))
  (sound, broken) = each(
    (`"scales":[1,1,1]`, `"scales":[1,1]`),
    (`"scales":[1,1,1]`, `"scales":[1,0,1]`),
    (`"step_size":1,"scales"`, `"step_size":"NaN","scales"`),
    (`"position":[0,0,0]`, `"position":[0,0]`),
    (`"position":[0,0,0]`, `"position":[0,0,99]`),
    (`"max_depth":10`, `"max_depth":63`),
    (`"spreads":[`, `"spreads":[{},`),
    (json.encode(random.new(1).stand_in()), "[0,0,0,0]"),
  )

  expect saved.contains(sound)
  expect json.try_decode<Chain>(saved.replace(sound, broken)) is none
}

test "a saved chain that was cut short is refused" {
  saved = bytes.encode(started(1))
  for size in 0..saved.size { expect bytes.try_decode<Chain>(saved[..size]) is none }
}
