// Chains that were started with the same random stream aren't independent, so a report names them.
import nuts { Chain, Parameter, Run, Settings }
import random { Rng }
import ./by_hand { run_of_values }
import ./saving { Format }
import ./targets { example_chains, sales }

fn example_runs(streams: [Int]) -> List<Run> {
  var runs = List<Run>(), chains = example_chains(streams)
  for edit chain in chains { runs.push(chain.sample(sales, 1000)) }
  runs
}

test "chains that were all given one stream get one warning, and the same estimate as ever" {
  report = nuts.report(example_runs([0, 0, 0, 0]))
  expect report.warnings() == ["Chains 0, 1, 2 and 3 share a random stream."]
  expect report.parameters[0].mean.to_fixed(5) == "0.15094"
}

test "the README's example has the mean that it always had" {
  expect nuts.report(example_runs([0, 1, 2, 3])).parameters[0].mean.to_fixed(6) == "0.154451"
}

fn example_warnings(streams: [Int]) -> List<Text> { nuts.report(example_runs(streams)).warnings() }

test example_warnings {
  [0, 1, 0, 3] => ["Chains 0 and 2 share a random stream."]
  [0, 1, 2, 3] => []
}

test "a shared stream is noticed in draws that were made one at a time, after a stop" {
  var runs = List<Run>(), chains = example_chains([0, 1, 0, 3])
  for edit chain in chains {
    _ = chain.sample(sales, 0)
    var resumed = Format.text.reload(chain), run = Run {}
    for _ in 0..1000 { run.add(resumed.next(sales)) }
    runs.push(run)
  }

  expect nuts.report(runs).warnings() == ["Chains 0 and 2 share a random stream."]
}

type Generator = Int where 0 <= it <= 4
type Few = Int where 0 <= it <= 3

// One way to come by a run of 4 draws. Without a generator, they're built by hand.
data History {
  generator: Generator?,
  start: Few,
  warm_up_draws: Few,
  dropped: Few,  // How many draws the chain made before the run began.
  singly: Few,   // How many more it made one at a time, before it was stopped.
  saved_as: Format?,
}

type Histories = List<History> where 1 <= it.size <= 8

// Each of the first four differs from the last in just one bit of its state.
fn generator_at(index: Generator) -> Rng {
  var rng = random.new(1), words = List.filled_by(4, _ => rng.next())
  if index < 4 { words[index] ^= 1 }
  Rng.from_stand_in((words[0], words[1], words[2], words[3])) else panic("it isn't all zeros")
}

fn History.run(self) -> Run {
  generator = @generator else return run_of_values([0, 1, 2, 3])
  parameters = [Parameter { start: F64(@start + 1) / 5.0, low: 0, high: 1 }]
  settings = Settings { warm_up_draws: @warm_up_draws, max_depth: 3 }
  var chain = Chain.new(parameters, sales, generator_at(generator), settings), run = Run {}
  for _ in 0..@dropped { _ = chain.next(sales) }
  for _ in 0..@singly { run.add(chain.next(sales)) }
  if @saved_as is some(format) {
    chain = format.reload(chain)
    run = format.reload(run)
  }

  run.append(chain.sample(sales, 4 - run.draws.size))
  run
}

// The chains that each warning of a shared stream names.
fn named_groups(runs: [Run]) -> List<List<Int>> {
  warnings = nuts.report(runs).warnings().filter(text => text.ends_with("share a random stream."))
  warnings.map(text => text.replace(",", "").words().filter_map(word => word.to_int()))
}

test "just the chains that began with the same generator are named, however they were run" (
  histories: Histories,
) {
  var expected = List<List<Int>>()
  for history in histories {
    group = List
      .filled_by(histories.size, i => i)
      .filter(i => histories[i].generator == history.generator)
    if history.generator is not none and group.size > 1 { expected.push_unique(group) }
  }

  expect named_groups(histories.map(history => history.run())) == expected
}

test "a run that's listed twice, a copy of its chain and a later stretch of it share its stream" {
  var chains = example_chains([0, 1, 2, 3])
  var twin = copy chains[0]
  first = chains[0].sample(sales, 10)
  second = each(first, twin.sample(sales, 10), chains[0].sample(sales, 10))
  expect nuts.report([first, chains[1].sample(sales, 10), second]).shared_streams == [[0, 2]]
}

// Each run is given as the streams of its two halves, where none is a half that's built by hand.
fn groups_of_spliced(runs: [(Generator?, Generator?)]) -> List<List<Size>> {
  nuts.report(runs.map(((early, late)) => {
    history = History {
      generator: early,
      start: 0,
      warm_up_draws: 0,
      dropped: 0,
      singly: 0,
      saved_as: none,
    }

    var run = history.run()
    run.append(History { ..history, generator: late }.run())
    run
  })).shared_streams
}

test groups_of_spliced {
  [(0, 0)]                             => []
  [(none, 0), (0, none), (none, none)] => [[0, 1]]
  [(0, 1), (1, 0)]                     => [[0, 1]]
  [(0, 1), (0, 0), (1, 1)]             => [[0, 1], [0, 2]]
}

test "chains that only have their warm-up draws in common don't share a stream" {
  var runs = example_runs([0, 1, 2, 3])
  runs[1].warm_up = runs[0].warm_up
  expect nuts.report(runs).shared_streams.is_empty()
}

// A stream of the example's seed, once this many numbers have been taken from it.
fn moved_on(stream: Int, numbers: Int) -> Rng {
  var rng = random.stream(2027, stream)
  for _ in 0..numbers { _ = rng.next() }
  rng
}

fn short_run(rng: Rng) -> Run {
  parameters = [Parameter { start: 0.2, low: 0, high: 1 }]
  var chain = Chain.new(parameters, sales, rng, Settings { warm_up_draws: 0, max_depth: 2 })
  chain.sample(sales, 4)
}

test "chains whose starts were drawn from the generator that they were given share its stream" {
  var rng = random.new(2027), runs = List<Run>()
  for _ in 0..4 {
    start = rng.float()
    var chain = Chain.new([Parameter { start, low: 0, high: 1 }], sales, rng)
    runs.push(chain.sample(sales, 1000))
  }

  report = nuts.report(runs)
  expect report.shared_streams == [[0, 1, 2, 3]]
  expect report.warnings() == ["Chains 0, 1, 2 and 3 share a random stream."]
  for format in Format.all {
    expect nuts.report(runs.map(run => format.reload(run))) == report
  }
}

// Each chain is given as its stream, and how many numbers were taken from that first.
fn groups_of_moved(chains: [(Int, Int)]) -> List<List<Size>> {
  nuts.report(
    chains.map(((stream, numbers)) => short_run(moved_on(stream, numbers)))
  ).shared_streams
}

test groups_of_moved {
  [(0, 20_000), (0, 0), (0, 30_001), (0, 10_000), (1, 0)] => [[0, 1, 3]]
  [(0, 20_000), (0, 0), (0, 30_001)]                      => []
}

fn default_run(rng: Rng, count: Size) -> Run {
  var chain = Chain.new([Parameter { start: 0.2, low: 0, high: 1 }], sales, rng)
  chain.sample(sales, count)
}

test "a spliced run is in a group for each of its streams, and doesn't link them" {
  var spliced = default_run(moved_on(0, 0), 4)
  spliced.append(default_run(moved_on(1, 0), 4))
  others = [moved_on(0, 5000), moved_on(1, 10_000), moved_on(1, 20_001)]
  report = nuts.report([spliced] + others.map(rng => default_run(rng, 8)))
  expect report.shared_streams == [[0, 1], [0, 2]]
}

// Multiples of 5,000, give or take 1, so that many gaps are just inside or outside the limit.
data Place { stream: Bit, stretch: Stretch, nudge: Nudge }
type Bit = Int where 0 <= it <= 1
type Stretch = Int where 0 <= it <= 8
type Nudge = Int where 0 <= it <= 2
type Places = List<Place> where 1 <= it.size <= 8

// README.md's rule for linking chains, worked out from the counts of numbers taken and not from the
// generators' states.
fn linked_to(first: Size, chains: [(Int, Int)]) -> List<Size> {
  var group: List<Size> = [first]
  for _ in chains {
    for other, (stream, numbers) in chains {
      if group.any(i => chains[i].0 == stream and (chains[i].1 - numbers).abs() <= 10_000) {
        group.push_unique(other)
      }
    }
  }

  group.sorted()
}

test "just the chains that are linked by gaps of at most 10,000 numbers are named, in any order" (
  places: Places,
) {
  chains: List<(Int, Int)> = places.map(place => (place.stream, 5000 * place.stretch + place.nudge))
  var expected = List<List<Size>>()
  for first in 0..chains.size {
    group = linked_to(first, chains)
    if group.size > 1 { expected.push_unique(group) }
  }

  expect groups_of_moved(chains) == expected
}
