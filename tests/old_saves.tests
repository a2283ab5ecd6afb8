// Chains and runs that earlier releases saved are still read, and go on as they did then.
//
// old_saves/ has each one as NAME.bin and NAME.json. Never make those again, since they stand for
// the files that users have. The last digits of a normal random number may change between releases
// of Stet, so draws are compared to 9 places.
import bytes { Anywhere, Bytes }
import json { Json }
import nuts { Chain, Run }
import ./saving { Format }
import ./targets { large_pair, log_rate, walled_trio }

const files = embed "old_saves/"

fn saved(name: Str, format: Format) -> [u8] {
  wanted = if format is :binary { "{name}.bin" } else { "{name}.json" }
  (_, contents) = files.first_where(file => file.0 == wanted) else panic("there's no such save")
  contents
}

// Reads a save from both of its files, which have to agree.
fn read_both<T: Bytes<Anywhere> + Json + Owned + Equal>(name: Str) -> T {
  value = Format.text.read<T>(saved(name, :text))
  expect Format.binary.read<T>(saved(name, :binary)) == value
  value
}

fn expect_point(point: [F64], expected: [F64]) {
  for i, value in expected { expect (point[i] - value).abs() < 1e-9 }
}

fn calls_in(run: Run) -> Int { run.draws.sum(draw => draw.gradient_calls) }

// It's 70 draws into a warm-up of 200.
test "a chain that the first release saved is read and resumed as it was then" {
  var chain = read_both<Chain>("chain_first_release")
  text = json.encode(chain).replace(`,"learns_correlations":false`, "").replace(`,"arrival":0`, "")
  expect text.bytes == saved("chain_first_release", :text)

  // Bytes spell out a field that's none, so today's also say that there's no stream and no table,
  // that none is being learned, and that there was no descent and no scale is on trial. This is the
  // one file that has to be made again when a chain gains a field.
  saved_again = saved("chain_first_release_saved_again", :binary)
  expect bytes.encode(chain) == saved_again and bytes.try_decode<Chain>(saved_again) == chain

  for _ in 0..2 { _ = chain.next(walled_trio) }
  point = chain.next(walled_trio).point
  expect_point(point, [1.8923487432299049, 0.2960952089452682, 0.9678855839716415])
}

test "two copies of that chain make the draws that they always did, and no stream is named" {
  runs = Format.all.map(format => {
    var chain = format.read<Chain>(saved("chain_first_release", format))
    chain.sample(walled_trio, 100)
  })

  expect runs[0] == runs[1] and calls_in(runs[0]) == 585
  point = runs[0].draws[99].point
  expect_point(point, [1.0167495158008084, 0.15268887417344018, 0.5612621209534964])
  expect not nuts.report(runs).warnings().any(text => text.contains("stream"))
  expect runs[0].draws.all(draw => draw.stream is none)
}

// It has that chain's draws 199 to 203.
test "a run that was saved with no stream is read as it was, and no stream is named" {
  run = read_both<Run>("run_before_streams")
  nothing_skipped = `,"skipped":{"divergences":[],"depth_limit_hits":0}`
  expect json.encode(run).replace(nothing_skipped, "").bytes == saved("run_before_streams", :text)
  expect not nuts.report([run, run]).warnings().any(text => text.contains("stream"))
}

// It's 70 draws into a warm-up of 200, and has a stream.
test "a chain that was saved in warm-up before there were correlations makes the draws it did" {
  var chain = read_both<Chain>("chain_before_correlations")
  run = chain.sample(walled_trio, 100)
  expect calls_in(run) == 623
  expect_point(run.draws[99].point, [-2.0602115817032542, 0.054071017061234475, 0.9980305719241566])
}

// It has that chain's draws 199 to 212.
test "a run that was saved before there were spacings is read, and reports its divergence" {
  run = read_both<Run>("run_before_spacings")
  expect run.warm_up.size == 1 and run.draws.size == 13
  report = nuts.report([run])
  expect report.divergences.map(item => item.draw) == [212] and report.depth_limit_hits == 0
}

// It started 1e9 away, learned correlations, and was saved as its warm-up ended.
test "a chain that was saved after an older warm-up makes the draws it did" {
  var chain = read_both<Chain>("chain_before_descents")
  run = chain.sample(walled_trio, 100)
  expect calls_in(run) == 813
  expect (run.draws.sum(draw => draw.acceptance) - 88.18514675534144).abs() < 1e-9
  expect_point(run.draws[99].point, [-2.616964654767565, 1.609485029120934, 0.6796663744366681])
}

fn expect_same_save(chain: Chain, name: Str) {
  for format in Format.all { expect format.save(chain) == saved(name, format) }
}

// It started at 200, with stream 0 of seed 2027, and has made 50 draws.
test "a chain that was saved in a descent is saved again as it was, and makes the draws it did" {
  var chain = read_both<Chain>("chain_descending")
  expect_same_save(chain, "chain_descending")
  expect json.encode(chain).contains(`"arrival":50`) and chain.draws_made == 50

  run = chain.sample(log_rate, 100)
  expect run.warm_up.sum(draw => draw.gradient_calls) == 3534 and calls_in(run) == 332
  expect_point(run.warm_up[0].point, [100])
  expect_point(run.draws[99].point, [5.324716783842792])
}

// It started at the means, with stream 0 of seed 2027, and has made 100 draws.
test "a chain that was saved in a trial is saved again as it was, and makes the draws it did" {
  var chain = read_both<Chain>("chain_on_trial")
  expect_same_save(chain, "chain_on_trial")
  expect json.encode(chain).contains(`"guess":`) and chain.tuning.scales[0] == 512.0

  run = chain.sample(large_pair, 100)
  expect run.warm_up.sum(draw => draw.gradient_calls) == 32_492 and calls_in(run) == 456
  [x, y] = run.draws[99].point else panic("it has two parameters")
  expect_point([x / 1e14, y], [1000.208193746354, -1.6572417065612253])
}
