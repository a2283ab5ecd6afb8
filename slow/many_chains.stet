// Reports on 100,000 separate streams, which takes a minute unless it's optimized. Run it by
// `stet build slow/many_chains.stet -o tmp/many_chains && tmp/many_chains`.
import ../test/large

fn main() { large.report_on_many(100_000, 10) }
