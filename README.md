# nuts
Draws samples from a continuous distribution with the No-U-Turn sampler. You give it a function for the log density and its gradient, a start and any bounds for each parameter, and a random number generator. It tunes itself in a warm-up, and reports split R-hat, the effective sample size and every divergence.

Add it to a Stet project with `stet add PATH/TO/THIS/FOLDER stats/nuts`. This program estimates a conversion rate from 7 sales in 50 visits:

```stet
import random
import stats/nuts { Chain, Parameter, Run }

// Returns the log density, give or take a constant, and writes its gradient.
fn density(point: [F64], edit gradient: [F64]) -> F64 {
  rate = point[0]
  gradient[0] = 7.0 / rate - 43.0 / (1.0 - rate)
  7.0 * rate.ln() + 43.0 * (1.0 - rate).ln()
}

fn main() {
  var runs = List<Run>()
  for index, start in [0.1, 0.4, 0.6, 0.9] {
    parameters = [Parameter { start, low: 0, high: 1 }]
    var chain = Chain.new(parameters, density, random.stream(2027, index))
    runs.push(chain.sample(density, 1000))  // This warms up first.
  }

  report = nuts.report(runs)
  for warning in report.warnings() { Console.print(warning) }
  Console.print("The rate is about {report.parameters[0].mean.to_fixed(2)}.")
}
```

It prints `The rate is about 0.15.` Write the density in the parameters' own units, since the package adds the Jacobian for their bounds. The gradient starts as zeros. demo/main.stet fits a dosing model with four parameters, and `stet build demo/main.stet -o tmp/demo && tmp/demo` runs it.

**Leave out a bound that you don't have,** and don't put a very distant one in its place. It isn't refused, but a value keeps only about 14 digits of its distance from its bound, or from the middle of two. So a bound that's 1e13 to 1e14 standard deviations away puts the draws on a coarse grid, with no warning: at 7e13, 4,000 draws took 30 values. One such as -1e30 rounds away every value of ordinary size, the start included, and the report then warns that the parameter hasn't mixed.

## The calls
| Call | What it does |
|-|-|
| `Chain.new(parameters, density, rng, settings, correlations)` | Starts a chain. It fails unless the start is strictly inside its bounds, with a finite density and gradient, and any table of correlations is sound. |
| `chain.tuning` | The chain's `step_size`, `scales` and `correlations`, at any draw. |
| `chain.sample(density, count, spacing)` | Finishes any warm-up, makes `count` × `spacing` draws, and keeps the last of each `spacing`, which is 1 unless you give it. It returns a `Run` with `warm_up` and `draws`. |
| `chain.next(density)` | Makes one `Draw`, which may be part of warm-up. `run.add(draw)` puts it in the right list. |
| `run.values(parameter)` | One parameter's draws after warm-up. |
| `nuts.report(runs)` | Summarizes each parameter over all the chains, lists each divergence with its chain, draw, cause and point, and names any chains that are stuck, drift or barely move, are apart or share a random stream. |
| `report.warnings()` | Describes divergences after warm-up, draws that hit the depth limit, chains that are stuck, drift or barely move, are apart or share a random stream, a split, folded or rank R-hat over 1.01, and fewer than 100 effective draws for each chain. |
| `nuts.summarize(chains)` | The mean, standard deviation, standard error, split, folded and rank R-hats, and effective sample size of any quantity. |

| Setting | Default | What it does |
|-|-|-|
| `warm_up_draws` | 1000 | How many draws tune the step size, the scales and any correlations. |
| `target_acceptance` | 0.9 | Raise it for smaller steps, if draws diverge after warm-up. |
| `max_depth` | 10 | A draw calls the density at most 2^max_depth times. |
| `max_energy_error` | 1000 | A trajectory diverges if its energies are further apart than this. |
| `step_size` | 1 | Where tuning starts. Each `Parameter` has a starting `scale` too. |
| `learns_correlations` | false | Whether warm-up learns the correlation of every pair of parameters, along with the scales. |

The diagnostics can expose poor mixing, but never prove convergence. Run several chains from different starts. Divergences after warm-up mean that the chain may be missing part of the distribution, and dropping those draws doesn't mend that.

**Give each chain its own random stream.** Chains whose generators began in the same state, or a few numbers apart, aren't independent, whatever their starts and settings, so the standard error is too small. Two starting states count as one stream if taking **at most 10,000 numbers,** of 64 bits each, from one gives the other, and so do states that are linked in that way through others in the same report. `report.shared_streams` lists each such group, and there's a warning for each. That includes chains whose starts you drew from the generator that you then gave them, a run that's listed twice, a chain and its copy, and two stretches of one chain, however they were drawn, saved or resumed. Generators that began further apart aren't named, though a chain may well use more than 10,000 numbers. The search takes about 40 microseconds for each chain. The stream is unknown for draws that are built by hand, and for chains and runs that were saved before this package recorded streams, so those are never named.

**Each chain is judged against the rest,** since R-hat averages over the chains, and dozens of good ones can hide a bad one. For one parameter, pair each of a chain's draws after warm-up with each such draw of all the other chains. The chain's *share* is the fraction of pairs in which its own value is greater, with ties counting half. It's *apart* if its share is over 0.65 or under 0.35, and a lone chain never is. For each parameter with a chain that's apart, `report.apart_chains` lists the one whose share is farthest from a half, or the first of those that tie, and a warning names it. For a normal parameter the limit is a gap of about 0.55 standard deviations, and a smaller gap can pass. `summarize` doesn't make this test.

**A chain that drifts or barely moves is named too,** however many good ones there are. For one parameter, replace each draw after warm-up by its rank among those of all the chains, and cut each chain into ten equal stretches. Let W be the mean variance within a chain's stretches, and B the variance of their means. Its *mobility* is W / (the mean W of all the chains + B), or 0 if W is 0, and is near 1 for a sound chain. `report.unmixed_chains` lists the `parameter`, `chain` and `mobility` of **every chain whose mobility is under 0.5,** and a warning names each.

Among many chains of a normal parameter, that catches a steady drift of about 3 standard deviations, and a chain with about half the right spread. A smaller drift or narrowing can pass, and so can a chain that's trapped for less than half of its draws, or one that crosses the whole range slowly but several times in each stretch. So can a lone chain that's too narrow, and one of just two that's off to one side of the other, though those two are then apart. Chains of fewer than 100 draws aren't judged, though they nearly always get a warning of too few effective draws. A sound chain with just 100 effective draws is named about once in 5,000 times, and with 150 none of 20,000 was. One that's far from all the rest may be named as well as being apart, since its ranks barely move.

## What warm-up can recover from
**A distant start.** If the log density is below -4.5e15 where a chain starts, warm-up first brings it down the slope, and tunes with the draws that are left. On a slope that's at least as steep as a normal's, that works from any height, but it takes draws: on an exponential slope, as in a Poisson model, it's one for each 2 that the log of the mean is too high. So a log mean of 200 uses 100 of warm-up's draws, and the highest possible one about 350. Add those to a short warm-up.

A start can still be too far off in two ways. On a straight or gentler slope, as for a Poisson start that's too low, a chain comes in from about 1e8 deviations away, but often not from 1e10. And it may not come in if several parameters need very different scales, and the chain has a long way to go in the wider ones. With the default scales, a log mean of 200 comes in beside a parameter whose deviation is 1e-6, but not one whose deviation is 1e-12. Nor does a regression on counts of ten million whose log means start in the hundreds. The report then warns. Give a nearer start, a rough `scale` or a longer warm-up.

**A flat top.** Where the gradient is gentle, warm-up tries a scale that's far wider than the draws so far. If trajectories then keep running into an edge, it goes back to the draws' own spread. Draws may still diverge at steep edges, and are reported. Each edge ends a trajectory, so several such parameters, or a narrow and tilted top, mix slowly and get a warning. Use bounds for a hard edge if you can.

**A very large parameter.** If its steps are lost in rounding, as they are at 1e17 with a scale of 1, warm-up lengthens them, and then finds its scale. That takes a warm-up of at least 200 draws, and isn't done if you give a table and don't learn correlations, since the scales are then kept. A parameter whose deviation is less than its last digit still can't move, and is reported as stuck.

## Correlated parameters
**Turn on `learns_correlations` if your parameters move together,** as a regression's do when its predictors aren't centered. The signs are draws that take hundreds of density calls or hit the depth limit, and few effective draws. With it on, a tilted normal costs about what an untilted one does: a demand model with the calendar year as a predictor falls from 65,000 calls for each effective draw to about 5. It costs few extra calls where nothing is correlated, but doesn't straighten a curved ridge or a funnel. Give it a warm-up of at least 200 draws, since a much shorter one has a single estimate, which may not be enough if the starting scales are far off.

**Its cost grows quickly with the number of parameters, n.** Each step takes time in proportion to n², on top of your density. Each of warm-up's estimates (five, by default) takes time in proportion to n³, and so does checking a table that's given or read back. A table takes 12 n² bytes, in memory or saved as bytes. Warm-up's sums take another 24 n², and an estimate briefly needs about 150 n² in all. With a cheap density, a default warm-up took 0.3 seconds for 100 parameters, 4 seconds for 300, and 4 minutes for 1,000. So leave it off for thousands of parameters. With it off and no table, none of this is paid.

`chain.tuning.correlations?.rows` is the table, in the parameters' order, or none if the chain has neither learned nor been given one. Like the scales, it's in terms of the log of the distance from one bound, or the log odds between two. It's tuning, and for a target that isn't normal it differs from the draws' own correlations. To start a new chain from an old one's tuning and its last draw:

```stet
tuning = old_chain.tuning
restarts = List.filled_by(parameters.size, i => {
  Parameter { ..parameters[i], start: last_draw.point[i], scale: tuning.scales[i] }
})

settings = Settings { warm_up_draws: 200, step_size: tuning.step_size }
var chain = Chain.new(restarts, density, rng, settings, tuning.correlations?.rows)
```

With `learns_correlations` off, as here, warm-up keeps the table and the scales, and tunes only the step size. With it on, warm-up starts from them. With no warm-up, all three are kept. A table that suits the target badly makes sampling slower, but doesn't change the distribution of the draws.

A table is refused unless it has a row and a column for each parameter, is finite and exactly symmetric, has exactly 1 all down its diagonal, and is positive definite. `BadStart.bad_table` says why, with the row and column if one entry is at fault. **It may be very near to singular:** it's accepted if its least eigenvalue is at least 4.5e-16 × n × (n + 1), and may be refused below that, where rounding could hide a singular one. So two parameters may have a correlation of 1 - 3e-15, and a hundred may have an eigenvalue of 5e-12. Warm-up keeps what it learns inside that limit.

## Keeping only every k-th draw
A model that mixes slowly needs a long run, whose neighboring draws say nearly the same thing. If they won't all fit in memory, give a *spacing*, which is a whole number of at least 1:

```stet
run = chain.sample(density, 1000, spacing: 100)  // Makes 100,000 draws, and keeps 1,000.
```

**A spacing saves memory but no time, and makes no estimate better than keeping every draw would.** With 500 parameters, that run takes 8 MB when it's saved, where all of its draws would take 411 MB, and they take equally long to make.

Warm-up's draws are all returned. The counting starts afresh with each request, from its first draw after warm-up, and each request may have its own spacing. A kept draw has the index that it would have had anyway, and the chain ends where it would if you had asked for them all.

The skipped draws aren't among a parameter's values, and don't count toward any estimate, R-hat or effective sample size. **But a report still lists their divergences, and counts their hits of the depth limit,** from `run.skipped`. So `report.divergences` may name a draw that isn't in `run.draws`. Each of those keeps the point where it met trouble, which is the only memory that grows with the spacing.

## Stopping and resuming
A `Chain` holds its random stream and the state of its warm-up, and can be saved as bytes or JSON after any draw. So can a `Run`. With `import bytes`:

```stet
saved = bytes.encode(chain)
var resumed = bytes.try_decode<Chain>(saved) else panic("that isn't a saved chain")
run.append(resumed.sample(density, 500))
```

With the same density, and the same releases of Stet and of this package, those are exactly the draws that an unbroken chain would have made. A density may also fail, say to cancel a run. Its failure comes out of `sample` or `next`, and the chain is as it was before that call.

Chains and runs that earlier releases saved are still read, and a chain that had finished its warm-up goes on to exactly the same draws. But those releases can't read a chain's bytes from this one, nor a run's if they're from before spacings. They drop what they don't know from its JSON, such as a chain's correlations or the divergences of a run's skipped draws.

## What's proved
These hold for calls that return, whatever numbers the density gives, and even if it fails. The proofs follow the one helper that calls your density, and it's only tested that nothing else calls it. **None of them says that the draws follow your distribution, or that warm-up tunes well.** Those are only tested.

**Draws**
- Every draw, and every point that the density is asked about, is strictly inside the bounds.
- A chain starts with the step size, scales, table, settings and random stream that you gave it. That it starts at your `start`, and that a sound start is accepted, is only tested.
- Each draw from `next`, and each after warm-up from `sample`, records the state that its chain's generator began in. A chain whose stream is unknown never gains one.
- Each draw comes from one trajectory, which is given the chain's position, tuning and limits. That its steps use that tuning correctly is only tested.
- Once warm-up is over, the step size, the scales and the correlations never change.
- A draw's `log_density` is what the density returned for its point.
- A draw calls the density at most 2^max_depth times, and its `gradient_calls` is the true count.
- A draw is marked divergent if the density gave a non-finite value or gradient, or if its trajectory's highest and lowest energies are more than `max_energy_error` apart. That the energies are worked out correctly, that an overflowing position is marked too, that sound draws aren't, and which cause and point are given, is only tested.
- A draw that's marked as hitting the depth limit made no U-turn, and after warm-up it didn't diverge. One that did neither is always marked. That a marked draw used all of `max_depth`, how a U-turn is recognized, and which divergent draws of warm-up are marked, are only tested.
- A call that fails leaves the chain as it was.

**Correlations**
- A chain starts only if its table has a row and a column for each parameter, is finite and symmetric, and has 1 all down its diagonal. That just the positive definite ones are accepted, within the limit above, and which fault is named, is only tested.
- Any table that a chain shows passes the check that a new chain makes. That's because every table is checked as it's made or read, and warm-up drops an estimate that fails.
- With `learns_correlations` off, a chain that has no table never gains one, and one that has a table keeps it and its scales. That its draws with no table are those of earlier releases, unless warm-up steps in to free it, is only tested.

**Spacing and resuming**
- Every `Chain` and `Run` reads back exactly as it was saved, from bytes and from JSON.
- `Run.add` and `Run.append` keep every draw, in order, and all that's recorded of skipped ones.
- `sample` makes the same draws as repeated calls of `next`, and leaves the same chain. It returns all of warm-up, and then exactly the last of each `spacing` draws, so with a spacing of 1 it returns them all.
- Whatever the spacing, a run records the index, cause and point of every divergence among those draws, and has their exact numbers of divergences and of hits of the depth limit.
- With no spacing, stopping after any draw, saving, reading back and resuming gives the same run and the same chain as never stopping.
- With a spacing, stopping at a kept draw and resuming with the same spacing gives the same draws and the same chain. That it gives the same record of skipped draws is only tested.

All but the first two are for a density that always gives the same answer at the same point, and for one build of your program.

**Reports**
- A report lists every divergent draw in its runs, kept or skipped, even in a run that was resumed and appended to. Its counts of those, and of draws after warm-up that are marked as hitting the depth limit, are exact. Warm-up's divergences have a list of their own, and its hits of the limit aren't counted. Each list's order is only tested.
- A report is never refused for runs that have the same number of draws, at least 4, with the same number of finite values in each.
- If a parameter never moves in some chain, that chain is listed as stuck. That one which moves for only half of its draws is listed, and that a sound one isn't, is only tested.
- Two starting states in a report that are at most 10,000 numbers apart count as one stream, and a state only ever joins another's stream through such a link. If two runs' draws after warm-up have the same stream, they're listed in a group together. Each group is all the runs that have some one stream, in order, and has at least two. That no group is listed twice is only tested, and so is the helper that takes one number from a state.
- Given the counts of pairs, a chain is picked as apart exactly when some share is over 0.65 or under 0.35, and it's the first of those farthest from a half. Counting the pairs, and listing that chain with its parameter and share, are only tested.
- Given the chains' mobilities, just those under 0.5 are picked. Working them out, and listing those chains with their parameters, are only tested.
- A report has no warnings exactly when no draw after warm-up diverged or hit the depth limit, no chain is listed as stuck, unmixed, apart or sharing a stream, and each of its summaries has all three R-hats at most 1.01 and at least 100 effective draws for each chain. That every parameter has a summary, that its figures are right, and that each trouble gets its own warning in the right words, is only tested.

## What's only tested
- **Transitions preserve the target.** A plain model works out exact transition probabilities on fixed orbits, which balance to 13 digits, and the sampler's frequencies are compared with them. Its cases include unequal scales, correlations, and bounded parameters that depend on each other. Chains that start at exact draws are checked to stay on target, with each kind of bound alone, and with four dependent parameters and the scales or table from a real warm-up, or poor ones. The demo is compared with numerical integration.
- **Warm-up** finds scales from 1e-30 to 1e15, and comes in from a million standard deviations away. On normal targets it ends with much the same step in all those cases, for a `target_acceptance` from 0.65 to 0.999. Above 0.9, starts that are over 1e9 away are given 4000 draws to do it. It comes down exponential, quartic and normal slopes from log densities as low as -1e290. It finds the scales of a flat top and a normal beside it, with smooth or non-finite edges and a faint slope or dome, and those of normals whose means are up to 1e101 and 1e13 times their deviations.
- **Learning correlations** finds a normal's table and scales, in units from 1e-30 to 1e6 and with correlations within 1e-12 of -1. It keeps independent parameters cheap, even with fewer draws than parameters, and survives flat densities, stuck parameters and sums that overflow.
- **The diagnostics** match a plain version of the textbook's formulas, a case worked by hand and the theory for autoregressive series. They warn of chains that are stuck or slow, and of ones that are drifting, apart or too narrow, even if the values are skewed, heavy-tailed or tied.
- **The chain that's named as apart** is the one that a plain count of every pair gives, even with ties, constant chains and values from 5e-324 to 1e300. One that's a standard deviation off is named among 3 to 200 chains.
- **The chains that are named as drifting or barely moving** are those that a plain version of the rule gives. Seven kinds of such trouble are named among 2 to 120 chains, whatever the values' shape, and a drift among 1,000. The example gets no warning with 200 chains.
- **A spacing** leaves the skipped draws out of a report's estimates. With 500 parameters and a count of 200, the peak memory and the saved run are within 10% of the same at spacings of 1 and 100. With no spacing, the example's draws and estimates are those of earlier releases.
- **A chain that the first release saved** is still read, and goes on to make the same draws, up to rounding. So does one that was saved after a warm-up that has since changed. Runs that were saved before there were streams or spacings are still read too.

## What's checked at run time
A saved chain's sizes, tuning, table, bounds and random state are checked as it's read, but it has no checksum, so a damaged one may read back as another valid chain. A spacing below 1 doesn't compile if it's a constant, and otherwise panics at the call, so check one from outside with `nuts.Spacing.of(n)`. Some indexes and counts are checked as they're used, and after each draw the random state is checked not to be all zeros, which the generator never makes it. Nothing checks that your gradient is right: a wrong one makes sampling slow or divergent.
