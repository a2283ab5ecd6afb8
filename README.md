# nuts
This Stet package draws samples from a continuous distribution, so that you can estimate a model's parameters and see how uncertain they are. It uses the No-U-Turn sampler, which tunes itself in a warm-up, and it warns you when the draws show signs of trouble.

## Fit a model
You supply a *density*, which is a function that gives the log density at a point and its gradient. You also give a start and any bounds for each parameter, and a random number generator. A *chain* then makes a *run* of draws, and a *report* judges the runs of several chains together.

In your Stet project, run `stet add PATH/TO/THIS/FOLDER stats/nuts`, and put this in src/main.stet. It estimates a conversion rate from 7 sales in 50 visits.

```stet
import random
import stats/nuts { Chain, Parameter, Run }

// Returns the log density, give or take a constant, and writes its gradient.
fn density(point: [F64], edit gradient: [F64]) -> F64 {
  rate = point[0]
  gradient[0] = 7.0 / rate - 43.0 / (1.0 - rate)
  7.0 * rate.ln() + 43.0 * (1.0 - rate).ln()
}

fn main() {
  var runs = List<Run>()
  for index, start in [0.1, 0.4, 0.6, 0.9] {
    parameters = [Parameter { start, low: 0, high: 1 }]
    var chain = Chain.new(parameters, density, random.stream(2027, index))
    runs.push(chain.sample(density, 1000))  // This warms up first.
  }

  report = nuts.report(runs)
  for warning in report.warnings() { Console.print(warning) }
  Console.print("The rate is about {report.parameters[0].mean.to_fixed(2)}.")
}
```

`stet run src/main.stet` prints `The rate is about 0.15.` For a larger example, run `stet build demo/main.stet -o tmp/demo && tmp/demo` in this folder, which fits a dosing model with four parameters.

When you write your own:
- Write the density in the parameters' own units, since the package adds the Jacobian for their bounds. The gradient starts as zeros. Nothing checks that it's right, and a wrong one makes sampling slow or divergent.
- Run several chains from different starts, and give each its own random stream.
- Read the warnings. They can expose poor mixing, but having none never proves convergence.

It's [proved](#whats-proved) that a chain keeps to your bounds and its limit on calls, reports divergences and resumes exactly. **That the draws follow your distribution, and that warm-up tunes well, are [only tested](#whats-only-tested).**

## Calls and settings
| Call | What it does |
|-|-|
| `Chain.new(parameters, density, rng, settings, correlations)` | Starts a chain. The last two arguments are optional. It fails unless the start is strictly inside its bounds, with a finite density and gradient, and any table of correlations is sound. |
| `chain.sample(density, count, spacing)` | Finishes any warm-up, and returns a `Run` with all of that `warm_up` and `count` more `draws`. The spacing is 1 unless you give it. |
| `chain.next(density)` | Makes one `Draw`, which may be part of warm-up. `run.add(draw)` puts it in the right list. |
| `chain.tuning` | Holds the chain's `step_size`, `scales` and `correlations`, at any draw. |
| `run.values(parameter)` | Gives one parameter's draws after warm-up. |
| `nuts.report(runs)` | Summarizes each parameter over all the chains, and lists any trouble. `report.warnings()` puts the trouble in words. |
| `nuts.summarize(chains)` | Gives the same summary for any quantity: its mean, standard deviation, standard error, split, folded and rank R-hats, and effective sample size. It doesn't judge the chains one by one. |

| Setting | Default | What it does |
|-|-|-|
| `warm_up_draws` | 1000 | This many draws tune the step size, the scales and any correlations. |
| `target_acceptance` | 0.9 | A higher one gives smaller steps. Raise it if draws diverge after warm-up. |
| `max_depth` | 10 | A draw calls the density at most 2^max_depth times. |
| `max_energy_error` | 1000 | A trajectory diverges if its highest and lowest energies are further apart than this. |
| `step_size` | 1 | Tuning starts from this. Each `Parameter` has a starting `scale` too. |
| `learns_correlations` | false | If it's true, warm-up learns the correlation of every pair of parameters, along with the scales. |

## Warnings
**A draw diverged after warm-up.** Each draw follows a path called a *trajectory*, which diverges if it meets a non-finite value or too large an energy error. The chain may then be missing part of the distribution, and dropping those draws doesn't mend that. `report.divergences` gives each one's chain, draw, cause and point. Warm-up's are in `report.warm_up_divergences`, and get no warning.

**A draw hit the depth limit after warm-up.** `report.depth_limit_hits` counts those.

**A parameter hasn't mixed.** Its split, folded or rank R-hat is over 1.01, or it has fewer than 100 effective draws for each chain. R-hat averages over the chains, so dozens of good ones can hide a bad one. So the next three warnings judge them one by one.

**A chain is stuck.** Some parameter has one value throughout the first or the last half of its draws. `report.stuck_chains` lists those chains.

**A chain is apart from the rest.** For one parameter, pair each of a chain's draws after warm-up with each such draw of all the other chains. The chain's *share* is the fraction of pairs in which its own value is greater, with ties counting half. It's apart if its share is over 0.65 or under 0.35, and a lone chain never is. For each parameter with a chain that's apart, `report.apart_chains` lists the one whose share is farthest from a half, or the first of those that tie. For a normal parameter the limit is a gap of about 0.55 standard deviations, and a smaller gap can pass.

**A chain drifts or barely moves.** For one parameter, replace each draw after warm-up by its rank among those of all the chains, and cut each chain into ten equal stretches. Let W be the mean variance within a chain's stretches, and B the variance of their means. Its *mobility* is W / (the mean W of all the chains + B), or 0 if W is 0, and is near 1 for a sound chain. `report.unmixed_chains` lists the `parameter`, `chain` and `mobility` of every chain whose mobility is under 0.5.
- Among many chains of a normal parameter, that catches a steady drift of about 3 standard deviations, and a chain with about half the right spread. A smaller drift or narrowing can pass.
- So can a chain that's trapped for less than half of its draws, one that crosses the whole range slowly but several times in each stretch, and a lone chain that's too narrow. So can one of just two that's off to one side of the other, though those two are then apart.
- Chains of fewer than 100 draws aren't judged, though they nearly always get a warning of too few effective draws.
- A sound chain with just 100 effective draws is named about once in 5,000 times, and with 150 none of 20,000 was. One that's far from all the rest may be named as well as being apart, since its ranks barely move.

**Chains share a random stream.** Such chains aren't independent, whatever their starts and settings, so the standard error is too small. Two generators' starting states count as one stream if taking at most 10,000 numbers, of 64 bits each, from one gives the other. So do states that are linked in that way through others in the same report. `report.shared_streams` lists each group, and the search takes about 40 microseconds for each chain.
- It finds chains whose starts you drew from the generator that you then gave them, a run that's listed twice, a chain and its copy, and two stretches of one chain, however they were drawn, saved or resumed.
- It doesn't name generators that began further apart, though a chain may well use more than 10,000 numbers.
- It never names draws that are built by hand, or chains and runs that were saved before this package recorded streams, since their stream is unknown.

## Limits of rounding
**Leave a huge constant out of the log density,** since it can give a wrong answer with no warning. A standard normal less 3e16 gets a deviation of about 1.2.

**Leave out a bound that you don't have,** and don't put a very distant one in its place. It isn't refused, but a value keeps only about 14 digits of its distance from its bound, or from the middle of two. So a bound that's 1e13 to 1e14 standard deviations away puts the draws on a coarse grid, with no warning: at 7e13, 4,000 draws took 30 values. One such as -1e30 rounds away every value of ordinary size, the start included, and the report then warns that the parameter hasn't mixed.

**A start that's extremely near a bound can be refused,** as 5e-324 is between 0 and 1.

## Warm-up
With no warm-up, a chain keeps the step size, the scales and any table that you gave it. A warm-up of 1 or 2 draws can be worse than none. A longer one can recover from these three troubles.

**A distant start.** If the log density is below -4.5e15 where a chain starts, warm-up first brings it down the slope, and tunes with the draws that are left. That works from any height if the slope is at least as steep as a normal's, but it takes draws, so add those to a short warm-up. On an exponential slope, as in a Poisson model, it takes one for each 2 that the log of the mean is too high. So a log mean of 200 uses 100, and the highest possible one about 350.

A start can still be too far off in two ways. The report then warns, and you should give a nearer start, a rough `scale` or a longer warm-up.
- On a straight or gentler slope, as for a Poisson start that's too low, a chain comes in from about 1e8 deviations away, but often not from 1e10.
- It may not come in if several parameters need very different scales, and it has a long way to go in the wider ones. With the default scales, a log mean of 200 comes in beside a parameter whose deviation is 1e-6, but not one whose deviation is 1e-12. Nor does a regression on counts of ten million whose log means start in the hundreds.

**A flat top.** Where the gradient is gentle, warm-up tries a scale that's far wider than the draws so far. If trajectories then keep running into an edge, it goes back to the draws' own spread. Draws may still diverge at steep edges. Each edge ends a trajectory, so several such parameters, or a narrow and tilted top, mix slowly and get a warning. Use bounds for a hard edge if you can.

**A very large parameter.** If its steps are lost in rounding, as they are at 1e17 with a scale of 1, warm-up lengthens them, and then finds its scale. That takes a warm-up of at least 200 draws, and isn't done if you give a table and don't learn correlations. A parameter whose deviation is less than its last digit still can't move, and is reported as stuck.

## Correlated parameters
**Turn on `learns_correlations` if your parameters move together,** as a regression's do when its predictors aren't centered. The signs are draws that take hundreds of density calls or hit the depth limit, and few effective draws. With it on, a tilted normal costs about what an untilted one does: a demand model with the calendar year as a predictor falls from 65,000 calls for each effective draw to about 5. It doesn't straighten a curved ridge or a funnel. Where nothing is correlated it usually costs few extra calls, but it can cost more for many heavy-tailed parameters.

Give it a warm-up of at least 200 draws. A much shorter one makes a single estimate, which may not be enough if the starting scales are far off, and some models need more than 200.

**Its cost grows quickly with the number of parameters, n,** so leave it off for thousands. Each step takes time in proportion to n², on top of your density. Each of warm-up's estimates (five, by default) takes time in proportion to n³, and so does checking a table that's given or read back. A table takes 12 n² bytes, in memory or saved as bytes. Warm-up's sums take another 24 n², and an estimate briefly needs about 150 n² in all. With a cheap density, a default warm-up took 0.3 seconds for 100 parameters, 4 seconds for 300, and 4 minutes for 1,000. With it off and no table, none of this is paid.

**You can reuse what a chain learned.** `chain.tuning.correlations?.rows` is its *table* of correlations, in the parameters' order, or none if it has neither learned nor been given one. For a bounded parameter, the table and the scales are in terms of the log of the distance from one bound, or the log odds between two. The table is tuning, and for a target that isn't normal it differs from the draws' own correlations. This starts a new chain from an old one's tuning and its last draw:

```stet
tuning = old_chain.tuning
restarts = List.filled_by(parameters.size, i => {
  Parameter { ..parameters[i], start: last_draw.point[i], scale: tuning.scales[i] }
})

settings = Settings { warm_up_draws: 200, step_size: tuning.step_size }
var chain = Chain.new(restarts, density, rng, settings, tuning.correlations?.rows)
```

With `learns_correlations` off, as here, warm-up keeps the table and the scales, and tunes only the step size. With it on, warm-up starts from them. A table that suits the target badly makes sampling slower, but doesn't change the distribution of the draws.

**A table is refused** unless it has a row and a column for each parameter, is finite and exactly symmetric, has exactly 1 all down its diagonal, and is positive definite. `BadStart.bad_table` says why, with the row and column if one entry is at fault. A nearly singular table is accepted if its least eigenvalue is at least 4.5e-16 × n × (n + 1), and warm-up keeps what it learns inside that limit. Below it, where rounding could hide a singular table, one may be refused. So two parameters may have a correlation of 1 - 3e-15, and a hundred an eigenvalue of 5e-12.

## Keeping only every k-th draw
If a long run won't fit in memory, give a *spacing*. The chain then makes `count` × `spacing` draws after warm-up, and keeps the last of each `spacing`:

```stet
run = chain.sample(density, 1000, spacing: 100)  // Makes 100,000 draws, and keeps 1,000.
```

**A spacing saves memory but no time, and makes no estimate better than keeping every draw would.** With 500 parameters, that run takes 8 MB when it's saved, where all of its draws would take 411 MB.

A spacing is a whole number of at least 1. A smaller one doesn't compile if it's a constant, and otherwise panics at the call, so check one from outside with `nuts.Spacing.of(n)`. Each request may have its own, and counts afresh from its first draw after warm-up. A kept draw has the index that it would have had anyway, and the chain ends where it would if you had asked for them all.

The skipped draws aren't among a parameter's values, and don't count toward any estimate, R-hat or effective sample size. But a report still lists their divergences, and counts their hits of the depth limit, from `run.skipped`. So `report.divergences` may name a draw that isn't in `run.draws`. Each of those keeps the point where it met trouble, which is the only memory that grows with the spacing.

## Stopping and resuming
A `Chain` or a `Run` can be saved as bytes or JSON after any draw, even in warm-up. With `import bytes`, you can write:

```stet
saved = bytes.encode(chain)
var resumed = bytes.try_decode<Chain>(saved) else panic("that isn't a saved chain")
run.append(resumed.sample(density, 500))
```

With the same density, and the same releases of Stet and of this package, those are exactly the draws that an unbroken chain would have made. A density may also fail, say to cancel a run. Its failure comes out of `sample` or `next`.

**Reading doesn't catch every bad file.** A saved chain's sizes, tuning, table, bounds and random state are checked, but it has no checksum, so a damaged one may read back as another valid chain. JSON that isn't a run, such as `{}`, may be read as an empty one.

Chains and runs that earlier releases saved are still read, and a chain that had finished its warm-up goes on to exactly the same draws. But a release from before warm-up could free a chain can't read a chain's bytes from this one, and one from before spacings can't read a run's. Earlier releases drop what they don't know from the JSON, such as a chain's correlations or the divergences of a run's skipped draws.

## What's proved
These hold for calls that return, whatever numbers the density gives, and even if it fails. Some indexes and counts are checked at run time instead, and so is the random state, for the zeros that the generator never makes.

**Draws**
- Every draw, and every point that the density is asked about, is strictly inside the bounds.
- A chain starts with the step size, scales, table, settings and random stream that you gave it.
- Each draw from `next`, and each after warm-up from `sample`, records its chain's stream. A chain whose stream is unknown never gains one.
- Each draw comes from one trajectory, which is given the chain's position, tuning and limits.
- Once warm-up is over, the tuning never changes.
- A draw keeps to its limit on calls, its `gradient_calls` is the true count, and its `log_density` is what the density returned for its point.
- A draw is marked divergent if the density gave a non-finite value or gradient, or if its energies are too far apart.
- A draw that's marked as hitting the depth limit made no U-turn, and after warm-up it didn't diverge. One that did neither is always marked.
- A call that fails leaves the chain as it was.

The proofs follow the one helper that calls your density, and it's only tested that nothing else does. It's also only tested that a chain accepts a sound start and begins there, and that steps, energies and U-turns are worked out correctly. So are the other rules for marks: that an overflowing position diverges and a sound draw doesn't, which cause and point are given, that a draw which hit the limit used all of `max_depth`, and which divergent draws of warm-up hit it.

**Correlations**
- A chain starts only if its table has the right size, is finite and symmetric, and has 1 all down its diagonal. The test for being positive definite, and which fault is named, are only tested.
- Any table that a chain shows passes the check that a new chain makes. That's because every table is checked as it's made or read, and warm-up drops an estimate that fails.
- With `learns_correlations` off, a chain that has no table never gains one, and one that has a table keeps it and its scales.

**Spacing and resuming**
- Every `Chain` and `Run` reads back exactly as it was saved, from bytes and from JSON.
- `Run.add` and `Run.append` keep every draw, in order, and all that's recorded of skipped ones.
- `sample` makes the same draws as repeated calls of `next`, leaves the same chain, and keeps just those that its spacing says.
- A run from `sample` records the index, cause and point of every divergence, kept or skipped, and has the exact numbers of divergences and of hits of the depth limit.
- Stopping, saving, reading back and resuming gives the same draws and the same chain as never stopping. With no spacing, the stop may be after any draw. With one, it's at a kept draw, the spacing stays the same, and it's only tested that the record of skipped draws is the same too.

All but the first two are for a density that always gives the same answer at the same point, and for one build of your program.

**Reports**
- A report lists every divergent draw, even in a run that was resumed and appended to. Its counts of those, and of hits of the depth limit after warm-up, are exact.
- Runs are never refused if they have the same number of draws, at least 4, with the same number of finite values in each.
- If a parameter never moves in some chain, that chain is listed as stuck.
- Starting states that are within the limit count as one stream, and a state only joins another's stream through such a link. Any two runs whose draws after warm-up have the same stream are in a group together. Each group is all the runs that have some one stream, in order, and has at least two.
- Given the counts of pairs and the mobilities, just the chains that the rules above name are picked as apart or unmixed.
- A report has no warnings exactly when its lists, counts and summaries show none of the troubles under [Warnings](#warnings).

The rest of a report is only tested. That includes the order of its divergences, each parameter's summary, the rest of the rule for stuck chains, counting pairs, working out mobilities, listing the chains that are picked, listing each group once, the helper that takes one number from a state, and each warning's words.

## What's only tested
- **Transitions preserve the target.** The sampler is compared with a plain model, whose exact probabilities on fixed orbits balance to 13 digits. Chains that start at exact draws stay on target, with each kind of bound, dependent parameters, and good or poor scales and tables. The demo agrees with numerical integration.
- **Warm-up** finds scales from 1e-30 to 1e15, and comes in from a million standard deviations away. On normal targets it ends with much the same step in all those cases, for a `target_acceptance` from 0.65 to 0.999. Above 0.9, starts that are over 1e9 away are given 4000 draws to do it. It comes down exponential, quartic and normal slopes from log densities as low as -1e290. It finds the scales of flat tops with smooth or non-finite edges, and of normals whose means are up to 1e101 and 1e13 times their deviations.
- **Learning correlations** finds a normal's table and scales, in units from 1e-30 to 1e6 and with correlations within 1e-12 of -1. It keeps independent normals cheap, even with fewer draws than parameters, and survives flat densities, stuck parameters and sums that overflow.
- **The diagnostics** match the textbook's formulas, a case worked by hand and the theory for autoregressive series. They warn of poor mixing even if the values are skewed, heavy-tailed or tied.
- **The chains that are named as apart or unmixed** are those that plain versions of the rules give, even with ties. One that's a standard deviation off is named among 3 to 200 chains. Seven kinds of drifting or barely moving are named among 2 to 120, and a drift among 1,000. The example gets no warning with 200 chains.
- **A spacing** leaves the skipped draws out of the estimates. With 500 parameters and a count of 200, a spacing of 100 takes at most 10% more memory than none, running or saved.
- **Earlier releases' saves,** back to the first, are read and resumed, up to rounding. With no table and no spacing, a chain's draws and estimates are those of earlier releases, unless warm-up steps in to free it.

In this folder, `stet prove` checks the proofs, and `stet test --scripts` runs the tests.
