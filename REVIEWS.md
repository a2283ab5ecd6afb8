# Reviews

## 2027-01-06, at 85a44fa
I found two bugs, and neither involves a spacing. Unless a case says otherwise, it has the default settings, chain i has `random.stream(2027, i)`, and each chain makes 1,000 draws after warm-up.

### Bug 1: among many chains, one that drifts or is all but stuck gets no warning
**Input.** There's one parameter. Every chain but chain 0 draws a standard normal. In the first two cases the runs are built by hand, and draw j of a chain is z, the next `normal()` of its stream.

| Chains | Chain 0 | Worst of split and rank R-hat | Effective draws |
|-|-|-|-|
| 100 | Drifts by four standard deviations: draw j is z - 2 + 4j/999. | 1.005 | 16,464 |
| 64 | Is exactly 0.3 in all but its first and last draws, which are z. | 1.007 | 63,538 |
| 200 | Is trapped in a spike, and never gets 4e-10 from 0. These are real chains, on the density exp(-x²/2) + 1e5 × exp(-1e20 × x²/2). Chain 0 starts at 0, and the rest at 1. | 1.008 | 72,985 |

**The right answer** is a warning in each case. NOTES.md's rule 7 says that chains that are stuck or drifting don't get good diagnostics, and sets no limit on their number. The same chain 0 gets a warning among 4 chains.

**What it did.** `nuts.report(runs).warnings()` was empty in all three.

### Bug 2: warm-up can freeze a chain on a smooth density with a flat top
**Input.** x is uniform from -1 to 1 with smooth edges, and y is an independent standard normal. The log density is -softplus(k(-1 - x)) - softplus(k(x - 1)) - y²/2, where softplus(t) is ln(1 + e^t), worked out so as not to overflow, and k is 1,000. The gradient is exact, there are no bounds, and four chains start at (0.1, 0.1).

**The right answer** is a tuning that the chains can move with, since SPEC.md says that any differentiable density is sampled, and that warm-up tunes the scales. The true standard deviations are 0.58 and 1. With no warm-up, the starting scales and a step size of 0.02, the same chains give 0.575 and 1.002, with no divergence and over 500 effective draws of each.

**What it did.** Chain 1 ended warm-up with scales of 8.6e84 for x and 3.4e-6 for y, though none of its draws of x had left -1 to 1. All 1,000 of its later draws diverged, and it never moved. Chain 0's scale for y was 0.003, and chain 2's for x was 615. The report gave y a mean of 0.65, from 5 effective draws. It did warn.

Of seeds 2027 to 2036, only 2027 left a chain stuck. It still did with `step_size: 0.02`, or with `target_acceptance: 0.99`. With k at 10,000 and `learns_correlations` on, all four chains had a scale over 1e60 for x, and 3,994 of 4,000 draws diverged, though NOTES.md says that poor evidence never makes a chain fail.

### Gaps for the owner to decide
- **Memory grows with the spacing when draws diverge,** as README.md says. With 500 standard normals, no warm-up, a step size of 10 and a count of 200, the saved run was 1.6 MB at a spacing of 1, and 81 MB at 100. So a badly tuned run could use up memory before it can be reported.
- **A distant bound still gets no warning.** A standard normal with `low: -7e13` got a clean report, where README.md says that its draws are on a coarse grid. Its mean and deviation were right. At -1e14 there were warnings.
- **A huge constant in the log density can give a wrong answer with no warning.** A standard normal less 3e16 gave a standard deviation of 1.17. It was right up to 1e16, and there was a warning at 1e17. SPEC.md allows for rounding, but README.md says only "give or take a constant".
- **README.md's warm-up of "at least 200 draws" can be far too short for correlations.** I regressed 100 values near 300,000 on the numbers 0 to 99, with coefficients that start at 0 and an unknown noise that starts at 1. All 25 seeds got a warning with 200 draws, and none did with 1,000. With Unix times as the predictor, a chain was sometimes far off even after 1,000, again with a warning.
- **A start that's inside its bounds can be refused,** as having "overflowed or rounded to its bound": 1e-20 between 0 and 1e308, or 5e-324 between 0 and 1.

### What I tried that held
- The ticket's cases 1 and 2 gave their means and effective sample sizes. A spacing of 0 panicked at the call, and a density that failed during a skipped draw left the chain as it was.
- I ran 5,826 chains with random extreme settings, bounds and tables, on densities that were flat, steep, non-finite or had wrong gradients. Each was made one draw at a time, and again with a spacing of 1 to 7, saved as JSON and as bytes on the way. The kept draws, the final chains, the counts of depth limit hits and the lists of divergences (149,906 after warm-up) all matched. None panicked, asked about a point outside its bounds, passed the limit on calls or hid a non-finite answer.
- Beta and gamma targets, a random walk with 100 parameters and a start a million away gave their known answers or a warning, with correlations on and off. Over 300 seeds, the standard errors of normals' means were within 2% of the real errors, at spacings of 1, 2 and 5.
- `summarize` gave sound answers for ties, signed zeros, rare events and values of ±1.7e308. A correlation of 1 - 3e-15 was accepted, and 1 was refused.
- Reports on 10,000 parameters, on 2 million draws and on 100,000 runs each took under 3 seconds. A run of 393 MB in JSON read back exactly. With a table of 300 parameters, asking for draws one at a time cost no more than asking for them together.

I didn't try damaged saves, or saves from earlier releases.

## 2027-01-06, at a72d4d9
This review looked where the one above didn't, and found two more bugs. The report warns in both. Bugs 1 and 2 are still open. Unless a case says otherwise, it has the default settings and four chains, chain i has `random.stream(2027, i)`, and each makes 1,000 draws after warm-up. "Ten seeds" are 2027 to 2036.

### Bug 3: warm-up freezes on a Poisson model that starts too high
**Input.** Either of these, with exact gradients and no bounds:
- **A count of 200.** The one parameter x is the log of its rate, so the log density is 200x - exp(x). It starts at 120.
- **README.md's demand model,** with `learns_correlations` on. For each week w from 0 to 103, the price is 18 + (w mod 5), the year is 2025 + w / 52, and there's a promotion if w is a multiple of 7. Sales are 200 × (price / 20)^-1.8, times 1.35 in a promotion, rounded. They're Poisson, with a log mean of a + b × ln(price) + c × promotion + d × year, and normal priors of mean 0 and deviation 10. All four parameters start at 0.1.

**The right answer** is a mean of 5.30 and a deviation of 0.071 for x, and -1.81 and 0.095 for b. The same chains give those, with no warning, if x starts at 100, or the demand model at 0 or 0.05. Both densities are smooth with one peak, and `Chain.new` accepts the starts. README.md says that warm-up comes in from a million standard deviations away, and 120 is about 1,600 away.

**What it did.** The chains came part of the way in, and stopped. All 4,000 draws diverged, and the means were 46.45 for x and 0.09995 for b. In the demand model, chain 0 had the same d and log density (-5.9e62) from draw 120 on, and its scales ended near 1e-40.

Both failed with all ten seeds. So did x from 150, 200 and 500, and the demand model failed from every start that I tried between 0.06 and 0.3. A warm-up of 20,000 draws ended at exactly the same points as one of 1,000, both for the demand model and for x from 200. The demand model also froze with correlations off, and with `target_acceptance: 0.8`.

### Bug 4: a very large parameter never moves if there's an ordinary one beside it
**Input.** There are two independent normals, with no bounds, and each starts at its mean. x has a mean of 1e17 and a deviation of 1e14, as a count of molecules might, and y is standard.

**The right answer** is a deviation of 1e14 for x, since README.md says that warm-up finds scales from 1e-30 to 1e15. The chains find it if x is alone, if it starts at 0, or if it's given `scale: 1e14`.

**What it did.** Every draw of x was exactly 1e17, its scale was still 1 after warm-up, and 2,563 draws hit the depth limit. It failed with all ten seeds, with correlations on and off, and a warm-up of 20,000 didn't help. With the deviation a thousandth of the mean, means of 1e18 and 6e23 failed too, and 2e16 worked.

### Gaps for the owner to decide
- **Chains whose generators are a few numbers apart get a clean report, with too small a standard error.** README.md says that they aren't compared, but the mistake is easy to make. In its example, make one `var rng = random.new(seed)`, and for each chain take `start = rng.float()` and then pass `rng` to `Chain.new`. Over seeds 0 to 9,999, the mean was more than two standard errors from the truth 1,804 times, against 482 with separate streams. Only 24 reports had any warning, and none named a stream. That's nearly the harm of one shared stream, and was the only wrong estimate that I saw without a warning.
- **JSON that isn't a run can be read as one.** A saved chain and `{"error":"not found"}` were both accepted as a `Run`. A run whose key `skipped` had one bit changed was accepted too, without its three skipped divergences. README.md speaks only of damage to a chain.
- **A warm-up of one draw spoils a good step size.** README.md's conversion rate, from 0.2 with `step_size: 0.3`, had 2,365 divergences with `warm_up_draws: 1`. Of 20 seeds, all got a warning, 13 did with 2 draws, and none did with 0 or 3.
- **Learning correlations can be costly for many independent, heavy-tailed parameters,** where README.md says "few extra calls". For 150 Student t's with 4 degrees of freedom, from 0.3, the median of three seeds rose from 150 calls for each effective draw to 418. There were warnings either way, so those figures are rough.

### What I tried that held
- **Saves from earlier releases.** I built a2a2141, 6428e8c, 3ac5f1a, 590854a and b2a0d70. Each saved 84 chains and runs, as bytes and as JSON, before, during and after warm-up. Today's release read them all, and each run had the same draws and divergences. Each chain went on to make the same draws, except for those that the two oldest releases saved before the end of warm-up, which README.md allows. The old releases treated today's saves as README.md says. A `--dev` build's saves resumed exactly in an optimized one.
- **Damaged saves.** I changed each bit in turn of a chain that was learning correlations and of a spaced run, in both formats, which made 48,168 saves. Nothing panicked in reading, resuming or reporting on them, though 63% of the chain's changes as bytes were accepted, as README.md warns. I didn't resume one whose `max_depth` had become large. Every save that was cut short or written twice over was refused.
- **Regressions with correlations on.** Poisson, logistic, normal and Student t models, with 3 and 20 coefficients that start at 0 and predictors near 50 or 2,025, got no warning with any of ten seeds. Linear ones with 50 and 150 coefficients cost 7 calls for each effective draw, even with half as many rows as coefficients. README.md's way to reuse a tuning worked on the demand model, with and without warm-up and learning.
- **Edges of the settings.** The conversion rate gave its known mean or a warning with a `target_acceptance` from 0.1 to 0.9999, a `max_energy_error` from 0.01 to 1e300, a `max_depth` from 1 to 20, and starts from 1e-300 to the last float below 1. Scales of 1e-30, 1 and 1e15 were found in one model. Gradients that were zero, halved, doubled or reversed gave the right answer or a warning.

I didn't try moving a save between kinds of machine.
