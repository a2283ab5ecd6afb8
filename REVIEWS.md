# Reviews

## 2027-01-06, at 85a44fa
I found two bugs, and neither involves a spacing. Unless a case says otherwise, it has the default settings, chain i has `random.stream(2027, i)`, and each chain makes 1,000 draws after warm-up.

### Bug 1: among many chains, one that drifts or is all but stuck gets no warning
**Input.** There's one parameter. Every chain but chain 0 draws a standard normal. In the first two cases the runs are built by hand, and draw j of a chain is z, the next `normal()` of its stream.

| Chains | Chain 0 | Worst of split and rank R-hat | Effective draws |
|-|-|-|-|
| 100 | Drifts by four standard deviations: draw j is z - 2 + 4j/999. | 1.005 | 16,464 |
| 64 | Is exactly 0.3 in all but its first and last draws, which are z. | 1.007 | 63,538 |
| 200 | Is trapped in a spike, and never gets 4e-10 from 0. These are real chains, on the density exp(-x²/2) + 1e5 × exp(-1e20 × x²/2). Chain 0 starts at 0, and the rest at 1. | 1.008 | 72,985 |

**The right answer** is a warning in each case. NOTES.md's rule 7 says that chains that are stuck or drifting don't get good diagnostics, and sets no limit on their number. The same chain 0 gets a warning among 4 chains.

**What it did.** `nuts.report(runs).warnings()` was empty in all three.

### Bug 2: warm-up can freeze a chain on a smooth density with a flat top
**Input.** x is uniform from -1 to 1 with smooth edges, and y is an independent standard normal. The log density is -softplus(k(-1 - x)) - softplus(k(x - 1)) - y²/2, where softplus(t) is ln(1 + e^t), worked out so as not to overflow, and k is 1,000. The gradient is exact, there are no bounds, and four chains start at (0.1, 0.1).

**The right answer** is a tuning that the chains can move with, since SPEC.md says that any differentiable density is sampled, and that warm-up tunes the scales. The true standard deviations are 0.58 and 1. With no warm-up, the starting scales and a step size of 0.02, the same chains give 0.575 and 1.002, with no divergence and over 500 effective draws of each.

**What it did.** Chain 1 ended warm-up with scales of 8.6e84 for x and 3.4e-6 for y, though none of its draws of x had left -1 to 1. All 1,000 of its later draws diverged, and it never moved. Chain 0's scale for y was 0.003, and chain 2's for x was 615. The report gave y a mean of 0.65, from 5 effective draws. It did warn.

Of seeds 2027 to 2036, only 2027 left a chain stuck. It still did with `step_size: 0.02`, or with `target_acceptance: 0.99`. With k at 10,000 and `learns_correlations` on, all four chains had a scale over 1e60 for x, and 3,994 of 4,000 draws diverged, though NOTES.md says that poor evidence never makes a chain fail.

### Gaps for the owner to decide
- **Memory grows with the spacing when draws diverge,** as README.md says. With 500 standard normals, no warm-up, a step size of 10 and a count of 200, the saved run was 1.6 MB at a spacing of 1, and 81 MB at 100. So a badly tuned run could use up memory before it can be reported.
- **A distant bound still gets no warning.** A standard normal with `low: -7e13` got a clean report, where README.md says that its draws are on a coarse grid. Its mean and deviation were right. At -1e14 there were warnings.
- **A huge constant in the log density can give a wrong answer with no warning.** A standard normal less 3e16 gave a standard deviation of 1.17. It was right up to 1e16, and there was a warning at 1e17. SPEC.md allows for rounding, but README.md says only "give or take a constant".
- **README.md's warm-up of "at least 200 draws" can be far too short for correlations.** I regressed 100 values near 300,000 on the numbers 0 to 99, with coefficients that start at 0 and an unknown noise that starts at 1. All 25 seeds got a warning with 200 draws, and none did with 1,000. With Unix times as the predictor, a chain was sometimes far off even after 1,000, again with a warning.
- **A start that's inside its bounds can be refused,** as having "overflowed or rounded to its bound": 1e-20 between 0 and 1e308, or 5e-324 between 0 and 1.

### What I tried that held
- The ticket's cases 1 and 2 gave their means and effective sample sizes. A spacing of 0 panicked at the call, and a density that failed during a skipped draw left the chain as it was.
- I ran 5,826 chains with random extreme settings, bounds and tables, on densities that were flat, steep, non-finite or had wrong gradients. Each was made one draw at a time, and again with a spacing of 1 to 7, saved as JSON and as bytes on the way. The kept draws, the final chains, the counts of depth limit hits and the lists of divergences (149,906 after warm-up) all matched. None panicked, asked about a point outside its bounds, passed the limit on calls or hid a non-finite answer.
- Beta and gamma targets, a random walk with 100 parameters and a start a million away gave their known answers or a warning, with correlations on and off. Over 300 seeds, the standard errors of normals' means were within 2% of the real errors, at spacings of 1, 2 and 5.
- `summarize` gave sound answers for ties, signed zeros, rare events and values of ±1.7e308. A correlation of 1 - 3e-15 was accepted, and 1 was refused.
- Reports on 10,000 parameters, on 2 million draws and on 100,000 runs each took under 3 seconds. A run of 393 MB in JSON read back exactly. With a table of 300 parameters, asking for draws one at a time cost no more than asking for them together.

I didn't try damaged saves, or saves from earlier releases.
