# Notes

## Open questions about the spec
- **What is an "excessive energy error"?** Here it's a gap of more than `max_energy_error` (1000 by default) between the highest and the lowest energy on a trajectory. The usual rule counts only a rise from the starting energy. That depends on where the trajectory began, so it doesn't quite preserve the target, which the spec asks for.
- **Which split R-hat and effective sample size?** Here they're the classic ones, on the values themselves and not on their ranks. A folded R-hat is given beside them, since the classic one passes a chain that's stuck near the others' mean. So is a rank R-hat, since both pass skewed or heavy-tailed chains that never met. It's the worse of the two on plain ranks, where Stan turns the ranks into normal scores, so its figures differ a little.
- **Should a very distant bound be refused?** One that's 1e13 to 1e14 standard deviations away puts the draws on a coarse grid, with no warning: at 7e13, 4,000 draws took 30 values. The mean and the deviation were still right, but quantiles can't be. Measuring positions from the start would keep the digits, but would change what a saved chain holds.
- **Should a saved chain have a checksum?** Without one, most changes of one bit read back as another valid chain, whose bounds or settings may differ. Adding one would change the saved format.

## Rules that must always hold
1. After warm-up, my draws come from the distribution that I gave, whether or not its parameters have bounds.
2. No draw is on or outside my bounds, and my density is never asked about such a point.
3. Once warm-up is over, the step size and the scales never change.
4. If I stop a chain and resume it, I get the same draws as if I had never stopped.
5. I'm told of every trajectory that met a non-finite value or an excessive energy error.
6. No draw calls my density more than 2^max_depth times.
7. Chains that are stuck, drifting or centered in different places don't get good diagnostics.
8. If two of my chains were started with the same random stream, I'm told, and I'm never told so of chains that weren't. A stream that's unknown is never named.
9. However many chains I run, I'm warned if one is apart from the rest, by the rule in README.md.

## Other rules that a user would notice
- A parameter with one bound is sampled as the log of its distance from it, and one with two as its log odds. A trajectory that comes so near a bound that the value rounds to it is divergent.
- The scales are one number for each parameter. Correlations aren't learned, so strong ones cost more gradient calls.
- A warm-up of 1000 draws tunes only the step size for 75, then estimates the scales in windows of 25, 50, 100, 200 and 450, and fits the step size in the last 100. Other lengths follow the same pattern, and one of under 46 draws leaves the scales alone.
- If a window ends with the step size far too small, its search starts over from a step of at least one scale. So a few draws may diverge late in warm-up too.
- A `target_acceptance` above 0.99 is approached slowly, so 0.999 usually gives 0.993 to 0.998. With one above 0.9, a start that's more than about 1e9 times its `scale` from the bulk may need a longer warm-up.
- During warm-up, an excessive fall in energy is reported but doesn't stop the trajectory, so that a distant start can come in. Warm-up's draws don't follow the target.
- Each draw begins by evaluating the density at the chain's own point, and that call counts toward the limit. If the answer is no longer finite, the draw is divergent and the chain stays put.
- A draw is marked as hitting the depth limit only if the limit stopped it, so not if it turned or diverged in its last doubling. Since a fall in energy doesn't stop a trajectory in warm-up, a draw there can be both divergent and marked.
- A divergent draw gives the first trouble that its trajectory met.
- Diagnostics need chains of equal length, with at least 4 draws. A chain of odd length loses its middle draw when it's split, though that draw counts toward its share.
- If nothing varies within any half of any chain, R-hat is infinite and the effective sample size is 0. That size is never more than n × log10(n) for n draws.
- A chain is stuck if some parameter has one value throughout the first or the last half of its draws. Only a report tests for that. `summarize` doesn't, since a quantity such as a rare event may rightly be constant in one chain.
- Each draw records its chain's stream, and a report compares those of the draws after warm-up. A run that was spliced from several chains has each one's stream, so it may be in several groups. Groups are listed in order of their first chains, and none is listed twice.
- Warnings of shared streams, and then of chains that are apart, come after all the others.
- A value keeps about 14 digits of its distance from its bound, or from the middle of two. So leave out a bound that you don't have: one such as -1e30 rounds away every value of ordinary size, the start included, and the report then warns that the parameter hasn't mixed.
