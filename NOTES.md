# Notes

## Open questions about the spec
- **What is an "excessive energy error"?** Here it's a gap of more than `max_energy_error` (1000 by default) between the highest and the lowest energy on a trajectory. The usual rule counts only a rise from the starting energy. That depends on where the trajectory began, so it doesn't quite preserve the target, which the spec asks for.
- **Which split R-hat and effective sample size?** Here they're the classic ones, on the values themselves and not on their ranks. A folded R-hat is given beside them, since the classic one passes a chain that's stuck near the others' mean.

## Rules that must always hold
1. After warm-up, my draws come from the distribution that I gave, whether or not its parameters have bounds.
2. No draw is on or outside my bounds, and my density is never asked about such a point.
3. Once warm-up is over, the step size and the scales never change.
4. If I stop a chain and resume it, I get the same draws as if I had never stopped.
5. I'm told of every trajectory that met a non-finite value or an excessive energy error.
6. No draw calls my density more than 2^max_depth times.
7. Chains that are stuck, drifting or centered in different places don't get good diagnostics.
