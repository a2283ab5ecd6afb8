# Notes

## Open questions about the spec
None.

## Rules that must always hold
1. After warm-up, my draws come from the distribution that I gave, whether or not its parameters have bounds, whatever correlations were learned or given, and whatever warm-up did to free my chain.
2. No draw is on or outside my bounds, and my density is never asked about such a point.
3. Once warm-up is over, whatever it did, the step size, the scales and the correlations never change.
4. If I stop a chain and resume it, I get the same draws as if I had never stopped.
5. I'm told of every trajectory that met a non-finite value or an excessive energy error, even if a spacing skipped its draw.
6. No draw calls my density more than 2^max_depth times, even while warm-up is freeing my chain.
7. Chains that are stuck, drifting or centered in different places don't get good diagnostics. However many I run, I'm warned if one is apart from the rest, drifts or barely moves, by the rules in README.md.
8. If two of my chains' generators began at most 10,000 numbers apart, I'm told, and I'm never told so of chains that aren't linked in that way. A stream that's unknown is never named.
9. Whatever my density does, any correlations that a chain shows are ones that a new chain would accept.
10. Each draw that a spacing keeps is exactly the one that the chain would have made at that place with no spacing.

## Other rules that a user would notice
- A trajectory that comes so near a bound that the value rounds to it is divergent.
- Correlations are learned in the same windows as the scales. Poor evidence never makes a chain fail: warm-up learns what it can, or keeps what it had.
- A parameter that doesn't move in a window, or whose sums overflow, is taken to be uncorrelated, while the others are learned. If that's true of them all, the table is kept. It keeps its scale too, unless it didn't move and its steps are under about 16 of its last digit. Then it gets a scale that makes them at least that long, on trial, with its old scale to fall back on.
- The further a target is from normal, and the fewer draws there are for each parameter, the less a window changes the table. A parameter that's alone gets the table `[[1]]`.
- A table that's given reads back exactly until warm-up changes it.
- A table's sizes are checked first, then that every entry is finite, and the first fault is named. Of two entries that differ across the diagonal, that's the upper one. An entry of 1 or more in size, off the diagonal, is named too.
- A saved chain holds its table's Cholesky factor beside the table, and is refused if they don't match. So a table can't be changed by editing a saved chain.
- A warm-up of 1000 draws tunes only the step size for 75, then estimates the scales in windows of 25, 50, 100, 200 and 450, and fits the step size in the last 100. Other lengths follow the same pattern, and one of under 46 draws leaves the scales and the correlations alone.
- A scale that's over twice its window's standard deviation is on trial, until a draw is 4 of those from the window's mean. If five trajectories fail at that parameter's edges first, it becomes that deviation, and the parameter is taken to be uncorrelated. So scales and tables can change between windows, and after the last.
- A *descent* begins if the energy is over 4.5e15 at a chain's first draw, or at a later one of warm-up that halves it. It goes on while each draw halves an energy that's over 1000. The windows are then fitted into the draws that are left, after an opening of at most 15.
- If a window ends with the step size far too small, its search starts over from a step of at least one scale. So a few draws may diverge late in warm-up too.
- A `target_acceptance` above 0.99 is approached slowly, so 0.999 usually gives 0.993 to 0.998. With one above 0.9, a start that's more than about 1e9 times its `scale` from the bulk may need a longer warm-up.
- A fall in energy counts toward an energy error, as a rise does. The usual rule counts only a rise from the starting energy, which doesn't quite preserve the target.
- During warm-up, an excessive fall in energy is reported but doesn't stop the trajectory, so that a distant start can come in. Warm-up's draws don't follow the target.
- Each draw begins by evaluating the density at the chain's own point, and that call counts toward the limit. If the answer is no longer finite, the draw is divergent and the chain stays put.
- A warm-up draw whose energy fell too far, and which the depth limit then stopped, keeps both marks. No other divergent draw is marked as hitting that limit, even if it diverged in its last doubling.
- A divergent draw gives the first trouble that its trajectory met.
- Split R-hat and the effective sample size are the classic ones, on the values themselves. The folded R-hat is that of the distances from the mean. The rank R-hat is the worse of those two on plain ranks, where Stan turns the ranks into normal scores, so its figures differ a little.
- Diagnostics need chains of equal length, with at least 4 draws. A chain of odd length loses its middle draw when it's split, though that draw counts toward its share.
- If nothing varies within any half of any chain, R-hat is infinite and the effective sample size is 0. That size is never more than n × log10(n) for n draws.
- A report compares only the streams of the draws after warm-up. A run that was spliced from several chains has each one's stream, so it may be in several groups, but it doesn't link them. Groups are listed in order of their first chains, and none is listed twice.
- Each chain or group that a report lists gets a warning of its own. Those of chains that drift or barely move, then of shared streams, and then of chains that are apart, come after all the others. The first are in order of parameter, and then of chain.
- A negative count is the caller's mistake, as a spacing below 1 is. Either one panics before any draw is made, if it compiles.
- A run in which a skipped draw diverged has all of its divergences after warm-up listed by index, even if it was spliced from several chains.
- Whether a chain is stuck, drifts, barely moves, is apart or shares a stream is judged from its kept draws alone.
