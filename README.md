# nuts
Draws samples from a continuous distribution with the No-U-Turn sampler. You give it a function for the log density and its gradient, a start and any bounds for each parameter, and a random number generator. It tunes itself in a warm-up, and reports split R-hat, the effective sample size and every divergence.

Add it to a Stet project with `stet add PATH/TO/THIS/FOLDER stats/nuts`. This program estimates a conversion rate from 7 sales in 50 visits:

```stet
import random
import stats/nuts { Chain, Parameter, Run }

// Returns the log density, give or take a constant, and writes its gradient.
fn density(point: [F64], edit gradient: [F64]) -> F64 {
  rate = point[0]
  gradient[0] = 7.0 / rate - 43.0 / (1.0 - rate)
  7.0 * rate.ln() + 43.0 * (1.0 - rate).ln()
}

fn main() {
  var runs = List<Run>()
  for index, start in [0.1, 0.4, 0.6, 0.9] {
    parameters = [Parameter { start, low: 0, high: 1 }]
    var chain = Chain.new(parameters, density, random.stream(2027, index))
    runs.push(chain.sample(density, 1000))  // This warms up first.
  }

  report = nuts.report(runs)
  for warning in report.warnings() { Console.print(warning) }
  Console.print("The rate is about {report.parameters[0].mean.to_fixed(2)}.")
}
```

It prints `The rate is about 0.15.` Write the density in the parameters' own units, since the package adds the Jacobian for their bounds. The gradient starts as zeros. demo/main.stet fits a dosing model with four parameters, and `stet build demo/main.stet -o tmp/demo && tmp/demo` runs it.

## The calls
| Call | What it does |
|-|-|
| `Chain.new(parameters, density, rng, settings)` | Starts a chain. It fails unless the start is strictly inside its bounds, with a finite density and gradient. |
| `chain.sample(density, count)` | Finishes any warm-up, makes `count` draws, and returns a `Run` with `warm_up` and `draws`. |
| `chain.next(density)` | Makes one `Draw`, which may be part of warm-up. `run.add(draw)` puts it in the right list. |
| `run.values(parameter)` | One parameter's draws after warm-up. |
| `nuts.report(runs)` | Summarizes each parameter over all the chains, and lists each divergence with its chain, draw, cause and point. |
| `report.warnings()` | Describes divergences after warm-up, draws that hit the depth limit, chains that are stuck, a split or folded R-hat over 1.01, and fewer than 100 effective draws for each chain. |
| `nuts.summarize(chains)` | The mean, standard deviation, standard error, split R-hat, folded R-hat and effective sample size of any quantity. |

| Setting | Default | What it does |
|-|-|-|
| `warm_up_draws` | 1000 | How many draws tune the step size and the scales. |
| `target_acceptance` | 0.9 | Raise it for smaller steps, if draws diverge after warm-up. |
| `max_depth` | 10 | A draw calls the density at most 2^max_depth times. |
| `max_energy_error` | 1000 | A trajectory diverges if its energies are further apart than this. |
| `step_size` | 1 | Where tuning starts. Each `Parameter` has a starting `scale` too. |

The diagnostics can expose poor mixing, but never prove convergence. Run several chains from different starts. Divergences after warm-up mean that the chain may be missing part of the distribution, and dropping those draws doesn't mend that.

## Stopping and resuming
A `Chain` holds its random stream and the state of its warm-up, and can be saved as bytes or JSON after any draw. So can a `Run`. With `import bytes`:

```stet
saved = bytes.encode(chain)
var resumed = bytes.try_decode<Chain>(saved) else panic("that isn't a saved chain")
run.append(resumed.sample(density, 500))
```

With the same density and the same release of Stet, those are exactly the draws that an unbroken chain would have made. A density may also fail, say to cancel a run. Its failure comes out of `sample` or `next`, and the chain is as it was before that call.

## What's proved
These hold for calls that return, whatever numbers the density gives. proved.stet has the density that they're proved for, which can answer anything or fail.
- Every draw, and every point that the density is asked about, is strictly inside the bounds.
- Once warm-up is over, the step size and the scales never change.
- A draw calls the density at most 2^max_depth times, and its `gradient_calls` is the true count.
- A draw is marked divergent if the density gave a non-finite value or gradient, or if its trajectory's highest and lowest energies are more than `max_energy_error` apart. That the energies are worked out correctly, that an overflowing position is marked too, and that sound draws aren't, is only tested.
- A report lists every divergent draw in its runs, and has a warning if any came after warm-up.
- A call that fails leaves the chain as it was.

## What's only tested
- **Transitions preserve the target.** A plain model works out exact transition probabilities on fixed orbits, which balance to 13 digits, and the sampler's frequencies are compared with them. Chains that start at exact draws are checked to stay on target, with each kind of bound. The demo is compared with numerical integration.
- **Resuming gives the same draws,** to the bit, with a save and a reload after every draw of a run and its warm-up.
- **Warm-up** finds scales from 1e-30 to 1e15, and comes in from a million standard deviations away.
- **The diagnostics** match a case worked by hand and the theory for autoregressive series, and expose chains that are stuck, drifting or apart.

A saved chain's sizes, tuning and bounds are checked as it's read, but it has no checksum. Some indexes and counts are checked at run time. Nothing checks that your gradient is right: a wrong one makes sampling slow or divergent.
