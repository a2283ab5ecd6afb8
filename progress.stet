// Terms for the claims about `Chain.sample` and about resuming. A program has no use for them.
//
// `Chain.after` is a plain model of a run, which just calls `next` again and again. `sample` claims
// to match it, and proved.stet goes on from there to show that stopping changes nothing. These are
// `pub` only for the sake of those claims.
part of nuts

pub spec fn Chain.warm_up_left(self) -> Int { max(@settings.warm_up_draws - @draws_made, 0) }

// Where some calls of `next` left a chain, and every draw that they made.
pub spec data Progress { chain: Chain, warm_up: List<Draw>, draws: List<Draw> }

// Whether this is the chain, and the run has every draw and nothing else.
pub spec fn Progress.matches(self, chain: Chain, run: Run) -> Bool {
  identical(@chain, chain)
    and identical(@warm_up, run.warm_up)
    and identical(@draws, run.draws)
    and run.skipped.divergences.is_empty()
    and run.skipped.depth_limit_hits == 0
}

// Whether the run keeps the last of each `spacing` draws, and tells of the trouble in all of them.
// With a spacing of 1, it has every draw and nothing else.
pub spec fn Progress.matches_spaced(self, chain: Chain, run: Run, spacing: Int) -> Bool {
  identical(@chain, chain)
    and identical(@warm_up, run.warm_up)
    and (every i, draw in run.draws {
      identical(@draws.get(i * spacing + spacing - 1), some(draw))
    })
    and run.tells_of(@draws)
    and (spacing > 1 or @matches(chain, run))
}

// Whether each divergence and hit of the depth limit in these draws is in the run, and no others
// are.
spec fn Run.tells_of(self, made: [Draw]) -> Bool {
  (every draw in made {
    if draw.divergence is some(divergence) {
      (any kept in @draws { identical(kept, draw) }) or any entry in @skipped.divergences {
        entry.draw == draw.index and identical(entry.divergence, divergence)
      }
    }
  })
    and count_divergent(made) == count_divergent(@draws) + @skipped.divergences.size
    and count_limit_hits(made) == count_limit_hits(@draws) + @skipped.depth_limit_hits
}

// What this many calls of `next` give, unless one of them fails.
pub spec fn Chain.after<E>(
  self,
  count: Int,
  density: fn([F64], edit [F64]) -> F64 fails E,
) -> Progress? {
  if count <= 0 { return Progress { chain: self, warm_up: [], draws: [] } }
  before = try @after(count - 1, density)
  (chain, draw) = try before.chain.stepped(density)
  if draw.is_warm_up {
    Progress { ..before, chain, warm_up: before.warm_up + [draw] }
  } else {
    Progress { ..before, chain, draws: before.draws + [draw] }
  }
}

// A claim can't call `next`, which edits its chain, so it calls this.
fn Chain.stepped<E>(self, density: fn([F64], edit [F64]) -> F64 fails E) -> (Chain, Draw)? {
  var chain = self
  draw = chain.next(density) catch _ { return none }
  (chain, draw)
}
