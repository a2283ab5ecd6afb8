// Finds the chains that share a random stream.
part of nuts

// Every draw is looked at, since a run can be put together from draws of any origin.
fn streams_of(runs: [Run]) -> Set<Stream> {
  claim every stream: Stream {
    result.has(stream) == any run in runs {
      any draw in run.draws { draw.stream == some(stream) }
    }
  }

  var streams = Set<Stream>()
  for run in runs {
    for i, draw in run.draws {
      // Nearly every draw has the stream of the one before, which saves looking it up.
      if i > 0 and draw.stream == run.draws[i - 1].stream { continue }
      if draw.stream is some(stream) { streams.add(stream) }
    }
  }

  streams
}

// From here on, a stream is known by its leader.
fn shared_streams(runs: [Run], leaders: Leaders) -> List<List<Size>> {
  claim names_sharers(result, runs, leaders)

  var users = Map<Stream, List<Size>>()
  for chain, run in runs {
    invariant every stream, chains in users { are_users(chains, stream, runs[..chain], leaders) }
    invariant every earlier in 0..chain {
      every stream: Stream {
        if has_stream(runs[earlier].draws, stream, leaders) { users.has(stream) }
      }
    }

    add_user(edit users, chain, run.draws, leaders)
  }

  // Runs that share several streams are still one group.
  groups = Set.of(users.values().filter(chains => chains.size > 1)).keys()
  prove every _, chains in users {
    if chains.size > 1 { groups.has(chains) }
  }

  groups
}

// Adds a chain to the list for each of its draws' streams, once.
fn add_user(edit users: Map<Stream, List<Size>>, chain: Size, draws: [Draw], leaders: Leaders) {
  claim every stream: Stream {
    is_added(users.get(stream), (old users).get(stream), chain, has_stream(draws, stream, leaders))
  }

  for i, draw in draws {
    invariant every other: Stream {
      is_added(
        users.get(other),
        (old users).get(other),
        chain,
        has_stream(draws[..i], other, leaders),
      )
    }

    if i > 0 and draw.stream == draws[i - 1].stream { continue }
    state = draw.stream else continue
    stream = leaders.get(state) else panic("every state in the report has a leader")
    edit chains = users.get_or_insert(stream, [])
    if chains.last() != chain { chains.push(chain) }
  }
}

spec fn is_added(now: List<Size>?, before: List<Size>?, chain: Size, is_user: Bool) -> Bool {
  if not is_user { return now == before }
  now is some(chains)
    and if before is some(others) {
      chains == if others.last() == chain { others } else { others + [chain] }
    } else {
      chains == [chain]
    }
}

spec fn has_stream(draws: [Draw], stream: Stream, leaders: Leaders) -> Bool {
  any draw in draws {
    draw.stream is some(state) and leaders.get(state) == some(stream)
  }
}

// Whether these are just the runs that have the stream, in order.
spec fn are_users(chains: [Size], stream: Stream, runs: [Run], leaders: Leaders) -> Bool {
  (every chain in chains {
    chain < runs.size and has_stream(runs[chain].draws, stream, leaders)
  })
    and (every chain, run in runs {
      if has_stream(run.draws, stream, leaders) { chains.has(chain) }
    })
    and every i in 1..chains.size { chains[i - 1] < chains[i] }
}

// Whether each group is all the runs that have some stream, and any two that share one are in a
// group.
spec fn names_sharers(groups: [List<Size>], runs: [Run], leaders: Leaders) -> Bool {
  (every chains in groups {
    chains.size > 1 and any stream: Stream { are_users(chains, stream, runs, leaders) }
  })
    and every later, run in runs {
      every earlier in 0..later {
        every stream: Stream {
          if has_stream(runs[earlier].draws, stream, leaders)
              and has_stream(run.draws, stream, leaders) {
            any chains in groups { chains.has(earlier) and chains.has(later) }
          }
        }
      }
    }
}
