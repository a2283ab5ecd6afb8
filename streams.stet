// Finds the chains that share a random stream.
//
// A draw's `stream` is the *state* that its chain's generator began in. States that are linked
// count as one stream, which goes by their *leader* (links.stet). A leader's *users* are the chains
// that have a draw from its stream.
part of nuts

// Every draw is looked at, since a run can be put together from draws of any origin.
fn starting_states(runs: [Run]) -> Set<RngState> {
  claim every state: RngState {
    result.has(state) == any run in runs {
      any draw in run.draws { draw.stream == some(state) }
    }
  }

  var states = Set<RngState>()
  for run in runs {
    for i, draw in run.draws {
      // Nearly every draw has the state of the one before, which saves looking it up.
      if i > 0 and draw.stream == run.draws[i - 1].stream { continue }
      if draw.stream is some(state) { states.add(state) }
    }
  }

  states
}

fn shared_streams(runs: [Run], leaders: Leaders) -> List<List<Size>> {
  claim names_sharers(result, runs, leaders)

  var users = Map<RngState, List<Size>>()
  for chain, run in runs {
    invariant every leader, chains in users { are_users(chains, leader, runs[..chain], leaders) }
    invariant every earlier in 0..chain {
      every leader: RngState {
        if is_user_of(runs[earlier].draws, leader, leaders) { users.has(leader) }
      }
    }

    add_user(edit users, chain, run.draws, leaders)
  }

  // Runs that share several streams are still one group.
  groups = Set.of(users.values().filter(chains => chains.size > 1)).keys()
  prove every _, chains in users {
    if chains.size > 1 { groups.has(chains) }
  }

  groups
}

// Adds a chain to the list for each of its draws' leaders, once.
fn add_user(edit users: Map<RngState, List<Size>>, chain: Size, draws: [Draw], leaders: Leaders) {
  claim every leader: RngState {
    is_added(users.get(leader), (old users).get(leader), chain, is_user_of(draws, leader, leaders))
  }

  for i, draw in draws {
    invariant every other: RngState {
      is_added(
        users.get(other),
        (old users).get(other),
        chain,
        is_user_of(draws[..i], other, leaders),
      )
    }

    if i > 0 and draw.stream == draws[i - 1].stream { continue }
    state = draw.stream else continue
    leader = leaders.get(state) else panic("every state in the report has a leader")
    edit chains = users.get_or_insert(leader, [])
    if chains.last() != chain { chains.push(chain) }
  }
}

spec fn is_added(now: List<Size>?, before: List<Size>?, chain: Size, is_user: Bool) -> Bool {
  if not is_user { return now == before }
  now is some(chains)
    and if before is some(others) {
      chains == if others.last() == chain { others } else { others + [chain] }
    } else {
      chains == [chain]
    }
}

spec fn is_user_of(draws: [Draw], leader: RngState, leaders: Leaders) -> Bool {
  any draw in draws {
    draw.stream is some(state) and leaders.get(state) == some(leader)
  }
}

// Whether these are just the leader's users, in order.
spec fn are_users(chains: [Size], leader: RngState, runs: [Run], leaders: Leaders) -> Bool {
  (every chain in chains {
    chain < runs.size and is_user_of(runs[chain].draws, leader, leaders)
  })
    and (every chain, run in runs {
      if is_user_of(run.draws, leader, leaders) { chains.has(chain) }
    })
    and every i in 1..chains.size { chains[i - 1] < chains[i] }
}

// Whether each group is all of some leader's users, and any two runs that share a leader are in a
// group.
spec fn names_sharers(groups: [List<Size>], runs: [Run], leaders: Leaders) -> Bool {
  (every chains in groups {
    chains.size > 1 and any leader: RngState { are_users(chains, leader, runs, leaders) }
  })
    and every later, run in runs {
      every earlier in 0..later {
        every leader: RngState {
          if is_user_of(runs[earlier].draws, leader, leaders)
              and is_user_of(run.draws, leader, leaders) {
            any chains in groups { chains.has(earlier) and chains.has(later) }
          }
        }
      }
    }
}
