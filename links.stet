// Finds the starting states that are so few numbers apart that they count as one stream.
//
// A generator's states all lie along one line, so those that are linked are a run of neighbors. The
// one that's furthest along is their *leader*, and stands for them all.
part of nuts

// Two states are linked if taking at most this many numbers from one gives the other.
const max_gap = 10_000

// The leader of each starting state.
type Leaders = Map<RngState, RngState>

fn leaders_of(states: Set<RngState>) -> Leaders {
  claim every state in states { result.has(state) }

  // Linked states have one leader. The limit is written out again, so that a slip is caught.
  claim every state in states {
    every gap in 0..=10_000 {
      if states.has(ahead(state, gap)) { result.get(ahead(state, gap)) == result.get(state) }
    }
  }

  // A state only ever gets its leader through a link, so states that aren't linked don't share one.
  claim every state, leader in result {
    leader == state or any gap in 1..=10_000 {
      states.has(ahead(state, gap)) and result.get(ahead(state, gap)) == some(leader)
    }
  }

  marks = marks_of(states)
  var leaders = Leaders()
  for first in states {
    invariant are_passed_back(leaders, states)
    invariant every state in states { _rest.has(state) or leaders.has(state) }

    var followers = List<RngState>(), state = first
    while not leaders.has(state) and next_linked(state, states, marks) is some(next) {
      invariant state == first or followers.has(first)
      invariant every i, follower in followers {
        not leaders.has(follower)
          and next_of(follower, states) == some(followers.get(i + 1) else state)
      }

      followers.push(state)
      state = next
    }

    leader = copy leaders.get_or_insert(state, state)
    spec before = leaders
    for done, follower in followers {
      invariant every other: RngState {
        leaders.get(other)
          == if followers[..done].has(other) { some(leader) } else { before.get(other) }
      }

      leaders[follower] = leader
    }
  }

  prove every state in states { leaders.has(state) }
  prove every state in states {
    every gap in 0..=10_000 {
      if states.has(ahead(state, gap)) { leaders.get(ahead(state, gap)) == leaders.get(state) }
    }
  } by {
    links_share_a_leader(state, gap, leaders, states)
  }

  leaders
}

// The nearest of the states that's further along than this one, if that's within the limit.
fn next_linked(from: RngState, states: Set<RngState>, marks: BitSet) -> RngState? {
  proved require every state in states { marks.has(slot_of(state, states.size)) }

  claim result == next_of(from, states)

  var state = from
  for taken in 0..max_gap {
    invariant state == ahead(from, taken)
    invariant gap_after(from, states, taken) is none

    state = after_one_number(state)
    if marks.has(slot_of(state, states.size)) and states.has(state) {
      proof stays_nearest(from, states, taken + 1, max_gap)
      return state
    }
  }

  none
}

fn after_one_number(state: RngState) -> RngState {
  var rng = Rng.from_stand_in(state) else panic("only a state of zeros is refused")
  _ = rng.next()
  rng.stand_in()
}

// Marks each state's slot. Few slots are marked, which saves looking up nearly every other state.
fn marks_of(states: Set<RngState>) -> BitSet {
  claim every state in states { result.has(slot_of(state, states.size)) }

  var marks = BitSet.new()
  for state in states { marks.add(slot_of(state, states.size)) }
  marks
}

const slots_per_state = 64

fn slot_of(state: RngState, states: Size) -> Size {
  Int(state.0.mul_high(u64(slots_per_state * states)))
}

// The state once this many numbers have been taken.
spec fn ahead(state: RngState, numbers: Int) -> RngState {
  if numbers <= 0 { state } else { after_one_number(ahead(state, numbers - 1)) }
}

// How far ahead the nearest of the states is, if that's within the limit.
spec fn gap_after(state: RngState, states: Set<RngState>, limit: Int) -> Int? {
  claim if result is some(gap) { 1 <= gap <= limit and states.has(ahead(state, gap)) }
  claim every nearer in 1..(result else limit + 1) { not states.has(ahead(state, nearer)) }

  if limit <= 0 { return none }
  if gap_after(state, states, limit - 1) is some(gap) { return gap }
  if states.has(ahead(state, limit)) { limit } else { none }
}

spec fn next_of(state: RngState, states: Set<RngState>) -> RngState? {
  ahead(state, try gap_after(state, states, max_gap))
}

// Whether each state in the map has the leader of the next one, or is the last and leads itself.
spec fn are_passed_back(leaders: Leaders, states: Set<RngState>) -> Bool {
  every state, leader in leaders {
    if next_of(state, states) is some(next) {
      leaders.get(next) == some(leader)
    } else {
      leader == state
    }
  }
}

proof fn stays_nearest(state: RngState, states: Set<RngState>, gap: Int, limit: Int) {
  require gap <= limit, gap_after(state, states, gap) is not none

  claim gap_after(state, states, limit) == gap_after(state, states, gap)

  if gap < limit { stays_nearest(state, states, gap, limit - 1) }
}

proof fn numbers_add_up(state: RngState, first: Int, second: Int) {
  require first >= 0, second >= 0

  claim ahead(ahead(state, first), second) == ahead(state, first + second)

  if second > 0 { numbers_add_up(state, first, second - 1) }
}

// Any states that lie between two linked ones are linked to both.
proof fn links_share_a_leader(state: RngState, gap: Int, leaders: Leaders, states: Set<RngState>) {
  require are_passed_back(leaders, states), leaders.has(state), 0 <= gap <= max_gap

  claim if states.has(ahead(state, gap)) { leaders.get(ahead(state, gap)) == leaders.get(state) }

  if gap_after(state, states, max_gap) is some(nearest) and nearest <= gap {
    numbers_add_up(state, nearest, gap - nearest)
    links_share_a_leader(ahead(state, nearest), gap - nearest, leaders, states)
  }
}
