// Finds U-turns as a trajectory grows, in memory that's proportional to its depth.
//
// A span is a run of 2^k consecutive states. Spans are merged like the carries of a binary counter,
// and each merge is tested, so every node of the trajectory's binary tree is tested once.

// The momenta at a span's ends, and the sum of all of its momenta. The trajectory grows from
// `last`.
type Span { first: List<F64>, last: List<F64>, sum: List<F64> }

// The spans above `height` are kept for their memory, so that a step seldom allocates.
pub type Spans { stack: List<Span> = [], height: Size = 0 }

pub fn Spans.new() -> Spans { Spans {} }

// Adds a span of one state.
pub fn Spans.push(edit self, momentum: [F64]) {
  if @height == @stack.size {
    @stack.push(Span { first: momentum, last: momentum, sum: momentum })
  } else {
    edit span = @stack[@height]
    span.first.copy_from(momentum)
    span.last.copy_from(momentum)
    span.sum.copy_from(momentum)
  }

  @height += 1
}

// Makes the only span grow from its other end.
pub fn Spans.reverse(edit self) {
  require @height == 1

  edit span = @stack[0]
  swap(edit span.first, edit span.last)
}

// Merges the two newest spans, and returns whether together they make a U-turn.
pub fn Spans.merge(edit self) -> Bool {
  require @height >= 2

  @height -= 1
  top = @height
  absorb(edit @stack[top - 1], edit @stack[top])
}

fn absorb(edit older: Span, edit newer: Span) -> Bool {
  // The last two tests take in one state across the seam. They catch an orbit that has come full
  // circle, which the first one misses. The three are the same whichever span was built first.
  has_turned = turns(older.first, newer.last, older.sum, newer.sum)
    or turns(older.first, newer.first, older.sum, newer.first)
    or turns(older.last, newer.last, older.last, newer.sum)

  for i, momentum in newer.sum { older.sum[i] += momentum }
  swap(edit older.last, edit newer.last)
  has_turned
}

// Whether either end of a run has stopped moving along its total momentum, given in two parts.
fn turns(first: [F64], last: [F64], part: [F64], rest: [F64]) -> Bool {
  require last.size == first.size, part.size == first.size, rest.size == first.size

  var along_first = 0.0, along_last = 0.0
  for i in 0..first.size {
    total = part[i] + rest[i]
    along_first += first[i] * total
    along_last += last[i] * total
  }

  not (along_first > 0.0 and along_last > 0.0)
}
