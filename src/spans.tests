// Whether the last merge finds a U-turn in four states whose momenta point at these angles.
fn last_merge_turns(degrees: [F64]) -> Bool {
  var spans = Spans.new()
  for i, angle in degrees {
    spans.push([angle.to_radians().cos(), angle.to_radians().sin()])
    if i % 2 == 1 { expect not spans.merge() }
  }

  spans.merge()
}

test last_merge_turns {
  [0, 0, 0, 0]       => false
  [0, 50, 100, 150]  => false
  [0, 70, 140, 210]  => true
  [0, 110, 220, 330] => true  // Both ends agree with the total, so only the seam shows this one.
}

test "a path turns whichever way it's walked" (a: u8, b: u8, c: i8) {
  angles = [0.0, F64(a) * 0.61, F64(c) * 1.37, F64(c) * 1.37 + F64(b) * 0.59]
  expect last_merge_turns(angles) == last_merge_turns(angles.reversed())
}

test "a reversed span grows from its first state" {
  var spans = Spans.new()
  spans.push([1])
  spans.push([2])
  expect not spans.merge()
  spans.reverse()
  spans.push([4])
  expect not spans.merge()
  expect spans.stack[0] == Span { first: [2], last: [4], sum: [7] }
}
